// Switching between grams and pounds.
import json
import test_tabs { BrowserTab, css, open_tab }
import ../rules/stall { Stall }
import ../steps {
  account, choose, clear_the_stall, close_market, edit_wheel, gouda, open_apart, open_in_pounds,
  pass_on, ring_up, saved_books, set_paper_in_pounds, stock_row, switch_to, tomme, total,
}

with test_tabs

fn unit_of(tab: BrowserTab) -> List<Text> {
  tab.click("Wheels")
  tab.texts(css("[aria-label=Unit] [aria-pressed=true]"))
}

test "a form that's saved in pounds leaves the figures that she didn't change" {
  tab = open_in_pounds()
  edit_wheel(tab, tomme)
  tab.type("Name", "Tomme")
  tab.click("Save")
  tab.reload()
  expect unit_of(tab) == ["Pounds"]

  tab.click("Grams")
  expect stock_row(tab, 1) == ["Tomme", "$30.00/kg", "$18.00/kg", "1,350 g", "188 g, 262 g"]
  expect tab.value("Paper (g)") == "6"
  tab.click("Edit Tomme")
  expect tab.value("Diameter (cm)") == "22"
}

test "a sale in pounds is charged in pounds, and no switch changes it or what she entered" {
  tab = open_in_pounds()
  set_paper_in_pounds(tab, "0.01")
  edit_wheel(tab, gouda)
  tab.type("Price ($/lb)", "15.99")
  for target in ["Save", "Till"] { tab.click(target) }
  ring_up(tab, gouda, "0.47")
  slip: List<Text> = [gouda, "$7.36", "0.470 lb − 0.010 lb wrapping", "0.460 lb at $15.99/lb"]
  expect tab.texts(css(".slip li span, .slip li small")) == slip
  for target in ["Paid by card", "Closing"] { tab.click(target) }
  expect account(tab, gouda, ".earned") == ["$3.91 earned"]

  switch_to(tab, "Grams")
  expect stock_row(tab, 3)[1] == "$35.25/kg" and tab.value("Paper (g)") == "5"
  for target in ["Edit {gouda}", "Save"] { tab.click(target) }
  tab.type("Paper (g)", "05")
  tab.click("Closing")
  expect account(tab, gouda, ".grams") == ["209 g", "0 g", "0 g", "0 g", "3,391 g"]
  expect account(tab, gouda, ".earned") == ["$3.91 earned"]
  tab.click("Sales")
  expect tab.is_visible("{gouda} 0.460 lb")
  tab.click("Till")
  expect tab.texts(css(".slip li span, .slip li small")) == slip

  switch_to(tab, "Pounds")
  expect stock_row(tab, 3)[1] == "$15.99/lb" and tab.value("Paper (lb)") == "0.010"
  tab.click("Till")
  ring_up(tab, gouda, "0.51")
  expect total(tab) == "$8.00"
}

test "switching units is refused while the receipt has lines" {
  tab = open_in_pounds()
  ring_up(tab, "Hillside Tomme", "0.015")
  switch_to(tab, "Grams")
  expect tab.is_visible("The open receipt has to be paid or put back first.")
  expect unit_of(tab) == ["Pounds"]

  for target in ["Till", "Put back 0.002 lb of Hillside Tomme"] { tab.click(target) }
  switch_to(tab, "Grams")
  expect stock_row(tab, 1)[4] == "188 g, 262 g, 1 g"
}

test "the unit is for every tab, and lasts through a closing and a clearing" {
  (first, second) = (open_in_pounds(), open_tab("/"))
  choose(second, gouda)
  for target in ["10%", "Weight"] { second.click(target) }
  second.type("Pounds wanted", "2")
  second.type("Scale reads", "2")
  switch_to(first, "Grams")
  expect second.attribute("10%", "aria-pressed") == "true"
  expect second.value("Grams wanted") == "" and second.value("Scale reads") == ""
  expect second.is_visible("How much?") and second.value("Wrapping") == "6"

  first.click("Undo")
  expect second.attribute("10%", "aria-pressed") == "true" and second.value("Pounds wanted") == ""
  expect unit_of(first) == ["Pounds"] and unit_of(second) == ["Pounds"]
  close_market(first)
  clear_the_stall(first)
  expect unit_of(first) == ["Pounds"] and unit_of(second) == ["Pounds"]
}

test "tapping the unit that's already chosen isn't an entry" {
  tab = open_tab("/")
  switch_to(tab, "Grams")
  tab.click("Till")
  expect tab.is_disabled("Undo") and tab.value("Dollars' worth") == "6.00"
}

test "a tab that slept through a switch books nothing in the old unit" {
  button = each("Add to receipt", "Set aside")
  (tab, other) = (open_tab("/"), open_apart())
  tab.type("Scale reads", "2")
  tab.click("Bare")
  switch_to(other, "Pounds")
  pass_on(other, tab, is_heard: false)
  tab.click(button)
  expect saved_books(tab) == saved_books(other)
  expect tab.value("Scale reads") == "" and tab.value("Wrapping") == "0.013"
}
