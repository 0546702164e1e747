import test_tabs { BrowserTab, css, open_tab }
import ../steps {
  account, choose, close_market, count_parts, edit_wheel, fill_in_small_wheel, lose, open_in_pounds,
  ring_up, stock_row, switch_to, tomme, total,
}

with test_tabs

test "half a wheel is cut as half of a round twice its weight" {
  tab = open_tab("/")
  tab.click("Wheels")
  tab.click("Add a wheel")
  tab.type("Name", " Nettle ")
  tab.type("Price ($/kg)", "40")
  tab.type("Cost ($/kg)", "22.5")
  tab.type("Diameter (cm)", "20")
  tab.click("Put it on the stall")
  expect tab.is_visible("A new wheel")
  tab.type("Weight (g)", "900")
  tab.type("Degrees of the round", "180")
  tab.click("Put it on the stall")
  expect tab.texts(css("tbody tr:last-child > *"))[..5]
    == ["Nettle", "$40.00/kg", "$22.50/kg", "900 g", "None"]

  tab.click("Till")
  choose(tab, "Nettle")
  expect tab.is_visible("Cut at 30°") and tab.attribute("Knife angle", "aria-valuemax") == "180"
}

test "a markdown leaves what's been rung up alone" {
  tab = open_tab("/")
  ring_up(tab, "Hillside Tomme", "106")
  tab.click("Wheels")
  tab.click("Edit Hillside Tomme")
  tab.type("Price ($/kg)", "20")
  tab.click("Save")
  expect tab.texts(css("tbody tr:first-child > *"))[1..5]
    == ["$20.00/kg", "$18.00/kg", "1,250 g", "188 g, 262 g"]
  tab.click("Till")
  ring_up(tab, "Hillside Tomme", "106")
  expect total(tab) == "$5.00"
}

test "a wheel can be removed only while none of it has gone" {
  tab = open_tab("/")
  lose(tab, "Taste", 5)
  tab.click("Wheels")
  tab.click("Remove Hillside Tomme")
  expect tab.is_visible(
    "That wheel is in this market's books, so it can't be removed. "
      + "Sell it, trim it or count it to nothing, and it will leave at closing."
  )

  tab.click("Remove Baby Swiss")
  expect tab.texts(css(".named"))[..2] == ["Hillside Tomme", "Red Barn Gouda"]
}

test "a wheel that has been through a closing leaves only by a later one, once it's all gone" {
  tab = open_tab("/")
  ring_up(tab, "Hillside Tomme", "206")
  tab.click("Paid by card")
  close_market(tab)
  tab.click("Wheels")
  for cheese in ["Hillside Tomme", "Red Barn Gouda"] {
    tab.click("Remove {cheese}")
    expect tab.texts(css(".named")).has(cheese)
  }

  expect tab.is_visible(
    "That wheel has been through a closing, so it can't be removed. "
      + "Trim it or count it to nothing, and it will leave at closing."
  )

  tab.click("Closing")
  expect account(tab, "Hillside Tomme", ".grams") == ["0 g", "0 g", "0 g", "0 g", "1,600 g"]
  count_parts(tab, "Hillside Tomme", [("The wheel", 0), ("Piece 1", 0), ("Piece 2", 0)])
  expect account(tab, "Hillside Tomme", ".grams") == ["0 g", "0 g", "0 g", "1,600 g", "0 g"]
  expect account(tab, "Hillside Tomme", ".earned") == ["−$28.80 earned"]
  expect account(tab, "Hillside Tomme", ".status") == ["All gone"]
  close_market(tab)
  tab.click("Wheels")
  expect tab.texts(css(".named"))[0] == "Baby Swiss"
}

test "a wheel that's added after a closing can be removed at once" {
  tab = open_tab("/")
  close_market(tab)
  fill_in_small_wheel(tab)
  tab.click("Put it on the stall")
  tab.click("Remove Scrap")
  expect tab.texts(css(".named")).last() == "Ashed Goat"
}

test "in pounds, the wheels are listed by the pound" {
  expect stock_row(open_in_pounds(), 1)
    == ["Hillside Tomme", "$13.61/lb", "$8.16/lb", "2.976 lb", "0.414 lb, 0.578 lb"]
}

const nettle: List<(Text, Text)> = [
  ("Name", "Nettle"), ("Price ($/lb)", "20"), ("Cost ($/lb)", "12"), ("Diameter (in)", "10"),
  ("Weight (lb)", "10"),
]

fn fill_in_nettle(tab: BrowserTab) {
  for target in ["Wheels", "Add a wheel"] { tab.click(target) }
  for (field, typed) in nettle { tab.type(field, typed) }
}

test "a wheel that's added, sold, tasted and counted in pounds is booked in grams" {
  tab = open_in_pounds()
  fill_in_nettle(tab)
  for target in ["Put it on the stall", "Till"] { tab.click(target) }
  choose(tab, "Nettle")
  tab.click("Bare")
  ring_up(tab, "Nettle", "1")
  expect total(tab) == "$20.00"
  for target in ["Paid by card", "Taste"] { tab.click(target) }
  tab.type("Pounds of cheese", "0.02")
  for target in ["Record it", "Closing", "Weigh what's left of Nettle"] { tab.click(target) }
  tab.type("The wheel", "8.9")
  tab.click("Record the count")

  expect account(tab, "Nettle", ".opening span")[0] == "It opened at 10.000 lb"
  expect account(tab, "Nettle", ".grams")
    == ["1.001 lb", "0.020 lb", "0.000 lb", "0.079 lb", "8.900 lb"]
  expect account(tab, "Nettle", ".cost") == ["$12.01", "$0.24", "$0.00", "$0.95", "$106.80"]
  expect account(tab, "Nettle", ".earned") == ["$6.80 earned"] and tab.is_visible("Counted short")
  tab.click("Spreadsheet")
  expect tab.downloads()[0]
    .text()
    .contains(
      "Nettle,4536,454,9,0,36,4037,20.00,12.01,1.19,6.80,10.000,1.001,0.020,0.000,0.079,8.900"
    )

  close_market(tab)
  switch_to(tab, "Grams")
  tab.click("Closing")
  tab.type("Market", tab.texts(css("option"))[1])
  expect account(tab, "Nettle", ".opening span")[0] == "It opened at 4,536 g"
  expect account(tab, "Nettle", ".grams") == ["454 g", "9 g", "0 g", "36 g", "4,037 g"]
  expect account(tab, "Nettle", ".earned") == ["$6.80 earned"]
}

test "in pounds, a new wheel's figures are refused just past each limit" {
  set_time_limit(120s)
  (field, refused, accepted) = each(
    ("Weight (lb)", "440.926", "440.925"),
    ("Weight (lb)", "0.001", "0.002"),
    ("Price ($/lb)", "4535.93", "4535.92"),
    ("Price ($/lb)", "0", "0.01"),
    ("Cost ($/lb)", "4535.93", "4535.92"),
    ("Diameter (in)", "59.3", "59.2"),
    ("Diameter (in)", "0.9", "1"),
    ("Diameter (in)", "8.75", "8.7"),
  )

  tab = open_in_pounds()
  fill_in_nettle(tab)
  for (typed, wheels) in [(refused, 6), (accepted, 7)] {
    tab.type(field, typed)
    tab.click("Put it on the stall")
    expect tab.count(css(".named")) == wheels
  }
}

test "in pounds, a round that's too heavy is refused in pounds" {
  tab = open_in_pounds()
  fill_in_nettle(tab)
  tab.type("Weight (lb)", "300")
  tab.type("Degrees of the round", "180")
  expect tab.texts(css("dialog p.danger")) == ["The whole round would weigh over 440.925 lb."]
}

test "in pounds, Edit shows the converted figures, and keeps one that's typed" {
  tab = open_in_pounds()
  edit_wheel(tab, tomme)
  expect tab.value("Price ($/lb)") == "13.61" and tab.value("Cost ($/lb)") == "8.16"
  expect tab.value("Diameter (in)") == "8.7" and tab.is_visible("Still uncut: 2.976 lb")

  // This is 25 cm, which would be 9.8 in.
  tab.type("Diameter (in)", "10")
  for target in ["Save", "Edit Hillside Tomme"] { tab.click(target) }
  expect tab.value("Diameter (in)") == "10.0"
}

test "the heaviest wheel at the highest price can be sold, and reported in either unit" {
  tab = open_in_pounds()
  fill_in_nettle(tab)
  for field in ["Price ($/lb)", "Cost ($/lb)"] { tab.type(field, "4535.92") }
  tab.type("Weight (lb)", "440.925")
  for target in ["Put it on the stall", "Till"] { tab.click(target) }
  choose(tab, "Nettle")
  for target in ["Bare", "People", "Meal 6 oz"] { tab.click(target) }
  tab.type("Enough for", "500")
  expect tab.is_visible("About 187.500 lb and $850,485.00")
  ring_up(tab, "Nettle", "440.925")
  expect total(tab) == "$2,000,000.53"
  tab.click("Paid by card")
  for (unit, sold) in [("Pounds", "440.925 lb"), ("Grams", "200,000 g")] {
    switch_to(tab, unit)
    tab.click("Closing")
    expect account(tab, "Nettle", ".grams")[0] == sold
    expect account(tab, "Nettle", ".earned") == ["$2.16 earned"]
  }
}
