import test_tabs { css, open_tab }
import ../rules/sample
import ../rules/wrapping { Wrappings }
import ../steps { choose, clear_the_stall, open_in_pounds, ring_up, save_books, total }

with test_tabs

test "new paper is taken off fresh wedges, and a piece keeps the paper that it's in" {
  tab = open_tab("/")
  tab.click("Wheels")
  tab.type("Paper (g)", "10")
  tab.click("Till")
  ring_up(tab, "Hillside Tomme", "110")
  expect total(tab) == "$3.00"
  tab.click("Piece")
  tab.click("Piece 1: 188 g")
  expect tab.value("Wrapping") == "6"
}

test "each wrapping takes off its own weight" {
  tab = open_tab("/")
  tab.click("Wheels")
  tab.type("Tub (g)", "25")
  tab.click("Till")
  tab.type("Scale reads", "200")
  for (wrapping, net) in [("Bare", "200 g"), ("Paper", "194 g"), ("Tub", "175 g")] {
    tab.click(wrapping)
    expect tab.texts(css(".net output")) == [net]
  }
}

test "tapping a wrapping replaces whatever was typed for it" {
  tab = open_tab("/")
  for typed in ["9", "", "lots"] {
    tab.type("Wrapping", typed)
    tab.click("Paper")
    expect tab.value("Wrapping") == "6"
  }
}

test "the stall isn't cleared without a yes" {
  tab = open_tab("/")
  tab.click("Wheels")
  tab.click("Clear the stall")
  tab.click("Cancel")
  expect tab.count(css(".named")) == 6
}

test "each screen of a cleared stall says that it's empty" {
  tab = open_tab("/")
  clear_the_stall(tab)
  expect tab.is_visible("There are no wheels yet. Add your first one.")
  tab.click("Closing")
  expect tab.is_visible("There are no wheels on the stall.")
  tab.click("Till")
  expect tab.is_visible("There's no cheese on the stall.")
  tab.click("Undo")
  expect tab.count(css(".shelf button")) == 6
}

test "heavier paper that's entered in another tab isn't charged as cheese" {
  (till, office) = (open_tab("/"), open_tab("/"))
  office.click("Wheels")
  office.type("Paper (g)", "20")
  office.press("enter")
  ring_up(till, "Hillside Tomme", "120")
  expect total(till) == "$3.00"
}

// A weight that she typed is her own, even if it's what the paper used to weigh.
test "a wedge is booked less what its wrapping weighs now, whichever tab changed that" {
  (wrapping, grams) = each(("Bare", 0), ("Paper", 20), ("Tub", 31), ("typed", 6))
  (button, is_heard) = (each("Add to receipt", "Set aside"), each(true, false))
  tab = open_tab("/")
  choose(tab, "Red Barn Gouda")
  tab.type("Dollars' worth", "")
  if wrapping == "typed" { tab.type("Wrapping", "6") } else { tab.click(wrapping) }
  tab.type("Scale reads", "{100 + grams}")
  var elsewhere = sample.stall()
  elsewhere.set_wrappings(Wrappings { paper: 20, tub: 31 })
  save_books(tab, elsewhere, is_heard: is_heard)
  tab.click(button)

  // A tab that slept through the change may show her the new sum first.
  if not is_heard and tab.is_visible("There's 3,600 g on the board.") { tab.click(button) }
  expect tab.is_visible("There's 3,500 g on the board.")
}

// 0.030 lb comes to 14 g, which would be 0.031 lb.
test "in pounds, each wrapping takes off what was entered for it" {
  tab = open_in_pounds()
  tab.click("Wheels")
  expect tab.value("Paper (lb)") == "0.013" and tab.value("Tub (lb)") == "0.040"
  tab.type("Tub (lb)", "0.03")
  tab.type("Paper (lb)", "0.0105")
  tab.click("Till")
  tab.type("Scale reads", "0.5")
  for (wrapping, net) in [("Bare", "0.500 lb"), ("Paper", "0.487 lb"), ("Tub", "0.470 lb")] {
    tab.click(wrapping)
    expect tab.texts(css(".net output")) == [net]
  }

  tab.type("Wrapping", "0.02")
  expect tab.texts(css(".net output")) == ["0.480 lb"]
}
