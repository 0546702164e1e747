import test_tabs { css, open_tab }
import ../steps { left, lose, open_in_pounds, total }

with test_tabs

test "tastings and trimmings come off the wheel, and nobody pays for them" {
  tab = open_tab("/")
  lose(tab, "Taste", 12)
  lose(tab, "Trim", 30)
  expect tab.is_visible("Recorded a trimming of 30 g.")
  expect left(tab) == "1,758 g left" and total(tab) == "$0.00"
}

test "a piece that's been trimmed is offered at its new weight" {
  tab = open_tab("/")
  tab.click("Trim")
  tab.click("Piece 2, 262 g")
  tab.type("Grams of cheese", "263")
  expect tab.is_visible("The books have only 262 g there.") and tab.is_disabled("Record it")
  tab.type("Grams of cheese", "62")
  tab.click("Record it")
  expect tab.is_visible("Piece 2: 200 g") and tab.is_visible("$6.00, spot on")
}

test "a tasting that's canceled leaves nothing behind" {
  tab = open_tab("/")
  tab.click("Taste")
  tab.click("20 g")
  tab.press("escape")
  tab.click("Trim")
  expect tab.value("Grams of cheese") == ""
  tab.click("Cancel")
  expect left(tab) == "1,800 g left"
}

test "in pounds, a tasting is booked as its grams, and can take a whole piece" {
  tab = open_in_pounds()
  tab.click("Taste")
  expect tab.texts(css("dialog .presets button"))
    == ["0.005 lb", "0.010 lb", "0.020 lb", "0.050 lb", "0.100 lb"]
  for target in ["0.010 lb", "Record it"] { tab.click(target) }
  expect tab.is_visible("Recorded a tasting of 0.010 lb.") and left(tab) == "3.957 lb left"

  for target in ["Trim", "Piece 1, 0.414 lb"] { tab.click(target) }
  for typed in ["0.001", "0.0205", "0.416"] {
    tab.type("Pounds of cheese", typed)
    expect tab.is_disabled("Record it")
  }

  expect tab.is_visible("The books have only 0.414 lb there.")
  tab.type("Pounds of cheese", "0.414")
  tab.click("Record it")
  tab.click("Piece")
  expect tab.texts(css(".tray button")) == ["Piece 2: 0.578 lb"]
}
