import test_tabs { open_tab }
import ../steps { left, lose, total }

with test_tabs

test "tastings and trimmings come off the wheel, and nobody pays for them" {
  tab = open_tab("/")
  lose(tab, "Taste", 12)
  lose(tab, "Trim", 30)
  expect tab.is_visible("Recorded a trimming of 30 g.")
  expect left(tab) == "1,758 g left" and total(tab) == "$0.00"
}

test "a piece that's been trimmed is offered at its new weight" {
  tab = open_tab("/")
  tab.click("Trim")
  tab.click("Piece 2, 262 g")
  tab.type("Grams of cheese", "263")
  expect tab.is_visible("The books have only 262 g there.") and tab.is_disabled("Record it")
  tab.type("Grams of cheese", "62")
  tab.click("Record it")
  expect tab.is_visible("Piece 2: 200 g") and tab.is_visible("$6.00, spot on")
}

test "a tasting that's canceled leaves nothing behind" {
  tab = open_tab("/")
  tab.click("Taste")
  tab.click("20 g")
  tab.press("escape")
  tab.click("Trim")
  expect tab.value("Grams of cheese") == ""
  tab.click("Cancel")
  expect left(tab) == "1,800 g left"
}
