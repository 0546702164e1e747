import test_tabs { BrowserTab, css, open_tab }
import ../steps {
  account, blue, choose, close_market, count_parts, count_wheel, lose, open_in_pounds, ring_up,
  stock_row, work_a_morning,
}

with test_tabs

test "a count records what's missing, and that comes out of the earnings" {
  tab = open_tab("/")
  work_a_morning(tab)
  tab.click("Closing")
  tab.click("Weigh what's left of Hillside Tomme")
  tab.type("The wheel", "640")
  tab.type("Piece 1", "196")
  tab.type("Piece 2", "0")
  expect tab.texts(css("dialog small")) == [
    "The books have 600 g of cheese, so it's 40 g over.",
    "The books have 188 g of cheese, so it's 2 g over.",
    "The books have 262 g of cheese, so it's 262 g short.",
  ]
  tab.click("Record the count")
  expect account(tab, "Hillside Tomme", ".grams") == ["600 g", "60 g", "90 g", "220 g", "830 g"]
  expect account(tab, "Hillside Tomme", ".earned") == ["$0.54 earned"]
  expect account(tab, "Hillside Tomme", ".status") == ["Wheel weighed"]
  expect tab.is_visible("Counted short")
}

test "a part that isn't weighed is left as the books have it" {
  tab = open_tab("/")
  tab.click("Closing")
  tab.click("Weigh what's left of Hillside Tomme")
  expect tab.is_disabled("Record the count")
  tab.type("Piece 1", "190")
  tab.type("Piece 2", "6")
  expect tab.is_disabled("Record the count")
  tab.type("Piece 2", "")
  tab.click("Record the count")
  expect account(tab, "Hillside Tomme", ".grams") == ["0 g", "0 g", "0 g", "4 g", "1,796 g"]
  expect account(tab, "Hillside Tomme", ".status") == ["Not weighed"]
}

test "a mistyped count can still be mended at the next market" {
  tab = open_tab("/")
  count_wheel(tab, "Hillside Tomme", 13_500)
  close_market(tab)
  tab.type("Market", "The open market")
  count_wheel(tab, "Hillside Tomme", 1350)
  tab.click("Till")
  tab.click("$6")
  expect tab.texts(css("figcaption strong")) == ["Cut at 30°"]
}

test "finding more cheese than was booked doesn't raise what a kilogram fetched" {
  tab = open_tab("/")
  ring_up(tab, "Hillside Tomme", "218")
  count_wheel(tab, "Hillside Tomme", 1338)
  expect account(tab, "Hillside Tomme", "header small")[1] == "Really $30.00/kg, marked $30.00"
}

// The other five wheels are never weighed in these tests.
fn expect_blue(tab: BrowserTab, status: Str, unweighed: Int) {
  tab.click("Closing")
  expect account(tab, blue, ".status") == [status]
  tab.click("Close the market")
  expect tab.has_text(css("dialog"), " {unweighed} wheels haven't been weighed.")
  tab.click("Cancel")
}

test "a wheel is weighed once its pieces are too, and a tasting unweighs only its own part" {
  tab = open_tab("/")
  count_wheel(tab, blue, 1132)
  expect_blue(tab, "Not weighed", 6)
  count_parts(tab, blue, [("Piece 1", 126), ("Piece 2", 154)])
  expect_blue(tab, "Wheel weighed", 5)

  tab.click("Till")
  choose(tab, blue)
  lose(tab, "Taste", 5)
  expect_blue(tab, "Not weighed", 6)
  count_wheel(tab, blue, 1127)
  expect_blue(tab, "Wheel weighed", 5)
}

test "a wheel with only pieces left goes by those, and is all gone once they are" {
  tab = open_tab("/")
  count_wheel(tab, blue, 0)
  expect_blue(tab, "Not weighed", 6)
  count_parts(tab, blue, [("Piece 1", 126), ("Piece 2", 154)])
  expect_blue(tab, "Wheel weighed", 5)
  count_parts(tab, blue, [("Piece 1", 0), ("Piece 2", 0)])
  expect_blue(tab, "All gone", 5)
}

test "in pounds, a counted piece keeps what it was counted at, and only 0 means gone" {
  tab = open_in_pounds()
  for target in ["Closing", "Weigh what's left of Hillside Tomme"] { tab.click(target) }
  expect tab.has_text(css("dialog"), "Piece 1, in its 0.013 lb wrapping")
  for (part, reading) in [("The wheel", "0.001"), ("Piece 1", "0.473"), ("Piece 2", "0.014")] {
    tab.type(part, reading)
  }

  expect tab.is_disabled("Record the count")
    and tab.texts(css("dialog small")) == [
      "That's too little cheese to record. The least is 0.002 lb.",
      "The books have 0.414 lb of cheese, so it's 0.046 lb over.",
      "That's too little cheese to record. The least is 0.002 lb.",
    ]

  tab.type("The wheel", "2.9")
  tab.type("Piece 2", "0")
  tab.click("Record the count")
  expect account(tab, "Hillside Tomme", ".grams")[3..] == ["0.608 lb", "3.360 lb"]
  expect stock_row(tab, 1)[3..] == ["2.899 lb", "0.460 lb"]
}
