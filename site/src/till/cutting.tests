import test_tabs { BrowserTab, css, open_tab }
import ../rules/fixtures { tomme }
import ../rules/stall { Stall }
import ../steps { choose, open_in_pounds, open_with }

with test_tabs

fn instruction(tab: BrowserTab) -> List<Text> { tab.texts(css("figcaption > *")) }

// The tomme is 22 cm across and 2,400 g in the round, and three quarters of that were brought. Of
// those, 450 g are in pieces.
test "six dollars' worth is drawn as a twelfth of the round" {
  tab = open_tab("/")
  expect instruction(tab)
    == ["Cut at 30°", "5.8 cm along the rind from 0°", "About 200 g and $6.00"]
  expect tab.attribute(css(".knife"), "style") == "rotate: 30deg;"
  expect tab.attribute(css(".wedge"), "stroke-dasharray") == "30.0 360"

  // The 1,350 g that are uncut reach round to 202.5°.
  expect (tab.attribute(css(".board .paste"), "d") else "").ends_with("-31.76 76.68 L0 0 Z")
}

test "the same request is a different angle on another cheese" {
  tab = open_tab("/")
  tab.click(css(".shelf strong", text: "Ashed Goat"))
  expect instruction(tab)
    == ["Cut at 38°", "5.2 cm along the rind from 0°", "About 125 g and $6.00"]
}

test "a request can be a weight, or enough for some people" {
  tab = open_tab("/")
  tab.click("Weight")
  expect instruction(tab)[0] == "How much?" and tab.count(css(".wedge")) == 0
  tab.click("½ lb")
  expect instruction(tab)
    == ["Cut at 34°", "6.5 cm along the rind from 0°", "About 227 g and $6.81"]
  tab.click("People")
  tab.click("For 4")
  expect instruction(tab)[0] == "Cut at 36°"
  tab.click("Meal 180 g")
  expect instruction(tab)[0] == "Cut at 108°"
}

test "the knife aims low for someone who can't go over" {
  tab = open_tab("/")
  tab.click("10%")
  tab.click("Not over")
  expect instruction(tab)
    == ["Cut at 29°", "5.5 cm along the rind from 0°", "About 190 g and $5.70"]
}

test "there's no cut when they ask for more than is left" {
  tab = open_tab("/")
  tab.type("Dollars' worth", "50")
  expect instruction(tab)
    == ["No cut: sell the rest", "That's the last of the wheel", "About 1,350 g and $40.50"]
  expect tab.count(css(".wedge")) == 0
}

test "the knife can be dragged over the cheese, but not off it" {
  tab = open_tab("/")
  tab.point_at(css(".board"), 25.0, -45.0)
  tab.pointer_down()
  tab.point_at(css(".board"), 100.0, 0.0)
  expect instruction(tab)[0] == "Cut at 90°"
  tab.point_at(css(".board"), -70.0, 0.0)
  tab.pointer_up()
  tab.point_at(css(".board"), 40.0, 40.0)
  expect instruction(tab)[0] == "Cut at 90°" and tab.value("Grams wanted") == "600"
}

test "the arrow keys move the knife a degree at a time" {
  tab = open_tab("/")
  for _ in 0..3 { tab.press_in("Knife angle", "right") }
  expect instruction(tab)[0] == "Cut at 33°" and tab.value("Grams wanted") == "220"
}

test "moving the knife drops a leeway on one side, and keeps one that's either way" {
  (side, before, after, grams, leeway) = each(
    ("Not over", "Cut at 29°", "Cut at 30°", "200", "None"),
    ("Either way", "Cut at 30°", "Cut at 31°", "207", "10%"),
  )

  tab = open_tab("/")
  for target in ["$6", "10%", side] { tab.click(target) }
  expect instruction(tab)[0] == before
  tab.press_in("Knife angle", "right")
  expect instruction(tab)[0] == after and tab.value("Grams wanted") == grams
  for target in [leeway, "Either way"] { expect tab.attribute(target, "aria-pressed") == "true" }
}

// Opens a stall of one whole wheel, with nothing asked for.
fn open_with_wheel(grams: Weight) -> BrowserTab {
  var stall = Stall()
  _ = stall.add_wheel(tomme().cheese, grams, grams)
  tab = open_with(stall)
  tab.type("Dollars' worth", "")
  tab
}

test "the arrow keys move the knife on a camembert, where a degree is less than a gram" {
  tab = open_with_wheel(250)
  for _ in 0..3 { tab.press_in("Knife angle", "right") }
  expect tab.value("Grams wanted") == "3"
}

test "on any wheel, an arrow key moves the knife its way, by about a degree or else a gram" {
  (round, percent) = (each(60, 250, 359, 700, 200_000), each(4, 50, 90))
  tab = open_with_wheel(round)
  var grams = round * percent / 100
  tab.click("Weight")
  tab.type("Grams wanted", "{grams}")
  for (arrow, sign) in [("right", 1), ("right", 1), ("left", -1), ("left", -1)] {
    tab.press_in("Knife angle", arrow)
    moved_to = tab.value("Grams wanted").to_int() else 0
    expect 1 <= (moved_to - grams) * sign <= 1 + round * 3 / 720
    grams = moved_to
  }
}

test "in pounds, a request is cut by the pound and measured in inches" {
  tab = open_in_pounds()
  choose(tab, "Red Barn Gouda")
  tab.click("$6")
  expect instruction(tab)
    == ["Cut at 21°", "1.8 in along the rind from 0°", "About 0.472 lb and $5.99"]

  half_a_pound: List<Text> = [
    "Cut at 23°",
    "1.9 in along the rind from 0°",
    "About 0.500 lb and $6.35",
  ]
  for target in ["Weight", "½ lb"] { tab.click(target) }
  expect instruction(tab) == half_a_pound
  for target in ["People", "For 4", "Board 2 oz"] { tab.click(target) }
  expect instruction(tab) == half_a_pound
  tab.click("Meal 6 oz")
  expect instruction(tab)[2] == "About 1.500 lb and $19.05"
  for target in ["For 1", "Nibble 1 oz"] { tab.click(target) }
  expect instruction(tab)[2] == "About 0.063 lb and $0.80"
}

test "in pounds, a weight is one of the usual ones, or has three places and comes to a gram" {
  tab = open_in_pounds()
  tab.click("Weight")
  for (usual, typed) in [
    ("2 oz", "0.125"), ("¼ lb", "0.250"), ("6 oz", "0.375"), ("½ lb", "0.500"), ("1 lb", "1.000"),
  ] {
    tab.click(usual)
    expect tab.value("Pounds wanted") == typed
  }

  for (typed, said) in [
    ("0.4705", "How much?"), (".002", "Cut at 0.2°"), ("0.001", "How much?"),
    ("440.925", "No cut: sell the rest"), ("440.926", "How much?"),
  ] {
    tab.type("Pounds wanted", typed)
    expect instruction(tab)[0] == said
  }

  expect instruction(tab)[1] == "There's 2.976 lb on the board."
}

test "in pounds, the arrow keys still move the knife a degree at a time" {
  tab = open_in_pounds()
  tab.click("$6")
  for _ in 0..3 { tab.press_in("Knife angle", "right") }
  expect instruction(tab)[0] == "Cut at 33°" and tab.value("Pounds wanted") == "0.485"
}
