import test_tabs { BrowserTab, css, open_tab }
import ../steps { account, choose, left, open_in_pounds, scale_notes, set_paper_in_pounds, total }

with test_tabs

fn offered(tab: BrowserTab) -> List<Text> { tab.texts(css(".offer p > *")) }

// The tomme's pieces are 188 g and 262 g, which come to $5.64 and $7.86.
test "a piece is offered only once the leeway reaches it" {
  tab = open_tab("/")
  expect offered(tab).is_empty()
  expect tab.is_visible("2 pieces are already cut. Ask if a little over or under is all right.")
  tab.click("5%")
  expect offered(tab).is_empty()
  tab.click("10%")
  expect offered(tab) == ["Piece 1: 188 g", "$5.64, $0.36 under"]
  tab.click("Not under")
  expect offered(tab).is_empty()
  tab.click("People")
  tab.click("For 4")
  expect offered(tab) == ["Piece 2: 262 g", "$7.86, 22 g over"]
}

test "a piece is charged from the scale, and not from its label" {
  tab = open_tab("/")
  tab.click("10%")
  tab.click("Use piece 1")
  expect tab.is_visible("No cut: take piece 1") and tab.is_disabled("Add to receipt")
  tab.type("Scale reads", "191")
  expect scale_notes(tab)[1] == "The books have 188 g, so it will be counted 3 g short."
  tab.click("Add to receipt")
  expect total(tab) == "$5.55" and left(tab) == "1,612 g left"
  expect tab.is_visible("There's 1,350 g on the board.")
}

test "a piece that was taken goes back if the leeway or the cheese changes" {
  tab = open_tab("/")
  tab.click("25%")
  tab.click("Use piece 1")
  tab.type("Scale reads", "194")
  tab.click("5%")
  expect tab.is_visible("Cut at 30°") and tab.value("Scale reads") == ""
  tab.click("25%")
  choose(tab, "Creek Blue")
  expect offered(tab)
    == ["Piece 2: 148 g", "$6.22, $0.22 over", "Piece 1: 120 g", "$5.04, $0.96 under"]
  expect tab.is_visible("Cut at 20°")
}

test "a wedge that's set aside keeps its wrapping, and can be pointed at" {
  tab = open_tab("/")
  tab.click("Tub")
  tab.type("Scale reads", "318")
  tab.click("Set aside")
  expect tab.is_visible("It's on the tray. Mark it as piece 3.")
  expect total(tab) == "$0.00" and left(tab) == "1,800 g left"

  tab.click("Piece")
  expect not tab.is_visible("Scale reads")
  tab.click("Piece 3: 300 g")
  expect tab.value("Wrapping") == "18"
  tab.type("Scale reads", "318")
  tab.click("Add to receipt")
  expect total(tab) == "$9.00" and tab.is_visible("Scale reads")
  tab.click("Piece")
  expect tab.texts(css(".tray button")) == ["Piece 1: 188 g", "Piece 2: 262 g"]
}

test "two tabs can't both sell one piece" {
  (first, second) = (open_tab("/"), open_tab("/"))
  for tab in [first, second] {
    tab.click("10%")
    tab.click("Use piece 1")
    tab.type("Scale reads", "194")
  }

  first.click("Add to receipt")
  expect second.is_disabled("Add to receipt") and offered(second).is_empty()
  expect total(second) == "$5.64"
}

test "a piece of a wheel that's removed isn't taken for the next wheel's piece of that number" {
  tab = open_tab("/")
  tab.click("10%")
  tab.click("Use piece 1")
  tab.click("Wheels")
  tab.click("Remove Hillside Tomme")
  tab.click("Till")
  expect offered(tab)[0] == "Piece 1: 235 g" and tab.is_visible("Use piece 1")
}

test "a piece that went back isn't chosen again by a wider leeway" {
  tab = open_tab("/")
  tab.click("10%")
  tab.click("Use piece 1")

  // They'd rather have $5 worth. The wedge comes out heavy, and they say that's all right.
  tab.click("$5")
  tab.type("Scale reads", "196")
  tab.click("15%")
  tab.type("Scale reads", "196")
  tab.click("Add to receipt")
  expect tab.texts(css("figcaption span"))[0] == "There's 1,160 g on the board."
}

test "a piece that's undone doesn't pass its choice on to the next one with its number" {
  tab = open_tab("/")
  tab.click("5%")
  tab.type("Scale reads", "208")
  tab.click("Set aside")
  tab.click("Use piece 3")
  tab.click("Undo")
  tab.type("Scale reads", "203")
  tab.click("Set aside")
  expect tab.texts(css("figcaption strong")) == ["Cut at 30°"]
}

// It's $5.64 at 188 g and $30.00/kg.
test "in pounds, a piece is offered by the pounds and the price that are shown" {
  tab = open_in_pounds()
  tab.type("Dollars' worth", "5.63")
  expect offered(tab) == ["Piece 1: 0.414 lb", "$5.63, spot on"]
  tab.type("Dollars' worth", "5.64")
  expect offered(tab).is_empty()
  for target in ["Weight", "½ lb", "25%"] { tab.click(target) }
  expect offered(tab)
    == ["Piece 2: 0.578 lb", "$7.87, 0.078 lb over", "Piece 1: 0.414 lb", "$5.63, 0.086 lb under"]
}

test "a piece that's set aside in pounds is offered and sold at those pounds" {
  tab = open_in_pounds()
  set_paper_in_pounds(tab, "0.01")
  choose(tab, "Red Barn Gouda")
  tab.type("Scale reads", "0.47")
  for target in ["Set aside", "Weight"] { tab.click(target) }
  for (wanted, percent, side, is_offered) in [
    ("0.46", "None", "Either way", true),
    ("0.399", "15%", "Either way", false),
    ("0.459", "5%", "Not over", false),
    ("0.4", "15%", "Either way", true),
  ] {
    tab.type("Pounds wanted", wanted)
    for target in [percent, side] { tab.click(target) }
    expect tab.is_visible("Piece 1: 0.460 lb") == is_offered
  }

  tab.click("Use piece 1")
  expect tab.value("Wrapping") == "0.010"
  tab.type("Scale reads", "0.47")
  expect scale_notes(tab) == ["0.060 lb over, and within their leeway."]
  tab.click("Add to receipt")
  expect total(tab) == "$5.84"
  tab.click("Closing")
  expect account(tab, "Red Barn Gouda", ".grams")
    == ["0.461 lb", "0.000 lb", "0.000 lb", "0.000 lb", "7.476 lb"]
}
