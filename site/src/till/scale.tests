import test_tabs { BrowserTab, css, open_tab }
import ../steps { account, choose, left, lose, open_in_pounds, ring_up, scale_notes, total }

with test_tabs

test "the receipt charges the reading minus the wrapping, and not what was asked for" {
  tab = open_tab("/")
  tab.type("Scale reads", "218")
  expect tab.texts(css(".sum output")) == ["212 g", "$6.36"]
  tab.press_in("Scale reads", "enter")
  expect left(tab) == "1,588 g left"

  choose(tab, "Creek Blue")
  tab.click("Tub")
  ring_up(tab, "Creek Blue", "131")
  expect tab.texts(css(".slip li span, .slip li small")) == [
    "Hillside Tomme", "$6.36", "218 g − 6 g wrapping", "212 g at $30.00/kg",
    "Creek Blue", "$4.75", "131 g − 18 g wrapping", "113 g at $42.00/kg",
  ]
  tab.reload()
  expect total(tab) == "$11.11"
}

test "a reading can't be rung up twice, or for another cheese" {
  tab = open_tab("/")
  ring_up(tab, "Hillside Tomme", "218")
  expect tab.value("Scale reads") == "" and tab.is_disabled("Add to receipt")
  tab.type("Scale reads", "100")
  choose(tab, "Baby Swiss")
  expect tab.value("Scale reads") == "" and tab.is_disabled("Add to receipt")
}

test "nothing is sold without some cheese on the scale" {
  tab = open_tab("/")
  for typed in ["", "6", "-200", "0.218", "lots", "1357"] {
    tab.type("Scale reads", typed)
    expect tab.is_disabled("Add to receipt")
  }

  tab.type("Scale reads", "218")
  tab.type("Wrapping", "")
  expect tab.is_disabled("Add to receipt")
  expect scale_notes(tab) == ["Enter what the wrapping weighs, or 0."]
}

test "the scale says how close the cut came" {
  tab = open_tab("/")
  tab.click("5%")
  for (typed, note) in [
    ("206", "Spot on!"),
    ("216", "$0.30 over, and within their leeway."),
    ("195", "$0.33 under. Ask if that's all right."),
    ("26", "$5.40 under. Is the reading right?"),
  ] {
    tab.type("Scale reads", typed)
    expect scale_notes(tab) == [note]
  }
}

test "the last of a wheel is charged in full, though the books had less" {
  tab = open_tab("/")
  choose(tab, "Ashed Goat")
  tab.type("Dollars' worth", "")
  tab.type("Scale reads", "816")
  expect scale_notes(tab) == ["The books have only 800 g on the board."]
  tab.click("This is the last of the wheel")
  expect scale_notes(tab) == ["The books have 800 g, so it will be counted 10 g over."]
  tab.click("Add to receipt")
  expect total(tab) == "$38.88" and left(tab) == "Sold out"
  expect tab.is_visible("This one has sold out.")
}

test "Undo takes back a mistyped sale, but never another tab's" {
  tab = open_tab("/")
  ring_up(tab, "Hillside Tomme", "106")
  ring_up(tab, "Hillside Tomme", "812")
  tab.click("Undo")
  expect total(tab) == "$3.00" and left(tab) == "1,700 g left"
  expect tab.is_visible("Undid the sale of Hillside Tomme.") and tab.is_enabled("Undo")

  ring_up(open_tab("/"), "Baby Swiss", "106")
  expect total(tab) == "$5.60" and tab.is_disabled("Undo")
}

test "a wedge that's put back leaves the receipt, and stays cut" {
  tab = open_tab("/")
  ring_up(tab, "Hillside Tomme", "106")
  ring_up(tab, "Hillside Tomme", "206")
  tab.click("Put back 100 g of Hillside Tomme")
  expect total(tab) == "$6.00" and left(tab) == "1,600 g left"
  expect tab.is_visible("There's 1,050 g on the board.")
}

test "a small cut after all doesn't write off the rest of the wheel" {
  tab = open_tab("/")
  tab.type("Dollars' worth", "50")
  tab.type("Scale reads", "1340")
  expect tab.is_checked("This is the last of the wheel")
  ring_up(tab, "Hillside Tomme", "206")
  expect left(tab) == "1,600 g left"
}

test "Enter goes from the request to the scale" {
  tab = open_tab("/")
  tab.press_in("Dollars' worth", "enter")
  expect tab.is_focused("Scale reads")
}

// Three quarters of the 1,350 g on the board is 1,012.5 g.
test "the last of the wheel ticks itself only if that was advised, and most of it is on the scale" {
  tab = open_tab("/")
  tab.type("Scale reads", "1018")
  expect not tab.is_visible("This is the last of the wheel")
  tab.type("Scale reads", "1019")
  expect not tab.is_checked("This is the last of the wheel")
  tab.type("Scale reads", "1346")
  expect not tab.is_checked("This is the last of the wheel")
  tab.type("Dollars' worth", "50")
  expect tab.is_checked("This is the last of the wheel")
  tab.type("Scale reads", "1018")
  expect not tab.is_checked("This is the last of the wheel")

  tab.type("Scale reads", "1346")
  tab.click("This is the last of the wheel")
  tab.click("Add to receipt")
  expect tab.is_visible("There's 10 g on the board.")
}

test "on a scrap, being within 20 g isn't enough unless that's over three quarters of it" {
  tab = open_tab("/")
  lose(tab, "Trim", 1310)
  tab.type("Scale reads", "36")
  expect not tab.is_checked("This is the last of the wheel")
  tab.type("Scale reads", "37")
  expect tab.is_checked("This is the last of the wheel")
}

test "a tick that was meant for one customer doesn't write off the wheel for the next" {
  tab = open_tab("/")
  ring_up(tab, "Hillside Tomme", "106")
  tab.type("Dollars' worth", "50")
  tab.click("This is the last of the wheel")
  tab.click("Paid by card")

  tab.type("Dollars' worth", "50")
  ring_up(tab, "Hillside Tomme", "206")
  expect left(tab) == "1,500 g left"
}

test "a tick that has left the screen doesn't come back to write off the wheel" {
  tab = open_tab("/")
  tab.type("Dollars' worth", "50")
  tab.click("This is the last of the wheel")

  // They think again, and have a large wedge cut.
  tab.type("Dollars' worth", "33")
  ring_up(tab, "Hillside Tomme", "1106")
  expect left(tab) == "700 g left"
}

// The 1,350 g on the board are within that leeway, so she's advised to sell the rest.
fn ask_for_1100_grams() -> BrowserTab {
  tab = open_tab("/")
  tab.click("Weight")
  tab.type("Grams wanted", "1100")
  tab.click("25%")
  tab
}

test "a wedge that's cut in place of selling the rest leaves the rest on the board" {
  tab = ask_for_1100_grams()
  tab.type("Scale reads", "1106")
  expect not tab.is_checked("This is the last of the wheel")
  tab.click("Add to receipt")
  expect total(tab) == "$33.00" and tab.is_visible("There's 250 g on the board.")
  tab.click("Closing")
  expect account(tab, "Hillside Tomme", ".grams") == ["1,100 g", "0 g", "0 g", "0 g", "700 g"]
}

test "the last of the wheel ticks itself only within 20 g of the books, either way" {
  tab = ask_for_1100_grams()
  for (typed, is_ticked) in [("1335", false), ("1336", true), ("1376", true), ("1377", false)] {
    tab.type("Scale reads", typed)
    expect tab.is_checked("This is the last of the wheel") == is_ticked
  }

  expect tab.is_disabled("Add to receipt")
  tab.click("This is the last of the wheel")
  tab.click("Add to receipt")
  expect total(tab) == "$41.13"
  tab.click("Closing")
  expect account(tab, "Hillside Tomme", ".grams") == ["1,371 g", "0 g", "0 g", "−21 g", "450 g"]
}

test "in pounds, a reading has three places, and its cheese comes to at least a gram" {
  tab = open_in_pounds()
  expect tab.value("Wrapping") == "0.013"
  for (typed, note) in [
    ("0.4705", "Wrap it, and type the reading in pounds, to three places."),
    ("0.013", "That's no more than the wrapping."),
    ("0.014", "That's too little cheese to record. The least is 0.002 lb."),
    ("2.992", "The books have only 2.976 lb on the board."),
  ] {
    tab.type("Scale reads", typed)
    expect tab.is_disabled("Add to receipt") and tab.is_disabled("Set aside")
    expect scale_notes(tab) == [note]
  }

  tab.type("Scale reads", "0.015")
  expect tab.texts(css(".sum output")) == ["0.002 lb", "$0.03"]
  tab.click("Add to receipt")
  expect total(tab) == "$0.03"
  tab.click("Closing")
  tab.click("Spreadsheet")
  expect tab.downloads()[0].text().contains("Hillside Tomme,1800,1,0,0,0,1799,0.03,")
}

// 0.460 lb comes to 209 g, which would be 0.461 lb and over the leeway.
test "in pounds, the remark on a reading goes by the pounds on the scale" {
  tab = open_in_pounds()
  for target in ["Weight", "15%", "Bare"] { tab.click(target) }
  tab.type("Pounds wanted", "0.4")
  for (typed, note) in [
    ("0.4", "Spot on!"),
    ("0.46", "0.060 lb over, and within their leeway."),
    ("0.461", "0.061 lb over. Ask if that's all right."),
  ] {
    tab.type("Scale reads", typed)
    expect scale_notes(tab) == [note]
  }
}

test "in pounds, the last of the wheel still ticks itself within 20 g of the books" {
  tab = open_in_pounds()
  for target in ["Weight", "Bare"] { tab.click(target) }
  tab.type("Pounds wanted", "3")
  expect tab.texts(css("figcaption > *"))
    == ["No cut: sell the rest", "That's the last of the wheel", "About 2.976 lb and $40.50"]
  for (typed, is_ticked) in [("2.931", false), ("2.932", true), ("3.022", false), ("3.021", true)] {
    tab.type("Scale reads", typed)
    expect tab.is_checked("This is the last of the wheel") == is_ticked
  }

  expect scale_notes(tab)[1] == "The books have 2.976 lb, so it will be counted 0.044 lb over."
  tab.click("Add to receipt")
  expect total(tab) == "$41.12"
  tab.click("Closing")
  tab.click("Spreadsheet")
  sheet = tab.downloads()[0].text().replace(`"`, "")
  expect sheet.contains("Hillside Tomme,1800,1370,0,0,-20,450,41.12,")
}
