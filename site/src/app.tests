import test_tabs { BrowserTab, css, open_tab }
import ./steps {
  choose, gouda, open_in_pounds, ring_up, scale_notes, set_aside, total, work_a_morning,
}

with test_tabs

// README.md gives these steps, so change the two together.
test "one customer is served as README.md shows" {
  tab = open_tab("/")
  choose(tab, gouda)
  tab.click("$6")
  expect tab.texts(css("figcaption > *"))
    == ["Cut at 21°", "4.5 cm along the rind from 0°", "About 214 g and $5.99"]
  tab.type("Scale reads", "226")
  expect scale_notes(tab) == ["$0.16 over. Ask if that's all right."]
  tab.click("Add to receipt")
  expect tab.is_visible("226 g − 6 g wrapping") and total(tab) == "$6.16"
  tab.type("Cash given", "10")
  tab.click("Paid cash")
  expect tab.texts(css(".tender span")) == ["Cash", "$10.00", "Change", "$3.84"]
  for target in ["Taste", "10 g", "Record it", "Closing"] { tab.click(target) }
  expect tab.texts(css(".result dd")) == ["$2.36"]
}

test "every screen fits a phone and a tablet" {
  set_time_limit(120s)
  tab = open_tab("/")
  work_a_morning(tab)
  for width in [360, 1024] {
    tab.resize(width, 800)
    for shown in Screen.all {
      tab.click(shown.label)
      expect not tab.overflows_horizontally(css("html"))
    }
  }
}

test "the page survives a seller who presses anything" {
  set_time_limit(120s)
  tab = open_tab("/")
  work_a_morning(tab)
  tab.run_random_steps(100)
}

fn is_on_first_screen(tab: BrowserTab, selector: Str) -> Bool {
  box = tab.bounding_box(css(selector))
  box.y >= 0.0 and box.y + box.height <= 800.0 and box.x >= 0.0 and box.x + box.width <= 390.0
}

test "a phone keeps the angle and the total in sight, wherever she scrolls on the till" {
  set_time_limit(120s)
  tab = open_tab("/")
  expect not tab.is_visible(css(".glance"))
  tab.resize(390, 800)
  expect is_on_first_screen(tab, ".glance")
  for _ in 0..8 { ring_up(tab, "Hillside Tomme", "106") }
  tab.click("$6")
  tab.type("Scale reads", "206")
  expect is_on_first_screen(tab, ".glance") and is_on_first_screen(tab, "#reading")
  expect not tab.bounding_box(css(".glance")).overlaps(tab.bounding_box("Scale reads"))
  expect tab.texts(css(".glance strong")) == ["Cut at 30°", "$24.00"]

  for (down, end) in [(5000.0, ".checkout form"), (-5000.0, ".awning")] {
    tab.scroll_by(css(".glance"), 0.0, down)
    expect is_on_first_screen(tab, end) and is_on_first_screen(tab, ".glance")
  }

  for target in ["Paid by card", "Piece", "Piece 1: 188 g"] { tab.click(target) }
  expect tab.texts(css(".glance strong")) == ["No cut: take piece 1", "$0.00"]
}

test "on a phone, a weighed piece is sold without scrolling, and its button is in nothing's way" {
  set_time_limit(120s)
  button = "Sell as weighed: $6.00"
  tab = open_tab("/")
  tab.resize(390, 800)
  ring_up(tab, "Hillside Tomme", "106")
  set_aside(tab, "Hillside Tomme", "206")
  for target in ["$6", "Use piece 3"] { tab.click(target) }
  for (down, end) in [(5000.0, ".checkout form"), (-5000.0, ".awning")] {
    tab.scroll_by(css(".glance"), 0.0, down)
    expect is_on_first_screen(tab, end) and is_on_first_screen(tab, ".as-weighed")
    for other in [end, ".toast"] {
      expect not tab.bounding_box(button).overlaps(tab.bounding_box(css(other)))
    }
  }

  tab.focus("Scale reads")
  expect not tab.bounding_box(button).overlaps(tab.bounding_box("Scale reads"))
  tab.type("Scale reads", "20.5")
  expect not tab.is_visible(button)
  tab.type("Scale reads", "")

  // A second tap, by mistake, adds nothing.
  tab.double_click(button)
  expect total(tab) == "$9.00" and tab.is_visible("Paid by card")
}

test "in pounds, a phone has the angle and the total at the top, and while she types the reading" {
  set_time_limit(120s)
  tab = open_in_pounds()
  tab.resize(390, 800)
  choose(tab, "Red Barn Gouda")
  for target in ["Weight", "½ lb"] { tab.click(target) }
  expect is_on_first_screen(tab, ".awning") and is_on_first_screen(tab, ".glance")
  tab.type("Scale reads", "0.513")
  expect is_on_first_screen(tab, "#reading") and is_on_first_screen(tab, ".glance")
  expect tab.texts(css(".glance strong")) == ["Cut at 23°", "$0.00"]
}

test "in pounds, the scale's figures and the usual tastings aren't cut off" {
  set_time_limit(120s)
  tab = open_in_pounds()
  tab.type("Scale reads", "12.513")
  for width in [1280, 1024, 360] {
    tab.resize(width, 800)
    expect not tab.overflows_horizontally(css(".sum, .sum input"))
  }

  tab.click("Taste")
  expect not tab.overflows_horizontally(css("dialog, dialog form"))
}

test "in pounds, no screen speaks of grams" {
  tab = open_in_pounds()
  ring_up(tab, "Hillside Tomme", "0.47")
  tab.click("Paid by card")
  for shown in Screen.all {
    tab.click(shown.label)
    text = "{tab.texts(css("main"))[0]} "
    expect text.contains(" lb")
    for metric in [" g ", " g,", " g.", "(g)", "kg", " cm", "gram"] {
      expect not text.contains(metric)
    }
  }
}

test "in pounds, every screen fits, and the page survives a seller who presses anything" {
  set_time_limit(120s)
  tab = open_in_pounds()
  ring_up(tab, "Hillside Tomme", "0.47")
  tab.click("Paid by card")
  for width in [360, 1024] {
    tab.resize(width, 800)
    for shown in Screen.all {
      tab.click(shown.label)
      expect not tab.overflows_horizontally(css("html"))
    }
  }

  tab.run_random_steps(60)
}
