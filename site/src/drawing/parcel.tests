import test_tabs { BrowserTab, css, open_tab }
import ../steps { count_parts, count_wheel, point_at, ring_up, total }

with test_tabs

const tomme = "Hillside Tomme"

fn say_degrees(tab: BrowserTab, degrees: Int) {
  for target in ["Wheels", "Edit {tomme}"] { tab.click(target) }
  for stop in [100, degrees] { tab.type("Degrees of the round", "{stop}") }
  tab.click("Save")
}

fn is_full_circle(tab: BrowserTab) -> Bool { tab.count(css(".parcel circle.paste")) == 1 }

test "a piece that outweighs what the last sliver says of the round is drawn, and sold" {
  tab = open_tab("/")
  ring_up(tab, tomme, 1346)
  tab.click("Paid by card")
  say_degrees(tab, 15)
  point_at(tab, tomme, "Piece 2: 262 g")
  expect is_full_circle(tab)
  ring_up(tab, tomme, 268)
  expect total(tab) == "$7.86"
}

test "so is one that outweighs the round because of a mistyped count" {
  (before, after) = (open_tab("/"), open_tab("/", browser: "phone"))
  count_wheel(before, tomme, 135)
  for tab in [before, after] { say_degrees(tab, 205) }
  count_parts(after, tomme, [("Piece 2", 2680)])
  point_at(before, tomme, "Piece 2: 262 g")
  point_at(after, tomme, "Piece 2: 2,674 g")
  expect is_full_circle(before) and is_full_circle(after)
}
