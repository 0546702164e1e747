import test_tabs { BrowserTab, css, open_tab }
import ../rules/fixtures { in_paper }
import ../rules/stall { Stall }
import ../rules/units { Mass }
import ../steps {
  count_parts, count_wheel, open_apart, open_with, point_at, ring_up, say_degrees, tomme, total,
}

with test_tabs

fn is_full_circle(tab: BrowserTab) -> Bool { tab.count(css(".parcel circle.paste")) == 1 }

test "a piece that outweighs what the last sliver says of the round is drawn, and sold" {
  tab = open_tab("/")
  ring_up(tab, tomme, "1346")
  tab.click("Paid by card")
  say_degrees(tab, tomme, 15)
  point_at(tab, tomme, "Piece 2: 262 g")
  expect is_full_circle(tab)
  ring_up(tab, tomme, "268")
  expect total(tab) == "$7.86"
}

test "a piece that outweighs the round because of a mistyped count is drawn as a full circle" {
  (before, after) = (open_tab("/"), open_apart())
  count_wheel(before, tomme, 135)
  for tab in [before, after] { say_degrees(tab, tomme, 205) }
  count_parts(after, tomme, [("Piece 2", 2680)])
  point_at(before, tomme, "Piece 2: 262 g")
  point_at(after, tomme, "Piece 2: 2,674 g")
  expect is_full_circle(before) and is_full_circle(after)
}

test "any piece on the tray is drawn as its share of the round, or else as a full circle" {
  set_time_limit(5m)
  (uncut, degrees) = (each(1, 135, 8000), each(15, 360))
  var stall = Stall()
  id = stall.add_wheel(fixtures.tomme().cheese, 3600, 3600)
  for _ in 0..6 { _ = stall.set_aside(id, in_paper(100)) }
  stall.count(id, :uncut, Mass { grams: uncut })
  stall.reshape(id, degrees)

  round = uncut * 360 / degrees
  weights = [1, round.ceil_div(3), max(1, round - 1), round, round + 1, 200_000]
  for i, grams in weights { stall.count(id, :piece(i + 1), Mass { grams }) }
  if each(false, true) { stall.close(Clock.now()) }

  tab = open_with(stall)
  tab.click("Piece")
  for i, grams in weights {
    tab.click("Piece {i + 1}: {grams.with_commas()} g")
    expect drawn_degrees(tab).is_near(min(360.0, 360.0 * F64(grams) / F64(round)), 0.051)
  }
}

// The slice is turned back by half of its angle.
fn drawn_degrees(tab: BrowserTab) -> F64 {
  transform = tab.attribute(css(".parcel > g:last-of-type"), "transform") else ""
  turn = transform.cut_last('(').1?.strip_suffix(")")?.to_float() else panic("it isn't turned")
  -2.0 * turn
}
