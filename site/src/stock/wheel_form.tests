// Saying how much of the round is still uncut.
import test_tabs { BrowserTab, css, open_tab }
import ../steps {
  account, choose, close_market, count_parts, count_wheel, edit_wheel, gouda, lose, ring_up,
  say_degrees, tomme,
}

with test_tabs

fn six_dollars_of(tab: BrowserTab, cheese: Str) -> List<Text> {
  tab.click("Till")
  choose(tab, cheese)
  tab.click("$6")
  tab.texts(css("figcaption > *"))
}

fn degrees_drawn(tab: BrowserTab) -> Text? { tab.attribute("Knife angle", "aria-valuemax") }

test "a wheel that has dried is cut true once she says that it's whole" {
  tab = open_tab("/")
  count_wheel(tab, gouda, 3240)
  expect six_dollars_of(tab, gouda)
    == ["Cut at 21°", "4.5 cm along the rind from 0°", "About 214 g and $5.99"]

  edit_wheel(tab, gouda)
  tab.type("Cost ($/kg)", "17")
  tab.click("Save")
  expect six_dollars_of(tab, gouda)[0] == "Cut at 21°" and degrees_drawn(tab) == "324"

  say_degrees(tab, gouda, 360)
  expect six_dollars_of(tab, gouda)[..2] == ["Cut at 24°", "5.0 cm along the rind from 0°"]
  expect degrees_drawn(tab) == "360"
  tab.click("Closing")
  expect account(tab, gouda, ".grams") == ["0 g", "0 g", "0 g", "360 g", "3,240 g"]

  tab.click("Undo")
  expect six_dollars_of(tab, gouda)[0] == "Cut at 21°"
}

test "the degrees last through a closing, a reload and a mistyped count that's mended" {
  tab = open_tab("/")
  ring_up(tab, gouda, "1806")
  tab.click("Paid by card")
  count_wheel(tab, gouda, 1620)
  say_degrees(tab, gouda, 180)
  expect six_dollars_of(tab, gouda)[0] == "Cut at 24°"

  close_market(tab)
  tab.reload()
  expect six_dollars_of(tab, gouda)[0] == "Cut at 24°"

  for reading in [16_200, 1620] { count_wheel(tab, gouda, reading) }
  expect six_dollars_of(tab, gouda)[0] == "Cut at 24°" and degrees_drawn(tab) == "180"
}

type Past = nothing | sale | set_aside | put_back | earlier_market | heavy_piece | other_degrees

fn live_through(tab: BrowserTab, past: Past) {
  match past {
    :nothing => {}
    :sale => ring_up(tab, tomme, "906")
    :set_aside => {
      tab.type("Scale reads", "906")
      tab.click("Set aside")
    }
    :put_back => {
      ring_up(tab, tomme, "906")
      tab.click("Put back 900 g of {tomme}")
    }
    :earlier_market => {
      lose(tab, "Trim", 900)
      close_market(tab)
      tab.click("Till")
    }
    :heavy_piece => count_parts(tab, tomme, [("Piece 1", 18_806)])
    :other_degrees => say_degrees(tab, tomme, 15)
  }
}

// Whatever the books had, 400 g are on the board, and $6 buys half of that.
test "whatever a wheel has been through, half of the uncut grams is half of the degrees she said" {
  set_time_limit(120s)
  (past, degrees) = (Past.all[each(0..Past.all.size)], each(90, 360))
  tab = open_tab("/")
  live_through(tab, past)
  count_wheel(tab, tomme, 400)
  say_degrees(tab, tomme, degrees)
  expect six_dollars_of(tab, tomme)[0] == "Cut at {degrees / 2}°"
  expect degrees_drawn(tab) == "{degrees}"

  // What happens to the pieces has no bearing on the board.
  count_parts(tab, tomme, [("Piece 1", 0), ("Piece 2", 2626)])
  tab.click("Till")
  lose(tab, "Taste", 200)
  expect degrees_drawn(tab) == "{degrees / 2}"
}

test "the slider starts at the wheel's angle, and can be moved up to a whole round" {
  tab = open_tab("/")
  count_wheel(tab, gouda, 3580)
  edit_wheel(tab, gouda)
  expect tab.has_text(css("dialog"), "358° of a round")
  expect tab.value("Degrees of the round") == "355"
  tab.type("Degrees of the round", "360")
  expect tab.has_text(css("dialog"), "A whole round")
}

test "the degrees aren't offered when only pieces are left" {
  tab = open_tab("/")
  count_wheel(tab, tomme, 0)
  edit_wheel(tab, tomme)
  expect not tab.is_visible("Degrees of the round")
  tab.type("Price ($/kg)", "20")
  tab.click("Save")
  expect tab.texts(css("tbody tr:first-child > *"))[1] == "$20.00/kg"
}

test "a round of over 200 kg is refused, along with the rest of the form" {
  tab = open_tab("/")
  count_wheel(tab, tomme, 50_000)
  edit_wheel(tab, tomme)
  tab.type("Price ($/kg)", "20")
  tab.type("Degrees of the round", "85")
  expect tab.texts(css("dialog p.danger")) == ["The whole round would weigh over 200 kg."]
  tab.click("Save")
  expect tab.texts(css("tbody tr:first-child > *"))[1] == "$30.00/kg"

  tab.type("Degrees of the round", "90")
  expect tab.count(css("dialog p.danger")) == 0
  tab.click("Save")
  expect six_dollars_of(tab, tomme)[0] == "Cut at 0.5°" and degrees_drawn(tab) == "90"
}

test "degrees that she said before another tab cut the wheel aren't saved for what's left" {
  (tab, other) = (open_tab("/"), open_tab("/"))
  edit_wheel(tab, gouda)
  tab.type("Cost ($/kg)", "17")
  tab.type("Degrees of the round", "350")
  ring_up(other, tomme, "106")
  expect tab.value("Degrees of the round") == "350"
  ring_up(other, gouda, "1806")
  expect tab.value("Degrees of the round") == "180" and tab.value("Cost ($/kg)") == "17"
  tab.click("Save")
  expect six_dollars_of(tab, gouda)[0] == "Cut at 21°" and degrees_drawn(tab) == "180"
}
