// Saying how much of the round is still uncut.
import test_tabs { BrowserTab, css, open_tab }
import ../steps { account, choose, close_market, count_wheel, ring_up }

with test_tabs

const gouda = "Red Barn Gouda"

fn open_form(tab: BrowserTab, cheese: Str) {
  tab.click("Wheels")
  tab.click("Edit {cheese}")
}

fn say_degrees(tab: BrowserTab, cheese: Str, degrees: Int) {
  open_form(tab, cheese)
  tab.type("Degrees of the round", "{degrees}")
  tab.click("Save")
}

fn six_dollars_of(tab: BrowserTab, cheese: Str) -> List<Text> {
  tab.click("Till")
  choose(tab, cheese)
  tab.click("$6")
  tab.texts(css("figcaption > *"))
}

fn degrees_drawn(tab: BrowserTab) -> Text? { tab.attribute("Knife angle", "aria-valuemax") }

test "a wheel that has dried is cut true once she says that it's whole" {
  tab = open_tab("/")
  count_wheel(tab, gouda, 3240)
  expect six_dollars_of(tab, gouda)
    == ["Cut at 21°", "4.5 cm along the rind from 0°", "About 214 g and $5.99"]

  open_form(tab, gouda)
  tab.type("Cost ($/kg)", "17")
  tab.click("Save")
  expect six_dollars_of(tab, gouda)[0] == "Cut at 21°" and degrees_drawn(tab) == "324"

  say_degrees(tab, gouda, 360)
  expect six_dollars_of(tab, gouda)[..2] == ["Cut at 24°", "5.0 cm along the rind from 0°"]
  expect degrees_drawn(tab) == "360"
  tab.click("Closing")
  expect account(tab, gouda, ".grams") == ["0 g", "0 g", "0 g", "360 g", "3,240 g"]

  tab.click("Undo")
  expect six_dollars_of(tab, gouda)[0] == "Cut at 21°"
}

test "the degrees last through a closing, a reload and a mistyped count that's mended" {
  tab = open_tab("/")
  ring_up(tab, gouda, 1806)
  tab.click("Paid by card")
  count_wheel(tab, gouda, 1620)
  say_degrees(tab, gouda, 180)
  expect six_dollars_of(tab, gouda)[0] == "Cut at 24°"

  close_market(tab)
  tab.reload()
  expect six_dollars_of(tab, gouda)[0] == "Cut at 24°"

  for reading in [16_200, 1620] { count_wheel(tab, gouda, reading) }
  expect six_dollars_of(tab, gouda)[0] == "Cut at 24°" and degrees_drawn(tab) == "180"
}
