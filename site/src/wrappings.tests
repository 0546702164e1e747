// What the till takes off for each wrapping, and changing that, which is an entry like any other.
import random
import test_tabs { BrowserTab, css, open_blank_tab, open_tab }
import ./rules/sample
import ./rules/wrapping { Wrappings }
import ./steps {
  choose, clear_the_stall, gouda, open_apart, open_in_pounds, pass_on, ring_up, save_books,
  set_aside, total,
}

with test_tabs

fn change(tab: BrowserTab, field: Str, weight: Str) {
  tab.click("Wheels")
  tab.type(field, weight)
  tab.click("Till")
}

// What the Wheels screen has for paper and for a tub.
fn shown(tab: BrowserTab) -> (Text, Text) {
  tab.click("Wheels")
  weights = (tab.value("Paper (g)"), tab.value("Tub (g)"))
  tab.click("Till")
  weights
}

// A browser that's killed can lose whatever the page kept outside the :unsent area.
fn crash(tab: BrowserTab) {
  for key in tab.stored_keys(:local) { tab.store(:local, key, none, is_heard: false) }
  tab.reload()
}

fn expect_heavier_paper(tab: BrowserTab) {
  ring_up(tab, gouda, "112")
  expect tab.is_visible("112 g − 12 g wrapping") and total(tab) == "$2.80"
}

test "new paper is taken off fresh wedges, and a piece keeps the paper that it's in" {
  tab = open_tab("/")
  tab.click("Wheels")
  tab.type("Paper (g)", "10")
  tab.click("Till")
  ring_up(tab, "Hillside Tomme", "110")
  expect total(tab) == "$3.00"
  tab.click("Piece")
  tab.click("Piece 1: 188 g")
  expect tab.value("Wrapping") == "6"
}

test "each wrapping takes off its own weight" {
  tab = open_tab("/")
  tab.click("Wheels")
  tab.type("Tub (g)", "25")
  tab.click("Till")
  tab.type("Scale reads", "200")
  for (wrapping, net) in [("Bare", "200 g"), ("Paper", "194 g"), ("Tub", "175 g")] {
    tab.click(wrapping)
    expect tab.texts(css(".net output")) == [net]
  }
}

test "tapping a wrapping replaces whatever was typed for it" {
  tab = open_tab("/")
  for typed in ["9", "", "lots"] {
    tab.type("Wrapping", typed)
    tab.click("Paper")
    expect tab.value("Wrapping") == "6"
  }
}

test "tapping the wrapping that's already chosen leaves a mistyped reading to be mended" {
  tab = open_tab("/")
  tab.type("Scale reads", "0.25")
  tab.click("Paper")
  expect tab.value("Scale reads") == "0.25"
}

test "the scale goes back to paper after a wedge, and at a change of cheese or customer" {
  tab = open_tab("/")
  choose(tab, "Meadow Brie")
  tab.click("Tub")
  expect tab.value("Wrapping") == "18"
  set_aside(tab, "Meadow Brie", "268")
  expect tab.value("Wrapping") == "6"
  tab.click("Tub")
  choose(tab, gouda)
  expect tab.value("Wrapping") == "6"
  for target in ["Tub", "New customer"] { tab.click(target) }
  expect tab.value("Wrapping") == "6"
}

test "heavier paper that's entered in another tab isn't charged as cheese" {
  (till, office) = (open_tab("/"), open_tab("/"))
  office.click("Wheels")
  office.type("Paper (g)", "20")
  office.press("enter")
  ring_up(till, "Hillside Tomme", "120")
  expect total(till) == "$3.00"
}

// A weight that she typed is her own, even if it's what the paper used to weigh.
test "a wedge is booked less what its wrapping weighs now, whichever tab changed that" {
  (wrapping, grams) = each(("Bare", 0), ("Paper", 20), ("Tub", 31), ("typed", 6))
  (button, is_heard) = (each("Add to receipt", "Set aside"), each(true, false))
  tab = open_tab("/")
  choose(tab, "Red Barn Gouda")
  tab.type("Dollars' worth", "")
  if wrapping == "typed" { tab.type("Wrapping", "6") } else { tab.click(wrapping) }
  tab.type("Scale reads", "{100 + grams}")
  var elsewhere = sample.stall()
  elsewhere.set_wrappings(Wrappings { paper: 20, tub: 31 })
  save_books(tab, elsewhere, is_heard: is_heard)
  tab.click(button)

  // A tab that slept through the change may show her the new sum first.
  if not is_heard and tab.is_visible("There's 3,600 g on the board.") { tab.click(button) }
  expect tab.is_visible("There's 3,500 g on the board.")
}

// 0.030 lb comes to 14 g, which would be 0.031 lb.
test "in pounds, each wrapping takes off what was entered for it" {
  tab = open_in_pounds()
  tab.click("Wheels")
  expect tab.value("Paper (lb)") == "0.013" and tab.value("Tub (lb)") == "0.040"
  tab.type("Tub (lb)", "0.03")
  tab.type("Paper (lb)", "0.0105")
  tab.click("Till")
  tab.type("Scale reads", "0.5")
  for (wrapping, net) in [("Bare", "0.500 lb"), ("Paper", "0.487 lb"), ("Tub", "0.470 lb")] {
    tab.click(wrapping)
    expect tab.texts(css(".net output")) == [net]
  }

  tab.type("Wrapping", "0.02")
  expect tab.texts(css(".net output")) == ["0.480 lb"]
}

test "paper that's changed on a full device is saved with the next entry" {
  tab = open_tab("/")
  tab.set_storage_full(true)
  ring_up(tab, gouda, "106")
  change(tab, "Paper (g)", "12")
  expect tab.is_visible(css(".alert")) and total(tab) == "$2.80"
  tab.set_storage_full(false)
  tab.click("Paid by card")
  tab.reload()
  expect_heavier_paper(tab)
}

test "a crash that keeps a sale keeps the paper that was changed before it" {
  tab = open_tab("/")
  change(tab, "Paper (g)", "12")
  ring_up(tab, gouda, "212")
  tab.click("Paid by card")
  crash(tab)
  expect total(tab) == "$5.60"
  expect_heavier_paper(tab)
}

test "Undo takes back a change of wrapping, and nothing else" {
  tab = open_tab("/")
  ring_up(tab, "Hillside Tomme", "106")
  tab.click("Paid by card")
  change(tab, "Paper (g)", "60")
  tab.click("Undo")
  expect shown(tab) == ("6", "18") and tab.texts(css(".tender span")) == ["Card", "$3.00"]
}

test "clearing the stall keeps the wrappings" {
  tab = open_tab("/")
  change(tab, "Paper (g)", "12")
  clear_the_stall(tab)
  tab.reload()
  expect shown(tab) == ("12", "18")
}

// An earlier version saved Paper as 12 g, apart from the books.
fn open_with_older_paper() -> BrowserTab {
  tab = open_blank_tab()
  tab.store(:local, "wrappings", `{"paper":12,"tub":18}`)
  tab.visit("/")
  tab
}

test "wrappings that an earlier version saved are kept" {
  tab = open_with_older_paper()
  expect_heavier_paper(tab)
  change(tab, "Tub (g)", "25")
  tab.reload()
  expect shown(tab) == ("12", "25")
}

test "undoing a change of wrapping goes back to the one that an earlier version saved" {
  tab = open_with_older_paper()
  tab.click("Wheels")
  tab.type("Paper (g)", "9")
  tab.press("enter")
  tab.click("Undo")
  expect shown(tab) == ("12", "18")
  tab.reload()
  expect_heavier_paper(tab)
}

test "a wrapping that's typed again just as it's shown isn't an entry" {
  tab = open_tab("/")
  change(tab, "Paper (g)", "06")
  expect tab.is_disabled("Undo")
}

test "a change of wrapping that's refused doesn't stay in its field" {
  (tab, other) = (open_tab("/"), open_apart())
  ring_up(other, gouda, "106")
  tab.click("Wheels")
  pass_on(other, tab, is_heard: false)
  for is_refused in [true, false] {
    tab.type("Paper (g)", "12")
    tab.press("enter")
    expect tab.is_visible("Another tab has changed the books. Check them, and try again.")
    expect tab.value("Paper (g)") == (if is_refused { "6" } else { "12" })
  }
}

test "when the tabs disagree, an unsaved change of wrapping is named, and no other is taken" {
  (first, second) = (open_tab("/"), open_tab("/"))
  first.set_storage_full(true)
  change(first, "Paper (g)", "12")
  first.set_storage_full(false)
  ring_up(second, gouda, "106")
  change(first, "Tub (g)", "25")
  expect first.is_visible("Other unsaved entries: the change of Paper to 12 g.")
  expect shown(first) == ("12", "18")
  first.click("Drop the unsaved entries and carry on")
  expect shown(first) == ("6", "18")
}

// The stall as the seller would note it.
data Noted { paper: Int = 6, tub: Int = 18, lines: Int = 0 }

type Act = paper | tub | sale | undo | reload | crash

test "whatever she does, the wrappings and the sales are saved, undone and lost together" {
  set_time_limit(5m)
  var rng = random.new(each(1, 2, 3, 4, 5, 6))
  tab = open_tab("/")
  ring_up(tab, gouda, "106")
  tab.reload()
  var now = Noted { lines: 1 }, kept = now, earlier = List<Noted>()
  for step in 1..=12 {
    (act, is_full) = (Act.all[rng.below(Act.all.size)], rng.below(2) == 0)
    tab.set_storage_full(is_full)
    if act is :paper | :tub | :sale { earlier.push(now) }
    match act {
      :paper => {
        now.paper = 20 + step
        change(tab, "Paper (g)", "{now.paper}")
      }
      :tub => {
        now.tub = 40 + step
        change(tab, "Tub (g)", "{now.tub}")
      }
      :sale => {
        now.lines += 1
        ring_up(tab, gouda, "{100 + now.paper}")
      }
      :undo => {
        now = earlier.pop() else continue
        tab.click("Undo")
      }
      :reload | :crash => {
        if act == :crash { crash(tab) } else { tab.reload() }
        now = kept
        earlier.clear()
      }
    }

    if not is_full { kept = now }
    expect shown(tab) == ("{now.paper}", "{now.tub}")
    expect tab.texts(css(".item :last-child")) == List<Text>.filled(now.lines, "$2.80")
    expect tab.is_visible(css(".alert")) == (now != kept)
  }
}
