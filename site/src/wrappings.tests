// A change of wrapping is an entry like any other.
import random
import test_tabs { BrowserTab, css, open_blank_tab, open_tab }
import ./steps { clear_the_stall, gouda, open_apart, pass_on, ring_up, total }

with test_tabs

fn change(tab: BrowserTab, field: Str, weight: Str) {
  tab.click("Wheels")
  tab.type(field, weight)
  tab.click("Till")
}

// What the Wheels screen has for paper and for a tub.
fn shown(tab: BrowserTab) -> (Text, Text) {
  tab.click("Wheels")
  weights = (tab.value("Paper (g)"), tab.value("Tub (g)"))
  tab.click("Till")
  weights
}

// A browser that's killed can lose whatever the page kept outside the :unsent area.
fn crash(tab: BrowserTab) {
  for key in tab.stored_keys(:local) { tab.store(:local, key, none, is_heard: false) }
  tab.reload()
}

fn expect_heavier_paper(tab: BrowserTab) {
  ring_up(tab, gouda, "112")
  expect tab.is_visible("112 g − 12 g wrapping") and total(tab) == "$2.80"
}

test "paper that's changed on a full device is saved with the next entry" {
  tab = open_tab("/")
  tab.set_storage_full(true)
  ring_up(tab, gouda, "106")
  change(tab, "Paper (g)", "12")
  expect tab.is_visible(css(".alert")) and total(tab) == "$2.80"
  tab.set_storage_full(false)
  tab.click("Paid by card")
  tab.reload()
  expect_heavier_paper(tab)
}

test "a crash that keeps a sale keeps the paper that was changed before it" {
  tab = open_tab("/")
  change(tab, "Paper (g)", "12")
  ring_up(tab, gouda, "212")
  tab.click("Paid by card")
  crash(tab)
  expect total(tab) == "$5.60"
  expect_heavier_paper(tab)
}

test "Undo takes back a change of wrapping, and nothing else" {
  tab = open_tab("/")
  ring_up(tab, "Hillside Tomme", "106")
  tab.click("Paid by card")
  change(tab, "Paper (g)", "60")
  tab.click("Undo")
  expect shown(tab) == ("6", "18") and tab.texts(css(".tender span")) == ["Card", "$3.00"]
}

test "clearing the stall keeps the wrappings" {
  tab = open_tab("/")
  change(tab, "Paper (g)", "12")
  clear_the_stall(tab)
  tab.reload()
  expect shown(tab) == ("12", "18")
}

test "wrappings that an earlier version saved are kept" {
  tab = open_blank_tab()
  tab.store(:local, "wrappings", `{"paper":12,"tub":18}`)
  tab.visit("/")
  expect_heavier_paper(tab)
  change(tab, "Tub (g)", "25")
  tab.reload()
  expect shown(tab) == ("12", "25")
}

test "a weight that's typed again just as it's shown isn't an entry" {
  tab = open_tab("/")
  change(tab, "Paper (g)", "06")
  expect tab.is_disabled("Undo")
}

test "a change that's refused doesn't stay in its field" {
  (tab, other) = (open_tab("/"), open_apart())
  ring_up(other, gouda, "106")
  tab.click("Wheels")
  pass_on(other, tab, is_heard: false)
  for is_refused in [true, false] {
    tab.type("Paper (g)", "12")
    tab.press("enter")
    expect tab.is_visible("Another tab has changed the books. Check them, and try again.")
    expect tab.value("Paper (g)") == (if is_refused { "6" } else { "12" })
  }
}

test "when the tabs disagree, an unsaved change is named, and no other is taken" {
  (first, second) = (open_tab("/"), open_tab("/"))
  first.set_storage_full(true)
  change(first, "Paper (g)", "12")
  first.set_storage_full(false)
  ring_up(second, gouda, "106")
  change(first, "Tub (g)", "25")
  expect first.is_visible("Other unsaved entries: the change of Paper to 12 g.")
  expect shown(first) == ("12", "18")
  first.click("Drop the unsaved entries and carry on")
  expect shown(first) == ("6", "18")
}

// The stall as the seller would note it.
data Noted { paper: Int = 6, tub: Int = 18, lines: Int = 0 }

type Act = paper | tub | sale | undo | reload | crash

test "whatever she does, the wrappings and the sales are saved, undone and lost together" {
  set_time_limit(5m)
  var rng = random.new(each(1, 2, 3, 4, 5, 6))
  tab = open_tab("/")
  ring_up(tab, gouda, "106")
  tab.reload()
  var now = Noted { lines: 1 }, kept = now, earlier = List<Noted>()
  for step in 1..=12 {
    (act, is_full) = (Act.all[rng.below(Act.all.size)], rng.below(2) == 0)
    tab.set_storage_full(is_full)
    if act is :paper | :tub | :sale { earlier.push(now) }
    match act {
      :paper => {
        now.paper = 20 + step
        change(tab, "Paper (g)", "{now.paper}")
      }
      :tub => {
        now.tub = 40 + step
        change(tab, "Tub (g)", "{now.tub}")
      }
      :sale => {
        now.lines += 1
        ring_up(tab, gouda, "{100 + now.paper}")
      }
      :undo => {
        now = earlier.pop() else continue
        tab.click("Undo")
      }
      :reload | :crash => {
        if act == :crash { crash(tab) } else { tab.reload() }
        now = kept
        earlier.clear()
      }
    }

    if not is_full { kept = now }
    expect shown(tab) == ("{now.paper}", "{now.tub}")
    expect tab.texts(css(".item :last-child")) == List<Text>.filled(now.lines, "$2.80")
    expect tab.is_visible(css(".alert")) == (now != kept)
  }
}
