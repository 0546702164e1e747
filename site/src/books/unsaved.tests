// What becomes of entries that a full device couldn't save.
import random
import test_tabs { BrowserTab, css, open_tab }
import ../rules/quantities { Usd }
import ../steps {
  clear_the_stall, close_market, gouda, lose, point_at, receipt_totals, ring_up, save_text,
  saved_books, sell_by_card, set_aside, tomme,
}
import ../words { money }

with test_tabs

const carry_on = "Drop the unsaved entries and carry on"

fn warnings(tab: BrowserTab) -> Text { tab.texts(css("main > .alert")).join(" ") }
fn listed(tab: BrowserTab) -> List<Text> { tab.texts(css(".alert .slip :is(h2, span, small)")) }

// Receipt 1 is saved and receipt 2 isn't, though there's room again.
fn open_with_unsaved_sale() -> BrowserTab {
  tab = open_tab("/")
  sell_by_card(tab, gouda, "106")
  tab.set_storage_full(true)
  sell_by_card(tab, gouda, "206")
  tab.set_storage_full(false)
  tab
}

test "a tab with an unsaved sale takes no more once another has saved, and lists that sale" {
  (first, second) = (open_with_unsaved_sale(), open_tab("/"))
  sell_by_card(second, "Hillside Tomme", "106")
  ring_up(first, gouda, "306")
  expect not first.is_visible("Paid by card")
  expect warnings(first).contains("The tabs disagree") and not warnings(first).contains("room")
  expect listed(first) == [
    "Receipt 2", gouda, "$5.60", "206 g − 6 g wrapping", "200 g at $28.00/kg",
    "Total", "$5.60", "Card", "$5.60",
  ]

  first.click(carry_on)
  for reading in [306, 406] { sell_by_card(first, gouda, "{reading}") }
  for tab in [first, second] {
    tab.reload()
    expect receipt_totals(tab) == ["$2.80", "$3.00", "$8.40", "$11.20"] and warnings(tab) == ""
  }
}

test "carrying on while the device is full again warns only once there's a new entry to lose" {
  (first, second) = (open_with_unsaved_sale(), open_tab("/"))
  sell_by_card(second, tomme, "106")
  first.set_storage_full(true)
  first.click(carry_on)
  expect warnings(first) == ""
  sell_by_card(first, gouda, "306")
  expect warnings(first).contains("Make room")
  first.set_storage_full(false)
  sell_by_card(first, gouda, "406")
  first.reload()
  expect receipt_totals(first) == ["$2.80", "$3.00", "$8.40", "$11.20"]
}

test "if no other tab has saved, the next entry saves everything" {
  (tab, _) = (open_with_unsaved_sale(), open_tab("/"))
  expect warnings(tab).contains("Make room")
  ring_up(tab, gouda, "306")
  expect warnings(tab) == ""
  tab.click("Paid by card")
  sell_by_card(tab, gouda, "406")
  tab.reload()
  expect receipt_totals(tab) == ["$2.80", "$5.60", "$8.40", "$11.20"]
}

test "tabs that disagree list what isn't saved, less what she has undone" {
  (first, second) = (open_tab("/"), open_tab("/"))
  ring_up(first, gouda, "106")
  lose(first, "Trim", 10)
  first.set_storage_full(true)
  first.click("Undo")
  sell_by_card(first, gouda, "206")
  sell_by_card(first, gouda, "306")
  for _ in 0..2 { first.click("Undo") }
  lose(first, "Taste", 5)
  ring_up(first, gouda, "406")
  first.set_storage_full(false)
  second.click("Paid cash")

  expect first.texts(css(".alert .item :last-child")) == ["$2.80", "$5.60", "$11.20"]
  expect first.texts(css(".alert .total :last-child")) == ["$8.40", "$11.20"]
  expect first.texts(css(".alert button")) == [carry_on]
  expect first.is_visible("Don't ring up its first line again, which had been saved.")
  expect first.is_visible("Other unsaved entries: undoing a trimming of 10 g, a tasting of 5 g.")
}

test "a piece that was sold as weighed is listed on its unsaved receipt, and not by name" {
  (first, second) = (open_tab("/"), open_tab("/"))
  first.set_storage_full(true)
  set_aside(first, gouda, "206")
  point_at(first, gouda, "Piece 1: 200 g")
  first.click("Sell as weighed: $5.60")
  first.set_storage_full(false)
  second.click("New customer")
  expect first.texts(css(".alert .total :last-child")) == ["$5.60"]
  expect first.is_visible("Other unsaved entries: setting a piece aside.")
}

test "a receipt is still listed after an unsaved closing and clearing have erased it" {
  (first, second) = (open_with_unsaved_sale(), open_tab("/"))
  first.set_storage_full(true)
  close_market(first)
  first.click("Till")
  sell_by_card(first, gouda, "306")
  clear_the_stall(first)
  expect warnings(first).contains("Make room")
  first.set_storage_full(false)
  sell_by_card(second, "Hillside Tomme", "106")
  expect first.texts(css(".alert .total :last-child")) == ["$5.60", "$8.40"]
  expect first.is_visible("Other unsaved entries: closing the market, clearing the stall.")
}

// Both tabs have ended two customers' turns, so their books give the next the same number.
test "carrying on keeps no reading, leeway or Undo from the books that were dropped" {
  (first, second) = (open_with_unsaved_sale(), open_tab("/"))
  first.click("10%")
  first.type("Scale reads", "306")
  close_market(second)
  first.click(carry_on)
  expect first.value("Scale reads") == "" and first.attribute("10%", "aria-pressed") == "false"
  expect first.is_disabled("Undo") and not second.is_disabled("Undo")
}

test "if she makes room by erasing the saved books, the next entry saves them again" {
  tab = open_with_unsaved_sale()
  save_text(tab, none)
  sell_by_card(tab, gouda, "306")
  tab.reload()
  expect receipt_totals(tab) == ["$2.80", "$5.60", "$8.40"]
}

// What a tab has taken and not saved, as the seller would note it.
data Owed { has_entries: Bool = false, sales: List<Usd> = [], is_overtaken: Bool = false }

type Act = sale | closing | carrying_on

// What the saved books have taken, at all their markets.
fn saved_takings(tab: BrowserTab) -> Usd {
  stall = saved_books(tab)
  stall.report().takings() + stall.past.sum(market => market.report.takings())
}

fn expect_told(tab: BrowserTab, owed: Owed) {
  expect warnings(tab).contains("Make room") == (owed.has_entries and not owed.is_overtaken)
  expect warnings(tab).contains("The tabs disagree") == owed.is_overtaken
  if owed.is_overtaken {
    expect tab.texts(css(".alert .total :last-child")) == owed.sales.map(money)
  }
}

test "whatever two tabs do on a device that fills, each paid sale is saved or she's told of it" {
  set_time_limit(5m)
  var rng = random.new(each(1, 2, 3, 4, 5, 6))
  tabs = [open_tab("/"), open_tab("/")]
  sell_by_card(tabs[0], gouda, "106")
  var saved: Usd = 2.80, owed = [Owed {}, Owed {}]
  for step in 1..=16 {
    (at, is_full) = (rng.below(2), rng.below(2) == 0)
    (tab, act) = (tabs[at], [Act.sale, :sale, :closing, :carrying_on][rng.below(4)])
    tab.set_storage_full(is_full)
    match act {
      :sale => {
        ring_up(tab, gouda, "{6 + 10 * step}")
        if not owed[at].is_overtaken {
          tab.click("Paid by card")
          owed[at].sales.push(Usd.units(28 * step))
        }
      }
      :closing => {
        close_market(tab)
        tab.click("Till")
      }
      :carrying_on => if owed[at].is_overtaken {
        tab.click(carry_on)
        owed[at] = Owed {}
      }
    }

    if act != :carrying_on and not owed[at].is_overtaken {
      owed[at].has_entries = true
      if not is_full {
        saved += owed[at].sales.sum()
        owed[at] = Owed {}
        owed[1 - at].is_overtaken = owed[1 - at].has_entries
      }
    }

    expect saved_takings(tab) == saved and not tab.is_visible("Paid by card")
    for i in 0..2 { expect_told(tabs[i], owed[i]) }
  }
}
