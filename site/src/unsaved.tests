// What becomes of entries that a full device couldn't save.
import test_tabs { BrowserTab, css, open_tab }
import ./steps { ring_up }

with test_tabs

const gouda = "Red Barn Gouda"
const carry_on = "Drop them and carry on"

fn sell(tab: BrowserTab, cheese: Str, reading: Int) {
  ring_up(tab, cheese, reading)
  tab.click("Paid by card")
}

// The paid receipts' totals, with the first one first.
fn takings(tab: BrowserTab) -> List<Text> {
  tab.click("Sales")
  totals = tab.texts(css("tbody tr > :nth-child(4)")).reversed()
  tab.click("Till")
  totals
}

fn warnings(tab: BrowserTab) -> Text { tab.texts(css("main > .alert")).join(" ") }
fn listed(tab: BrowserTab) -> List<Text> { tab.texts(css(".alert .slip :is(h2, span, small)")) }

// Receipt 1 is saved and receipt 2 isn't, though there's room again.
fn open_with_unsaved_sale() -> BrowserTab {
  tab = open_tab("/")
  sell(tab, gouda, 106)
  tab.set_storage_full(true)
  sell(tab, gouda, 206)
  tab.set_storage_full(false)
  tab
}

test "a tab with an unsaved sale takes no more once another has saved, and lists that sale" {
  (first, second) = (open_with_unsaved_sale(), open_tab("/"))
  sell(second, "Hillside Tomme", 106)
  ring_up(first, gouda, 306)
  expect not first.is_visible("Paid by card")
  expect warnings(first).contains("The tabs disagree") and not warnings(first).contains("room")
  expect listed(first) == [
    "Receipt 2", gouda, "$5.60", "206 g − 6 g wrapping", "200 g at $28.00/kg",
    "Total", "$5.60", "Card", "$5.60",
  ]

  first.click(carry_on)
  for reading in [306, 406] { sell(first, gouda, reading) }
  for tab in [first, second] {
    tab.reload()
    expect takings(tab) == ["$2.80", "$3.00", "$8.40", "$11.20"] and warnings(tab) == ""
  }
}

test "if no other tab has saved, the next entry saves everything" {
  (tab, _) = (open_with_unsaved_sale(), open_tab("/"))
  expect warnings(tab).contains("Make room")
  ring_up(tab, gouda, 306)
  expect warnings(tab) == ""
  tab.click("Paid by card")
  sell(tab, gouda, 406)
  tab.reload()
  expect takings(tab) == ["$2.80", "$5.60", "$8.40", "$11.20"]
}
