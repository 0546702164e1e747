import test_tabs { css, open_tab, wait }
import ./steps { blue, gouda, ring_up, sell_by_card, work_a_morning }

with test_tabs

test "the paid receipts are listed with the latest first, and each can be opened" {
  tab = open_tab("/")
  tab.click("Sales")
  expect tab.is_visible("Nobody has paid yet.")
  tab.click("Till")
  work_a_morning(tab)
  ring_up(tab, "Baby Swiss", "500")

  tab.click("Sales")
  expect tab.texts(css("tbody tr > :nth-child(1)"))
    == ["Hillside Tomme 388 g", "Creek Blue 100 g, Hillside Tomme 212 g"]
  expect tab.texts(css("tbody tr > :nth-child(3)")) == ["Card", "Cash"]
  expect tab.texts(css("tbody tr > :nth-child(4)")) == ["$11.64", "$10.56"]
  tab.click("Receipt 1")
  expect tab.texts(css(".tender span")) == ["Cash", "$20.00", "Change", "$9.44"]
}

test "a search finds a cheese, a payment or a bare total, but not a total or a number as shown" {
  tab = open_tab("/")
  sell_by_card(tab, gouda, "206")
  ring_up(tab, blue, "56")
  for target in ["Paid cash", "Sales"] { tab.click(target) }
  for (typed, found) in [
    ("gouda", "$5.60 Receipt 1"), ("5.60", "$5.60 Receipt 1"), ("cash", "$2.10 Receipt 2"),
    ("$5.60", ""), ("Receipt 2", ""),
  ] {
    tab.type(css("input[type=search]"), typed)
    wait(1s)
    expect tab.texts(css("tbody tr > :is(:nth-child(4), :nth-child(5))")).join(" ") == found
  }
}
