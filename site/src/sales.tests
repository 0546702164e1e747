import test_tabs { css, open_tab }
import ./steps { ring_up, work_a_morning }

with test_tabs

test "the paid receipts are listed with the latest first, and each can be opened" {
  tab = open_tab("/")
  tab.click("Sales")
  expect tab.is_visible("Nobody has paid yet.")
  tab.click("Till")
  work_a_morning(tab)
  ring_up(tab, "Baby Swiss", "500")

  tab.click("Sales")
  expect tab.texts(css("tbody tr > :nth-child(1)"))
    == ["Hillside Tomme 388 g", "Creek Blue 100 g, Hillside Tomme 212 g"]
  expect tab.texts(css("tbody tr > :nth-child(3)")) == ["Card", "Cash"]
  expect tab.texts(css("tbody tr > :nth-child(4)")) == ["$11.64", "$10.56"]
  tab.click("Receipt 1")
  expect tab.texts(css(".tender span")) == ["Cash", "$20.00", "Change", "$9.44"]
}
