import test_tabs { css, open_tab }
import ../steps { ring_up, total }

with test_tabs

test "cash has to cover the total, and the change stays in sight" {
  tab = open_tab("/")
  expect not tab.is_visible("Paid cash")
  ring_up(tab, "Hillside Tomme", "218")
  tab.type("Cash given", "5")
  expect tab.is_visible("$1.36 short") and tab.is_disabled("Paid cash")
  tab.type("Cash given", "20")
  expect tab.is_visible("$13.64 change")
  tab.click("Paid cash")
  expect tab.texts(css(".tender span")) == ["Cash", "$20.00", "Change", "$13.64"]
  expect tab.count(css(".slip button")) == 0
}

test "the next customer has a new receipt, and none of the last one's leeway or cash" {
  tab = open_tab("/")
  tab.click("25%")
  ring_up(tab, "Hillside Tomme", "218")
  expect tab.attribute("25%", "aria-pressed") == "true"
  tab.type("Cash given", "5")
  tab.click("Paid by card")
  expect tab.texts(css(".tender span")) == ["Card", "$6.36"]
  expect tab.attribute("None", "aria-pressed") == "true"

  ring_up(tab, "Baby Swiss", "106")
  expect tab.is_visible("Receipt 2") and total(tab) == "$2.60" and tab.value("Cash given") == ""
  tab.click("Paid cash")
  expect tab.texts(css(".tender span")) == ["Cash", "$2.60", "Change", "$0.00"]
}
