import test_tabs { css, open_tab }
import ../steps { open_in_pounds }

test "the shelf gives each cheese's price, and what's left with its pieces" with test_tabs {
  tab = open_tab("/")
  expect tab.count(css(".shelf button")) == 6
  expect tab.texts(css(".shelf [aria-pressed=true] strong")) == ["Hillside Tomme"]
  tab.click(css(".shelf strong", text: "Creek Blue"))
  expect tab.texts(css(".shelf [aria-pressed=true] > span > *"))
    == ["Creek Blue", "$42.00/kg", "1,400 g left"]
}

test "in pounds, the shelf converts the price and what's left" with test_tabs {
  expect open_in_pounds().texts(css(".shelf [aria-pressed=true] > span > *"))
    == ["Hillside Tomme", "$13.61/lb", "3.968 lb left"]
}
