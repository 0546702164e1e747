import test_tabs { css, open_tab }

test "the shelf gives each cheese's price, and what's left with its pieces" with test_tabs {
  tab = open_tab("/")
  expect tab.count(css(".shelf button")) == 6
  expect tab.texts(css(".shelf [aria-pressed=true] strong")) == ["Hillside Tomme"]
  tab.click(css(".shelf strong", text: "Creek Blue"))
  expect tab.texts(css(".shelf [aria-pressed=true] > span > *"))
    == ["Creek Blue", "$42.00/kg", "1,400 g left"]
}
