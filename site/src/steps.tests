// Things that a seller does, for the page tests to share.
import test_tabs { BrowserTab, css }

pub fn choose(tab: BrowserTab, cheese: Str) { tab.click(css(".shelf strong", text: cheese)) }

pub fn ring_up(tab: BrowserTab, cheese: Str, reading: Int) {
  choose(tab, cheese)
  tab.type("Scale reads", "{reading}")
  tab.click("Add to receipt")
}

pub fn total(tab: BrowserTab) -> Text { tab.texts(css(".total span"))[1] }

// What the shelf says is left of the chosen cheese.
pub fn left(tab: BrowserTab) -> Text { tab.texts(css(".shelf [aria-pressed=true] small"))[0] }

pub fn scale_notes(tab: BrowserTab) -> List<Text> { tab.texts(css(".notes p")) }

pub fn lose(tab: BrowserTab, button: Str, grams: Int) {
  tab.click(button)
  tab.type("Grams of cheese", "{grams}")
  tab.click("Record it")
}
