// A count, a tasting or a trimming that's open while another tab closes the market.
import test_tabs { BrowserTab, css, open_tab }
import ./steps { account, choose, close_market, point_at, set_aside }

with test_tabs

const gouda = "Red Barn Gouda"
const closed = "The market was closed in another tab, so the figures here were emptied."

fn notices(tab: BrowserTab) -> List<Text> { tab.texts(css("dialog .alert")) }

test "a count that was typed before a closing isn't recorded at the new market" {
  (first, second) = (open_tab("/"), open_tab("/"))
  set_aside(first, gouda, "206")
  for target in ["Closing", "Weigh what's left of {gouda}"] { first.click(target) }
  first.type("Piece 1", "204")
  close_market(second)
  expect first.value("Piece 1") == "" and first.is_disabled("Record the count")
  expect notices(first) == [closed]

  first.click("Cancel")
  expect account(first, gouda, ".grams") == ["0 g", "0 g", "0 g", "0 g", "3,600 g"]
  point_at(first, gouda, "Piece 1: 200 g")
  expect not first.is_visible(css(".as-weighed"))
}

test "nor is a trimming" {
  (first, second) = (open_tab("/"), open_tab("/"))
  choose(first, gouda)
  for target in ["Trim", "50 g"] { first.click(target) }
  close_market(second)
  expect first.value("Grams of cheese") == "" and first.is_disabled("Record it")
  expect notices(first) == [closed]

  for target in ["Cancel", "Closing"] { first.click(target) }
  expect first.texts(css(".result dd")) == ["$0.00"]
}
