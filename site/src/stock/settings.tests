import test_tabs { css, open_tab }
import ../steps { clear_the_stall }

with test_tabs

test "the stall isn't cleared without a yes" {
  tab = open_tab("/")
  tab.click("Wheels")
  tab.click("Clear the stall")
  tab.click("Cancel")
  expect tab.count(css(".named")) == 6
}

test "each screen of a cleared stall says that it's empty" {
  tab = open_tab("/")
  clear_the_stall(tab)
  expect tab.is_visible("There are no wheels yet. Add your first one.")
  tab.click("Closing")
  expect tab.is_visible("There are no wheels on the stall.")
  tab.click("Till")
  expect tab.is_visible("There's no cheese on the stall.")
  tab.click("Undo")
  expect tab.count(css(".shelf button")) == 6
}
