import test_tabs { open_tab }
import ./steps { ring_up }

with test_tabs

test "saved books that don't add up are refused, and the page says so" {
  warning = "Your saved books couldn't be read, so this is the sample stall."
  tab = open_tab("/")
  ring_up(tab, "Hillside Tomme", 218)
  expect not tab.is_visible(warning)
  text = tab.stored(:unsent, "stall") else ""
  tab.store(:unsent, "stall", text.replace(`"reading":218`, `"reading":219`))
  tab.reload()
  expect tab.is_visible(warning)
}
