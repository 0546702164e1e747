import json
import test_tabs { css, open_tab }
import ./rules/fixtures { in_paper, tomme }
import ./rules/receipt { Payment }
import ./steps { count_wheel, left, ring_up, total, work_a_morning }

with test_tabs

test "saved books that don't add up are refused, and the page says so" {
  warning = "Your saved books couldn't be read, so this is the sample stall."
  tab = open_tab("/")
  ring_up(tab, "Hillside Tomme", 218)
  expect not tab.is_visible(warning)
  text = tab.stored(:unsent, "stall") else ""
  tab.store(:unsent, "stall", text.replace(`"reading":218`, `"reading":219`))
  tab.reload()
  expect tab.is_visible(warning)
}

test "a large stall with all its past markets still rings up" {
  set_time_limit(120s)
  var busy = Stall()
  for _ in 0..20 { _ = busy.add_wheel(tomme().cheese, 3600, 3600) }
  for _ in 0..100 { busy.close(Clock.now()) }
  for sale in 0..500 {
    busy.sell(sale % 20 + 1, :wedge, in_paper(100))
    busy.pay(Payment { at: Clock.now(), method: :card }, 3.00)
  }

  tab = open_tab("/")
  tab.store(:unsent, "stall", json.encode(busy))
  tab.type("Scale reads", "206")
  tab.click("Add to receipt")
  tab.click("Paid cash")
  tab.click("Closing")
  expect tab.texts(css(".totals .detail")) == ["$6.00 cash, $1,500.00 card"]
}

test "Undo keeps a sale from a tab that this one hadn't heard from" {
  tab = open_tab("/")
  ring_up(tab, "Hillside Tomme", 106)
  var elsewhere = json.decode<Stall>(tab.stored(:unsent, "stall") else "")
  elsewhere.sell(1, :wedge, in_paper(200))
  tab.store(:unsent, "stall", json.encode(elsewhere), is_heard: false)
  tab.click("Undo")
  expect total(tab) == "$9.00"
}

test "a payment isn't booked for a total that this tab hadn't shown" {
  tab = open_tab("/")
  ring_up(tab, "Hillside Tomme", 106)
  var elsewhere = json.decode<Stall>(tab.stored(:unsent, "stall") else "")
  elsewhere.sell(1, :wedge, in_paper(200))
  tab.store(:unsent, "stall", json.encode(elsewhere), is_heard: false)
  expect total(tab) == "$3.00"
  tab.click("Paid by card")
  expect tab.texts(css(".tender span")).is_empty()
  expect tab.is_visible("Another tab has changed the total.") and total(tab) == "$9.00"
  tab.click("Paid by card")
  expect tab.texts(css(".tender span")) == ["Card", "$9.00"]
}

test "a tab that missed a recount doesn't write off the wheel as its last wedge" {
  tab = open_tab("/")
  count_wheel(tab, "Hillside Tomme", 135)
  tab.click("Till")
  var elsewhere = json.decode<Stall>(tab.stored(:unsent, "stall") else "")
  elsewhere.count(1, :uncut, 1350)
  tab.store(:unsent, "stall", json.encode(elsewhere), is_heard: false)
  ring_up(tab, "Hillside Tomme", 141)
  expect left(tab) == "1,800 g left"
  expect tab.is_visible("Another tab has changed the books. Check them, and try again.")

  tab.click("Add to receipt")
  expect total(tab) == "$4.05" and left(tab) == "1,665 g left"
}

test "a market that two tabs are asking about is closed once" {
  (first, second) = (open_tab("/"), open_tab("/"))
  work_a_morning(first)
  for tab in [first, second] {
    tab.click("Closing")
    tab.click("Close the market")
  }

  for tab in [second, first] { tab.click("Close it") }
  expect second.count(css("option")) == 2 and second.texts(css(".result dd")) == ["$6.10"]
}

test "a label that was left open doesn't take back another tab's markdown" {
  (first, second) = (open_tab("/"), open_tab("/"))
  for tab in [first, second] {
    tab.click("Wheels")
    tab.click("Edit Hillside Tomme")
  }

  second.type("Price ($/kg)", "20")
  second.click("Save")
  first.type("Cost ($/kg)", "17")
  first.click("Save")
  expect first.texts(css("tbody tr:first-child > *"))[1..3] == ["$20.00/kg", "$17.00/kg"]
}
