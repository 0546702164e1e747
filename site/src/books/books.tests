import test_tabs { BrowserTab, css, open_tab }
import ../rules/cheese { Cheese }
import ../rules/fixtures { in_paper, tomme }
import ../rules/quantities { Usd }
import ../rules/receipt { Payment }
import ../rules/units { Mass }
import ../steps {
  choose, count_wheel, fill_in_small_wheel, gouda, left, lose, open_with, point_at, ring_up,
  save_books, save_text, saved_books, saved_text, set_aside, total, work_a_morning,
}
import ../words { money }
import ./refusals { carried_over_reason }

with test_tabs

test "saved books that don't add up are refused, and the page says so" {
  warning = "Your saved books couldn't be read, so this is the sample stall."
  tab = open_tab("/")
  ring_up(tab, "Hillside Tomme", "218")
  expect not tab.is_visible(warning)
  text = saved_text(tab)
  save_text(tab, text.replace(`"reading":218`, `"reading":219`))
  tab.reload()
  expect tab.is_visible(warning)
}

test "a large stall with all its past markets still rings up" {
  set_time_limit(120s)
  var busy = Stall()
  for _ in 0..20 { _ = busy.add_wheel(tomme().cheese, 3600, 3600) }
  for _ in 0..100 { busy.close(Clock.now()) }
  for sale in 0..500 {
    busy.sell(sale % 20 + 1, :wedge, in_paper(100))
    busy.pay(Payment { at: Clock.now(), method: :card }, 3.00)
  }

  tab = open_with(busy)
  tab.type("Scale reads", "206")
  tab.click("Add to receipt")
  tab.click("Paid cash")
  tab.click("Closing")
  expect tab.texts(css(".totals .detail")) == ["$6.00 cash, $1,500.00 card"]

  for target in ["Till", "New customer", "Undo", "Wheels"] { tab.click(target) }
  tab.click(css("tbody tr:last-child button", text: "Remove"))
  expect tab.is_visible(carried_over_reason)
  tab.click(css("tbody tr:first-child button", text: "Edit"))
  tab.type("Degrees of the round", "180")
  for target in ["Save", "Till"] { tab.click(target) }
  expect tab.attribute("Knife angle", "aria-valuemax") == "180"

  for target in ["Wheels", "Pounds", "Till"] { tab.click(target) }
  tab.type("Scale reads", "0.513")
  for target in ["Add to receipt", "Paid cash", "Closing"] { tab.click(target) }
  expect tab.texts(css(".totals .detail")) == ["$12.81 cash, $1,500.00 card"]

  tab.click("Till")
  tab.type("Scale reads", "0.513")
  for target in ["Set aside", "Piece", "Piece 1: 0.500 lb", "Sell as weighed: $6.81"] {
    tab.click(target)
  }

  expect total(tab) == "$6.81"
}

test "Undo goes back 50 entries, and no more" {
  set_time_limit(5m)
  tab = open_tab("/")
  choose(tab, gouda)
  for _ in 0..51 { lose(tab, "Taste", 3) }
  expect left(tab) == "3,447 g left"
  for _ in 0..50 { tab.click("Undo") }
  expect left(tab) == "3,597 g left" and tab.is_disabled("Undo")
}

test "Undo keeps a sale from a tab that this one hadn't heard from" {
  tab = open_tab("/")
  ring_up(tab, "Hillside Tomme", "106")
  var elsewhere = saved_books(tab)
  elsewhere.sell(1, :wedge, in_paper(200))
  save_books(tab, elsewhere, is_heard: false)
  tab.click("Undo")
  expect total(tab) == "$9.00"
}

test "a payment isn't booked for a total that this tab hadn't shown" {
  tab = open_tab("/")
  ring_up(tab, "Hillside Tomme", "106")
  var elsewhere = saved_books(tab)
  elsewhere.sell(1, :wedge, in_paper(200))
  save_books(tab, elsewhere, is_heard: false)
  expect total(tab) == "$3.00"
  tab.click("Paid by card")
  expect tab.texts(css(".tender span")).is_empty()
  expect tab.is_visible("Another tab has changed the total.") and total(tab) == "$9.00"
  tab.click("Paid by card")
  expect tab.texts(css(".tender span")) == ["Card", "$9.00"]
}

test "a tab that missed a recount doesn't write off the wheel as its last wedge" {
  tab = open_tab("/")
  count_wheel(tab, "Hillside Tomme", 135)
  tab.click("Till")
  var elsewhere = saved_books(tab)
  elsewhere.count(1, :uncut, Mass { grams: 1350 })
  save_books(tab, elsewhere, is_heard: false)
  ring_up(tab, "Hillside Tomme", "141")
  expect left(tab) == "1,800 g left"
  expect tab.is_visible("Another tab has changed the books. Check them, and try again.")

  tab.click("Add to receipt")
  expect total(tab) == "$4.05" and left(tab) == "1,665 g left"
}

test "a market that two tabs are asking about is closed once" {
  (first, second) = (open_tab("/"), open_tab("/"))
  work_a_morning(first)
  for tab in [first, second] {
    tab.click("Closing")
    tab.click("Close the market")
  }

  for tab in [second, first] { tab.click("Close it") }
  expect second.count(css("option")) == 2 and second.texts(css(".result dd")) == ["$6.10"]
}

test "a label that was left open doesn't take back another tab's markdown" {
  (first, second) = (open_tab("/"), open_tab("/"))
  for tab in [first, second] {
    tab.click("Wheels")
    tab.click("Edit Hillside Tomme")
  }

  second.type("Price ($/kg)", "20")
  second.click("Save")
  first.type("Cost ($/kg)", "17")
  first.click("Save")
  expect first.texts(css("tbody tr:first-child > *"))[1..3] == ["$20.00/kg", "$17.00/kg"]
}

test "a new wheel that's refused is still in its form, and goes through on a second try" {
  tab = open_tab("/")
  prepare(tab, :new_wheel)
  save_books(tab, Stall(), is_heard: false)
  tab.click("Put it on the stall")
  expect tab.value("Name") == "Scrap"
  tab.click("Put it on the stall")
  expect tab.texts(css(".named")) == ["Scrap"]
}

// Each entry that the page can make, and the button that makes it.
table Entry  | button: Str {
  sale       | "Add to receipt"
  as_weighed | "Sell as weighed: $3.00"
  precut     | "Set aside"
  tasting    | "Record it"
  put_back   | "Put back 100 g of Hillside Tomme"
  payment    | "Paid by card"
  customer   | "New customer"
  count      | "Record the count"
  closing    | "Close it"
  new_wheel  | "Put it on the stall"
  label      | "Save"
  removal    | "Remove Baby Swiss"
  clearing   | "Erase it all"
  switch     | "Pounds"
}

// Takes every step but the last.
fn prepare(tab: BrowserTab, entry: Entry) {
  match entry {
    :sale | :precut => tab.type("Scale reads", "106")
    :as_weighed => {
      set_aside(tab, "Hillside Tomme", "106")
      point_at(tab, "Hillside Tomme", "Piece 3: 100 g")
    }
    :put_back | :payment => ring_up(tab, "Hillside Tomme", "106")
    :customer => {}
    :tasting => for target in ["Taste", "5 g"] { tab.click(target) }
    :count => {
      for target in ["Closing", "Weigh what's left of Hillside Tomme"] { tab.click(target) }
      tab.type("The wheel", "1300")
    }
    :closing => for target in ["Closing", "Close the market"] { tab.click(target) }
    :new_wheel => fill_in_small_wheel(tab)
    :label => {
      for target in ["Wheels", "Edit Hillside Tomme"] { tab.click(target) }
      tab.type("Cost ($/kg)", "17")
    }
    :removal | :switch => tab.click("Wheels")
    :clearing => for target in ["Wheels", "Clear the stall"] { tab.click(target) }
  }
}

type Elsewhere = nothing | recount | markdown | new_wheel

// Returns whether the entry changed the books, given what another tab did just before its last
// step.
fn is_booked(entry: Entry, elsewhere: Elsewhere, is_heard: Bool) -> Bool {
  tab = open_tab("/")
  lose(tab, "Trim", 10)
  prepare(tab, entry)

  var stall = saved_books(tab)
  match elsewhere {
    :nothing => {}
    :recount => stall.count(1, :uncut, Mass { grams: 900 })
    :markdown => stall.relabel(1, Cheese { ..stall.wheels[1].cheese, price: 20.00 })
    :new_wheel => _ = stall.add_wheel(tomme().cheese, 3600, 3600)
  }

  save_books(tab, stall, is_heard: is_heard)
  tab.click(entry.button)
  saved_books(tab) != stall
}

test "an entry is made just when the books are the ones that the seller was looking at" {
  set_time_limit(5m)
  (entry, elsewhere) =
    (Entry.all[each(0..Entry.all.size)], Elsewhere.all[each(0..Elsewhere.all.size)])
  expect is_booked(entry, elsewhere, false) == (elsewhere == :nothing)
}

test "a yes is for the books as they were when the question was asked" {
  (entry, elsewhere) = (each(Entry.closing, :clearing), Elsewhere.all[each(0..Elsewhere.all.size)])
  expect is_booked(entry, elsewhere, true) == (elsewhere == :nothing)
}

test "no entry and no Undo is taken while the tabs disagree, even by a tab that was asleep" {
  set_time_limit(5m)
  (position, is_heard) = (each(0..=Entry.all.size), each(false, true))
  tab = open_tab("/")
  lose(tab, "Trim", 10)
  var elsewhere = saved_books(tab)
  tab.set_storage_full(true)
  lose(tab, "Trim", 20)
  if Entry.all.get(position) is some(entry) { prepare(tab, entry) }
  tab.set_storage_full(false)

  elsewhere.sell(2, :wedge, in_paper(200))
  save_books(tab, elsewhere, is_heard: is_heard)
  latest = tab.attribute("Undo", "data-tip")
  tab.click(Entry.all.get(position)?.button else "Undo")
  expect tab.is_visible(disagreement_reason) and tab.attribute("Undo", "data-tip") == latest
  expect saved_books(tab) == elsewhere
}

const unsaved_warning = "Your latest entries aren't saved, and will be lost if this tab is closed. "
  + "Make room on this device, and then make another entry."

test "a sale that can't be saved isn't passed off as saved" {
  tab = open_tab("/")
  tab.set_storage_full(true)
  ring_up(tab, "Hillside Tomme", "206")
  tab.click("Dismiss")
  ring_up(tab, "Hillside Tomme", "306")
  expect tab.texts(css(".alert")) == [unsaved_warning]
}

data Saving { is_undo: Bool, is_full: Bool }

fn each_saving() -> Saving {
  Saving { is_undo: each(false, true), is_full: each(false, true) }
}

test "the page warns just while its books aren't the ones that are saved" {
  set_time_limit(120s)
  steps = [Saving { is_undo: false, is_full: true }, each_saving(), each_saving()]
  tab = open_tab("/")
  ring_up(tab, "Red Barn Gouda", "106")
  var sales = 1, sales_saved = 1
  for step in steps {
    tab.set_storage_full(step.is_full)
    if step.is_undo { tab.click("Undo") } else { ring_up(tab, "Red Barn Gouda", "106") }
    sales += if step.is_undo { -1 } else { 1 }
    if not step.is_full { sales_saved = sales }
    expect total(tab) == money(Usd.units(280 * sales))
    expect tab.is_visible(unsaved_warning) == (sales != sales_saved)
  }

  tab.reload()
  expect total(tab) == money(Usd.units(280 * sales_saved))
}
