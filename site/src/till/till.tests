// A leeway is one customer's, however their turn ends.
import random
import test_tabs { BrowserTab, css, open_tab }
import ../steps {
  choose, clear_the_stall, close_market, fill_in_small_wheel, open_apart, pass_on, ring_up,
}

with test_tabs

// Piece 1 comes to $5.64, so it takes a leeway for it to be offered for $6.
fn is_piece_offered(tab: BrowserTab) -> Bool {
  tab.click("Till")
  tab.click("$6")
  tab.is_visible("Use piece 1")
}

test "a leeway lasts through other entries and screens, and ends with a payment in another tab" {
  (first, second) = (open_tab("/"), open_tab("/"))
  first.click("25%")
  ring_up(first, "Hillside Tomme", "218")
  ring_up(second, "Baby Swiss", "106")
  first.click("Sales")
  expect is_piece_offered(first)

  always(
    () => first.is_visible("Paid cash") or first.count(css(".offer")) == 0,
    () => { second.click("Paid by card") },
  )

  expect not is_piece_offered(first)
}

test "a leeway ends with the market, whichever tab closes it" {
  tab = open_tab("/")
  for closer in [tab, open_tab("/")] {
    tab.click("25%")
    expect is_piece_offered(tab)
    close_market(closer)
    expect not is_piece_offered(tab)
  }
}

test "a customer whose payment is undone doesn't get the next one's leeway" {
  tab = open_tab("/")
  ring_up(tab, "Hillside Tomme", "218")
  tab.click("Paid by card")
  tab.click("25%")
  expect is_piece_offered(tab)
  tab.click("Undo")
  expect not is_piece_offered(tab)
}

test "a leeway from practice ends when the stall is cleared" {
  tab = open_tab("/")
  tab.click("25%")
  clear_the_stall(tab)
  fill_in_small_wheel(tab)
  tab.click("Put it on the stall")
  tab.click("Till")
  expect tab.attribute("None", "aria-pressed") == "true"
}

const ready = "Ready for the next customer."

test "a customer who leaves without buying doesn't leave their leeway to the next" {
  (tab, second) = (open_tab("/"), open_tab("/"))
  ring_up(tab, "Red Barn Gouda", "106")
  tab.click("Paid by card")
  expect tab.is_visible(ready)

  choose(tab, "Hillside Tomme")
  for open in [tab, second] { open.click("25%") }
  ring_up(tab, "Hillside Tomme", "306")
  tab.click("Put back 300 g of Hillside Tomme")
  expect not tab.is_visible(ready)
  tab.type("Dollars' worth", "7")
  expect tab.texts(css(".offer strong")) == ["Piece 2: 262 g", "Piece 1: 188 g"]

  tab.click("New customer")
  expect tab.is_visible(ready)
  for open in [tab, second] {
    open.type("Dollars' worth", "7")
    expect open.attribute("None", "aria-pressed") == "true" and open.count(css(".offer")) == 0
  }

  tab.click("Closing")
  expect tab.is_visible("Taken from 1 customer") and tab.texts(css(".totals dd"))[0] == "$2.80"
}

type Move = state_leeway | ring_up | put_back | pay | new_customer | undo

fn has_open_receipt(entries: [Move]) -> Bool {
  since_paid = entries[(entries.find_last_where(entry => entry == :pay) else 0)..]
  since_paid.count(entry => entry == :ring_up) > since_paid.count(entry => entry == :put_back)
}

table is_possible(move: Move, is_owed: Bool, can_undo: Bool) -> Bool {
  :put_back or :pay | false | _     => false
  :new_customer     | true  | _     => false
  :undo             | _     | false => false
  _                 | _     | _     => true
}

fn make(tab: BrowserTab, move: Move) {
  match move {
    :state_leeway => tab.click("25%")
    :ring_up => ring_up(tab, "Red Barn Gouda", "26")
    :put_back => tab.click(css(".slip li:first-child button"))
    :pay => tab.click("Paid by card")
    :new_customer => tab.click("New customer")
    :undo => tab.click("Undo")
  }
}

test "through any run of customers, a leeway lasts just for the turn in which it was stated" {
  set_time_limit(120s)
  var rng = random.new(each(1, 2, 3))
  var entries = List<Move>(), has_leeway = false
  tab = open_tab("/")
  for _ in 0..80 {
    move = Move.all[rng.below(Move.all.size)]
    if not is_possible(move, has_open_receipt(entries), not entries.is_empty()) { continue }
    make(tab, move)
    match move {
      :state_leeway => has_leeway = true
      :undo => if entries.pop() is some(:pay | :new_customer) { has_leeway = false }
      else => entries.push(move)
    }

    if move is :pay | :new_customer { has_leeway = false }
    is_owed = has_open_receipt(entries)
    expect tab.attribute("25%", "aria-pressed") == "{has_leeway}"
    expect tab.is_visible(ready) == (entries.has(:pay) and not is_owed and not has_leeway)
    expect tab.is_disabled("New customer") == is_owed
  }
}

test "a tab that slept through the end of a turn drops its leeway, however much was undone" {
  set_time_limit(120s)
  (ending, undos) = (each(Move.pay, :new_customer), each(0..=2))
  (tab, other) = (open_tab("/"), open_apart())
  tab.click("25%")
  expect is_piece_offered(tab)

  make(other, :ring_up)
  if ending == :new_customer { make(other, :put_back) }
  make(other, ending)
  for _ in 0..undos { make(other, :undo) }
  pass_on(other, tab)
  expect not is_piece_offered(tab)
}
