// A leeway is one customer's, however their turn ends.
import test_tabs { BrowserTab, css, open_tab }
import ../steps { choose, close_market, ring_up }

with test_tabs

// Piece 1 comes to $5.64, so it takes a leeway for it to be offered for $6.
fn is_piece_offered(tab: BrowserTab) -> Bool {
  tab.click("Till")
  tab.click("$6")
  tab.is_visible("Use piece 1")
}

test "a leeway lasts through other entries and screens, and ends with a payment in another tab" {
  (first, second) = (open_tab("/"), open_tab("/"))
  first.click("25%")
  ring_up(first, "Hillside Tomme", 218)
  ring_up(second, "Baby Swiss", 106)
  first.click("Sales")
  expect is_piece_offered(first)

  always(
    () => first.is_visible("Paid cash") or first.count(css(".offer")) == 0,
    () => { second.click("Paid by card") },
  )

  expect not is_piece_offered(first)
}

test "a leeway ends with the market, whichever tab closes it" {
  tab = open_tab("/")
  for closer in [tab, open_tab("/")] {
    tab.click("25%")
    expect is_piece_offered(tab)
    close_market(closer)
    expect not is_piece_offered(tab)
  }
}

test "a customer whose payment is undone doesn't get the next one's leeway" {
  tab = open_tab("/")
  ring_up(tab, "Hillside Tomme", 218)
  tab.click("Paid by card")
  tab.click("25%")
  expect is_piece_offered(tab)
  tab.click("Undo")
  expect not is_piece_offered(tab)
}

test "a leeway from practice ends when the stall is cleared" {
  tab = open_tab("/")
  tab.click("25%")
  tab.click("Wheels")
  tab.click("Clear the stall")
  tab.click("Erase it all")
  tab.click("Add a wheel")
  for field in ["Name", "Price ($/kg)", "Cost ($/kg)", "Diameter (cm)", "Weight (g)"] {
    tab.type(field, "20")
  }

  tab.click("Put it on the stall")
  tab.click("Till")
  expect tab.attribute("None", "aria-pressed") == "true"
}

const ready = "Ready for the next customer."

test "a customer who leaves without buying doesn't leave their leeway to the next" {
  (tab, second) = (open_tab("/"), open_tab("/"))
  ring_up(tab, "Red Barn Gouda", 106)
  tab.click("Paid by card")
  expect tab.is_visible(ready)

  choose(tab, "Hillside Tomme")
  for open in [tab, second] { open.click("25%") }
  ring_up(tab, "Hillside Tomme", 306)
  tab.click("Put back 300 g of Hillside Tomme")
  expect not tab.is_visible(ready)
  tab.type("Dollars' worth", "7")
  expect tab.texts(css(".offer strong")) == ["Piece 2: 262 g", "Piece 1: 188 g"]

  tab.click("New customer")
  expect tab.is_visible(ready)
  for open in [tab, second] {
    open.type("Dollars' worth", "7")
    expect open.attribute("None", "aria-pressed") == "true" and open.count(css(".offer")) == 0
  }

  tab.click("Closing")
  expect tab.is_visible("Taken from 1 customer") and tab.texts(css(".totals dd"))[0] == "$2.80"
}
