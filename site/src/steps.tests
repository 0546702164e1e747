// Things that a seller does, for the page tests to share.
import json
import test_tabs { BrowserTab, css, open_tab }
import ./rules/stall { Stall }

pub const tomme = "Hillside Tomme"
pub const gouda = "Red Barn Gouda"
pub const blue = "Creek Blue"

const books_key = "stall"

pub fn saved_text(tab: BrowserTab) -> Text {
  tab.stored(:unsent, books_key) else panic("no books have been saved")
}

pub fn saved_books(tab: BrowserTab) -> Stall { json.decode<Stall>(saved_text(tab)) }

// Saves as another tab would, or erases the books if `text` is none. A tab that doesn't hear of it
// stands for one that was asleep.
pub fn save_text(tab: BrowserTab, text: Str?, is_heard: Bool = true) {
  tab.store(:unsent, books_key, text, is_heard: is_heard)
}

pub fn save_books(tab: BrowserTab, books: Stall, is_heard: Bool = true) {
  save_text(tab, json.encode(books), is_heard: is_heard)
}

pub fn open_with(books: Stall) -> BrowserTab {
  tab = open_tab("/")
  save_books(tab, books)
  tab
}

// A second sample stall, which shares no storage with the other tabs. With `pass_on`, it stands for
// a tab whose entries another hears of all at once, or sleeps through.
pub fn open_apart() -> BrowserTab { open_tab("/", browser: "apart") }

pub fn pass_on(from: BrowserTab, to: BrowserTab, is_heard: Bool = true) {
  save_text(to, saved_text(from), is_heard: is_heard)
}

// Leaves her on the Wheels screen.
pub fn switch_to(tab: BrowserTab, unit: Str) {
  tab.click("Wheels")
  tab.click(unit)
}

// The sample stall's till, switched to pounds.
pub fn open_in_pounds() -> BrowserTab {
  tab = open_tab("/")
  switch_to(tab, "Pounds")
  tab.click("Till")
  tab
}

pub fn choose(tab: BrowserTab, cheese: Str) { tab.click(css(".shelf strong", text: cheese)) }

pub fn ring_up(tab: BrowserTab, cheese: Str, reading: Str) {
  choose(tab, cheese)
  tab.type("Scale reads", reading)
  tab.click("Add to receipt")
}

pub fn sell_by_card(tab: BrowserTab, cheese: Str, reading: Str) {
  ring_up(tab, cheese, reading)
  tab.click("Paid by card")
}

pub fn set_aside(tab: BrowserTab, cheese: Str, reading: Str) {
  choose(tab, cheese)
  tab.type("Scale reads", reading)
  tab.click("Set aside")
}

// `piece` is as the tray has it, such as "Piece 1: 188 g".
pub fn point_at(tab: BrowserTab, cheese: Str, piece: Str) {
  tab.click("Till")
  choose(tab, cheese)
  for target in ["Piece", piece] { tab.click(target) }
}

pub fn set_paper_in_pounds(tab: BrowserTab, pounds: Str) {
  tab.click("Wheels")
  tab.type("Paper (lb)", pounds)
  tab.click("Till")
}

pub fn total(tab: BrowserTab) -> Text { tab.texts(css(".total span"))[1] }

// The paid receipts' totals, with the first one first.
pub fn receipt_totals(tab: BrowserTab) -> List<Text> {
  tab.click("Sales")
  totals = tab.texts(css("tbody tr > :nth-child(4)")).reversed()
  tab.click("Till")
  totals
}

// What the shelf says is left of the chosen cheese.
pub fn left(tab: BrowserTab) -> Text { tab.texts(css(".shelf [aria-pressed=true] small"))[0] }

pub fn scale_notes(tab: BrowserTab) -> List<Text> { tab.texts(css(".notes p")) }

pub fn lose(tab: BrowserTab, button: Str, grams: Int) {
  tab.click(button)
  tab.type("Grams of cheese", "{grams}")
  tab.click("Record it")
}

pub fn count_wheel(tab: BrowserTab, cheese: Str, reading: Int) {
  count_parts(tab, cheese, [("The wheel", reading)])
}

// Each reading is for a part, as the dialog names it.
pub fn count_parts(tab: BrowserTab, cheese: Str, readings: [(Str, Int)]) {
  tab.click("Closing")
  tab.click("Weigh what's left of {cheese}")
  for (part, reading) in readings { tab.type(part, "{reading}") }
  tab.click("Record the count")
}

pub fn close_market(tab: BrowserTab) {
  tab.click("Closing")
  tab.click("Close the market")
  tab.click("Close it")
}

// Leaves her on the Wheels screen.
pub fn clear_the_stall(tab: BrowserTab) {
  for target in ["Wheels", "Clear the stall", "Erase it all"] { tab.click(target) }
}

// Leaves the form open, with a 20 g wheel called "Scrap" in it.
pub fn fill_in_small_wheel(tab: BrowserTab) {
  for target in ["Wheels", "Add a wheel"] { tab.click(target) }
  tab.type("Name", "Scrap")
  for field in ["Price ($/kg)", "Cost ($/kg)", "Diameter (cm)", "Weight (g)"] {
    tab.type(field, "20")
  }
}

pub fn edit_wheel(tab: BrowserTab, cheese: Str) {
  for target in ["Wheels", "Edit {cheese}"] { tab.click(target) }
}

// The slider says nothing until it's moved, and it may start at these degrees.
pub fn say_degrees(tab: BrowserTab, cheese: Str, degrees: Int) {
  edit_wheel(tab, cheese)
  for stop in [100, degrees] { tab.type("Degrees of the round", "{stop}") }
  tab.click("Save")
}

// The tomme sells 212 g and 388 g, and loses 60 g to tastings and 90 g to trimming. The blue sells
// 100 g.
pub fn work_a_morning(tab: BrowserTab) {
  ring_up(tab, "Creek Blue", "106")
  ring_up(tab, "Hillside Tomme", "218")
  tab.type("Cash given", "20")
  tab.click("Paid cash")
  ring_up(tab, "Hillside Tomme", "394")
  tab.click("Paid by card")
  lose(tab, "Taste", 60)
  lose(tab, "Trim", 90)
}

// Reads part of a cheese's card on the closing screen.
pub fn account(tab: BrowserTab, cheese: Str, selector: Str) -> List<Text> {
  tab.texts(css(".account[aria-label='{cheese}'] {selector}"))
}

// A row's name, price, cost, uncut weight and pieces, on the Wheels screen.
pub fn stock_row(tab: BrowserTab, row: Int) -> List<Text> {
  tab.click("Wheels")
  tab.texts(css("tbody tr:nth-child({row}) > *"))[..5]
}
