// Selling a piece in one tap, by the weighing that it has had at this market.
import test_tabs { BrowserTab, css, open_tab }
import ../rules/cheese { Cheese }
import ../rules/stall { Stall }
import ../steps {
  account, choose, close_market, count_parts, count_wheel, edit_wheel, gouda, open_in_pounds,
  open_with, point_at, ring_up, save_books, save_text, saved_books, saved_text, set_aside,
  set_paper_in_pounds, switch_to, total,
}

with test_tabs

const weigh_again = "Weigh it again, since cheese dries."

// Piece 1 of the gouda is 200 g, in 6 g of paper.
fn open_with_piece() -> BrowserTab {
  tab = open_tab("/")
  set_aside(tab, gouda, "206")
  tab
}

fn point_at_piece(tab: BrowserTab) { point_at(tab, gouda, "Piece 1: 200 g") }
fn has_button(tab: BrowserTab) -> Bool { tab.is_visible(css(".as-weighed")) }
fn lines(tab: BrowserTab) -> List<Text> { tab.texts(css(".slip li small")) }

test "a piece that was set aside is sold from the offers in one tap" {
  tab = open_with_piece()
  tab.click("Weight")
  tab.type("Grams wanted", "200")
  expect not has_button(tab)
  tab.click("Use piece 1")
  expect tab.texts(css("figcaption span")) == ["Weighed at this market: 200 g"]
  expect tab.texts(css(".scale h2, .notes p"))
    == ["Sell it", "If you weigh it anyway, type the reading in whole grams."]

  tab.click("Sell as weighed: $5.60")
  expect lines(tab) == ["206 g − 6 g wrapping", "200 g at $28.00/kg"] and total(tab) == "$5.60"
  expect not has_button(tab)
  for target in ["Paid by card", "Closing"] { tab.click(target) }
  expect account(tab, gouda, ".grams") == ["200 g", "0 g", "0 g", "0 g", "3,400 g"]
  expect tab.texts(css(".result dd")) == ["$2.30"]
}

test "Sell as weighed goes by the price now, lasts through a reload, and comes back with Undo" {
  tab = open_with_piece()
  edit_wheel(tab, gouda)
  tab.type("Price ($/kg)", "30")
  tab.click("Save")
  tab.reload()
  point_at_piece(tab)
  tab.click("Sell as weighed: $6.00")
  expect total(tab) == "$6.00"
  tab.click("Undo")
  expect lines(tab).is_empty()
  point_at_piece(tab)
  expect tab.is_visible("Sell as weighed: $6.00")
}

test "a piece that could be sold as weighed can still be weighed again" {
  tab = open_with_piece()
  point_at_piece(tab)
  tab.type("Scale reads", "204")
  expect not has_button(tab)
  tab.type("Scale reads", "")
  expect tab.is_visible("Sell as weighed: $5.60")
  tab.type("Scale reads", "204")
  tab.click("Add to receipt")
  expect total(tab) == "$5.54"
  tab.click("Closing")
  expect account(tab, gouda, ".grams") == ["198 g", "0 g", "0 g", "2 g", "3,400 g"]
}

test "Sell as weighed goes away for anything that's typed, even if it isn't a reading" {
  set_time_limit(120s)
  tab = open_with_piece()
  point_at_piece(tab)
  for text in ["0", "204.5", "2o4", "-", "999999", " "] {
    tab.type("Scale reads", text)
    expect not has_button(tab)
    tab.type("Scale reads", "")
    expect has_button(tab)
  }

  tab.press_in("Scale reads", "enter")
  expect lines(tab).is_empty()
}

test "a sample piece has no button until it's counted" {
  tab = open_tab("/")
  for piece in ["Piece 1: 188 g", "Piece 2: 262 g"] {
    point_at(tab, "Hillside Tomme", piece)
    expect not has_button(tab) and tab.is_visible(weigh_again)
  }

  count_parts(tab, "Hillside Tomme", [("Piece 1", 192)])
  point_at(tab, "Hillside Tomme", "Piece 1: 186 g")
  expect tab.is_visible("Sell as weighed: $5.58") and not tab.is_visible(weigh_again)
  tab.click("Piece 2: 262 g")
  expect not has_button(tab)
}

test "closing takes the button away until the piece is weighed again" {
  tab = open_with_piece()
  close_market(tab)
  point_at_piece(tab)
  expect not has_button(tab) and tab.is_visible(weigh_again)
  count_parts(tab, gouda, [("Piece 1", 203)])
  point_at(tab, gouda, "Piece 1: 197 g")
  expect tab.is_visible("Sell as weighed: $5.52")
}

test "a line that's put back is sold in its own wrapping, and can be put back again" {
  tab = open_tab("/")
  choose(tab, "Meadow Brie")
  tab.click("Tub")
  ring_up(tab, "Meadow Brie", "268")
  for number in 1..=2 {
    tab.click("Put back 250 g of Meadow Brie")
    point_at(tab, "Meadow Brie", "Piece {number}: 250 g")
    if number == 2 { tab.click("Bare") }
    tab.click("Sell as weighed: $9.00")
    expect lines(tab) == ["268 g − 18 g wrapping", "250 g at $36.00/kg"]
  }
}

test "in pounds, a piece is offered as before, and sold at the pounds that were typed" {
  tab = open_in_pounds()
  set_paper_in_pounds(tab, "0.01")
  set_aside(tab, gouda, "0.47")
  for target in ["Weight", "½ lb"] { tab.click(target) }
  expect not tab.is_visible("Use piece 1")
  for target in ["10%", "Use piece 1", "Sell as weighed: $5.84"] { tab.click(target) }
  expect lines(tab) == ["0.470 lb − 0.010 lb wrapping", "0.460 lb at $12.70/lb"]
}

test "a piece that's set aside isn't counted, and two tabs can't both sell it" {
  (first, second) = (open_with_piece(), open_tab("/"))
  count_wheel(first, gouda, 3400)
  expect account(first, gouda, ".status") == ["Not weighed"]
  for tab in [first, second] { point_at_piece(tab) }
  expect has_button(second)
  first.click("Sell as weighed: $5.60")
  expect not has_button(second) and not second.is_visible("Piece 1: 200 g")
  expect second.count(css(".slip li")) == 1
}

test "a piece has its button only in the unit that it was weighed in" {
  tab = open_in_pounds()
  set_paper_in_pounds(tab, "0.01")
  set_aside(tab, gouda, "0.47")
  switch_to(tab, "Grams")
  point_at(tab, gouda, "Piece 1: 209 g")
  expect not has_button(tab)
  expect tab.is_visible("Weigh it again, since it was last weighed in pounds.")

  switch_to(tab, "Pounds")
  point_at(tab, gouda, "Piece 1: 0.460 lb")
  tab.click("Sell as weighed: $5.84")
  expect lines(tab) == ["0.470 lb − 0.010 lb wrapping", "0.460 lb at $12.70/lb"]
}

test "a count is a weighing in its own unit, even if it agrees with the books" {
  tab = open_with_piece()
  switch_to(tab, "Pounds")
  point_at(tab, gouda, "Piece 1: 0.441 lb")
  expect not has_button(tab)
  for target in ["Closing", "Weigh what's left of {gouda}"] { tab.click(target) }
  tab.type("Piece 1", "0.454")
  tab.click("Record the count")
  switch_to(tab, "Grams")
  point_at_piece(tab)
  expect not has_button(tab)

  switch_to(tab, "Pounds")
  point_at(tab, gouda, "Piece 1: 0.441 lb")
  tab.click("Sell as weighed: $5.60")
  expect lines(tab) == ["0.454 lb − 0.013 lb wrapping", "0.441 lb at $12.70/lb"]
  tab.click("Closing")
  expect account(tab, gouda, ".grams")
    == ["0.441 lb", "0.000 lb", "0.000 lb", "0.000 lb", "7.496 lb"]
}

test "a piece that an earlier version set aside keeps its button, in its own unit" {
  tab = open_with_piece()
  older = saved_text(tab).replace(`,"weighed_in":"grams"`, "")
  expect older != saved_text(tab)
  save_text(tab, older)
  tab.reload()
  for (unit, piece) in [("Pounds", "Piece 1: 0.441 lb"), ("Grams", "Piece 1: 200 g")] {
    switch_to(tab, unit)
    point_at(tab, gouda, piece)
    expect has_button(tab) == (unit == "Grams")
  }
}

// An earlier version saved this after the steps in `set_aside_three_pieces`. It left a unit on
// piece 1, though the closing had taken that piece's mark.
const three_pieces: Str = embed "three_pieces.json"

fn set_aside_three_pieces(tab: BrowserTab) {
  set_aside(tab, gouda, "206")
  close_market(tab)
  tab.click("Till")
  set_aside(tab, gouda, "306")
  switch_to(tab, "Pounds")
  set_paper_in_pounds(tab, "0.01")
  set_aside(tab, gouda, "0.47")
}

type Source = this_version | earlier_version | earlier_version_in_another_tab

test "saved pieces keep their buttons, and their reasons for having none" {
  set_time_limit(120s)
  (tab, source) = (open_tab("/"), Source.all[each(0..Source.all.size)])
  if source == :this_version { set_aside_three_pieces(tab) } else { save_text(tab, three_pieces) }
  if source != :earlier_version_in_another_tab { tab.reload() }
  point_at(tab, gouda, "Piece 1: 0.441 lb")
  expect not has_button(tab) and tab.is_visible(weigh_again)
  tab.click("Piece 2: 0.661 lb")
  expect not has_button(tab)
  expect tab.is_visible("Weigh it again, since it was last weighed in grams.")
  tab.click("Piece 3: 0.460 lb")
  expect tab.is_visible("Sell as weighed: $5.84")

  switch_to(tab, "Grams")
  expect tab.value("Paper (g)") == "5" and saved_books(tab).unit == :grams
  point_at(tab, gouda, "Piece 2: 300 g")
  expect tab.is_visible("Sell as weighed: $8.40")
}

test "a tasting takes the button from its own piece, and from no other" {
  tab = open_with_piece()
  point_at_piece(tab)
  for (from, is_kept) in [("The wheel, 3,400 g", true), ("Piece 1, 200 g", false)] {
    for target in ["Taste", "5 g", from, "Record it"] { tab.click(target) }
    expect has_button(tab) == is_kept and tab.is_visible(weigh_again) != is_kept
  }
}

test "Sell as weighed follows a count and a closing in another tab" {
  (first, second) = (open_with_piece(), open_tab("/"))
  point_at_piece(first)
  count_parts(second, gouda, [("Piece 1", 203)])
  expect first.is_visible("Sell as weighed: $5.52")
  close_market(second)
  point_at(first, gouda, "Piece 1: 197 g")
  expect not has_button(first)
}

table Missed | refusal: Str {
  sale       | "That piece has already gone."
  markup     | "Another tab has changed what that piece comes to."
  closing    | "That piece has to be weighed again."
}

test "a tab that slept through a sale, a new price or a closing sells nothing" {
  missed = Missed.all[each(0..Missed.all.size)]
  tab = open_with_piece()
  point_at_piece(tab)
  var stall = saved_books(tab)
  match missed {
    :sale => stall.sell_as_weighed(3, 1, 5.60)
    :markup => stall.relabel(3, Cheese { ..stall.wheels[3].cheese, price: 30.00 })
    :closing => stall.close(Clock.now())
  }

  save_books(tab, stall, is_heard: false)
  tab.click("Sell as weighed: $5.60")
  expect tab.is_visible(missed.refusal) and not tab.is_visible("Sell as weighed: $5.60")
  expect saved_books(tab) == stall
}

test "the heaviest piece at the highest price is sold in one tap" {
  var stall = Stall()
  cheese = Cheese { name: "Emmental", look: :holes, price: 10_000, cost: 0, diameter: 150 }
  _ = stall.add_wheel(cheese, 200_000, 200_000)
  tab = open_with(stall)
  set_aside(tab, "Emmental", "200000")
  point_at(tab, "Emmental", "Piece 1: 199,994 g")
  tab.click("Sell as weighed: $1,999,940.00")
  expect total(tab) == "$1,999,940.00"
}
