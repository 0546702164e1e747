// What becomes of a typed figure when another tab closes the market or switches the unit.
import test_tabs { BrowserTab, css, open_tab, wait }
import ./steps {
  account, choose, close_market, count_wheel, edit_wheel, fill_in_small_wheel, gouda, lose,
  open_apart, pass_on, point_at, saved_text, set_aside, stock_row, switch_to, tomme,
}

with test_tabs

fn closed(entry: Str) -> Text {
  "The market was closed in another tab, so the {entry} that was open lost its figures."
}

fn reopened(entry: Str) -> Text {
  "The closing was undone in another tab, so the {entry} that was open lost its figures."
}

fn notices(tab: BrowserTab) -> List<Text> {
  tab.texts(css(".toast[data-kind=warning]")).map(text => text.replace(" ×", ""))
}

test "a count that was typed before a closing isn't recorded at the new market" {
  (first, second) = (open_tab("/"), open_tab("/"))
  set_aside(first, gouda, "206")
  for target in ["Closing", "Weigh what's left of {gouda}"] { first.click(target) }
  first.type("Piece 1", "204")
  close_market(second)
  expect first.value("Piece 1") == "" and first.is_disabled("Record the count")
  expect notices(first) == [closed("count")]

  first.click("Cancel")
  expect account(first, gouda, ".grams") == ["0 g", "0 g", "0 g", "0 g", "3,600 g"]
  point_at(first, gouda, "Piece 1: 200 g")
  expect not first.is_visible(css(".as-weighed"))
}

test "a trimming that was typed before a closing isn't recorded at the new market" {
  (first, second) = (open_tab("/"), open_tab("/"))
  choose(first, gouda)
  for target in ["Trim", "50 g"] { first.click(target) }
  close_market(second)
  expect first.value("Grams of cheese") == "" and first.is_disabled("Record it")
  expect notices(first) == [closed("trimming")]

  for target in ["Cancel", "Closing"] { first.click(target) }
  expect first.texts(css(".result dd")) == ["$0.00"]
}

test "she's told of a lost count even if the closing takes its wheel away, but not if she cancels" {
  (first, second) = (open_tab("/"), open_tab("/"))
  count_wheel(first, gouda, 0)
  for target in ["Weigh what's left of {gouda}", "Cancel", "Weigh what's left of {gouda}"] {
    first.click(target)
  }

  first.type("The wheel", "30")
  expect notices(first).is_empty()
  close_market(second)
  wait(10m)
  expect not first.is_visible(css("dialog")) and notices(first) == [closed("count")]
}

// Otherwise its line would have a reading of 218 g, which nobody typed.
test "a count starts over if its piece has become another of the same weight, in a tub" {
  (tab, other) = (open_tab("/"), open_apart())
  set_aside(other, gouda, "206")
  pass_on(other, tab)
  for target in ["Closing", "Weigh what's left of {gouda}"] { tab.click(target) }
  tab.type("Piece 1", "206")
  for target in ["Undo", "Tub"] { other.click(target) }
  set_aside(other, gouda, "218")
  pass_on(other, tab)
  expect tab.value("Piece 1") == "" and tab.has_text(css("dialog"), "in its 18 g wrapping")
}

// Each field for a weight that goes into a market's books, how she gets to it, and its button.
table Form | path: List<Text> | field: Str                                  | button: Str {
  count    | ["Closing", "Weigh what's left of Hillside Tomme"] | "Piece 1" | "Record the count"
  tasting  | ["Taste"]        | "Grams of cheese"                           | "Record it"
  trimming | ["Trim"]         | "Grams of cheese"                           | "Record it"
  scale    | []               | "Scale reads"                               | "Add to receipt"
}

type Elsewhere = closing | its_undo | both | other_entry_undone

test "a typed weight lasts just as long as its market, even in a tab that was asleep" {
  set_time_limit(5m)
  (form, elsewhere) = (Form.all[each(0..Form.all.size)], Elsewhere.all[each(0..Elsewhere.all.size)])
  is_heard = each(true, false)
  (tab, other) = (open_tab("/"), open_apart())
  choose(other, gouda)
  lose(other, "Trim", 10)
  if elsewhere is :its_undo | :other_entry_undone { close_market(other) }
  if elsewhere == :other_entry_undone { other.click("Undo") }
  pass_on(other, tab)
  for target in form.path { tab.click(target) }
  tab.type(form.field, "50")

  if elsewhere is :closing | :both { close_market(other) }
  if elsewhere != :closing { other.click("Undo") }
  pass_on(other, tab, is_heard: is_heard)
  if not is_heard { tab.click(form.button) }

  expect saved_text(tab) == saved_text(other)
  expect tab.value(form.field) == (if elsewhere == :other_entry_undone { "50" } else { "" })
  if form != :scale {
    expect notices(tab) == match elsewhere {
      :closing => [closed(form.name)]
      :its_undo | :both => [reopened(form.name)]
      :other_entry_undone => []
    }
  }
}

// Each field for a figure, how she gets to it, and what it has once it starts over.
fn each_field() -> (List<Text>, Text, Text) {
  each(
    (["Price"], "Dollars' worth", ""),
    (["Weight"], "Grams wanted", ""),
    (["People"], "Enough for", ""),
    (["Price"], "Scale reads", ""),
    (["Price"], "Wrapping", "6"),
    (["Taste"], "Grams of cheese", ""),
    (["Closing", "Weigh what's left of Hillside Tomme"], "Piece 1", ""),
    (["Wheels"], "Paper (g)", "6"),
    (["Wheels", "Add a wheel"], "Weight (g)", ""),
    (["Wheels", "Add a wheel"], "Price ($/kg)", ""),
    (["Wheels", "Edit Hillside Tomme"], "Diameter (cm)", "22"),
  )
}

test "a switch and its Undo empty a typed figure, even in a tab that hears of both at once" {
  set_time_limit(5m)
  ((path, field, fresh), typed, is_asleep) = (each_field(), each("20", "2.0001"), each(false, true))
  tab = open_tab("/")
  other = if is_asleep { open_apart() } else { open_tab("/") }
  for target in path { tab.click(target) }
  tab.type(field, typed)
  switch_to(other, "Pounds")
  other.click("Undo")
  if is_asleep { pass_on(other, tab) }

  expect tab.value(field) == fresh
}

test "a name that's being typed outlasts a switch" {
  (tab, other) = (open_tab("/"), open_tab("/"))
  edit_wheel(tab, tomme)
  tab.type("Name", "Tomme")
  tab.type("Price ($/kg)", "20")
  switch_to(other, "Pounds")
  tab.click("Save")
  expect stock_row(tab, 1)[..2] == ["Tomme", "$13.61/lb"]
}

test "a new wheel's name, look and degrees outlast a switch" {
  (tab, other) = (open_tab("/"), open_tab("/"))
  fill_in_small_wheel(tab)
  tab.click("Ashed")
  tab.type("Degrees of the round", "180")
  switch_to(other, "Pounds")
  expect tab.value("Name") == "Scrap" and tab.attribute("Ashed", "aria-pressed") == "true"
  expect tab.value("Degrees of the round") == "180" and tab.value("Weight (lb)") == ""
}
