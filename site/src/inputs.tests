import test_tabs { css, open_tab }
import ./steps { open_in_pounds }

with test_tabs

// How she gets to a field, its name in grams and in pounds, and whether it takes 0.
fn each_field() -> (List<Text>, Text, Text, Bool) {
  each(
    (["Weight"], "Grams wanted", "Pounds wanted", false),
    (["Taste"], "Grams of cheese", "Pounds of cheese", false),
    (["Wheels", "Add a wheel"], "Weight (g)", "Weight (lb)", false),
    (["Price"], "Scale reads", "Scale reads", true),
    (["Price"], "Wrapping", "Wrapping", true),
    (["Closing", "Weigh what's left of Hillside Tomme"], "Piece 1", "Piece 1", true),
  )
}

test "a field for cheese refuses less than a gram, and one for a reading or a wrapping takes 0" {
  set_time_limit(120s)
  ((path, in_grams, in_pounds, takes_zero), is_metric) = (each_field(), each(true, false))
  tab = if is_metric { open_tab("/") } else { open_in_pounds() }
  for target in path { tab.click(target) }
  (field, least, under, over) = if is_metric {
    (in_grams, "1", "0", "200001")
  } else {
    (in_pounds, "0.002", "0.001", "440.926")
  }

  for (typed, is_taken) in [("0", takes_zero), (under, takes_zero), (over, false), (least, true)] {
    tab.type(field, typed)
    expect tab.count(css("input:focus:invalid")) == (if is_taken { 0 } else { 1 })
  }
}
