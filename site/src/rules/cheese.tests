import json

const tomme = Cheese("Tomme", :alpine, :metric(30.00, 18.00, 22))

test "a form changes only the figures that she changed" {
  expect tomme.figures(:pounds) == :by_pound(13.61, 8.16, 8.7)
  marked_up = tomme.edited("Tomme", :alpine, :by_pound(15.99, 8.16, 8.7))
  expect marked_up.figures(:grams) == :metric(35.25, 18.00, 22)

  larger = marked_up.edited("Tomme", :alpine, :metric(35.25, 18.00, 24))
  expect larger.figures(:pounds) == :by_pound(15.99, 8.16, 9.4)
  expect larger.edited("Tomme", :alpine, :metric(30.00, 18.00, 22)) == tomme
}

test "figures at their limits convert to ones that are within the other unit's" {
  for (pounds, grams) in [
    (Figures.by_pound(0.01, 0, 1.0), Figures.metric(0.02, 0, 3)),
    (Figures.by_pound(4535.92, 4535.92, 59.2), Figures.metric(9999.99, 9999.99, 150)),
    // This diameter is 63.5 cm.
    (Figures.by_pound(20.00, 12.00, 25.0), Figures.metric(44.09, 26.46, 64)),
  ] {
    expect Cheese("Tomme", :alpine, pounds).figures(:grams) == grams
  }

  expect Cheese("Tomme", :alpine, :metric(0.01, 0.01, 3)).figures(:pounds)
    == :by_pound(0.01, 0, 1.2)
}

test "a share's cost goes by the cost as it was entered" {
  // At $26.46/kg, which is its conversion, these 100 lb would cost $1,200.20.
  expect Cheese("Tomme", :alpine, :by_pound(20.00, 12.00, 10.0)).cost_of(45_359) == 1199.99
  expect tomme.cost_of(45_359) == 816.46
}

test "a saved label isn't read if its two prices disagree" {
  saved = json.encode(Cheese("Tomme", :alpine, :by_pound(15.99, 8.16, 8.7)))
  expect json.try_decode<Cheese>(saved) is not none
  expect json.try_decode<Cheese>(saved.replace("35.25", "35.26")) is none
}
