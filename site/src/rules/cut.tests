import ./fixtures { tomme }
import ./request { Ask, Leeway }
import ./units { Mass }

fn planned(ask: Ask, leeway: Leeway = Leeway {}, left: Grams = 3000, unit: Unit = :grams) -> Plan {
  var wheel = tomme()
  wheel.use_up(:uncut, 3600 - left, :sold)
  plan(Request { ask, leeway, unit }, wheel)
}

test "a price, a weight and a number of people each become a wedge" {
  expect planned(:worth(6.00)) == :wedge(200)
  expect planned(:worth(5.00)) == :wedge(166)
  expect planned(:worth(0.01)) == :wedge(1)
  expect planned(:weight(227)) == :wedge(227)
  expect planned(:enough_for(4, :meal)) == :wedge(720)
}

test "a leeway on one side moves the aim to its middle" {
  expect planned(:worth(6.00), leeway: Leeway { percent: 10, side: :under }) == :wedge(190)
  expect planned(:weight(200), leeway: Leeway { percent: 20, side: :over }) == :wedge(220)
}

test "the end of a wheel isn't cut if it's too small, or close enough" {
  expect planned(:weight(200), left: 150) == :all_that_is_left(150)
  expect planned(:weight(200), leeway: Leeway { percent: 10 }, left: 220) == :all_that_is_left(220)
  expect planned(:weight(200), leeway: Leeway { percent: 10 }, left: 221) == :wedge(200)
  expect planned(:weight(200), left: 0) == :nothing_left
}

test "the rest isn't sold to someone who can't go over, if it's even a gram too much" {
  not_over = Leeway { percent: 10, side: :under }
  expect planned(:worth(6.00), leeway: not_over, left: 200) == :all_that_is_left(200)
  expect planned(:worth(6.00), leeway: not_over, left: 201) == :wedge(190)
}

// The tomme is shown at $13.61/lb.
test "in pounds, a wedge goes by that price, and by servings in ounces" {
  expect planned(:worth(6.00), unit: :pounds) == :wedge(440)
  expect planned(:worth(0.01), unit: :pounds) == :wedge(2)
  expect planned(:enough_for(1, :nibble), unit: :pounds) == :wedge(63)
  expect planned(:enough_for(4, :nibble), unit: :pounds) == :wedge(250)
  expect planned(:enough_for(3, :meal), unit: :pounds) == :wedge(1125)
}

// 0.460 lb comes to 209 g, but 209 g are shown as 0.461 lb.
test "in pounds, the rest is judged as it's shown, and not by its grams" {
  expect planned(:weight(460), left: 209, unit: :pounds) == :wedge(460)
  expect planned(:weight(461), left: 209, unit: :pounds) == :all_that_is_left(461)
}

test "a wedge's angle doesn't grow as the wheel is sold" {
  var wheel = tomme()
  expect angle_of(200, wheel) == 200
  wheel.use_up(:uncut, 2700, :sold)
  expect angle_of(200, wheel) == 200 and angle_of(wheel.uncut, wheel) == 900
  expect rind_length(900, wheel, :grams).to_fixed(2) == "18.85"
}

test "a whole wheel that's counted heavier is still one circle" {
  var wheel = tomme()
  wheel.count(:uncut, Mass { grams: 4000 })
  expect angle_of(4000, wheel) == full_turn and angle_of(1000, wheel) == 900
  wheel.use_up(:uncut, 2000, :sold)
  expect angle_of(2000, wheel.carried_over()) == 1800
}

test "a mistyped count narrows the wedges only until it's mended" {
  var wheel = tomme()
  wheel.use_up(:uncut, 600, :sold)
  wheel.count(:uncut, Mass { grams: 6600 })
  expect angle_of(200, wheel) == 100
  wheel.count(:uncut, Mass { grams: 3000 })
  expect angle_of(200, wheel) == 200
}
