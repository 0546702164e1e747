import ./fixtures { tomme }
import ./measures { Mass }
import ./request { Ask, Leeway }

fn planned(ask: Ask, leeway: Leeway = Leeway {}, left: Grams = 3000) -> Plan {
  var wheel = tomme()
  wheel.use_up(:uncut, 3600 - left, :sold)
  plan(Request { ask, leeway }, wheel)
}

test "a price, a weight and a number of people each become a wedge" {
  expect planned(:worth(6.00)) == :wedge(200)
  expect planned(:worth(5.00)) == :wedge(166)
  expect planned(:worth(0.01)) == :wedge(1)
  expect planned(:weight(227)) == :wedge(227)
  expect planned(:enough_for(4, :meal)) == :wedge(720)
}

test "a leeway on one side moves the aim to its middle" {
  expect planned(:worth(6.00), leeway: Leeway { percent: 10, side: :under }) == :wedge(190)
  expect planned(:weight(200), leeway: Leeway { percent: 20, side: :over }) == :wedge(220)
}

test "the end of a wheel isn't cut if it's too small, or close enough" {
  expect planned(:weight(200), left: 150) == :all_that_is_left(150)
  expect planned(:weight(200), leeway: Leeway { percent: 10 }, left: 220) == :all_that_is_left(220)
  expect planned(:weight(200), leeway: Leeway { percent: 10 }, left: 221) == :wedge(200)
  expect planned(:weight(200), left: 0) == :nothing_left
}

test "the rest isn't sold to someone who can't go over, if it's even a gram too much" {
  not_over = Leeway { percent: 10, side: :under }
  expect planned(:worth(6.00), leeway: not_over, left: 200) == :all_that_is_left(200)
  expect planned(:worth(6.00), leeway: not_over, left: 201) == :wedge(190)
}

test "a wedge's angle doesn't grow as the wheel is sold" {
  var wheel = tomme()
  expect angle_of(200, wheel) == 200
  wheel.use_up(:uncut, 2700, :sold)
  expect angle_of(200, wheel) == 200 and angle_of(wheel.uncut, wheel) == 900
  expect rind_length(900, wheel).to_fixed(2) == "18.85"
}

test "a whole wheel that's counted heavier is still one circle" {
  var wheel = tomme()
  wheel.count(:uncut, Mass { grams: 4000 })
  expect angle_of(4000, wheel) == full_turn and angle_of(1000, wheel) == 900
  wheel.use_up(:uncut, 2000, :sold)
  expect angle_of(2000, wheel.carried_over()) == 1800
}

test "a mistyped count narrows the wedges only until it's mended" {
  var wheel = tomme()
  wheel.use_up(:uncut, 600, :sold)
  wheel.count(:uncut, Mass { grams: 6600 })
  expect angle_of(200, wheel) == 100
  wheel.count(:uncut, Mass { grams: 3000 })
  expect angle_of(200, wheel) == 200
}
