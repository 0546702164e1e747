// Turns a request into a place to cut.
import ./request { Leeway, Request, is_within_leeway }
import ./units { Grams, Price, Weight, max_grams, value_of }
import ./wheel { Wheel, round_weight }

// Angles are in tenths of a degree.
pub const full_turn = 3600

pub type Angle = Int where 0 <= it <= full_turn
pub type Plan = wedge(Weight) | all_that_is_left(Weight) | nothing_left

// The most cheese that an amount in the request's terms stands for.
pub fn grams_for(request: Request, amount: Int, per_kg: Price) -> Int {
  if request.ask is :worth(_) { amount * 1000 / per_kg.units } else { amount }
}

spec fn middle_per_mille(leeway: Leeway) -> Int {
  match leeway.side {
    :either => 1000
    :under => 1000 - 5 * leeway.percent
    :over => 1000 + 5 * leeway.percent
  }
}

// No knife is exact, so it aims for the middle of the leeway. That's a little under for a customer
// who said "not over".
pub fn aim(request: Request, per_kg: Price) -> Int {
  claim if request.leeway.side == :either {
    match request.ask {
      :worth(price) => (result * per_kg.units - price.units * 1000).abs() < per_kg.units
      :weight(grams) => result == grams
      :enough_for(people, serving) => result == people * serving.grams
    }
  }

  // Rounding moves it by less than a gram, and for a price, by less than a cent as well.
  spec middle = request.ask.amount() * middle_per_mille(request.leeway)
  claim if request.ask is :worth(_) {
    (result * per_kg.units - middle).abs() < per_kg.units + 1000
  } else {
    (result * 1000 - middle).abs() < 1000
  }

  (least, most) = request.limits()
  max(1, grams_for(request, (least + most) / 2, per_kg))
}

spec fn is_too_much(request: Request, grams: Grams, per_kg: Price) -> Bool {
  over = if request.leeway.side == :under { 0 } else { request.leeway.percent }
  match request.ask {
    :worth(price) => value_of(grams, per_kg).units * 100 > price.units * (100 + over)
    :weight(asked) => grams * 100 > asked * (100 + over)
    :enough_for(people, serving) => grams * 100 > people * serving.grams * (100 + over)
  }
}

// If the customer would take all that's left, there's no need to cut, or to leave a sliver.
pub fn plan(request: Request, wheel: Wheel) -> Plan {
  claim match result {
    :wedge(grams) => grams == aim(request, wheel.cheese.price) and grams < wheel.uncut
    :all_that_is_left(grams) => grams == wheel.uncut
    :nothing_left => wheel.uncut == 0
  }

  spec price = wheel.cheese.price
  claim (result is :all_that_is_left(_))
    == (wheel.uncut > 0
      and (wheel.uncut <= aim(request, price) or is_within_leeway(request, wheel.uncut, price)))

  // Nobody is pressed to take more than they agreed to, unless it's a last gram, which can't be
  // cut.
  claim if result is :all_that_is_left(grams) {
    grams == 1 or not is_too_much(request, grams, price)
  }

  if wheel.uncut == 0 { return :nothing_left }
  grams = aim(request, wheel.cheese.price)
  if grams >= wheel.uncut or request.accepts(wheel.uncut, wheel.cheese.price) {
    return :all_that_is_left(wheel.uncut)
  }

  :wedge(grams)
}

spec fn tenths_of_degree(grams: Int, wheel: Wheel) -> Int {
  (grams * 7200 + round_weight(wheel)) / (2 * round_weight(wheel))
}

// A wedge takes the same share of the circle as it does of the full round's weight.
pub fn angle_of(grams: Grams, wheel: Wheel) -> Angle {
  require grams <= wheel.full_round()
  claim 2 * (result * round_weight(wheel) - grams * 3600).abs() <= round_weight(wheel)
  claim result == tenths_of_degree(grams, wheel)

  round = wheel.full_round()
  (2 * grams * full_turn + round) / (2 * round)
}

// What a wedge of this many degrees weighs.
pub fn grams_at(degrees: F64, wheel: Wheel) -> Weight {
  (degrees / 360.0 * F64(wheel.full_round())).round().to_int_clamped(1, max_grams)
}

pub proof fn the_knife_stays_on_the_cheese(request: Request, wheel: Wheel) {
  claim if plan(request, wheel) is :wedge(grams) {
    tenths_of_degree(grams, wheel) <= tenths_of_degree(wheel.uncut, wheel)
  }
}

// Nobody has a protractor at a stall, so a wedge is also given in centimeters along the rind.
pub fn rind_length(grams: Grams, wheel: Wheel) -> F64 {
  degrees = 360.0 * F64(grams) / F64(wheel.full_round())
  degrees.to_radians() * F64(wheel.cheese.diameter) / 2.0
}
