// Turns a request into a place to cut.
import ./request { Request }
import ./units { Grams, Price, Weight, max_grams }
import ./wheel { Wheel }

// Angles are in tenths of a degree.
pub const full_turn = 3600

pub type Angle = Int where 0 <= it <= full_turn
pub type Plan = wedge(Weight) | all_that_is_left(Weight) | nothing_left

// The most cheese that an amount in the request's terms stands for.
pub fn grams_for(request: Request, amount: Int, per_kg: Price) -> Int {
  if request.ask is :worth(_) { amount * 1000 / per_kg.units } else { amount }
}

// No knife is exact, so it aims for the middle of the leeway. That's a little under for a customer
// who said "not over".
pub fn aim(request: Request, per_kg: Price) -> Int {
  claim if request.leeway.side == :either {
    match request.ask {
      :worth(price) => (result * per_kg.units - price.units * 1000).abs() < per_kg.units
      :weight(grams) => result == grams
      :enough_for(people, serving) => result == people * serving.grams
    }
  }

  (least, most) = request.limits()
  max(1, grams_for(request, (least + most) / 2, per_kg))
}

// If the customer would take all that's left, there's no need to cut, or to leave a sliver.
pub fn plan(request: Request, wheel: Wheel) -> Plan {
  claim match result {
    :wedge(grams) => grams == aim(request, wheel.cheese.price) and grams < wheel.uncut
    :all_that_is_left(grams) => grams == wheel.uncut
    :nothing_left => wheel.uncut == 0
  }

  if wheel.uncut == 0 { return :nothing_left }
  grams = aim(request, wheel.cheese.price)
  if grams >= wheel.uncut or request.accepts(wheel.uncut, wheel.cheese.price) {
    return :all_that_is_left(wheel.uncut)
  }

  :wedge(grams)
}

// A wedge takes the same share of the circle as it does of the full round's weight.
pub fn angle_of(grams: Grams, wheel: Wheel) -> Angle {
  require grams <= wheel.full_round()
  claim 2 * (result * wheel.full_round() - grams * 3600).abs() <= wheel.full_round()

  round = wheel.full_round()
  (2 * grams * full_turn + round) / (2 * round)
}

// What a wedge of this many degrees weighs.
pub fn grams_at(degrees: F64, wheel: Wheel) -> Weight {
  (degrees / 360.0 * F64(wheel.full_round())).round().to_int_clamped(1, max_grams)
}

pub proof fn the_knife_stays_on_the_cheese(request: Request, wheel: Wheel) {
  claim if plan(request, wheel) is :wedge(grams) {
    angle_of(grams, wheel) <= angle_of(wheel.uncut, wheel)
  }
}

// Nobody has a protractor at a stall, so a wedge is also given in centimeters along the rind.
pub fn rind_length(grams: Grams, wheel: Wheel) -> F64 {
  degrees = 360.0 * F64(grams) / F64(wheel.full_round())
  degrees.to_radians() * F64(wheel.cheese.diameter) / 2.0
}
