// Turns a request into a place to cut.
import ./piece { Piece }
import ./quantities { Grams, Price, Weight, max_grams, value_of }
import ./request { Leeway, Request, Wanted, asked_for, is_within_leeway }
import ./units { Thousandths, Unit }
import ./wheel { Wheel, round_weight }

// Angles are in tenths of a degree.
pub const full_turn = 3600

pub type Angle = Int where 0 <= it <= full_turn

// Its weights are in the request's unit, as they're shown.
pub type Plan = wedge(Wanted) | all_that_is_left(Wanted) | nothing_left

// The most cheese that an amount in the request's terms stands for.
fn size_for(request: Request, amount: Int, rate: Price) -> Int {
  if request.ask is :worth(_) { amount * 1000 / rate.units } else { amount }
}

spec fn middle_per_mille(leeway: Leeway) -> Int {
  match leeway.side {
    :either => 1000
    :under => 1000 - 5 * leeway.percent
    :over => 1000 + 5 * leeway.percent
  }
}

// No knife is exact, so it aims for the middle of the leeway. That's a little under for a customer
// who said "not over".
pub fn aim(request: Request, rate: Price) -> Int {
  spec gram = if request.unit == :grams { 1 } else { 2 }
  claim result >= gram
  claim if request.leeway.side == :either {
    match request.ask {
      :worth(price) => (result * rate.units - price.units * 1000).abs() < gram * rate.units
      else => result == max(gram, asked_for(request))
    }
  }

  (least, most) = request.limits()
  max(request.unit.of_grams(1), size_for(request, (least + most) / 2, rate))
}

// Rounding moves the knife by less than a gram, and for a price, by less than a cent as well.
pub proof fn the_knife_aims_for_the_middle(request: Request, rate: Price) {
  // A kilogram or a pound weighs this many hundred-thousandths of a gram.
  spec heft = if request.unit == :grams { 100_000_000 } else { 45_359_237 }
  spec middle = asked_for(request) * middle_per_mille(request.leeway) * heft
  spec aimed = request.unit.to_grams(aim(request, rate)) * 100_000_000
  claim if request.ask is :worth(_) {
    (aimed * rate.units - middle).abs() < 100_000_000 * rate.units + 1000 * heft
  } else {
    (aimed * 1000 - middle).abs() < 100_000_000 * 1000
  }
}

spec fn is_too_much(request: Request, size: Thousandths, rate: Price) -> Bool {
  over = if request.leeway.side == :under { 0 } else { request.leeway.percent }
  match request.ask {
    :worth(price) => value_of(size, rate).units * 100 > price.units * (100 + over)
    else => size * 100 > asked_for(request) * (100 + over)
  }
}

// If the customer would take all that's left, there's no need to cut, or to leave a sliver.
pub fn plan(request: Request, wheel: Wheel) -> Plan {
  spec price = wheel.cheese.price_in(request.unit)
  spec uncut = request.unit.of_grams(wheel.uncut)
  claim match result {
    :wedge(size) => size == aim(request, price) and size < uncut
    :all_that_is_left(size) => size == uncut
    :nothing_left => wheel.uncut == 0
  }

  claim (result is :all_that_is_left(_))
    == (wheel.uncut > 0
      and (uncut <= aim(request, price) or is_within_leeway(request, uncut, price)))

  // Nobody is pressed to take more than they agreed to, unless it's a last gram, which can't be
  // cut.
  claim if result is :all_that_is_left(size) {
    wheel.uncut == 1 or not is_too_much(request, size, price)
  }

  if wheel.uncut == 0 { return :nothing_left }
  (rate, left) = (wheel.cheese.price_in(request.unit), request.unit.of_grams(wheel.uncut))
  size = aim(request, rate)
  if size >= left or request.accepts(left, rate) { return :all_that_is_left(left) }
  :wedge(size)
}

spec fn tenths_of_degree(grams: Int, wheel: Wheel) -> Int {
  (grams * 7200 + round_weight(wheel)) / (2 * round_weight(wheel))
}

// A wedge takes the same share of the circle as it does of the full round's weight.
pub fn angle_of(grams: Grams, wheel: Wheel) -> Angle {
  require grams <= wheel.full_round()
  claim 2 * (result * round_weight(wheel) - grams * 3600).abs() <= round_weight(wheel)
  claim result == tenths_of_degree(grams, wheel)

  round = wheel.full_round()
  (2 * grams * full_turn + round) / (2 * round)
}

// What a piece is drawn as. It can outweigh the round, since the degrees that she says go by the
// uncut part alone.
pub fn angle_of_piece(piece: Piece, wheel: Wheel) -> Angle {
  claim result == min(full_turn, tenths_of_degree(piece.grams, wheel))

  if piece.grams > wheel.full_round() { full_turn } else { angle_of(piece.grams, wheel) }
}

// What a wedge of this many degrees weighs.
pub fn grams_at(degrees: F64, wheel: Wheel) -> Weight {
  (degrees / 360.0 * F64(wheel.full_round())).round().to_int_clamped(1, max_grams)
}

pub proof fn the_knife_stays_on_the_cheese(request: Request, wheel: Wheel) {
  claim if plan(request, wheel) is :wedge(size) {
    request.unit.to_grams(size) <= wheel.uncut
      and tenths_of_degree(request.unit.to_grams(size), wheel)
        <= tenths_of_degree(wheel.uncut, wheel)
  }
}

// Nobody has a protractor at a stall, so a wedge is also given in centimeters or inches along the
// rind.
pub fn rind_length(grams: Grams, wheel: Wheel, unit: Unit) -> F64 {
  degrees = 360.0 * F64(grams) / F64(wheel.full_round())
  diameter = match unit {
    :grams => F64(wheel.cheese.diameter)
    :pounds => F64(wheel.cheese.inches_across().units) / 10.0
  }

  degrees.to_radians() * diameter / 2.0
}
