// The first rule: a customer is charged from the scale reading minus the wrapping.
import json { Json }
import ./units { Grams, Price, Usd, Weight, value_of }

// There is always some cheese in a weighing.
pub data Weighing { reading: Grams, wrapping: Grams } where wrapping < reading
pub Weighing is Json

pub fn weigh(reading: Grams, wrapping: Grams) -> Weighing? {
  claim (result is none) == (reading <= wrapping)
  claim if result is some(made) { made.reading == reading and made.wrapping == wrapping }

  if reading <= wrapping { return none }
  Weighing { reading, wrapping }
}

pub fn Weighing.net(self) -> Weight { @reading - @wrapping }

pub fn Weighing.charge(self, per_kg: Price) -> Usd {
  claim -500 < result.units * 1000 - (@reading - @wrapping) * per_kg.units <= 500
  claim result >= 0

  value_of(@net(), per_kg)
}

// However two parcels are wrapped, the one with less cheese in it never costs more. So the same
// cheese costs the same in paper as in a tub.
pub proof fn nobody_pays_for_wrapping(a: Weighing, b: Weighing, per_kg: Price) {
  claim if a.reading - a.wrapping <= b.reading - b.wrapping { a.charge(per_kg) <= b.charge(per_kg) }
}

expect Weighing { reading: 218, wrapping: 6 }.charge(30.00) == 6.36
expect Weighing { reading: 200_000, wrapping: 0 }.charge(10_000) == 2_000_000
expect weigh(6, 6) is none
