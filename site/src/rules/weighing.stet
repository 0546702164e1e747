// The first rule: a customer is charged from the scale reading minus the wrapping.
import json { Json }
import ./quantities { Price, Usd, Weight, value_of }
import ./units { Mass, Thousandths, Unit }

// It's in the unit that the scale was read in, and always has at least a gram of cheese.
pub data Weighing { reading: Thousandths, wrapping: Thousandths, unit: Unit = :grams }
  where wrapping < reading
    and reading <= unit.max_reading()
    and unit.to_grams(reading - wrapping) > 0

pub Weighing is Json

// What the books take it for. The wrapping comes off first, and then the cheese is converted.
pub spec fn net_grams(weighing: Weighing) -> Int {
  net = weighing.reading - weighing.wrapping
  if weighing.unit == :grams { net } else { (net * 45_359_237 + 50_000_000) / 100_000_000 }
}

pub fn weigh(reading: Thousandths, wrapping: Thousandths, unit: Unit) -> Weighing? {
  require reading <= unit.max_reading()
  claim (result is none) == (reading <= wrapping or (unit == :pounds and reading - wrapping == 1))
  claim if result is some(made) {
    made.reading == reading and made.wrapping == wrapping and made.unit == unit
  }

  if unit.to_grams(reading - wrapping) <= 0 { return none }
  Weighing { reading, wrapping, unit }
}

pub fn Weighing.net(self) -> Thousandths { @reading - @wrapping }

pub fn Weighing.grams(self) -> Weight {
  claim result == net_grams(self)

  @unit.to_grams(@net())
}

pub fn Weighing.cheese(self) -> Mass { @unit.mass(@net()) }

// The price is for a kilogram or a pound, whichever the weighing is in.
pub fn Weighing.charge(self, price: Price) -> Usd {
  claim -500 < result.units * 1000 - (@reading - @wrapping) * price.units <= 500
  claim result >= 0

  value_of(@net(), price)
}

// However two parcels are wrapped, the one with less cheese in it never costs more. So the same
// cheese costs the same in paper as in a tub.
pub proof fn nobody_pays_for_wrapping(a: Weighing, b: Weighing, price: Price) {
  claim if a.reading - a.wrapping <= b.reading - b.wrapping { a.charge(price) <= b.charge(price) }
}

expect Weighing { reading: 218, wrapping: 6 }.charge(30.00) == 6.36
expect Weighing { reading: 200_000, wrapping: 0 }.charge(10_000) == 2_000_000
expect weigh(6, 6, :grams) is none
expect weigh(470, 10, :pounds)?.charge(15.99) == 7.36
expect weigh(14, 13, :pounds) is none and weigh(15, 13, :pounds)?.grams() == 1
