// Weights are whole grams and money is exact, so nothing is lost to rounding when they're added.

// This leaves room for a whole Emmental, the heaviest wheel that's commonly made.
pub const max_grams = 200_000

pub type Grams = Int where 0 <= it <= max_grams, "Enter whole grams, from 0 to 200,000."
pub type Weight = Int where 1 <= it <= max_grams, "Enter whole grams, from 1 to 200,000."

// How much of a round there is, as the seller can say it.
pub type Degrees = Int where 15 <= it <= 360 and it % 5 == 0

pub type Usd = Decimal(2)
pub type Price = Usd where 0.01 <= it <= 10_000, "Enter from $0.01 to $10,000."
pub type Cost = Usd where 0 <= it <= 10_000, "Enter from $0 to $10,000."

// What some grams come to at a rate for each kilogram, or some thousandths of a pound at a rate for
// each pound, to the nearest cent. Half a cent rounds up.
pub fn value_of(thousandths: Int, rate: Cost) -> Usd {
  claim -500 < result.units * 1000 - thousandths * rate.units <= 500

  Usd.units((thousandths * rate.units + 500).floor_div(1000))
}

// What a full round weighs if this much of it is so many degrees. It's none if that's over 200 kg.
pub fn round_from(grams: Weight, degrees: Degrees) -> Weight? { Weight.of(grams * 360 / degrees) }

expect value_of(250, 32.00) == 8.00
expect value_of(101, 25.00) == 2.53
expect value_of(101, 24.99) == 2.52
expect value_of(-101, 24.99) == -2.52
