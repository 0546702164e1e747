// Going between grams and pounds. Each conversion is to the nearest, with halves up.
import json { Json }
import ./quantities { Cost, Grams, Price, Usd, Weight }

pub table Unit | label: Str | symbol: Str | priced_by: Str | length: Str {
  grams        | "Grams"    | "g"         | "kg"           | "cm"
  pounds       | "Pounds"   | "lb"        | "lb"           | "in"
}

pub Unit is Json

// What a scale shows, in thousandths of the weight that's priced: grams, or 0.001 lb. So a charge
// or a leeway is the same sum in either unit, and needs no conversion.
pub type Thousandths = Int where 0 <= it <= 440_925

// Each of these has just the figures that are within their metric limits once converted.
pub type Pounds = Decimal(3)
  where 0 <= it <= 440.925, "Enter pounds to three places, from 0 to 440.925."

pub type PoundWeight = Decimal(3)
  where 0.002 <= it <= 440.925, "Enter pounds to three places, from 0.002 to 440.925."

pub type PoundPrice = Usd where 0.01 <= it <= 4535.92, "Enter from $0.01 to $4,535.92."
pub type PoundCost = Usd where 0 <= it <= 4535.92, "Enter from $0 to $4,535.92."

// A pound is 453.59237 g, so these two weigh exactly the same.
const even_kg = 45_359_237
const even_lb = 100_000_000

pub fn nearest(dividend: Int, divisor: Int) -> Int {
  require divisor > 0
  claim -divisor < 2 * (result * divisor - dividend) <= divisor

  (dividend + divisor / 2).floor_div(divisor)
}

pub fn Unit.to_grams(self, thousandths: Int) -> Int {
  claim match self {
    :grams => result == thousandths
    :pounds => -50_000_000 < result * 100_000_000 - thousandths * 45_359_237 <= 50_000_000
  }

  if self == :grams { thousandths } else { nearest(thousandths * even_kg, even_lb) }
}

// Returns thousandths.
pub fn Unit.of_grams(self, grams: Int) -> Int {
  claim match self {
    :grams => result == grams
    :pounds => 2 * (result * 45_359_237 - grams * 100_000_000).abs() <= 45_359_237
  }

  // Typing back a weight that's shown never moves a gram.
  claim @to_grams(result) == grams

  if self == :grams { grams } else { nearest(grams * even_lb, even_kg) }
}

pub fn rate_per_pound(per_kg: Cost) -> PoundCost {
  claim -50_000_000 < result.units * 100_000_000 - per_kg.units * 45_359_237 <= 50_000_000

  Usd.units(nearest(per_kg.units * even_kg, even_lb))
}

pub fn rate_per_kg(per_pound: PoundCost) -> Cost {
  claim 2 * (result.units * 45_359_237 - per_pound.units * 100_000_000).abs() <= 45_359_237

  Usd.units(nearest(per_pound.units * even_lb, even_kg))
}

// What some grams come to at a rate for each pound, rounded once.
pub fn value_by_pound(grams: Int, per_pound: PoundCost) -> Usd {
  claim 2 * (result.units * 45_359_237 - grams * per_pound.units * 100_000).abs() <= 45_359_237

  Usd.units(nearest(grams * per_pound.units * (even_lb / 1000), even_kg))
}

// What a pound fetched, if these grams did so much.
pub fn fetched_per_pound(takings: Usd, grams: Int) -> Usd? {
  require grams > 0

  takings.mul_div(even_kg, grams * (even_lb / 1000), :half_up)
}

// A weight as she entered it. Grams can't give back the pounds that they came from, so those are
// kept beside them.
pub data Mass { grams: Grams, pounds: Pounds? = none } where agree(grams, pounds)

pub fn agree(grams: Int, typed: Pounds?) -> Bool {
  if typed is some(entered) { grams == Unit.pounds.to_grams(entered.units) } else { true }
}

pub fn Unit.max_reading(self) -> Thousandths {
  if self == :grams { 200_000 } else { 440_925 }
}

pub fn Unit.mass(self, thousandths: Thousandths) -> Mass {
  require thousandths <= @max_reading()
  claim result.shown(self) == thousandths and result.grams == @to_grams(thousandths)
  claim result.unit() == self

  if self == :grams { return Mass { grams: thousandths } }
  Mass { grams: @to_grams(thousandths), pounds: Pounds.units(thousandths) }
}

pub fn Mass.unit(self) -> Unit {
  if @pounds is none { :grams } else { :pounds }
}

pub fn Mass.shown(self, unit: Unit) -> Thousandths {
  claim if @pounds is none { result == unit.of_grams(@grams) }
  claim unit.to_grams(result) == @grams and result <= unit.max_reading()

  if unit == :pounds and @pounds is some(typed) { typed.units } else { unit.of_grams(@grams) }
}

// Typing the figure that's already shown isn't a change.
pub fn Mass.retyped(self, typed: Mass) -> Mass {
  spec unit = typed.unit()
  claim result == if @shown(unit) == typed.shown(unit) { self } else { typed }
  claim result.grams == typed.grams and result.shown(unit) == typed.shown(unit)

  if @shown(typed.unit()) == typed.shown(typed.unit()) { self } else { typed }
}

pub proof fn the_limits_apply_once_converted(thousandths: Size, cents: Size) {
  claim (Unit.pounds.to_grams(thousandths) <= 200_000) == (thousandths <= 440_925)
  claim (Unit.pounds.to_grams(thousandths) >= 1) == (thousandths >= 2)
  claim if cents <= 1_000_000 {
    (nearest(cents * 100_000_000, 45_359_237) <= 1_000_000) == (cents <= 453_592)
  }
}

expect Unit.pounds.to_grams(460) == 209 and Unit.pounds.of_grams(209) == 461
expect Unit.pounds.to_grams(1) == 0 and Unit.pounds.of_grams(-20) == -44
expect Unit.pounds.mass(460).shown(:pounds) == 460 and Unit.pounds.mass(460).shown(:grams) == 209
expect Unit.pounds.mass(10).retyped(Mass { grams: 5 }).shown(:pounds) == 10
expect Unit.pounds.mass(10).retyped(Mass { grams: 6 }).shown(:pounds) == 13
expect rate_per_pound(30.00) == 13.61 and rate_per_kg(15.99) == 35.25
expect rate_per_pound(10_000) == 4535.92 and rate_per_kg(4535.92) == 9999.99
expect value_by_pound(454, 12.00) == 12.01 and value_by_pound(-36, 12.00) == -0.95
expect fetched_per_pound(20.00, 499) == 18.18
