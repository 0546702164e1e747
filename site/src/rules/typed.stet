// What's in a weight's field. Each unit has its own figure, so one is never read as the other.
import ./quantities { Grams, Weight }
import ./units { PoundWeight, Pounds, Thousandths, Unit }

// Some cheese, which is at least a gram.
pub data TypedWeight { grams: Weight? = none, pounds: PoundWeight? = none }

pub fn TypedWeight.new(thousandths: Thousandths, unit: Unit) -> TypedWeight {
  require 1 <= unit.to_grams(thousandths) <= 200_000
  claim result.shown(unit) == thousandths

  match unit {
    :grams => TypedWeight { grams: thousandths }
    :pounds => TypedWeight { pounds: PoundWeight.units(thousandths) }
  }
}

pub fn TypedWeight.shown(self, unit: Unit) -> Thousandths? {
  if unit == :grams { try @grams } else { (try @pounds).units }
}

// A reading or a wrapping, which may be 0.
pub data TypedReading { grams: Grams? = none, pounds: Pounds? = none }

pub fn TypedReading.new(thousandths: Thousandths, unit: Unit) -> TypedReading {
  require thousandths <= unit.max_reading()
  claim result.shown(unit) == thousandths

  match unit {
    :grams => TypedReading { grams: thousandths }
    :pounds => TypedReading { pounds: Pounds.units(thousandths) }
  }
}

pub fn TypedReading.shown(self, unit: Unit) -> Thousandths? {
  if unit == :grams { try @grams } else { (try @pounds).units }
}
