// What's in a weight's field.
import ./quantities { Grams, Weight }
import ./units { PoundWeight, Pounds, Thousandths, Unit }

// Cheese is at least a gram, but a reading or a wrapping may be 0.
pub type Least = zero | a_gram

// A field refuses whatever doesn't fit the type that it's tied to, so there's a figure for each
// unit and each least. That also keeps one unit from being read as the other.
pub data TypedWeight {
  least: Least,
  grams: Grams? = none,
  pounds: Pounds? = none,
  cheese_grams: Weight? = none,
  cheese_pounds: PoundWeight? = none,
}

pub type TypedCheese = TypedWeight where it.least == :a_gram

pub const blank_reading = TypedWeight { least: :zero }
pub const blank_cheese = TypedWeight { least: :a_gram }

pub fn TypedWeight.shown(self, unit: Unit) -> Thousandths? {
  match (@least, unit) {
    (:zero, :grams) => try @grams
    (:zero, :pounds) => (try @pounds).units
    (:a_gram, :grams) => try @cheese_grams
    (:a_gram, :pounds) => (try @cheese_pounds).units
  }
}

// The same field, with this in it.
pub fn TypedWeight.holding(self, thousandths: Thousandths, unit: Unit) -> TypedWeight {
  require thousandths <= unit.max_reading()
  require @least == :zero or unit.to_grams(thousandths) >= 1
  claim result.least == @least and result.shown(unit) == thousandths

  match (@least, unit) {
    (:zero, :grams) => TypedWeight { ..blank_reading, grams: thousandths }
    (:zero, :pounds) => TypedWeight { ..blank_reading, pounds: Pounds.units(thousandths) }
    (:a_gram, :grams) => TypedWeight { ..blank_cheese, cheese_grams: thousandths }
    (:a_gram, :pounds) => TypedWeight {
      ..blank_cheese,
      cheese_pounds: PoundWeight.units(thousandths),
    }
  }
}
