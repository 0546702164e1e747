import json { Json }
import ./quantities { Price, Usd }
import ./weighing { Weighing }

// A line has no amount of its own, so there's nothing to charge from but the scale. It keeps the
// name and the price that the cheese had when it was rung up.
pub data Line {
  key id: Int,
  receipt: Int,
  wheel: Int,
  name: Text,
  // This is for a kilogram or a pound, whichever the weighing is in.
  price: Price,
  weighing: Weighing,
}

pub type Method = card | cash(given: Usd)
pub data Payment { at: Moment, method: Method }
pub data Receipt { key number: Int, lines: List<Line>, payment: Payment? }

// The price keeps the name that it was saved under when every price was for a kilogram, so that
// those books still open. It's for a pound if the line's weighing is in pounds.
pub Line is Json { price as "per_kg" }
pub Payment is Json

// What a line comes to in cents, from nothing but the scale and the price.
pub spec fn cents(line: Line) -> Int {
  ((line.weighing.reading - line.weighing.wrapping) * line.price.units + 500) / 1000
}

pub fn Line.charge(self) -> Usd {
  spec cheese = @weighing.reading - @weighing.wrapping
  claim -500 < result.units * 1000 - cheese * @price.units <= 500
  claim result.units == cents(self)

  @weighing.charge(@price)
}

pub fn Receipt.total(self) -> Usd {
  claim result.units == @lines.sum(cents)

  // Rounding never costs the customer or the seller more than half a cent a line.
  claim (
    result.units * 1000
      - @lines.sum(line => (line.weighing.reading - line.weighing.wrapping) * line.price.units)
  ).abs() <= 500 * @lines.size

  @lines.sum(line => line.charge())
}
