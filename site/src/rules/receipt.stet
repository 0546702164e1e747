import json { Json }
import ./units { Price, Usd }
import ./weighing { Weighing }

// A line has no amount of its own, so there's nothing to charge from but the scale. It keeps the
// name and the price that the cheese had when it was rung up.
pub data Line {
  key id: Int,
  receipt: Int,
  wheel: Int,
  name: Text,
  per_kg: Price,
  weighing: Weighing,
}

pub type Method = card | cash(given: Usd)
pub data Payment { at: Moment, method: Method }
pub data Receipt { key number: Int, lines: List<Line>, payment: Payment? }

pub Line is Json
pub Payment is Json

pub fn Line.charge(self) -> Usd {
  spec cheese = @weighing.reading - @weighing.wrapping
  claim -500 < result.units * 1000 - cheese * @per_kg.units <= 500

  @weighing.charge(@per_kg)
}

pub fn Receipt.total(self) -> Usd { @lines.sum(line => line.charge()) }
