// The stall that a first visit opens with, so that there's something to cut.
import ./cheese { Centimeters, Cheese, Look, Name }
import ./quantities { Cost, Price, Weight }
import ./stall { Stall }
import ./weighing { Weighing }
import ./wheel { Wheel }

table Sample | title: Str | look: Look | price: Price | cost: Cost | cm: Centimeters | grams: Weight
    | round: Weight {
  tomme | "Hillside Tomme" | :alpine | 30.00 | 18.00 | 22 | 1800 | 2400
  swiss | "Baby Swiss"     | :holes  | 26.00 | 15.00 | 26 | 3900 | 4500
  gouda | "Red Barn Gouda" | :waxed  | 28.00 | 16.50 | 24 | 3600 | 3600
  blue  | "Creek Blue"     | :blue   | 42.00 | 26.00 | 20 | 1400 | 2500
  brie  | "Meadow Brie"    | :bloomy | 36.00 | 21.00 | 28 | 1650 | 1800
  goat  | "Ashed Goat"     | :ashed  | 48.00 | 29.00 | 16 | 800  | 1200
}

fn precut(sample: Sample) -> List<Weight> {
  match sample {
    :tomme => [188, 262]
    :swiss => [235]
    :blue => [120, 148]
    else => []
  }
}

fn wheel_of(sample: Sample) -> Wheel {
  cheese = Cheese {
    name: sample.title,
    look: sample.look,
    price: sample.price,
    cost: sample.cost,
    diameter: sample.cm,
  }

  var made = Wheel(cheese, sample.grams, sample.round)
  for grams in precut(sample) {
    _ = made.set_aside(Weighing { reading: grams + 6, wrapping: 6 }) catch _ {
      panic("a sample piece is larger than its wheel")
    }
  }

  made
}

pub fn stall() -> Stall { Stall.opening_with(Sample.all.map(wheel_of)) }
