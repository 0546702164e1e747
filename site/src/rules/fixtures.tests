import ./cheese { Cheese }
import ./quantities { Weight }
import ./stall { Stall }
import ./weighing { Weighing }
import ./wheel { Wheel }

// It has 10 g to a degree, and sells for 3 cents a gram.
pub fn tomme() -> Wheel {
  Wheel(
    Cheese { name: "Tomme", look: :alpine, price: 30.00, cost: 18.00, diameter: 24 },
    3600,
    3600,
  )
}

pub fn in_paper(grams: Weight) -> Weighing { Weighing { reading: grams + 6, wrapping: 6 } }

pub fn tomme_with_pieces(weights: [Weight]) -> Wheel {
  var made = tomme()
  for grams in weights { _ = made.set_aside(in_paper(grams)) }

  made
}

pub fn with_tomme() -> Stall {
  var stall = Stall()
  _ = stall.add_wheel(tomme().cheese, 3600, 3600)
  stall
}

pub fn the_wheel(stall: Stall) -> Wheel { stall.wheels.get(1) else panic("there's no wheel") }
