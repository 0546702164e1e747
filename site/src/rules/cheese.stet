import json { Json }
import ./units { Cost, Price }

// How a cheese is drawn.
pub table Look | label: Str {
  alpine       | "Alpine"
  holes        | "With holes"
  waxed        | "Red wax"
  blue         | "Blue"
  bloomy       | "Bloomy"
  herbed       | "Herbed"
  ashed        | "Ashed"
}

pub type Name = Text where 1 <= it.size <= 160, "Enter a short name."
pub type Centimeters = Int where 3 <= it <= 150, "Enter whole centimeters, from 3 to 150."

// The price and the cost are for a kilogram.
pub data Cheese { name: Name, look: Look, price: Price, cost: Cost, diameter: Centimeters }
pub Cheese is Json
