import json { Json }
import ./quantities { Cost, Price, Usd, value_of }
import ./units { PoundCost, PoundPrice, Unit, nearest, rate_per_kg, rate_per_pound, value_by_pound }

// How a cheese is drawn.
pub table Look | label: Str {
  alpine       | "Alpine"
  holes        | "With holes"
  waxed        | "Red wax"
  blue         | "Blue"
  bloomy       | "Bloomy"
  herbed       | "Herbed"
  ashed        | "Ashed"
}

pub type Name = Text where 1 <= it.size <= 160, "Enter a short name."
pub type Centimeters = Int where 3 <= it <= 150, "Enter whole centimeters, from 3 to 150."
pub type Inches = Decimal(1) where 1 <= it <= 59.2, "Enter inches to one place, from 1.0 to 59.2."

fn to_centimeters(inches: Inches) -> Centimeters {
  claim -500 < result * 1000 - inches.units * 254 <= 500

  nearest(inches.units * 254, 1000)
}

fn to_inches(centimeters: Centimeters) -> Inches {
  claim -127 < result.units * 254 - centimeters * 1000 <= 127

  Inches.units(nearest(centimeters * 1000, 254))
}

pub data Cheese {
  name: Name,
  look: Look,
  // The price and the cost are for a kilogram.
  price: Price,
  cost: Cost,
  diameter: Centimeters,
  // Each of these is a figure that she entered in pounds. The one above is then its conversion.
  pound_price: PoundPrice? = none,
  pound_cost: PoundCost? = none,
  inches: Inches? = none,
}
  where (if pound_price is some(typed) { price == rate_per_kg(typed) } else { true })
    and (if pound_cost is some(typed) { cost == rate_per_kg(typed) } else { true })
    and (if inches is some(typed) { diameter == to_centimeters(typed) } else { true })

pub Cheese is Json

// The price that's shown, and so the one that's charged.
pub fn Cheese.price_in(self, unit: Unit) -> Price {
  claim if unit == :grams { result == @price }
  claim if unit == :pounds and @pound_price is some(typed) { result == typed }
  claim if unit == :pounds and @pound_price is none {
    if @price == 0.01 {
      result == 0.01
    } else {
      -50_000_000 < result.units * 100_000_000 - @price.units * 45_359_237 <= 50_000_000
    }
  }

  if unit == :grams { return @price }
  @pound_price else max(0.01, rate_per_pound(@price))
}

pub fn Cheese.cost_in(self, unit: Unit) -> Cost {
  claim if unit == :pounds and @pound_cost is none { result == rate_per_pound(@cost) }

  if unit == :grams { @cost } else { @pound_cost else rate_per_pound(@cost) }
}

pub fn Cheese.inches_across(self) -> Inches {
  claim if @inches is none { result == to_inches(@diameter) }

  @inches else to_inches(@diameter)
}

// What she paid for some grams. It goes by the cost as entered, so the unit has no say in it.
pub fn Cheese.cost_of(self, grams: Int) -> Usd {
  if @pound_cost is some(typed) { value_by_pound(grams, typed) } else { value_of(grams, @cost) }
}

// A label's price, cost and diameter, as its form has them.
pub type Figures = metric(Price, Cost, Centimeters) | by_pound(PoundPrice, PoundCost, Inches)

pub fn Figures.unit(self) -> Unit {
  if self is :metric(_, _, _) { :grams } else { :pounds }
}

pub fn Cheese.figures(self, unit: Unit) -> Figures {
  match unit {
    :grams => :metric(@price, @cost, @diameter)
    :pounds => :by_pound(@price_in(:pounds), @cost_in(:pounds), @inches_across())
  }
}

pub fn Cheese.new(name: Name, look: Look, figures: Figures) -> Cheese {
  claim (result.name, result.look) == (name, look) and result.figures(figures.unit()) == figures
  claim (result.pound_cost is none) == (figures.unit() == :grams)

  match figures {
    :metric(price, cost, diameter) => Cheese { name, look, price, cost, diameter }
    :by_pound(price, cost, inches) => Cheese {
      name,
      look,
      price: rate_per_kg(price),
      cost: rate_per_kg(cost),
      diameter: to_centimeters(inches),
      pound_price: price,
      pound_cost: cost,
      inches,
    }
  }
}

fn Cheese.has_same_diameter(self, other: Cheese, unit: Unit) -> Bool {
  if unit == :grams {
    @diameter == other.diameter
  } else {
    @inches_across() == other.inches_across()
  }
}

// The label once its form is saved. A figure that still reads as it did stays as it was entered.
pub fn Cheese.edited(self, name: Name, look: Look, figures: Figures) -> Cheese {
  spec unit = figures.unit()
  claim (result.name, result.look) == (name, look) and result.figures(unit) == figures
  claim if result.price_in(unit) == @price_in(unit) {
    (result.price, result.pound_price) == (@price, @pound_price)
  }

  claim if result.cost_in(unit) == @cost_in(unit) {
    (result.cost, result.pound_cost) == (@cost, @pound_cost)
  } else {
    (result.pound_cost is none) == (unit == :grams)
  }

  claim if result.has_same_diameter(self, unit) {
    (result.diameter, result.inches) == (@diameter, @inches)
  }

  // Opening the form and saving it, in either unit, loses nothing.
  claim if figures == @figures(unit) { result == Cheese { ..self, name, look } }

  (typed, shown) = (Cheese(name, look, figures), figures.unit())
  priced = if typed.price_in(shown) == @price_in(shown) { self } else { typed }
  costed = if typed.cost_in(shown) == @cost_in(shown) { self } else { typed }
  sized = if typed.has_same_diameter(self, shown) { self } else { typed }
  Cheese {
    name,
    look,
    price: priced.price,
    cost: costed.cost,
    diameter: sized.diameter,
    pound_price: priced.pound_price,
    pound_cost: costed.pound_cost,
    inches: sized.inches,
  }
}
