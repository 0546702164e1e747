// What a customer asks for, and the third rule: a precut piece is offered only within their leeway.
import ./units { Grams, Price, Weight, value_of }
import ./wheel { Piece, Wheel }

// How much one person eats.
pub table Serving | label: Str | grams: Int {
  nibble          | "Nibble"   | 30
  board           | "Board"    | 60
  meal            | "Meal"     | 180
}

pub type People = Int where 1 <= it <= 500, "Enter from 1 to 500 people."
pub type Ask = worth(Price) | weight(Weight) | enough_for(People, Serving)

pub table Side | label: Str {
  either       | "Either way"
  under        | "Not over"
  over         | "Not under"
}

pub type Percent = Int where 0 <= it <= 100

// Until a customer states a leeway, they have none.
pub data Leeway { percent: Percent = 0, side: Side = :either }
pub data Request { ask: Ask, leeway: Leeway }

// A request is judged in the customer's own terms, which are cents if they named a price and grams
// otherwise. An "amount" in this file is always in those terms.
pub fn Ask.amount(self) -> Int {
  match self {
    :worth(price) => price.units
    :weight(grams) => grams
    :enough_for(people, serving) => people * serving.grams
  }
}

// The amount by which this much cheese is over what was asked for. It's negative if it's under.
pub fn Ask.excess(self, grams: Grams, per_kg: Price) -> Int {
  got = if self is :worth(_) { value_of(grams, per_kg).units } else { grams }
  got - @amount()
}

// The least and the greatest amount that the customer will take.
pub fn Request.limits(self) -> (Int, Int) {
  asked = @ask.amount()
  slack = asked * @leeway.percent / 100
  match @leeway.side {
    :either => (asked - slack, asked + slack)
    :under => (asked - slack, asked)
    :over => (asked, asked + slack)
  }
}

spec fn is_close(got: Int, asked: Int, leeway: Leeway) -> Bool {
  asked * (100 - leeway.percent) <= got * 100 <= asked * (100 + leeway.percent)
    and (leeway.side != :under or got <= asked)
    and (leeway.side != :over or got >= asked)
}

// The leeway as a customer would put it.
pub spec fn is_within_leeway(request: Request, grams: Grams, per_kg: Price) -> Bool {
  match request.ask {
    :worth(price) => is_close(value_of(grams, per_kg).units, price.units, request.leeway)
    :weight(asked) => is_close(grams, asked, request.leeway)
    :enough_for(people, serving) => is_close(grams, people * serving.grams, request.leeway)
  }
}

pub fn Request.accepts(self, grams: Grams, per_kg: Price) -> Bool {
  claim result == is_within_leeway(self, grams, per_kg)

  (least, most) = @limits()
  least <= @ask.amount() + @ask.excess(grams, per_kg) <= most
}

// The pieces that are close enough, with the closest first.
pub fn Request.offers(self, wheel: Wheel) -> List<Piece> {
  spec price = wheel.cheese.price
  claim every piece in result {
    wheel.pieces.has(piece) and is_within_leeway(self, piece.grams, price)
  }

  claim every piece in wheel.pieces {
    if is_within_leeway(self, piece.grams, price) { result.has(piece) }
  }

  // Someone who has only so much to spend is never offered a piece that they can't pay for.
  claim if @ask is :worth(budget) and @leeway.side == :under {
    every piece in result { value_of(piece.grams, price) <= budget }
  }

  claim every i in 1..result.size {
    @ask.excess(result[i - 1].grams, price).abs() <= @ask.excess(result[i].grams, price).abs()
  }

  per_kg = wheel.cheese.price
  var close = wheel.pieces.filter(piece => @accepts(piece.grams, per_kg))

  // The sort is stable, so of two pieces that are as close, the one that was cut first is sold
  // first.
  close.sort_by(piece => @ask.excess(piece.grams, per_kg).abs())
  close
}
