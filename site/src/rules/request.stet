// What a customer asks for, and the third rule: a precut piece is offered only within their leeway.
import ./piece { Piece }
import ./quantities { Price, value_of }
import ./units { Thousandths, Unit, nearest }
import ./wheel { Wheel }

// How much one person eats.
pub table Serving | label: Str | grams: Int | ounces: Int {
  nibble          | "Nibble"   | 30         | 1
  board           | "Board"    | 60         | 2
  meal            | "Meal"     | 180        | 6
}

pub type People = Int where 1 <= it <= 500, "Enter from 1 to 500 people."
pub type Wanted = Thousandths where it >= 1
pub type Ask = worth(Price) | weight(Wanted) | enough_for(People, Serving)

pub table Side | label: Str {
  either       | "Either way"
  under        | "Not over"
  over         | "Not under"
}

pub type Percent = Int where 0 <= it <= 100

// Until a customer states a leeway, they have none.
pub data Leeway { percent: Percent = 0, side: Side = :either }

// Every weight and price in this file is as it's shown in the request's unit.
pub data Request { ask: Ask, leeway: Leeway, unit: Unit = :grams }

// A request is judged in the customer's own terms, which are cents if they named a price, and grams
// or thousandths of a pound otherwise. An "amount" in this file is always in those terms.
pub fn Request.amount(self) -> Int {
  claim result == asked_for(self)

  match @ask {
    :worth(price) => price.units
    :weight(wanted) => wanted
    :enough_for(people, serving) if @unit == :pounds => nearest(people * serving.ounces * 1000, 16)
    :enough_for(people, serving) => people * serving.grams
  }
}

// The amount by which this much cheese is over what was asked for. It's negative if it's under.
pub fn Request.excess(self, size: Thousandths, rate: Price) -> Int {
  got = if @ask is :worth(_) { value_of(size, rate).units } else { size }
  got - @amount()
}

// The least and the greatest amount that the customer will take.
pub fn Request.limits(self) -> (Int, Int) {
  asked = @amount()
  slack = asked * @leeway.percent / 100
  match @leeway.side {
    :either => (asked - slack, asked + slack)
    :under => (asked - slack, asked)
    :over => (asked, asked + slack)
  }
}

spec fn is_close(got: Int, asked: Int, leeway: Leeway) -> Bool {
  asked * (100 - leeway.percent) <= got * 100 <= asked * (100 + leeway.percent)
    and (leeway.side != :under or got <= asked)
    and (leeway.side != :over or got >= asked)
}

// An ounce is 0.0625 lb, and only the party's total is rounded.
pub spec fn asked_for(request: Request) -> Int {
  match request.ask {
    :worth(price) => price.units
    :weight(wanted) => wanted
    :enough_for(people, serving) => match request.unit {
      :grams => people * serving.grams
      :pounds => (people * serving.ounces * 625 + 5) / 10
    }
  }
}

// The leeway as a customer would put it.
pub spec fn is_within_leeway(request: Request, size: Thousandths, rate: Price) -> Bool {
  match request.ask {
    :worth(price) => is_close(value_of(size, rate).units, price.units, request.leeway)
    else => is_close(size, asked_for(request), request.leeway)
  }
}

pub fn Request.accepts(self, size: Thousandths, rate: Price) -> Bool {
  claim result == is_within_leeway(self, size, rate)

  (least, most) = @limits()
  least <= @amount() + @excess(size, rate) <= most
}

fn Request.distance(self, piece: Piece, rate: Price) -> Int {
  claim result == match @ask {
    :worth(price) => (value_of(piece.shown(@unit), rate).units - price.units).abs()
    else => (piece.shown(@unit) - asked_for(self)).abs()
  }

  @excess(piece.shown(@unit), rate).abs()
}

// The pieces that are close enough, with the closest first.
pub fn Request.offers(self, wheel: Wheel) -> List<Piece> {
  spec price = wheel.cheese.price_in(@unit)
  claim every piece in result {
    wheel.pieces.has(piece) and is_within_leeway(self, piece.shown(@unit), price)
  }

  claim every piece in wheel.pieces {
    if is_within_leeway(self, piece.shown(@unit), price) { result.has(piece) }
  }

  // Someone who has only so much to spend is never offered a piece that they can't pay for.
  claim if @ask is :worth(budget) and @leeway.side == :under {
    every piece in result { value_of(piece.shown(@unit), price) <= budget }
  }

  claim every i in 1..result.size {
    @distance(result[i - 1], price) <= @distance(result[i], price)
  }

  rate = wheel.cheese.price_in(@unit)
  var close = wheel.pieces.filter(piece => @accepts(piece.shown(@unit), rate))

  // The sort is stable, so of two pieces that are as close, the one that was cut first is sold
  // first.
  close.sort_by(piece => @distance(piece, rate))
  close
}
