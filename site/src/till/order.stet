// What the seller has entered of a customer's request, which may be unfinished.
import ../rules/request { Ask, Leeway, People, Request, Serving }
import ../rules/units { Price, Weight }
import ../rules/wheel { Wheel }

pub table Mode | label: Str {
  price        | "Price"
  weight       | "Weight"
  people       | "People"
}

pub data Order {
  mode: Mode = :price,
  price: Price? = none,
  grams: Weight? = none,
  people: People? = none,
  serving: Serving = :board,
  leeway: Leeway = Leeway {},
}

pub fn Order.request(self) -> Request? {
  ask: Ask = match @mode {
    :price => :worth(try @price)
    :weight => :weight(try @grams)
    :people => :enough_for(try @people, @serving)
  }

  Request { ask, leeway: @leeway }
}

// The same customer's next request, for which their leeway still stands.
pub fn Order.next(self) -> Order { Order { mode: @mode, serving: @serving, leeway: @leeway } }
