// What the seller has entered of a customer's request, which may be unfinished.
import ../rules/request { Ask, Leeway, People, Request, Serving }
import ../rules/units { Price, Weight }
import ../rules/wheel { Piece, Wheel }

pub table Mode | label: Str {
  price        | "Price"
  weight       | "Weight"
  people       | "People"
  pointing     | "Piece"
}

pub data Order {
  // Whose it is, as the books number them.
  customer: Int,
  mode: Mode = :price,
  price: Price? = none,
  grams: Weight? = none,
  people: People? = none,
  serving: Serving = :board,
  leeway: Leeway = Leeway {},
  // The number of the piece that they pointed at, or took when it was offered.
  piece: Int? = none,
}

// A leeway is one customer's, so anyone else starts with none, and with no piece chosen.
pub fn Order.for_customer(self, customer: Int) -> Order {
  claim result.customer == customer
  claim if customer == @customer {
    result == self
  } else {
    result.leeway.percent == 0 and result.piece is none
  }

  if customer == @customer { self } else { Order { customer } }
}

pub fn Order.request(self, wheel: Wheel) -> Request? {
  claim if result is some(request) { request.leeway == @leeway }

  ask: Ask = match @mode {
    :price => :worth(try @price)
    :weight => :weight(try @grams)
    :people => :enough_for(try @people, @serving)
    :pointing => :weight(try wheel.pieces.first_where(piece => @piece == piece.number)?.grams)
  }

  Request { ask, leeway: @leeway }
}

// A piece that was taken goes back if the request changes so that it's no longer close enough.
pub fn Order.piece_to_sell(self, wheel: Wheel) -> Piece? {
  claim if result is some(piece) {
    @request(wheel) is some(request) and request.accepts(piece.grams, wheel.cheese.price)
  }

  claim if result is some(piece) { @piece == piece.number and wheel.pieces.has(piece) }
  claim every piece in wheel.pieces {
    if @piece == piece.number and @request(wheel) is some(request) {
      (result == piece) == request.accepts(piece.grams, wheel.cheese.price)
    }
  }

  request = try @request(wheel)
  request.offers(wheel).first_where(piece => @piece == piece.number)
}

// For "about this much", the knife goes just where they point. A leeway on one side would move it,
// so that's dropped, and not widened to a side that they never agreed to.
pub fn Order.show_size(edit self, grams: Weight) {
  claim @customer == old @customer
  claim @leeway.side == :either and (@leeway == old @leeway or @leeway.percent == 0)

  @mode = :weight
  @grams = grams
  @piece = none
  if @leeway.side != :either { @leeway = Leeway {} }
}

// The same customer's next request, for which their leeway still stands.
pub fn Order.next(self) -> Order {
  claim result.customer == @customer and result.leeway == @leeway and result.piece is none

  Order {
    customer: @customer,
    mode: if @mode == :pointing { :price } else { @mode },
    serving: @serving,
    leeway: @leeway,
  }
}
