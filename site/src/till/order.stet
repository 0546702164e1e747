// What the seller has entered of a customer's request, which may be unfinished.
import ../rules/piece { Piece }
import ../rules/quantities { Price, Weight }
import ../rules/request { Ask, Leeway, People, Request, Serving }
import ../rules/stamp { Stamp }
import ../rules/typed { TypedCheese, blank_cheese }
import ../rules/units { Unit }
import ../rules/wheel { Wheel }

pub table Mode | label: Str {
  price        | "Price"
  weight       | "Weight"
  people       | "People"
  pointing     | "Piece"
}

pub data Order {
  // Whose it is, and in which unit its figures were typed.
  stamp: Stamp,
  mode: Mode = :price,
  price: Price? = none,
  weight: TypedCheese = blank_cheese,
  people: People? = none,
  serving: Serving = :board,
  leeway: Leeway = Leeway {},
  // The number of the piece that they pointed at, or took when it was offered.
  piece: Int? = none,
}

// What's left of it by `now`.
pub fn Order.as_of(self, now: Stamp) -> Order {
  spec is_same_turn = now.customer == @stamp.customer and now.drops == @stamp.drops
  claim result.stamp == now
  claim if now == @stamp { result == self }

  // A leeway is one customer's, so anyone else starts with none, and with no piece chosen.
  claim if is_same_turn {
    result.leeway == @leeway
  } else {
    result.leeway.percent == 0 and result.piece is none
  }

  // No figure outlasts its turn, or a switch of unit.
  claim if now != @stamp {
    result.price is none
      and result.people is none
      and every unit: Unit { result.weight.shown(unit) is none }
  }

  if now == @stamp { return self }
  if not now.is_same_turn(@stamp) { return Order { stamp: now } }
  Order { ..self, stamp: now, price: none, weight: blank_cheese, people: none }
}

pub fn Order.request(self, wheel: Wheel, unit: Unit) -> Request? {
  claim if result is some(request) { request.leeway == @leeway and request.unit == unit }

  ask: Ask = match @mode {
    :price => :worth(try @price)
    :weight => :weight(try @weight.shown(unit))
    :people => :enough_for(try @people, @serving)
    :pointing => :weight(try wheel.pieces.first_where(piece => @piece == piece.number)?.shown(unit))
  }

  Request { ask, leeway: @leeway, unit }
}

// A piece that was taken goes back if the request changes so that it's no longer close enough.
pub fn Order.piece_to_sell(self, wheel: Wheel, unit: Unit) -> Piece? {
  claim if result is some(piece) {
    @request(wheel, unit) is some(request)
      and request.accepts(piece.shown(unit), wheel.cheese.price_in(unit))
  }

  claim if result is some(piece) { @piece == piece.number and wheel.pieces.has(piece) }
  claim every piece in wheel.pieces {
    if @piece == piece.number and @request(wheel, unit) is some(request) {
      (result == piece) == request.accepts(piece.shown(unit), wheel.cheese.price_in(unit))
    }
  }

  request = try @request(wheel, unit)
  request.offers(wheel).first_where(piece => @piece == piece.number)
}

// For "about this much", the knife goes just where they point. A leeway on one side would move it,
// so that's dropped, and not widened to a side that they never agreed to.
pub fn Order.show_size(edit self, grams: Weight, unit: Unit) {
  claim @stamp == old @stamp
  claim @leeway.side == :either and (@leeway == old @leeway or @leeway.percent == 0)

  @mode = :weight
  @weight = @weight.holding(unit.of_grams(grams), unit)
  @piece = none
  if @leeway.side != :either { @leeway = Leeway {} }
}

// The same customer's next request, for which their leeway still stands.
pub fn Order.next(self) -> Order {
  claim result.stamp == @stamp and result.leeway == @leeway and result.piece is none

  Order {
    stamp: @stamp,
    mode: if @mode == :pointing { :price } else { @mode },
    serving: @serving,
    leeway: @leeway,
  }
}
