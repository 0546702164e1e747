// A piece that's been cut and not sold, and the two marks that a trip to the scale can leave on it.
import ./older_books { SavedPiece }
import ./quantities { Grams, Weight }
import ./units { Mass, Pounds, Thousandths, Unit, agree }
import ./weighing { Weighing, net_grams, weigh }

// Its grams leave out its wrapping.
pub data Piece {
  key number: Int,
  grams: Weight,
  wrapping: Grams,
  // Whether it has been counted at this market since it last changed. Closing goes by this.
  is_counted: Bool = false,
  // The unit in which the scale gave its weight at this market, at a count or otherwise. It's none
  // if the scale hasn't. The one-tap sale goes by this.
  weighed_in: Unit? = none,
  // Its weight and its wrapping's as she entered them, if that was in pounds.
  pounds: Pounds? = none,
  wrapping_pounds: Pounds? = none,
} where agree(grams, pounds) and agree(wrapping, wrapping_pounds)

pub Piece is StandIn {
  fn stand_in(self) -> SavedPiece { SavedPiece.of(self) }
  fn from_stand_in(take saved: SavedPiece) -> Piece? { saved.piece() }
}

pub fn Piece.cheese(self) -> Mass { Mass { grams: @grams, pounds: @pounds } }
pub fn Piece.wrapper(self) -> Mass { Mass { grams: @wrapping, pounds: @wrapping_pounds } }
pub fn Piece.shown(self, unit: Unit) -> Thousandths { @cheese().shown(unit) }

// The weighing that it can be sold by without going back on the scale, if there is one.
pub fn Piece.as_weighed(self, unit: Unit) -> Weighing? {
  spec wrapping = @wrapper().shown(unit)
  claim (result is not none)
    == (@weighed_in == unit and @shown(unit) + wrapping <= unit.max_reading())
  claim if result is some(weighing) {
    (weighing.unit, weighing.wrapping) == (unit, wrapping)
      and weighing.reading - weighing.wrapping == @shown(unit)
      and net_grams(weighing) == @grams
  }

  tare = @wrapper().shown(unit)
  reading = @shown(unit) + tare
  if @weighed_in != unit or reading > unit.max_reading() { return none }
  weigh(reading, tare, unit)
}

pub fn unmarked(piece: Piece) -> Piece {
  claim (result.number, result.cheese(), result.wrapper())
    == (piece.number, piece.cheese(), piece.wrapper())

  Piece { ..piece, is_counted: false, weighed_in: none }
}

// No scale has read what's left, so it loses both marks. It's none if nothing is left.
pub fn Piece.cut_down_to(self, left: Grams) -> Piece? {
  Piece { ..unmarked(self), grams: try Weight.of(left), pounds: none }
}

// A count gives it both marks. It's none if the count found nothing.
pub fn Piece.counted_at(self, found: Mass) -> Piece? {
  // A count that agrees with it changes only its marks.
  claim if found.shown(found.unit()) == @shown(found.unit()) {
    result == Piece { ..self, is_counted: true, weighed_in: found.unit() }
  }

  Mass { grams, pounds } = @cheese().retyped(found)
  Piece { ..self, grams: try Weight.of(grams), pounds, is_counted: true, weighed_in: found.unit() }
}
