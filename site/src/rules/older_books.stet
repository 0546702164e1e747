// Reading saved books, whichever version saved them. Most of what earlier versions left out has a
// default, and needs nothing here. A piece's marks are the exception.
import json { Json }
import ./piece { Piece }
import ./quantities { Grams, Weight }
import ./stall { Stall, StallError }
import ./units { Pounds, Unit, agree }
import ./wheel { Moved, booked, has_been_weighed, is_resized, moved }

// A piece as it's written. The oldest books have no `is_weighed`, the next have no `weighed_in`,
// and later ones may have a unit left over from a mark that's gone. Both fields are still written,
// so that a tab which hasn't been reloaded can read them.
pub data SavedPiece {
  key number: Int,
  grams: Weight,
  wrapping: Grams,
  is_counted: Bool = false,
  is_weighed: Bool = false,
  weighed_in: Unit? = none,
  pounds: Pounds? = none,
  wrapping_pounds: Pounds? = none,
} where agree(grams, pounds) and agree(wrapping, wrapping_pounds)

pub SavedPiece is Json

pub fn SavedPiece.of(piece: Piece) -> SavedPiece {
  claim result.piece() == piece

  Piece { number, grams, wrapping, is_counted, weighed_in, pounds, wrapping_pounds } = piece
  is_weighed = weighed_in is not none
  SavedPiece {
    number,
    grams,
    wrapping,
    is_counted,
    is_weighed,
    weighed_in,
    pounds,
    wrapping_pounds,
  }
}

pub fn SavedPiece.piece(self) -> Piece {
  claim (result.number, result.grams, result.pounds) == (@number, @grams, @pounds)
  claim (result.wrapping, result.wrapping_pounds) == (@wrapping, @wrapping_pounds)
  claim result.is_counted == @is_counted
  claim if not @is_weighed { result.weighed_in is none }
  claim if @is_weighed and @weighed_in is not none { result.weighed_in == @weighed_in }

  SavedPiece { number, grams, wrapping, is_counted, pounds, wrapping_pounds, .. } = self
  Piece { number, grams, wrapping, is_counted, weighed_in: @own_unit(), pounds, wrapping_pounds }
}

// A piece has the figures of its latest weighing, unless that was a count, which may have agreed
// with them in the other unit.
fn SavedPiece.own_unit(self) -> Unit? {
  if not @is_weighed { return none }
  if @weighed_in is not none or @is_counted { return @weighed_in }
  if @pounds is none { :grams } else { :pounds }
}

// The unit of a count that didn't record one, if the stall's number of switches settles it.
fn SavedPiece.unit_of_count(self, switches: Int) -> Unit? {
  if not @is_counted or not @is_weighed or @weighed_in is not none { return none }
  if switches == 0 { return :grams }

  // It was on the scale in pounds, and the stall hasn't been in grams since.
  if switches == 1 and (@pounds is not none or @wrapping_pounds is not none) { return :pounds }
  none
}

// The books' pieces, with the marks just as they're written.
data Trays is Json { wheels: Map<Int, Tray> = Map() }
data Tray is Json { pieces: List<SavedPiece> = [] }

pub fn read_books(text: Str) -> Stall? {
  var stall = try json.try_decode<Stall>(text)
  if stall.wheels.any((_, wheel) => wheel.pieces.any(is_counted_in_no_unit)) {
    settle_counts(edit stall, try json.try_decode<Trays>(text))
  }

  stall
}

fn is_counted_in_no_unit(piece: Piece) -> Bool { piece.is_counted and piece.weighed_in is none }

fn settle_counts(edit stall: Stall, trays: Trays) {
  for id, tray in trays.wheels {
    for saved in tray.pieces {
      unit = saved.unit_of_count(stall.switches) else continue
      count_again(edit stall, id, saved.number, unit) catch _ {
        panic("the piece was read from these books")
      }
    }
  }
}

// This count agrees with the piece, so it only records the unit.
fn count_again(edit stall: Stall, id: Int, number: Int, unit: Unit) {
  spec was = (old stall.wheels)[id]
  claim if succeeds {
    moved(was, stall.wheels[id]) == Moved {}
      and is_resized(was, stall.wheels[id], :piece(number), booked(was, :piece(number)))
      and has_been_weighed(stall.wheels[id], number, unit)
  }

  wheel = stall.wheels.get(id) else fail StallError.wheel_is_gone
  found = unit.mass(wheel.piece(number).shown(unit))
  stall.count(id, :piece(number), found)
}
