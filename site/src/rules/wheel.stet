// The second rule: every gram of a wheel is sold, tasted, trimmed, remaining or a counted
// difference.
import json { Json }
import ./cheese { Cheese }
import ./piece { Piece, unmarked }
import ./quantities { Degrees, Grams, Weight, round_from }
import ./units { Mass, Pounds, Thousandths, Unit, agree }
import ./weighing { Weighing, net_grams, weigh }

// What remains of a wheel is its uncut part and its pieces.
pub type Part = uncut | piece(number: Int)
pub data Held { part: Part, cheese: Mass, wrapping: Mass }

pub type Fate = sold | tasted | trimmed
pub type WheelError = only_has(grams: Int) | piece_is_gone | nothing_is_uncut | round_is_too_heavy

type Used = Int where it >= 0

pub type Wheel {
  pub readonly cheese: Cheese,
  // What the full round weighs, or would if the wheel came as a half.
  pub readonly round: Weight,
  // What was sold, tasted and trimmed of it at earlier markets.
  used_earlier: Used = 0,
  // What's been cut from it since the seller last said how many degrees were uncut, if she has.
  cut_since_reshaped: Used? = none,
  // What there was when the market opened.
  pub readonly opening: Int,
  pub readonly uncut: Grams,
  pub readonly pieces: List<Piece> = [],
  pub readonly sold: Int = 0,
  pub readonly tasted: Int = 0,
  pub readonly trimmed: Int = 0,
  // What the books had and the scale didn't find. It's negative if the scale found more.
  pub readonly difference: Int = 0,
  // Whether the uncut part has been counted at this market since it was last cut.
  is_counted: Bool = false,
  next_piece: Int = 1,
}
  claim @opening == @sold + @tasted + @trimmed + @uncut + @pieces.sum(grams_of) + @difference
  claim @sold >= 0 and @tasted >= 0 and @trimmed >= 0
  // No two pieces share a number, and the tray is in the order that they were cut.
  // allow(slow-guard): a tray has tens of pieces.
  claim every later in 0..@pieces.size {
    every earlier in 0..later { @pieces[earlier].number < @pieces[later].number }
  }
  claim every piece in @pieces { piece.number < @next_piece }
  // A number isn't given out again once its piece has gone.
  claim every method { @next_piece >= old @next_piece }
  claim every method { (@used_earlier, @opening) == old (@used_earlier, @opening) }
  claim every method except [reshape] { @round == old @round }
  claim every method except [relabel] { @cheese == old @cheese }
  // The same weight stays the same angle all day, unless the scale or the seller finds that the
  // books were wrong.
  claim every method except [count, reshape] { round_weight(self) == round_weight(old self) }
  // Every gram that's cut from a reshaped wheel is still part of its round.
  claim every method except [count, reshape] {
    if old @cut_since_reshaped is some(cut) {
      @cut_since_reshaped is some(now) and now == cut + old @uncut - @uncut
    }
  }
  // Only a count marks a part as counted, and the mark doesn't outlast a change to that part.
  claim every method except [count] {
    (if @is_counted { old @is_counted and @uncut == old @uncut }) and every piece in @pieces {
      if piece.is_counted { (old @pieces).has(piece) }
    }
  }
  // Only a trip to the scale marks a piece as weighed, and that mark doesn't outlast a change
  // either.
  claim every method except [count, set_aside, take_back] {
    every piece in @pieces {
      if piece.weighed_in is not none { (old @pieces).has(piece) }
    }
  }

pub Wheel is Json

fn grams_of(piece: Piece) -> Int { piece.grams }

// How many grams an entry added to each of the five shares.
pub spec data Moved {
  sold: Int = 0,
  tasted: Int = 0,
  trimmed: Int = 0,
  difference: Int = 0,
  remaining: Int = 0,
}

pub spec fn moved(was: Wheel, now: Wheel) -> Moved {
  Moved {
    sold: now.sold - was.sold,
    tasted: now.tasted - was.tasted,
    trimmed: now.trimmed - was.trimmed,
    difference: now.difference - was.difference,
    remaining: now.uncut + now.pieces.sum(grams_of) - was.uncut - was.pieces.sum(grams_of),
  }
}

// All that it opened with remains.
pub spec fn is_untouched(wheel: Wheel) -> Bool {
  wheel.sold == 0 and wheel.tasted == 0 and wheel.trimmed == 0 and wheel.difference == 0
}

// What the books have for a part. A piece always weighs something, so 0 means it's not on the tray.
pub spec fn booked(wheel: Wheel, part: Part) -> Int {
  match part {
    :uncut => wheel.uncut
    :piece(number) => wheel.pieces.first_where(piece => piece.number == number)?.grams else 0
  }
}

pub spec fn has_been_counted(wheel: Wheel, part: Part) -> Bool {
  match part {
    :uncut => wheel.is_counted
    :piece(number) => any piece in wheel.pieces { piece.number == number and piece.is_counted }
  }
}

pub spec fn has_been_weighed(wheel: Wheel, number: Int, unit: Unit) -> Bool {
  any piece in wheel.pieces { piece.number == number and piece.weighed_in == unit }
}

// The same parts remain, and none has been counted or weighed yet.
pub spec fn is_left_to_count(was: Wheel, now: Wheel) -> Bool {
  now.uncut == was.uncut
    and not now.is_counted
    and now.pieces == was.pieces.map(unmarked)
    and every piece in now.pieces { not piece.is_counted and piece.weighed_in is none }
}

// One part now weighs this much, in the wrapping that it had, and the others are as they were.
pub spec fn is_resized(was: Wheel, now: Wheel, part: Part, grams: Int) -> Bool {
  match part {
    :uncut => now.uncut == grams and now.pieces == was.pieces
    :piece(number) => now.uncut == was.uncut
      and now.is_counted == was.is_counted
      and booked(now, part) == grams
      and (every piece in was.pieces { piece.number == number or now.pieces.has(piece) })
      and every piece in now.pieces {
        any before in was.pieces {
          (before.number, before.wrapping, before.wrapping_pounds)
            == (piece.number, piece.wrapping, piece.wrapping_pounds)
        }
      }
  }
}

// If the part is a piece, it reads just what was typed for it.
pub spec fn reads_as(wheel: Wheel, part: Part, found: Mass) -> Bool {
  every piece in wheel.pieces {
    if part == :piece(piece.number) { piece.shown(found.unit()) == found.shown(found.unit()) }
  }
}

// The tray has one more piece, which is what was weighed.
pub spec fn has_new_piece(was: Wheel, now: Wheel, number: Int, weighing: Weighing) -> Bool {
  now.pieces.last() is some(piece)
    and now.pieces == was.pieces + [piece]
    and piece.number == number
    and piece.grams == net_grams(weighing)
    and piece.shown(weighing.unit) == weighing.reading - weighing.wrapping
    and piece.wrapper().shown(weighing.unit) == weighing.wrapping
    and not piece.is_counted
    and piece.weighed_in == weighing.unit
}

pub fn Wheel.new(cheese: Cheese, grams: Weight, round: Weight) -> Wheel {
  claim result.cheese == cheese and result.round == round and result.used_earlier == 0
  claim round_weight(result) == max(round, grams)
  claim is_untouched(result) and result.uncut == grams and result.pieces.is_empty()

  Wheel { cheese, round, opening: grams, uncut: grams }
}

pub fn Wheel.relabel(edit self, cheese: Cheese) {
  claim identical(self, Wheel { ..old self, cheese })

  @cheese = cheese
}

pub fn Wheel.remaining(self) -> Int {
  claim result == @opening - @sold - @tasted - @trimmed - @difference

  @uncut + @pieces.sum(grams_of)
}

// The card and the reminder at closing both go by this, though they call it being weighed.
pub fn Wheel.needs_counting(self) -> Bool {
  claim result
    == ((@uncut > 0 and not has_been_counted(self, :uncut))
      or any piece in @pieces { not has_been_counted(self, :piece(piece.number)) })

  (@uncut > 0 and not @is_counted) or @pieces.any(piece => not piece.is_counted)
}

// The uncut part comes first, even if there's nothing left of it.
pub fn Wheel.parts(self) -> List<Held> {
  var all: List<Held> = [
    Held { part: :uncut, cheese: Mass { grams: @uncut }, wrapping: Mass { grams: 0 } },
  ]
  for piece in @pieces {
    all.push(Held { part: :piece(piece.number), cheese: piece.cheese(), wrapping: piece.wrapper() })
  }

  all
}

// What the round was entered as, or all the cheese that's been seen of it if that's more. Once it's
// been reshaped, that's only what has been on the board since.
spec fn round_with(uncut: Int, in_pieces: Int, wheel: Wheel) -> Int {
  used = wheel.used_earlier + wheel.sold + wheel.tasted + wheel.trimmed
  max(wheel.round, uncut + (wheel.cut_since_reshaped else used + in_pieces))
}

pub spec fn round_weight(wheel: Wheel) -> Int {
  round_with(wheel.uncut, wheel.pieces.sum(grams_of), wheel)
}

// The two are cut at the same angles, and still would be whatever a count found was left.
pub spec fn is_same_round(was: Wheel, now: Wheel) -> Bool {
  every uncut: Int {
    every in_pieces: Int {
      uncut < 0
        or in_pieces < 0
        or round_with(uncut, in_pieces, now) == round_with(uncut, in_pieces, was)
    }
  }
}

// A count may find that a whole wheel is heavier than it was entered, and it's still one circle.
pub fn Wheel.full_round(self) -> Int {
  claim result == round_weight(self)
  claim result >= @uncut and result >= 1
  claim if @cut_since_reshaped is none and @used_earlier + @opening - @difference <= @round {
    result == @round
  }

  if @cut_since_reshaped is some(cut) { return max(@round, @uncut + cut) }
  max(@round, @used_earlier + @opening - @difference)
}

// Takes the seller's word for how much of the round is uncut. Only she can tell a wheel that has
// dried from one with cheese missing.
pub fn Wheel.reshape(edit self, degrees: Degrees) {
  spec whole = old @uncut * 360 / degrees
  claim succeeds == (1 <= whole <= 200_000)
  claim if fails { identical(self, old self) } else { round_weight(self) == whole }
  claim identical(self, Wheel {
    ..old self,
    round: @round,
    cut_since_reshaped: @cut_since_reshaped,
  })

  // Nothing that was cut before has a say in the round, whatever a later count finds.
  claim if succeeds {
    every uncut: Int {
      every in_pieces: Int { round_with(uncut, in_pieces, self) == max(whole, uncut) }
    }
  }

  grams = Weight.of(@uncut) else fail WheelError.nothing_is_uncut
  @round = round_from(grams, degrees) else fail WheelError.round_is_too_heavy
  @cut_since_reshaped = 0
}

fn position_of(pieces: [Piece], number: Int) -> Size {
  pieces.find_where(piece => piece.number == number) else fail WheelError.piece_is_gone
}

pub fn Wheel.piece(self, number: Int) -> Piece { @pieces[position_of(@pieces, number)] }

pub fn Wheel.grams_in(self, part: Part) -> Grams {
  match part {
    :uncut => @uncut
    :piece(number) => @pieces[position_of(@pieces, number)].grams
  }
}

// `now` is none if the piece is down to nothing, and it then leaves the tray.
fn replace_piece(edit pieces: List<Piece>, number: Int, now: Piece?) {
  position = position_of(pieces, number)
  if now is some(piece) { pieces[position] = piece } else { _ = pieces.remove(position) }
}

// Records that some cheese has left the stall.
pub fn Wheel.use_up(edit self, part: Part, grams: Weight, fate: Fate) {
  claim succeeds == (grams <= booked(old self, part))
  claim if succeeds {
    is_resized(old self, self, part, booked(old self, part) - grams)
  }

  claim if fails { identical(self, old self) }
  claim if succeeds {
    @remaining() == old @remaining() - grams
      and @sold == old @sold + (if fate == :sold { grams } else { 0 })
      and @tasted == old @tasted + (if fate == :tasted { grams } else { 0 })
      and @trimmed == old @trimmed + (if fate == :trimmed { grams } else { 0 })
  }

  claim @difference == old @difference

  had = @grams_in(part)
  if grams > had { fail WheelError.only_has(had) }
  match part {
    :uncut => {
      @uncut -= grams
      @is_counted = false
      @cut_since_reshaped = @cut_since_reshaped.map(cut => cut + grams)
    }
    :piece(number) => replace_piece(edit @pieces, number, @piece(number).cut_down_to(had - grams))
  }

  match fate {
    :sold => @sold += grams
    :tasted => @tasted += grams
    :trimmed => @trimmed += grams
  }
}

// Takes the scale's word for what a part weighs, and records how far off the books were.
pub fn Wheel.count(edit self, part: Part, found: Mass) {
  claim succeeds == (part == :uncut or booked(old self, part) > 0)
  claim if succeeds {
    is_resized(old self, self, part, found.grams) and reads_as(self, part, found)
  }

  claim if succeeds {
    @difference == old @difference + booked(old self, part) - found.grams
  }

  claim if fails { identical(self, old self) }
  claim @difference - old @difference == old @remaining() - @remaining()
  claim is_same_round(old self, self)
  claim if succeeds and found.grams > 0 { has_been_counted(self, part) }
  claim if succeeds and found.grams > 0 and part is :piece(number) {
    has_been_weighed(self, number, found.unit())
  }

  claim @sold == old @sold and @tasted == old @tasted and @trimmed == old @trimmed

  had = @grams_in(part)
  match part {
    :uncut => {
      @uncut = found.grams
      @is_counted = true
    }
    :piece(number) => replace_piece(edit @pieces, number, @piece(number).counted_at(found))
  }

  @difference += had - found.grams
}

// Cuts a piece to sell later, and returns its number.
pub fn Wheel.set_aside(edit self, weighing: Weighing) -> Int {
  claim succeeds == (weighing.grams() <= old @uncut)
  claim moved(old self, self) == Moved {}
  claim if fails {
    identical(self, old self)
  } else {
    has_new_piece(old self, self, result, weighing)
  }

  if weighing.grams() > @uncut { fail WheelError.only_has(@uncut) }
  @uncut -= weighing.grams()
  @is_counted = false
  @cut_since_reshaped = @cut_since_reshaped.map(cut => cut + weighing.grams())
  add_piece(edit @pieces, edit @next_piece, weighing)
}

// Cheese can't be uncut, so what a customer hands back becomes a piece. Returns its number.
pub fn Wheel.take_back(edit self, weighing: Weighing) -> Int {
  require weighing.grams() <= @sold
  claim moved(old self, self) == Moved { sold: -weighing.grams(), remaining: weighing.grams() }
  claim has_new_piece(old self, self, result, weighing)

  @sold -= weighing.grams()
  add_piece(edit @pieces, edit @next_piece, weighing)
}

fn add_piece(edit pieces: List<Piece>, edit next_number: Int, weighing: Weighing) -> Int {
  (cheese, wrapper) = (weighing.cheese(), weighing.unit.mass(weighing.wrapping))
  pieces.push(Piece {
    number: next_number,
    grams: cheese.grams,
    wrapping: wrapper.grams,
    weighed_in: weighing.unit,
    pounds: cheese.pounds,
    wrapping_pounds: wrapper.pounds,
  })

  next_number += 1
  next_number - 1
}

// The wheel as it will open the next market.
pub fn Wheel.carried_over(self) -> Wheel {
  claim result.opening == @remaining()
    and result.uncut + result.pieces.sum(grams_of) == @remaining()
  claim is_untouched(result)
  claim result.cheese == @cheese and is_left_to_count(self, result)
  claim result.next_piece == @next_piece
  claim round_weight(result) == round_weight(self)
  claim is_same_round(self, result)

  Wheel {
    cheese: @cheese,
    round: @round,
    used_earlier: @used_earlier + @sold + @tasted + @trimmed,
    cut_since_reshaped: @cut_since_reshaped,
    opening: @remaining(),
    uncut: @uncut,
    pieces: @pieces.map(unmarked),
    next_piece: @next_piece,
  }
}
