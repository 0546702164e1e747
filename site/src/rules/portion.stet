// Decides what's on the scale. If that's the last of a wheel, whatever else the books had uncut is
// written off as a counted difference.
import ./quantities { Grams, Weight }
import ./stall { Portion }

// How far the scale may be from the books for the box to tick itself.
const max_gap_unasked = 20

pub data OnScale {
  net: Weight?,
  // The number of the precut piece that was chosen.
  piece: Int?,
  uncut: Grams,
  // Whether the seller has been told to sell the rest.
  expects_last: Bool,
  // Whether she ticked or unticked "This is the last of the wheel".
  said_last: Bool?,
}

fn OnScale.is_most_of_wheel(self) -> Bool { @net is some(net) and net * 4 > @uncut * 3 }

fn OnScale.is_near_books(self) -> Bool {
  @net is some(net) and (@uncut - net).abs() <= max_gap_unasked
}

// Whether the seller is asked if it's the last of the wheel.
pub fn OnScale.may_be_last(self) -> Bool {
  // She can always sell what's really there, even if the books have less.
  claim if @piece is none and @net is some(net) and net >= @uncut { result }

  @piece is none and (@expects_last or @is_most_of_wheel())
}

pub fn OnScale.portion(self) -> Portion {
  claim match @piece {
    some(number) => result == :all_of(:piece(number))
    none => result == :wedge or result == :all_of(:uncut)
  }

  // Nothing is written off unless she's asked, and her answer is final.
  claim if not @may_be_last() { result != :all_of(:uncut) }
  claim if @may_be_last() and @said_last is some(said) { (result == :all_of(:uncut)) == said }

  // Unless she ticks the box, the uncut part is never counted more than 20 g off.
  claim if @said_last != true and result == :all_of(:uncut) {
    @net is some(net) and -20 <= @uncut - net <= 20
  }

  // Until she answers, it's the last just if that was advised, under a quarter would be missing,
  // and the scale is within 20 g of the books.
  claim if @piece is none and @said_last is none {
    (result == :all_of(:uncut))
      == (@expects_last
        and @net is some(net)
        and (@uncut - net) * 4 < @uncut
        and -20 <= @uncut - net <= 20)
  }

  if @piece is some(number) { return :all_of(:piece(number)) }

  // Any other reading may be a wedge or a slip of the finger, so it's not taken for the rest
  // unasked.
  is_last = @said_last else (@expects_last and @is_most_of_wheel() and @is_near_books())
  if @may_be_last() and is_last { :all_of(:uncut) } else { :wedge }
}
