// Shows where to cut, and says it in words.
import ../books/books
import ../drawing/board { Board }
import ../drawing/parcel { Parcel }
import ../rules/cut { Plan }
import ../rules/piece { Piece }
import ../rules/quantities { Weight, value_of }
import ../rules/units { Thousandths, Unit }
import ../rules/wheel { Wheel }
import ../words { angle, money, show_grams, show_thousandths }

pub view Cutting(wheel: Wheel, plan: Plan?, on.aim: Weight) {
  live wedge: F64? = if plan is some(:wedge(size)) {
    F64(cut.angle_of(books.unit.to_grams(size), wheel)) / 10.0
  } else {
    none
  }

  <figure>
    <div class="picture">
      <Board wheel={wheel} wedge={@wedge} on.aim={on.aim(cut.grams_at(value, wheel))}/>
    </div>
    <figcaption aria-live="polite">
      <Instruction wheel={wheel} plan={plan} unit={books.unit}/>
    </figcaption>
  </figure>
}

pub view Precut(wheel: Wheel, piece: Piece) {
  <figure>
    <div class="picture"><Parcel wheel={wheel} piece={piece}/></div>
    <figcaption>
      <strong>{headline(wheel, none, piece)}</strong>
      if piece.as_weighed(books.unit) is some(weighing) {
        <span>"Weighed at this market: {show_thousandths(weighing.net(), books.unit)}"</span>
      } else if piece.weighed_in is some(other) {
        <span>"Weigh it again, since it was last weighed in {other.name}."</span>
      } else {
        <span>"Weigh it again, since cheese dries."</span>
      }
    </figcaption>
  </figure>
}

// What to do, in a few words. `piece` is the precut piece that was chosen, if any.
pub fn headline(wheel: Wheel, plan: Plan?, piece: Piece?) -> Text {
  if piece is some(precut) { return "No cut: take piece {precut.number}" }
  match plan {
    some(:wedge(size)) => "Cut at {angle(cut.angle_of(books.unit.to_grams(size), wheel))}"
    some(:all_that_is_left(_)) => "No cut: sell the rest"
    _ if wheel.uncut == 0 => "Nothing left to cut"
    else => "How much?"
  }
}

view Instruction(wheel: Wheel, plan: Plan?, unit: Unit) {
  <strong>{headline(wheel, plan, none)}</strong>
  match plan {
    some(:wedge(size)) => {
      length = cut.rind_length(unit.to_grams(size), wheel, unit)
      <span>"{length.to_fixed(1)} {unit.length} along the rind from 0°"</span>
      <span>"About {estimate(size, wheel, unit)}"</span>
    }
    some(:all_that_is_left(size)) => {
      <span>"That's the last of the wheel"</span>
      <span>"About {estimate(size, wheel, unit)}"</span>
    }
    _ if wheel.uncut == 0 => {
      <span>
        if wheel.pieces.is_empty() {
          "This one has sold out."
        } else {
          "Only precut pieces remain."
        }
      </span>
    }
    else => {
      <span>"There's {show_grams(wheel.uncut, unit)} on the board."</span>
      <span>"For “about this much”, tap the cheese."</span>
    }
  }
}

fn estimate(size: Thousandths, wheel: Wheel, unit: Unit) -> Text {
  "{show_thousandths(size, unit)} and {money(value_of(size, wheel.cheese.price_in(unit)))}"
}
