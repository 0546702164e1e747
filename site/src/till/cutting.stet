// Shows where to cut, and says it in words.
import ../drawing/board { Board }
import ../drawing/parcel { Parcel }
import ../rules/cut { Plan }
import ../rules/units { Weight, value_of }
import ../rules/wheel { Piece, Wheel }
import ../words { angle, money, weight }

pub view Cutting(wheel: Wheel, plan: Plan?, on.aim: Weight) {
  live wedge: F64? = if plan is some(:wedge(grams)) {
    F64(cut.angle_of(grams, wheel)) / 10.0
  } else {
    none
  }

  <figure>
    <div class="picture">
      <Board wheel={wheel} wedge={@wedge} on.aim={on.aim(cut.grams_at(value, wheel))}/>
    </div>
    <figcaption aria-live="polite"><Instruction wheel={wheel} plan={plan}/></figcaption>
  </figure>
}

pub view Precut(wheel: Wheel, piece: Piece) {
  <figure>
    <div class="picture"><Parcel wheel={wheel} piece={piece}/></div>
    <figcaption>
      <strong>{headline(wheel, none, piece)}</strong>
      <span>"Weigh it again, since cheese dries."</span>
    </figcaption>
  </figure>
}

// What to do, in a few words. `piece` is the precut piece that was chosen, if any.
pub fn headline(wheel: Wheel, plan: Plan?, piece: Piece?) -> Text {
  if piece is some(precut) { return "No cut: take piece {precut.number}" }
  match plan {
    some(:wedge(grams)) => "Cut at {angle(cut.angle_of(grams, wheel))}"
    some(:all_that_is_left(_)) => "No cut: sell the rest"
    _ if wheel.uncut == 0 => "Nothing left to cut"
    else => "How much?"
  }
}

view Instruction(wheel: Wheel, plan: Plan?) {
  <strong>{headline(wheel, plan, none)}</strong>
  match plan {
    some(:wedge(grams)) => {
      <span>"{cut.rind_length(grams, wheel, :grams).to_fixed(1)} cm along the rind from 0°"</span>
      <span>"About {estimate(grams, wheel)}"</span>
    }
    some(:all_that_is_left(grams)) => {
      <span>"That's the last of the wheel"</span>
      <span>"About {estimate(grams, wheel)}"</span>
    }
    _ if wheel.uncut == 0 => {
      <span>
        if wheel.pieces.is_empty() {
          "This one has sold out."
        } else {
          "Only precut pieces remain."
        }
      </span>
    }
    else => {
      <span>"There's {weight(wheel.uncut, :grams)} on the board."</span>
      <span>"For “about this much”, tap the cheese."</span>
    }
  }
}

fn estimate(grams: Int, wheel: Wheel) -> Text {
  "{weight(grams, :grams)} and {money(value_of(grams, wheel.cheese.price))}"
}
