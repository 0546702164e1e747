// Shows where to cut, and says it in words.
import ../drawing/board { Board }
import ../drawing/parcel { Parcel }
import ../rules/cut { Plan }
import ../rules/units { Weight, value_of }
import ../rules/wheel { Piece, Wheel }
import ../words { angle, money, weight }

pub view Cutting(wheel: Wheel, plan: Plan?, on.aim: Weight) {
  live wedge: F64? = if plan is some(:wedge(grams)) {
    F64(cut.angle_of(grams, wheel)) / 10.0
  } else {
    none
  }

  <figure>
    <div class="picture">
      <Board wheel={wheel} wedge={@wedge} on.aim={on.aim(cut.grams_at(value, wheel))}/>
    </div>
    <figcaption aria-live="polite"><Instruction wheel={wheel} plan={plan}/></figcaption>
  </figure>
}

pub view Precut(wheel: Wheel, piece: Piece) {
  <figure>
    <div class="picture"><Parcel wheel={wheel} piece={piece}/></div>
    <figcaption>
      <strong>"No cut: take piece {piece.number}"</strong>
      <span>"Weigh it again, since cheese dries."</span>
    </figcaption>
  </figure>
}

view Instruction(wheel: Wheel, plan: Plan?) {
  match plan {
    some(:wedge(grams)) => {
      <strong>"Cut at {angle(cut.angle_of(grams, wheel))}"</strong>
      <span>"{cut.rind_length(grams, wheel).to_fixed(1)} cm along the rind from 0°"</span>
      <span>"About {estimate(grams, wheel)}"</span>
    }
    some(:all_that_is_left(grams)) => {
      <strong>"No cut: sell the rest"</strong>
      <span>"That's the last of the wheel"</span>
      <span>"About {estimate(grams, wheel)}"</span>
    }
    _ if wheel.uncut == 0 => {
      <strong>"Nothing left to cut"</strong>
      <span>
        if wheel.pieces.is_empty() {
          "This one has sold out."
        } else {
          "Only precut pieces remain."
        }
      </span>
    }
    else => {
      <strong>"How much?"</strong>
      <span>"There's {weight(wheel.uncut)} on the board."</span>
      <span>"For “about this much”, tap the cheese."</span>
    }
  }
}

fn estimate(grams: Int, wheel: Wheel) -> Text {
  "{weight(grams)} and {money(value_of(grams, wheel.cheese.price))}"
}
