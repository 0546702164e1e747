// The dialogs for putting a wheel on the stall, and for changing its label or its shape.
import widgets/dialog
import ../books
import ../drawing/cheese_art { Thumbnail }
import ../rules/cheese { Centimeters, Cheese, Look, Name }
import ../rules/cut
import ../rules/units { Cost, Degrees, Price, Weight, round_from }
import ../rules/wheel { Wheel }
import ../words { angle, too_heavy, weight }

data Label {
  name: Text = "",
  look: Look = :alpine,
  price: Price? = none,
  cost: Cost? = none,
  diameter: Centimeters? = none,
}

fn label_of(cheese: Cheese) -> Label {
  Cheese { name, look, price, cost, diameter, .. } = cheese
  Label { name, look, price, cost, diameter }
}

fn Label.cheese(self) -> Cheese? {
  name = try Name.of(@name.trim())
  Cheese { name, look: @look, price: try @price, cost: try @cost, diameter: try @diameter }
}

pub view NewWheel(on.close) {
  var label = Label {}
  var grams: Weight? = none
  var degrees: Degrees = 360

  live round: Weight? = if @grams is some(grams) { round_from(grams, @degrees) } else { none }

  fn add() {
    (some(cheese), some(brought), some(whole)) = (@label.cheese(), @grams, @round) else return
    _ = books.change("adding {cheese.name}", stall => stall.add_wheel(cheese, brought, whole))
      else return
    on.close()
  }

  <dialog.AlertDialog aria-label="New wheel" on.close={on.close()}>
    <h2>"A new wheel"</h2>
    <form on.submit={add()}>
      <LabelFields label={edit @label}/>
      <div class="size">
        <label>"Weight (g)" <input required inputmode="numeric" value={edit @grams}/></label>
        <RoundSlider look={@label.look} tenths={@degrees * 10} on.slide={@degrees = value}/>
      </div>
      if @grams is not none and @round is none { <TooHeavy/> }
      <footer>
        <button type="button" on.click={on.close()}>"Cancel"</button>
        <button class="primary">"Put it on the stall"</button>
      </footer>
    </form>
  </dialog.AlertDialog>
}

pub view EditWheel(id: Int, wheel: Wheel, on.close) {
  var label = label_of(wheel.cheese)

  // This is none until she moves the slider, since the wheel's angle may be between its stops.
  var degrees: Degrees? = none

  // What she said is stale if another tab changes what's on the board.
  task forget_degrees {
    restart on wheel.uncut, wheel.full_round()

    @degrees = none
  }

  fn save(edited: Int) {
    changed = @label.cheese() else return
    said = @degrees
    books.change("the change to {wheel.cheese.name}", stall => {
      stall.relabel(edited, changed)
      if said is some(arc) { stall.reshape(edited, arc) }
    }) else return

    on.close()
  }

  <dialog.AlertDialog aria-label="Edit wheel" on.close={on.close()}>
    <h2>{wheel.cheese.name}</h2>
    <form on.submit={save(id)}>
      <LabelFields label={edit @label}/>
      if Weight.of(wheel.uncut) is some(uncut) {
        <div class="size">
          <p>"Still uncut: {weight(uncut, books.unit)}"</p>
          <RoundSlider
            look={@label.look}
            tenths={@degrees.map(said => said * 10) else cut.angle_of(uncut, wheel)}
            on.slide={@degrees = value}
          />
        </div>
        if @degrees is some(said) and round_from(uncut, said) is none { <TooHeavy/> }
      }
      <p class="muted">"What's been rung up keeps the price that it had."</p>
      <footer>
        <button type="button" on.click={on.close()}>"Cancel"</button>
        <button class="primary">"Save"</button>
      </footer>
    </form>
  </dialog.AlertDialog>
}

// Between two stops it stands at the lower, so that it can be moved up to a dried wheel's angle.
view RoundSlider(look: Look, tenths: Int, on.slide: Degrees) {
  live stop: Degrees = max(15, tenths / 50 * 5)

  <label>
    if tenths == cut.full_turn { "A whole round" } else { "{angle(tenths)} of a round" }
    <input
      type="range"
      aria-label="Degrees of the round"
      min="15"
      max="360"
      step="5"
      value={@stop}
      on.input={on.slide(value)}
    />
  </label>
  <Thumbnail look={look} degrees={F64(tenths) / 10.0}/>
}

view TooHeavy() {
  <p class="danger" role="alert">{too_heavy(books.unit)}</p>
}

view LabelFields(edit label: Label) {
  <label>
    "Name"
    <input required pattern=`.*\S.*` maxlength="40" autocomplete="off" value={edit @label.name}/>
  </label>
  <div class="presets looks" role="group" aria-label="How it looks">
    for look in Look.all {
      <button type="button" aria-pressed={@label.look == look} on.click={@label.look = look}>
        <Thumbnail look={look} degrees={310.0}/>{look.label}
      </button>
    }
  </div>
  <div class="figures">
    <label>"Price ($/kg)" <input required inputmode="decimal" value={edit @label.price}/></label>
    <label>"Cost ($/kg)" <input required inputmode="decimal" value={edit @label.cost}/></label>
    <label>
      "Diameter (cm)" <input required inputmode="numeric" value={edit @label.diameter}/>
    </label>
  </div>
}
