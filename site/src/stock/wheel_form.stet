// The dialogs for putting a wheel on the stall, and for changing its label or its shape.
import widgets/dialog
import ../books/books
import ../drawing/cheese_art { Thumbnail }
import ../inputs { WeightInput }
import ../rules/cheese { Centimeters, Cheese, Figures, Inches, Look, Name }
import ../rules/cut
import ../rules/quantities { Cost, Degrees, Price, Weight, round_from }
import ../rules/typed { TypedWeight, blank_cheese }
import ../rules/units { PoundCost, PoundPrice, Unit }
import ../rules/wheel { Wheel }
import ../start_over
import ../words { angle, show_grams, too_heavy }

// The part of a label that's the same in either unit.
data Naming { name: Text = "", look: Look = :alpine }

// Each unit has its own fields, so a figure in one is never read as the other.
data TypedFigures {
  price: Price? = none,
  cost: Cost? = none,
  diameter: Centimeters? = none,
  pound_price: PoundPrice? = none,
  pound_cost: PoundCost? = none,
  inches: Inches? = none,
}

fn figures_of(cheese: Cheese) -> TypedFigures {
  Cheese { price, cost, diameter, .. } = cheese
  TypedFigures {
    price,
    cost,
    diameter,
    pound_price: cheese.price_in(:pounds),
    pound_cost: cheese.cost_in(:pounds),
    inches: cheese.inches_across(),
  }
}

fn TypedFigures.figures(self, unit: Unit) -> Figures? {
  match unit {
    :grams => :metric(try @price, try @cost, try @diameter)
    :pounds => :by_pound(try @pound_price, try @pound_cost, try @inches)
  }
}

pub view NewWheel(on.close) {
  var naming = Naming {}
  var degrees: Degrees = 360

  <dialog.AlertDialog aria-label="New wheel" on.close={on.close()}>
    <h2>"A new wheel"</h2>
    <NewWheelForm
      key={start_over.at_switch}
      naming={edit @naming}
      degrees={edit @degrees}
      on.close={on.close()}
    />
  </dialog.AlertDialog>
}

view NewWheelForm(edit naming: Naming, edit degrees: Degrees, on.close) {
  var typed = TypedFigures {}
  var weight = blank_cheese

  live grams: Weight? = @weight.shown(books.unit).map(size => books.unit.to_grams(size))
  live round: Weight? = if @grams is some(grams) { round_from(grams, @degrees) } else { none }

  fn add() {
    name = Name.of(@naming.name.trim()) else return
    (some(figures), some(brought), some(whole)) =
      (@typed.figures(books.unit), @grams, @round) else return
    cheese = Cheese(name, @naming.look, figures)
    _ = books.change("adding {cheese.name}", stall => stall.add_wheel(cheese, brought, whole))
      else return
    on.close()
  }

  <form on.submit={add()}>
    <LabelFields naming={edit @naming} typed={edit @typed}/>
    <div class="size">
      <label>
        "Weight ({books.unit.symbol})" <WeightInput is_required={true} weight={edit @weight}/>
      </label>
      <RoundSlider look={@naming.look} tenths={@degrees * 10} on.slide={@degrees = value}/>
    </div>
    if @grams is not none and @round is none { <TooHeavy/> }
    <footer>
      <button type="button" on.click={on.close()}>"Cancel"</button>
      <button class="primary">"Put it on the stall"</button>
    </footer>
  </form>
}

pub view EditWheel(id: Int, wheel: Wheel, on.close) {
  var naming = Naming { name: wheel.cheese.name, look: wheel.cheese.look }

  // This is none until she moves the slider, since the wheel's angle may be between its stops.
  var degrees: Degrees? = none

  // What she said is stale if another tab changes what's on the board.
  task forget_degrees {
    restart on wheel.uncut, wheel.full_round()

    @degrees = none
  }

  <dialog.AlertDialog aria-label="Edit wheel" on.close={on.close()}>
    <h2>{wheel.cheese.name}</h2>
    <EditWheelForm
      key={start_over.at_switch}
      id={id}
      wheel={wheel}
      naming={edit @naming}
      degrees={edit @degrees}
      on.close={on.close()}
    />
  </dialog.AlertDialog>
}

view EditWheelForm(id: Int, wheel: Wheel, edit naming: Naming, edit degrees: Degrees?, on.close) {
  var typed = figures_of(wheel.cheese)

  fn save(edited: Int) {
    name = Name.of(@naming.name.trim()) else return
    figures = @typed.figures(books.unit) else return
    changed = wheel.cheese.edited(name, @naming.look, figures)
    said = @degrees
    books.change("the change to {wheel.cheese.name}", stall => {
      stall.relabel(edited, changed)
      if said is some(arc) { stall.reshape(edited, arc) }
    }) else return

    on.close()
  }

  <form on.submit={save(id)}>
    <LabelFields naming={edit @naming} typed={edit @typed}/>
    if Weight.of(wheel.uncut) is some(uncut) {
      <div class="size">
        <p>"Still uncut: {show_grams(uncut, books.unit)}"</p>
        <RoundSlider
          look={@naming.look}
          tenths={@degrees.map(said => said * 10) else cut.angle_of(uncut, wheel)}
          on.slide={@degrees = value}
        />
      </div>
      if @degrees is some(said) and round_from(uncut, said) is none { <TooHeavy/> }
    }
    <p class="muted">"What's been rung up keeps the price that it had."</p>
    <footer>
      <button type="button" on.click={on.close()}>"Cancel"</button>
      <button class="primary">"Save"</button>
    </footer>
  </form>
}

// Between two stops it stands at the lower, so that it can be moved up to a dried wheel's angle.
view RoundSlider(look: Look, tenths: Int, on.slide: Degrees) {
  live stop: Degrees = max(15, tenths / 50 * 5)

  <label>
    if tenths == cut.full_turn { "A whole round" } else { "{angle(tenths)} of a round" }
    <input
      type="range"
      aria-label="Degrees of the round"
      min="15"
      max="360"
      step="5"
      value={@stop}
      on.input={on.slide(value)}
    />
  </label>
  <Thumbnail look={look} degrees={F64(tenths) / 10.0}/>
}

view TooHeavy() {
  <p class="danger" role="alert">{too_heavy(books.unit)}</p>
}

view LabelFields(edit naming: Naming, edit typed: TypedFigures) {
  <label>
    "Name"
    <input required pattern=`.*\S.*` maxlength="40" autocomplete="off" value={edit @naming.name}/>
  </label>
  <div class="presets looks" role="group" aria-label="How it looks">
    for look in Look.all {
      <button type="button" aria-pressed={@naming.look == look} on.click={@naming.look = look}>
        <Thumbnail look={look} degrees={310.0}/>{look.label}
      </button>
    }
  </div>
  <div class="figures">
    match books.unit {
      :grams => {
        <label>
          "Price ($/kg)" <input required inputmode="decimal" value={edit @typed.price}/>
        </label>
        <label>"Cost ($/kg)" <input required inputmode="decimal" value={edit @typed.cost}/></label>
        <label>
          "Diameter (cm)" <input required inputmode="numeric" value={edit @typed.diameter}/>
        </label>
      }
      :pounds => {
        <label>
          "Price ($/lb)" <input required inputmode="decimal" value={edit @typed.pound_price}/>
        </label>
        <label>
          "Cost ($/lb)" <input required inputmode="decimal" value={edit @typed.pound_cost}/>
        </label>
        <label>
          "Diameter (in)" <input required inputmode="decimal" value={edit @typed.inches}/>
        </label>
      }
    }
  </div>
}
