// The dialogs for putting a wheel on the stall, and for changing its label.
import widgets/dialog
import ../books
import ../drawing/cheese_art { Thumbnail }
import ../rules/cheese { Centimeters, Cheese, Look, Name }
import ../rules/units { Cost, Price, Weight }

data Label {
  name: Text = "",
  look: Look = :alpine,
  price: Price? = none,
  cost: Cost? = none,
  diameter: Centimeters? = none,
}

fn label_of(cheese: Cheese) -> Label {
  Cheese { name, look, price, cost, diameter } = cheese
  Label { name, look, price, cost, diameter }
}

fn Label.cheese(self) -> Cheese? {
  name = try Name.of(@name.trim())
  Cheese { name, look: @look, price: try @price, cost: try @cost, diameter: try @diameter }
}

pub view NewWheel(on.close) {
  var label = Label {}
  var grams: Weight? = none
  var degrees = 360

  live round: Weight? = if @grams is some(grams) { Weight.of(grams * 360 / @degrees) } else { none }

  fn add() {
    (some(cheese), some(weight), some(whole)) = (@label.cheese(), @grams, @round) else return
    _ = books.change("adding {cheese.name}", stall => stall.add_wheel(cheese, weight, whole))
      else return
    on.close()
  }

  <dialog.AlertDialog aria-label="New wheel" on.close={on.close()}>
    <h2>"A new wheel"</h2>
    <form on.submit={add()}>
      <LabelFields label={edit @label}/>
      <div class="size">
        <label>"Weight (g)" <input required inputmode="numeric" value={edit @grams}/></label>
        <label>
          if @degrees == 360 { "A whole round" } else { "{@degrees}° of a round" }
          <input
            type="range"
            aria-label="Degrees of the round"
            min="15"
            max="360"
            step="5"
            value={edit @degrees}
          />
        </label>
        <Thumbnail look={@label.look} degrees={F64(@degrees)}/>
      </div>
      if @grams is not none and @round is none {
        <p class="danger" role="alert">"The whole round would weigh over 200 kg."</p>
      }
      <footer>
        <button type="button" on.click={on.close()}>"Cancel"</button>
        <button class="primary">"Put it on the stall"</button>
      </footer>
    </form>
  </dialog.AlertDialog>
}

pub view EditWheel(id: Int, cheese: Cheese, on.close) {
  var label = label_of(cheese)

  fn save(wheel: Int) {
    changed = @label.cheese() else return
    books.change("the change to {cheese.name}", stall => stall.relabel(wheel, changed)) else return
    on.close()
  }

  <dialog.AlertDialog aria-label="Edit wheel" on.close={on.close()}>
    <h2>{cheese.name}</h2>
    <form on.submit={save(id)}>
      <LabelFields label={edit @label}/>
      <p class="muted">"What's been rung up keeps the price that it had."</p>
      <footer>
        <button type="button" on.click={on.close()}>"Cancel"</button>
        <button class="primary">"Save"</button>
      </footer>
    </form>
  </dialog.AlertDialog>
}

view LabelFields(edit label: Label) {
  <label>
    "Name"
    <input required pattern=`.*\S.*` maxlength="40" autocomplete="off" value={edit @label.name}/>
  </label>
  <div class="presets looks" role="group" aria-label="How it looks">
    for look in Look.all {
      <button type="button" aria-pressed={@label.look == look} on.click={@label.look = look}>
        <Thumbnail look={look} degrees={310.0}/>{look.label}
      </button>
    }
  </div>
  <div class="figures">
    <label>"Price ($/kg)" <input required inputmode="decimal" value={edit @label.price}/></label>
    <label>"Cost ($/kg)" <input required inputmode="decimal" value={edit @label.cost}/></label>
    <label>
      "Diameter (cm)" <input required inputmode="numeric" value={edit @label.diameter}/>
    </label>
  </div>
}
