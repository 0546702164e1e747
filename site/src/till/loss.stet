// Records cheese that was given as a taste, or trimmed away.
import widgets/dialog
import widgets/toasts
import ../books
import ../rules/stall { Loss }
import ../rules/units { Weight }
import ../rules/wheel { Part, Wheel }
import ../words { part_name, weight }

const usual_weights: List<Weight> = [3, 5, 10, 20, 50]

pub view LossButtons(id: Int, wheel: Wheel) {
  var recording: Loss? = none

  <div class="row" style.gap="0.3rem">
    <button class="small" disabled={wheel.remaining() == 0} on.click={@recording = :tasting}>
      "Taste"
    </button>
    <button class="small" disabled={wheel.remaining() == 0} on.click={@recording = :trimming}>
      "Trim"
    </button>
  </div>
  if @recording is some(loss) {
    <LossDialog id={id} wheel={wheel} loss={loss} on.close={@recording = none}/>
  }
}

view LossDialog(id: Int, wheel: Wheel, loss: Loss, on.close) {
  var grams: Weight? = none
  var from = wheel.parts().first_where(held => held.cheese.grams > 0)?.part else Part.uncut

  live available = wheel.parts().first_where(held => held.part == @from)?.cheese.grams else 0
  live is_too_much = @grams is some(grams) and grams > @available

  <dialog.Dialog aria-label="Record a {loss.name}" on.close={on.close()}>
    <h2>"A {loss.name} of {wheel.cheese.name}"</h2>
    <form on.submit={if @grams is some(grams) and record(id, @from, grams, loss) { on.close() }}>
      <label>
        "Grams of cheese"
        <input inputmode="numeric" autocomplete="off" autofocus value={edit @grams}/>
      </label>
      <div class="presets">
        for usual in usual_weights {
          <button type="button" aria-pressed={@grams == usual} on.click={@grams = usual}>
            {weight(usual, :grams)}
          </button>
        }
      </div>
      if not wheel.pieces.is_empty() {
        <fieldset>
          <legend>"Taken from"</legend>
          for i, held in wheel.parts() key i {
            <label>
              <input
                type="radio"
                name="from"
                checked={@from == held.part}
                on.change={@from = held.part}
              />
              "{part_name(held.part)}, {weight(held.cheese.grams, :grams)}"
            </label>
          }
        </fieldset>
      }
      if @is_too_much {
        <p class="danger" role="alert">"The books have only {weight(@available, :grams)} there."</p>
      }
      <footer>
        <button type="button" on.click={on.close()}>"Cancel"</button>
        <button class="primary" disabled={@grams is none or @is_too_much}>"Record it"</button>
      </footer>
    </form>
  </dialog.Dialog>
}

fn record(id: Int, part: Part, grams: Weight, loss: Loss) -> Bool {
  name = "a {loss.name} of {weight(grams, :grams)}"
  books.change(name, stall => stall.record_loss(id, part, grams, loss)) else return false
  toasts.show("Recorded {name}.", kind: :success)
  true
}
