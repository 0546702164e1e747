// Records cheese that was given as a taste, or trimmed away.
import widgets/dialog
import widgets/toasts
import ../books/books
import ../inputs { WeightInput }
import ../rules/stall { Loss }
import ../rules/typed { TypedWeight, blank_cheese }
import ../rules/units { Mass, Thousandths, Unit }
import ../rules/wheel { Part, Wheel }
import ../start_over { UntilClosing }
import ../words { part_name, show_mass, show_thousandths }

const usual_grams: List<Thousandths> = [3, 5, 10, 20, 50]
const usual_pounds: List<Thousandths> = [5, 10, 20, 50, 100]

pub view LossButtons(id: Int, wheel: Wheel) {
  var recording: Loss? = none

  <div class="row" style.gap="0.3rem">
    <button class="small" disabled={wheel.remaining() == 0} on.click={@recording = :tasting}>
      "Taste"
    </button>
    <button class="small" disabled={wheel.remaining() == 0} on.click={@recording = :trimming}>
      "Trim"
    </button>
  </div>
  if @recording is some(loss) {
    <UntilClosing entry={loss.name}>
      <LossDialog id={id} wheel={wheel} loss={loss} unit={books.unit} on.close={@recording = none}/>
    </UntilClosing>
  }
}

view LossDialog(id: Int, wheel: Wheel, loss: Loss, unit: Unit, on.close) {
  var typed = blank_cheese
  var from = wheel.parts().first_where(held => held.cheese.grams > 0)?.part else Part.uncut

  live size = @typed.shown(unit)
  live available = wheel.parts().first_where(held => held.part == @from)?.cheese
    else Mass { grams: 0 }
  live is_too_much = @size is some(size) and unit.to_grams(size) > @available.grams

  <dialog.Dialog aria-label="Record a {loss.name}" on.close={on.close()}>
    <h2>"A {loss.name} of {wheel.cheese.name}"</h2>
    <form on.submit={if @size is some(size) and record(id, @from, size, unit, loss) { on.close() }}>
      <label>
        "{unit.label} of cheese"
        <WeightInput takes_focus={true} weight={edit @typed}/>
      </label>
      <div class="presets" style.flex-wrap="wrap">
        for usual in (if unit == :grams { usual_grams } else { usual_pounds }) {
          <button
            type="button"
            aria-pressed={@size == usual}
            on.click={@typed = @typed.holding(usual, unit)}
          >
            {show_thousandths(usual, unit)}
          </button>
        }
      </div>
      if not wheel.pieces.is_empty() {
        <fieldset>
          <legend>"Taken from"</legend>
          for i, held in wheel.parts() key i {
            <label>
              <input
                type="radio"
                name="from"
                checked={@from == held.part}
                on.change={@from = held.part}
              />
              "{part_name(held.part)}, {show_mass(held.cheese, unit)}"
            </label>
          }
        </fieldset>
      }
      if @is_too_much {
        <p class="danger" role="alert">
          "The books have only {show_mass(@available, unit)} there."
        </p>
      }
      <footer>
        <button type="button" on.click={on.close()}>"Cancel"</button>
        <button class="primary" disabled={@size is none or @is_too_much}>"Record it"</button>
      </footer>
    </form>
  </dialog.Dialog>
}

fn record(id: Int, part: Part, size: Thousandths, unit: Unit, loss: Loss) -> Bool {
  name = "a {loss.name} of {show_thousandths(size, unit)}"
  grams = unit.to_grams(size)
  books.change(name, stall => stall.record_loss(id, part, grams, loss)) else return false
  toasts.show("Recorded {name}.", kind: :success)
  true
}
