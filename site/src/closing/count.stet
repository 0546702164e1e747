// Weighing what's left of a wheel, to find its counted difference.
import icons { Icon }
import widgets/dialog
import ../books/books
import ../inputs { WeightInput }
import ../rules/typed { TypedWeight, blank_reading }
import ../rules/units { Mass, Unit }
import ../rules/weighing { weigh }
import ../rules/wheel { Held, Wheel }
import ../start_over { UntilClosing }
import ../words { difference, no_cheese, part_name, show_mass }

data Entry { held: Held, unit: Unit, reading: TypedWeight = blank_reading }

// A reading of 0 says that the part has gone, wrapping and all.
fn Entry.found(self) -> Mass? {
  reading = try @reading.shown(@unit)
  if reading == 0 { return Mass { grams: 0 } }
  (try weigh(reading, @held.wrapping.shown(@unit), @unit)).cheese()
}

fn Entry.is_mistaken(self) -> Bool { @reading.shown(@unit) is not none and @found() is none }

fn Entry.remark(self) -> Text {
  if @reading.shown(@unit) is some(reading) and @is_mistaken() {
    return no_cheese(reading, @held.wrapping.shown(@unit))
  }

  booked = "The books have {show_mass(@held.cheese, @unit)} of cheese"
  found = @found() else return "{booked}."
  missing = @held.cheese.grams - found.grams
  if missing == 0 { return "{booked}, and the scale agrees." }
  "{booked}, so it's {difference(missing, @unit)}."
}

pub view CountButton(id: Int, wheel: Wheel) {
  var is_counting = false

  <footer class="row">
    <button aria-label="Weigh what's left of {wheel.cheese.name}" on.click={@is_counting = true}>
      <Icon name={icons.scale}/>"Weigh what's left"
    </button>
    <span class="status end" class.success={wheel.remaining() > 0 and not wheel.needs_counting()}>
      if wheel.remaining() == 0 {
        "All gone"
      } else if wheel.needs_counting() {
        "Not weighed"
      } else {
        "Wheel weighed"
      }
    </span>
  </footer>

  // The readings are also stale if another tab changes this wheel's parts.
  if @is_counting {
    <UntilClosing entry="count">
      <CountDialog
        key={wheel.parts()}
        unit={books.unit}
        id={id}
        wheel={wheel}
        on.close={@is_counting = false}
      />
    </UntilClosing>
  }
}

view CountDialog(id: Int, wheel: Wheel, unit: Unit, on.close) {
  var entries = wheel.parts().map(held => Entry { held, unit })

  live is_ready = @entries.any(entry => entry.found() is not none)
    and not @entries.any(entry => entry.is_mistaken())

  <dialog.Dialog aria-label="Count" on.close={on.close()}>
    <h2>"What's left of {wheel.cheese.name}?"</h2>
    <form on.submit={if record(id, @entries) { on.close() }}>
      <p class="muted">
        "Type each scale reading in {unit.name}, or 0 if it's gone. "
        "Leave out any that you don't weigh."
      </p>
      for i, entry in @entries key i {
        wrapped = if entry.held.wrapping.shown(unit) == 0 {
          "unwrapped"
        } else {
          "in its {show_mass(entry.held.wrapping, unit)} wrapping"
        }
        <label>
          "{part_name(entry.held.part)}, {wrapped}"
          <WeightInput label={part_name(entry.held.part)} weight={edit @entries[i].reading}/>
          <small class.danger={entry.is_mistaken()}>{entry.remark()}</small>
        </label>
      }
      <footer>
        <button type="button" on.click={on.close()}>"Cancel"</button>
        <button class="primary" disabled={not @is_ready}>"Record the count"</button>
      </footer>
    </form>
  </dialog.Dialog>
}

fn record(id: Int, entries: [Entry]) -> Bool {
  outcome = books.change("a count", stall => {
    for entry in entries {
      if entry.found() is some(found) { stall.count(id, entry.held.part, found) }
    }
  })

  outcome is not none
}
