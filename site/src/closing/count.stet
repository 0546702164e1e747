// Weighing what's left of a wheel, to find its counted difference.
import icons { Icon }
import widgets/dialog
import ../books
import ../rules/measures { Mass }
import ../rules/units { Grams }
import ../rules/weighing { weigh }
import ../rules/wheel { Held, Wheel }
import ../words { difference, part_name, weight }

data Entry { held: Held, reading: Grams? = none }

// A reading of 0 says that the part has gone, wrapping and all.
fn Entry.found(self) -> Grams? {
  reading = try @reading
  if reading == 0 { return 0 }
  (try weigh(reading, @held.wrapping.grams, :grams)).grams()
}

fn Entry.is_mistaken(self) -> Bool { @reading is not none and @found() is none }

fn Entry.remark(self) -> Text {
  if @is_mistaken() { return "That's no more than the wrapping." }
  booked = "The books have {weight(@held.cheese.grams, :grams)} of cheese"
  found = @found() else return "{booked}."
  if found == @held.cheese.grams { return "{booked}, and the scale agrees." }
  "{booked}, so it's {difference(@held.cheese.grams - found, :grams)}."
}

pub view CountButton(id: Int, wheel: Wheel) {
  var is_counting = false

  <footer class="row">
    <button aria-label="Weigh what's left of {wheel.cheese.name}" on.click={@is_counting = true}>
      <Icon name={icons.scale}/>"Weigh what's left"
    </button>
    <span class="status end" class.success={wheel.remaining() > 0 and not wheel.needs_weighing()}>
      if wheel.remaining() == 0 {
        "All gone"
      } else if wheel.needs_weighing() {
        "Not weighed"
      } else {
        "Wheel weighed"
      }
    </span>
  </footer>

  // The readings are stale if another tab cuts from this wheel, so the key starts them over.
  if @is_counting {
    <CountDialog
      key={(wheel.uncut, wheel.remaining())}
      id={id}
      wheel={wheel}
      on.close={@is_counting = false}
    />
  }
}

view CountDialog(id: Int, wheel: Wheel, on.close) {
  var entries = wheel.parts().map(held => Entry { held })

  live is_ready = @entries.any(entry => entry.found() is not none)
    and not @entries.any(entry => entry.is_mistaken())

  <dialog.Dialog aria-label="Count" on.close={on.close()}>
    <h2>"What's left of {wheel.cheese.name}?"</h2>
    <form on.submit={if record(id, @entries) { on.close() }}>
      <p class="muted">
        "Type each scale reading in grams, or 0 if it's gone. Leave out any that you don't weigh."
      </p>
      for i, entry in @entries key i {
        wrapped = if entry.held.wrapping.grams == 0 {
          "unwrapped"
        } else {
          "in its {weight(entry.held.wrapping.grams, :grams)} wrapping"
        }
        <label>
          "{part_name(entry.held.part)}, {wrapped}"
          <input
            aria-label={part_name(entry.held.part)}
            inputmode="numeric"
            autocomplete="off"
            value={edit @entries[i].reading}
          />
          <small class.danger={entry.is_mistaken()}>{entry.remark()}</small>
        </label>
      }
      <footer>
        <button type="button" on.click={on.close()}>"Cancel"</button>
        <button class="primary" disabled={not @is_ready}>"Record the count"</button>
      </footer>
    </form>
  </dialog.Dialog>
}

fn record(id: Int, entries: [Entry]) -> Bool {
  outcome = books.change("a count", stall => {
    for entry in entries {
      if entry.found() is some(grams) { stall.count(id, entry.held.part, Mass { grams }) }
    }
  })

  outcome is not none
}
