import widgets/dialog
import ../books/books
import ../inputs { BookedWeightInput }
import ../rules/units { Mass, Pounds, Unit }
import ../rules/wrapping { Wrapping }
import ../start_over
import ../words { show_mass }

pub view Settings() {
  <div class="settings">
    <section class="panel">
      <h3>"Your scale"</h3>
      <p class="muted">"Weights and prices follow it. Switching changes nothing in the books."</p>
      <div class="segmented" role="group" aria-label="Unit">
        for unit in Unit.all {
          <button aria-pressed={books.unit == unit} on.click={switch_to(unit)}>{unit.label}</button>
        }
      </div>
    </section>
    <section class="panel">
      <h3>"Your wrappings"</h3>
      <p class="muted">"Weigh each one empty. The till takes that off every reading."</p>
      <div class="row" key={start_over.at_switch}>
        for wrapping in [Wrapping.paper, :tub] {
          <label>
            "{wrapping.label} ({books.unit.symbol})"
            <BookedWeightInput
              mass={books.wrappings.mass(wrapping)}
              on.enter={set_wrapping(wrapping, value)}
            />
          </label>
        }
      </div>
    </section>
    <section class="panel">
      <h3>"Make it your own"</h3>
      <p class="muted">
        "The stall came with six sample cheeses to practice on. Clear it before your first real market."
      </p>
      <button on.click={await clear_stall()}>"Clear the stall"</button>
    </section>
  </div>
}

fn set_wrapping(wrapping: Wrapping, typed: Mass) {
  changed = books.wrappings.retyped(wrapping, typed)
  if changed == books.wrappings { return }
  name = "the change of {wrapping.label} to {show_mass(typed, typed.unit())}"
  _ = books.change(name, stall => stall.set_wrappings(changed))
}

fn switch_to(unit: Unit) {
  if unit == books.unit { return }
  _ = books.change("the switch to {unit.name}", stall => stall.switch_to(unit))
}

fn clear_stall() {
  seen = copy books.today
  detail = "This erases every wheel, receipt and past market."
  if await dialog.confirm(
    "Clear the stall?",
    detail,
    accept: "Erase it all",
    is_destructive: true,
  ) {
    _ = books.change_from(seen, "clearing the stall", stall => stall.clear())
  }
}
