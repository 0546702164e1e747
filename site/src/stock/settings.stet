import widgets/dialog
import ../books
import ../wrappings

pub view Settings() {
  <div class="settings">
    <section class="panel">
      <h3>"Your wrappings"</h3>
      <p class="muted">"Weigh each one empty. The till takes that off every reading."</p>
      <div class="row">
        <label>
          "Paper (g)"
          <input
            inputmode="numeric"
            value={wrappings.paper}
            on.change={wrappings.set_paper(value)}
          />
        </label>
        <label>
          "Tub (g)"
          <input inputmode="numeric" value={wrappings.tub} on.change={wrappings.set_tub(value)}/>
        </label>
      </div>
    </section>
    <section class="panel">
      <h3>"Make it your own"</h3>
      <p class="muted">
        "The stall came with six sample cheeses to practice on. Clear it before your first real market."
      </p>
      <button on.click={await clear_stall()}>"Clear the stall"</button>
    </section>
  </div>
}

fn clear_stall() {
  seen = copy books.today
  detail = "This erases every wheel, receipt and past market."
  if await dialog.confirm(
    "Clear the stall?",
    detail,
    accept: "Erase it all",
    is_destructive: true,
  ) {
    _ = books.change_from(seen, "clearing the stall", stall => stall.clear())
  }
}
