// Tells the seller what this tab couldn't save, and what to do about it.
import ../slip { Slip }
import ./backlog { Backlog }
import ./books
import ./unsaved

// The slot's own notice comes only once, however many saves fail.
pub view UnsavedWarning() {
  match unsaved.backlog {
    none => {}
    some(backlog) if backlog.tabs_disagree => <Disagreement backlog={backlog}/>
    some(_) => <p class="alert danger" role="alert">
      "Your latest entries aren't saved, and will be lost if this tab is closed. "
      "Make room on this device, and then make another entry."
    </p>
  }
}

view Disagreement(backlog: Backlog) {
  // It appears above wherever she has scrolled to.
  task come_into_sight { Window.focus("disagreement") }

  (receipts, others) = (backlog.receipts(books.today), backlog.others())

  <section class="alert danger disagreement" aria-label="Unsaved entries">
    <p id="disagreement" role="alert" tabindex="-1">
      <strong>"The tabs disagree."</strong>
      " Another has saved the books without this tab's latest entries, so this one takes no more. "
      "Note what's unsaved, so that you can enter it again."
    </p>
    if receipts.is_empty() {
      <p>"No receipt is unsaved."</p>
    } else {
      <div class="receipts">
        for i, receipt in receipts key i {
          saved = backlog.lines_saved(receipt)
          <div>
            <Slip receipt={receipt} can_put_back={false}/>
            if saved > 0 {
              <p>
                "Don't ring up "
                if saved == 1 { "its first line" } else { "its first {saved} lines" }
                " again, which had been saved."
              </p>
            }
          </div>
        }
      </div>
    }
    if not others.is_empty() { <p>"Other unsaved entries: {others.join(", ")}."</p> }
    <button class="primary" on.click={books.drop_unsaved()}>
      "Drop the unsaved entries and carry on"
    </button>
  </section>
}
