import icons { Icon }
import widgets/dialog
import widgets/tabs
import widgets/toasts
import widgets/tooltips
import ./books/books
import ./books/warning { UnsavedWarning }
import ./closing/closing { Closing }
import ./drawing/cheese_art { Thumbnail }
import ./sales { Sales }
import ./stock/stock { Stock }
import ./till/till { Till }

table Screen | label: Str {
  till       | "Till"
  sales      | "Sales"
  stock      | "Wheels"
  closing    | "Closing"
}

var screen = Screen.till
var fresh_starts = 0

// The saved books may use the same numbers for another customer, wheel or market, so nothing that's
// been typed or chosen is kept.
fn carry_on() {
  books.drop_unsaved()
  till.start_over()
  @fresh_starts += 1
}

view Page() {
  <header class="awning">
    <h1><Thumbnail look={:holes} degrees={305.0}/>"Cut Me a Wedge"</h1>
    <tabs.Tabs
      id="screens"
      class="screens"
      aria-label="Screens"
      items={Screen.all}
      selected={@screen}
      on.select={@screen = value}
    >
      view label(item) { {item.label} }
    </tabs.Tabs>
    <UndoButton/>
  </header>
  <main>
    if books.is_unreadable {
      <p class="alert danger" role="alert">
        "Your saved books couldn't be read, so this is the sample stall."
      </p>
    }
    <UnsavedWarning on.carry_on={carry_on()}/>
    <tabs.Panel key={@fresh_starts} id="screens" class="current">
      match @screen {
        :till => <Till on.stock_up={@screen = :stock}/>
        :sales => <Sales/>
        :stock => <Stock/>
        :closing => <Closing/>
      }
    </tabs.Panel>
  </main>
  <dialog.ConfirmDialog/>
  <toasts.ToastList/>
  <tooltips.Tooltips/>
}

view UndoButton() {
  <button
    class="undo ghost"
    disabled={books.last_step is none}
    data-tip="Undo {books.last_step else "the last entry"}"
    on.click={books.undo_last_step()}
  >
    <Icon name={icons.undo_2}/>
    "Undo"
  </button>
}
