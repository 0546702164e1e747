import icons { Icon }
import widgets/dialog
import widgets/tabs
import widgets/toasts
import widgets/tooltips
import ./books/books
import ./books/warning { UnsavedWarning }
import ./closing/closing { Closing }
import ./drawing/cheese_art { Thumbnail }
import ./sales { Sales }
import ./start_over
import ./stock/stock { Stock }
import ./till/till { Till }

table Screen | label: Str {
  till       | "Till"
  sales      | "Sales"
  stock      | "Wheels"
  closing    | "Closing"
}

var screen = Screen.till

view Page() {
  <header class="awning">
    <h1><Thumbnail look={:holes} degrees={305.0}/>"Cut Me a Wedge"</h1>
    <tabs.Tabs
      id="screens"
      class="screens"
      aria-label="Screens"
      items={Screen.all}
      selected={@screen}
      on.select={@screen = value}
    >
      view label(item) { {item.label} }
    </tabs.Tabs>
    <UndoButton/>
  </header>
  <main>
    if books.is_unreadable {
      <p class="alert danger" role="alert">
        "Your saved books couldn't be read, so this is the sample stall."
      </p>
    }
    <UnsavedWarning/>
    <tabs.Panel key={start_over.at_drop} id="screens" class="current">
      match @screen {
        :till => <Till on.stock_up={@screen = :stock}/>
        :sales => <Sales/>
        :stock => <Stock/>
        :closing => <Closing/>
      }
    </tabs.Panel>
  </main>
  <dialog.ConfirmDialog/>
  <toasts.ToastList/>
  <tooltips.Tooltips/>
}

view UndoButton() {
  <button
    class="undo ghost"
    disabled={books.last_step is none}
    data-tip="Undo {books.last_step else "the last entry"}"
    on.click={books.undo_last_step()}
  >
    <Icon name={icons.undo_2}/>
    "Undo"
  </button>
}
