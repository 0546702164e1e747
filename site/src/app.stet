import icons { Icon }
import widgets/toasts
import widgets/tooltips
import ./books
import ./drawing/cheese_art { Thumbnail }
import ./till/till { Till }

view Page() {
  <header class="awning">
    <h1><Thumbnail look={:holes} degrees={305.0}/>"Cut Me a Wedge"</h1>
    <UndoButton/>
  </header>
  <main><Till/></main>
  <toasts.ToastList/>
  <tooltips.Tooltips/>
}

view UndoButton() {
  <button
    class="undo ghost"
    disabled={books.last_step is none}
    data-tip="Undo {books.last_step else "the last entry"}"
    on.click={books.undo_last_step()}
  >
    <Icon name={icons.undo_2}/>
    "Undo"
  </button>
}
