// Says why a dialog has lost its figures to a closing.
import runs { on_exit }
import widgets/toasts
import ./books/books

// This goes in a dialog whose key has `books.market`. It speaks as the dialog goes, since a closing
// may take the wheel away too, and leave no dialog to say it in.
pub view MarketNotice(entry: Str) {
  task say_why {
    typed_at = copy books.market
    _guard = on_exit(() => if books.market != typed_at { explain(entry) })
    await sleep(forever)
  }
}

// It stays up, because she was in another tab when it came.
fn explain(entry: Str) {
  cause = if books.market.is_reopened { "The closing was undone" } else { "The market was closed" }
  toasts.show(
    "{cause} in another tab, so the {entry} that was open lost its figures.",
    kind: :warning,
    duration: 0s,
  )
}
