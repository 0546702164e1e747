// Keeps the books in the browser's storage.
import storage
import ../rules/older_books { read_books }
import ../rules/sample
import ../rules/stall { Stall }
import ../rules/wrapping { Wrappings }
import ./history

pub const books_key = "stall"

// Undoing past another tab's change would erase it.
live slot = storage.slot(
  books_key,
  sample.stall(),
  from_text: read_books,
  area: :unsent,
  on.outside_change: history.forget(),
)

// This tab's books, even if it couldn't save them.
pub live today = @slot.value
pub live is_unreadable = @slot.is_unreadable
pub live has_failed = @slot.has_failed

// Earlier versions kept the wrappings apart from the books. This is only read.
live wrappings_slot = storage.slot("wrappings", Wrappings {})

pub live older_wrappings = @wrappings_slot.value

// What the storage has now, whichever tab saved it.
pub fn stored() -> Stall? { read_books(try Storage.get(:unsent, books_key)) }

// A tab that was asleep may not have heard of another's change yet.
pub fn catch_up() { @slot.read_again() }

// Changes the newest saved books. If `make` fails, nothing is saved.
pub fn change<R: Owned, E>(make: pure fn(edit Stall) -> R fails E) -> R fails E {
  @slot.change(make)
}

// Saves these books in place of whatever is there.
pub fn replace(stall: Stall) { @slot.set(stall) }
