// The stall's books. The screens read them here, and make every entry and Undo through here.
import widgets/toasts
import ../rules/stall { Stall, StallError }
import ../rules/wheel { WheelError }
import ./backlog { Kind }
import ./history
import ./refusals { disagreement_reason, out_of_date_reason, stall_reason, wheel_reason }
import ./saving
import ./unsaved

pub live today = saving.today
pub live unit = @today.unit

// The wrappings that an earlier version saved stand until the books have their own.
pub live wrappings = @today.wrappings else saving.older_wrappings

pub live is_unreadable = saving.is_unreadable
pub live last_step = history.latest_name

// How often this tab has dropped its unsaved entries.
pub var drops = 0

type OutOfDate {}

// Makes an entry that Undo will call by `name`. If it's refused, this says why and returns none.
pub fn change<R: Owned>(
  name: Str,
  make: pure fn(edit Stall) -> R fails StallError | WheelError,
  kind: Kind = :other,
) -> R? {
  change_from(copy @today, name, make, kind: kind)
}

// `seen` is the books that the seller made up her mind by. They're out of date if this tab slept
// through another's entry, or one was made while she was being asked.
pub fn change_from<R: Owned>(
  take seen: Stall,
  name: Str,
  make: pure fn(edit Stall) -> R fails StallError | WheelError,
  kind: Kind = :other,
) -> R? {
  if is_held_up() { return none }
  outcome = save_change(stall => {
    is_as_seen = stall == seen

    // The entry's own refusal says more, so it comes first. After either, nothing is saved.
    made = make(edit stall)
    if not is_as_seen { fail OutOfDate {} }
    made
  }) catch refusal {
    reason = match refusal {
      OutOfDate(_) => out_of_date_reason
      StallError(error) => stall_reason(error)
      WheelError(error) => wheel_reason(error, @unit)
    }

    toasts.show(reason, kind: :error)
    return none
  }

  unsaved.note_entry(name, kind, seen)
  history.record(name, seen, @today)
  outcome
}

// A tab with a backlog has the newest books itself, or it would have been held up. So it saves them
// whole, even if the stored ones have been rewritten, or erased to make room.
fn save_change<R: Owned, E>(make: pure fn(edit Stall) -> R fails E) -> R fails E {
  if unsaved.backlog is none { return saving.change(make) }
  var stall = copy @today
  made = make(edit stall)
  saving.replace(stall)
  made
}

pub fn undo_last_step() {
  if is_held_up() { return }
  saving.catch_up()
  step = history.take_latest() else return
  seen = copy @today
  saving.replace(seen.undone(step.before, step.ended))
  unsaved.note_undo(step.name, seen)
  toasts.show("Undid {step.name}.")
}

// Carries on from the saved books.
pub fn drop_unsaved() {
  unsaved.drop()
  history.forget()
  @drops += 1
}

// If the tabs disagree, this says so and returns true.
fn is_held_up() -> Bool {
  if not unsaved.check_if_tabs_disagree() { return false }
  toasts.show(disagreement_reason, kind: :error)
  true
}
