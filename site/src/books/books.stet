// The stall's books, which are saved in the browser. Every change to them can be undone.
import storage
import extra/undo
import widgets/toasts
import ../rules/older_books { read_books }
import ../rules/sample
import ../rules/stall { Stall, StallError }
import ../rules/wheel { WheelError }
import ../rules/wrapping { Wrappings }
import ./backlog { Backlog }
import ./refusals { disagreement_reason, out_of_date_reason, stall_reason, wheel_reason }

// Undoing past another tab's change would erase it.
live saved = storage.slot(
  "stall",
  sample.stall(),
  from_text: read_books,
  area: :unsent,
  on.outside_change: forget_history(),
)

// While it has something unsaved, the slot doesn't hear other tabs.
live other_tabs = storage.watch("stall", on.outside_change: compare_with_other_tabs())

pub var unsaved: Backlog? = none

// Whether another tab has saved without this one's unsaved entries. Only dropping them ends that.
pub var tabs_disagree = false

const undo_steps = 50

var history = undo.History<Stall>.new(max_steps: undo_steps)

data Step { name: Text, ended_turn: Bool, was_closing: Bool }

// What each step in the history was, with the latest last.
var steps_taken = List<Step>()

pub live today = @saved.value
pub live unit = @today.unit

// A figure that's being typed starts over whenever this changes.
pub live switches = @today.switches

// So does a count, a tasting or a trimming when this does.
pub live market = @today.market

// Earlier versions kept the wrappings here. This is only read, and stands until the books have
// their own.
live older_wrappings = storage.slot("wrappings", Wrappings {})

pub live wrappings = @today.wrappings else @older_wrappings.value

pub live is_unreadable = @saved.is_unreadable
pub live last_step: Text? = if @history.can_undo() { @steps_taken.last()?.name } else { none }

type OutOfDate {}

// Makes a change that Undo will call by `name`. If it's refused, this says why and returns none.
pub fn change<R: Owned>(
  name: Str,
  make: pure fn(edit Stall) -> R fails StallError | WheelError,
) -> R? {
  change_from(copy @today, name, make)
}

// `seen` is the books that the seller made up her mind by. They're out of date if this tab slept
// through another's entry, or one was made while she was being asked.
pub fn change_from<R: Owned>(
  take seen: Stall,
  name: Str,
  make: pure fn(edit Stall) -> R fails StallError | WheelError,
) -> R? {
  if is_held_up() { return none }
  outcome = @saved.change(stall => {
    is_as_seen = stall == seen

    // The entry's own refusal says more, so it comes first. After either, nothing is saved.
    made = make(edit stall)
    if not is_as_seen { fail OutOfDate {} }
    made
  }) catch refusal {
    reason = match refusal {
      OutOfDate(_) => out_of_date_reason
      StallError(error) => stall_reason(error)
      WheelError(error) => wheel_reason(error, @unit)
    }

    toasts.show(reason, kind: :error)
    return none
  }

  // `change` gives up for good once the stored text has changed, even if it still means the same
  // books, or has been erased to make room.
  if @unsaved is not none and @saved.has_failed { @saved.set(@today) }
  follow_save(seen)
  if edit @unsaved is some(unsaved) { unsaved.add(name, seen, @today) }

  @history.record(seen)
  @steps_taken.push(Step {
    name,
    ended_turn: @today.customer != seen.customer,
    was_closing: @today.market != seen.market,
  })

  outcome
}

pub fn undo_last_step() {
  if is_held_up() { return }

  // A tab that was asleep may not have heard of another's change yet.
  @saved.read_again()

  seen = copy @today
  var earlier = copy seen
  if not @history.undo(edit earlier) { return }
  step = @steps_taken.pop() else panic("every step in the history is listed")
  @saved.set(@today.undone(earlier, step.ended_turn, step.was_closing))
  follow_save(seen)
  if edit @unsaved is some(unsaved) { unsaved.undo(step.name) }
  toasts.show("Undid {step.name}.")
}

// `before` is the books as they were before the save that has just been tried.
fn follow_save(before: Stall) {
  if not @saved.has_failed {
    @unsaved = none
  } else if @unsaved is none {
    @unsaved = Backlog(before)
  }
}

fn stored() -> Stall? { read_books(try Storage.get(:unsent, "stall")) }

fn compare_with_other_tabs() {
  if @unsaved is some(unsaved) and stored() is some(newest) and newest != unsaved.saved {
    @tabs_disagree = true
  }
}

// If the tabs disagree, this says so and returns true. It looks again, in case this tab was asleep.
fn is_held_up() -> Bool {
  compare_with_other_tabs()
  if @tabs_disagree { toasts.show(disagreement_reason, kind: :error) }
  @tabs_disagree
}

// Carries on from the saved books.
pub fn drop_unsaved() {
  newest = stored() else @unsaved?.saved else return
  @saved.set(newest)
  @unsaved = none
  @tabs_disagree = false
  follow_save(newest)
  forget_history()
}

fn forget_history() {
  @history.clear()
  @steps_taken.clear()
}
