// The stall's books, which are saved in the browser. Every change to them can be undone.
import storage
import extra/undo
import widgets/toasts
import ./rules/older_books { read_books }
import ./rules/sample
import ./rules/stall { Stall, StallError }
import ./rules/unsaved { Unsaved }
import ./rules/wheel { WheelError }
import ./words { too_heavy, weight }

// Undoing past another tab's change would erase it.
live saved = storage.slot(
  "stall",
  sample.stall(),
  from_text: read_books,
  area: :unsent,
  on.outside_change: forget_history(),
)

// While it has something unsaved, the slot doesn't hear other tabs.
live other_tabs = storage.watch("stall", on.outside_change: compare_with_other_tabs())

pub var unsaved: Unsaved? = none

// Whether another tab has saved without this one's unsaved entries. Only dropping them ends that.
pub var tabs_disagree = false

const undo_steps = 50

var history = undo.History<Stall>.new(max_steps: undo_steps)

data Step { name: Text, ended_turn: Bool, was_closing: Bool }

// What each step in the history was, with the latest last.
var steps_taken = List<Step>()

pub live today = @saved.value
pub live unit = @today.unit

// A figure that's being typed starts over whenever this changes.
pub live switches = @today.switches

// So does a count, a tasting or a trimming when this does.
pub live market = @today.market

pub live is_unreadable = @saved.is_unreadable
pub live last_step: Text? = if @history.can_undo() { @steps_taken.last()?.name } else { none }

type OutOfDate {}

// Makes a change that Undo will call by `name`. If it's refused, this says why and returns none.
pub fn change<R: Owned>(
  name: Str,
  make: pure fn(edit Stall) -> R fails StallError | WheelError,
) -> R? {
  change_from(copy @today, name, make)
}

// `seen` is the books that the seller made up her mind by. They're out of date if this tab slept
// through another's entry, or one was made while she was being asked.
pub fn change_from<R: Owned>(
  take seen: Stall,
  name: Str,
  make: pure fn(edit Stall) -> R fails StallError | WheelError,
) -> R? {
  if is_held_up() { return none }
  outcome = @saved.change(stall => {
    is_as_seen = stall == seen

    // The entry's own refusal says more, so it comes first. After either, nothing is saved.
    made = make(edit stall)
    if not is_as_seen { fail OutOfDate {} }
    made
  }) catch refusal {
    reason = match refusal {
      OutOfDate(_) => "Another tab has changed the books. Check them, and try again."
      StallError(error) => stall_reason(error)
      WheelError(error) => wheel_reason(error)
    }

    toasts.show(reason, kind: :error)
    return none
  }

  // `change` gives up for good once the stored text has changed, even if it still means the same
  // books, or has been erased to make room.
  if @unsaved is not none and @saved.has_failed { @saved.set(@today) }
  follow_save(seen)
  if edit @unsaved is some(unsaved) { unsaved.add(name, seen, @today) }

  @history.record(seen)
  @steps_taken.push(Step {
    name,
    ended_turn: @today.customer != seen.customer,
    was_closing: @today.market != seen.market,
  })

  outcome
}

pub fn undo_last_step() {
  if is_held_up() { return }

  // A tab that was asleep may not have heard of another's change yet.
  @saved.read_again()

  seen = copy @today
  var earlier = copy seen
  if not @history.undo(edit earlier) { return }
  step = @steps_taken.pop() else panic("every step in the history is listed")
  @saved.set(@today.undone(earlier, step.ended_turn, step.was_closing))
  follow_save(seen)
  if edit @unsaved is some(unsaved) { unsaved.undo(step.name) }
  toasts.show("Undid {step.name}.")
}

// `before` is the books as they were before the save that has just been tried.
fn follow_save(before: Stall) {
  if not @saved.has_failed {
    @unsaved = none
  } else if @unsaved is none {
    @unsaved = Unsaved(before)
  }
}

fn stored() -> Stall? { read_books(try Storage.get(:unsent, "stall")) }

fn compare_with_other_tabs() {
  if @unsaved is some(unsaved) and stored() is some(newest) and newest != unsaved.saved {
    @tabs_disagree = true
  }
}

// If the tabs disagree, this says so and returns true. It looks again, in case this tab was asleep.
fn is_held_up() -> Bool {
  compare_with_other_tabs()
  if @tabs_disagree { toasts.show(disagreement_reason, kind: :error) }
  @tabs_disagree
}

// Carries on from the saved books.
pub fn drop_unsaved() {
  newest = stored() else @unsaved?.saved else return
  @saved.set(newest)
  @unsaved = none
  @tabs_disagree = false
  follow_save(newest)
  forget_history()
}

fn forget_history() {
  @history.clear()
  @steps_taken.clear()
}

const disagreement_reason = "The tabs disagree, so that wasn't entered. See the top of the page."

const in_use_reason = "That wheel is in this market's books, so it can't be removed. "
  + "Sell it, trim it or count it to nothing, and it will leave at closing."

const carried_over_reason = "That wheel has been through a closing, so it can't be removed. "
  + "Trim it or count it to nothing, and it will leave at closing."

table stall_reason(error: StallError) -> Text {
  :wheel_is_gone         => "That wheel is no longer on the stall."
  :wheel_is_in_use       => in_use_reason
  :wheel_is_carried_over => carried_over_reason
  :piece_needs_weighing  => "That piece has to be weighed again."
  :charge_has_changed    => "Another tab has changed what that piece comes to."
  :line_is_gone          => "That's no longer on the receipt."
  :nothing_to_pay        => "There's nothing on the receipt to pay for."
  :total_has_changed     => "Another tab has changed the total."
  :not_enough_cash       => "That isn't enough cash."
  :receipt_is_open       => "The open receipt has to be paid or put back first."
  :unit_has_changed      => "Another tab has changed the unit. Weigh it again."
}

fn wheel_reason(error: WheelError) -> Text {
  match error {
    :only_has(grams) => "The books have only {weight(grams, @unit)} there."
    :piece_is_gone => "That piece has already gone."
    :nothing_is_uncut => "None of that wheel is uncut."
    :round_is_too_heavy => too_heavy(@unit)
  }
}
