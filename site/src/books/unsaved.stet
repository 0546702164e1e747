// Follows what this tab hasn't been able to save, and whether another tab has saved without it.
import storage
import ../rules/stall { Stall }
import ./backlog { Backlog, Kind }
import ./saving

// This is none while everything is saved.
pub var backlog: Backlog? = none

// While there's a backlog, the books' slot doesn't hear other tabs.
live other_tabs = storage.watch(saving.books_key, on.outside_change: compare_with_storage())

fn compare_with_storage() {
  if edit @backlog is some(backlog) and saving.stored() is some(newest) {
    backlog.compare_with(newest)
  }
}

// This looks again, in case the tab was asleep.
pub fn check_if_tabs_disagree() -> Bool {
  compare_with_storage()
  @backlog?.tabs_disagree else false
}

// These two are called once a save has been tried. `before` is the books as they were before it.
pub fn note_entry(name: Str, kind: Kind, before: Stall) {
  follow_save(before)
  if edit @backlog is some(backlog) { backlog.add(name, kind, saving.today) }
}

pub fn note_undo(name: Str, before: Stall) {
  follow_save(before)
  if edit @backlog is some(backlog) { backlog.undo(name) }
}

// Goes back to the saved books.
pub fn drop() {
  newest = saving.stored() else @backlog?.saved else return
  saving.replace(newest)
  @backlog = none
  follow_save(newest)
}

fn follow_save(before: Stall) {
  if not saving.has_failed {
    @backlog = none
  } else if @backlog is none {
    @backlog = Backlog(before)
  }
}
