// The entries that Undo can take back.
import ../rules/stall { Period, Stall }

const undo_steps = 50

// `before` is the books as they were before the entry.
pub data Step { name: Text, before: Stall, ended: List<Period> }

// The latest comes last.
var steps = List<Step>()

pub live latest_name: Text? = @steps.last()?.name

pub fn record(name: Str, take before: Stall, after: Stall) {
  @steps.push(Step { name, ended: after.ended_since(before), before })
  if @steps.size > undo_steps { _ = @steps.remove(0) }
}

pub fn take_latest() -> Step? { @steps.pop() }

pub fn forget() { @steps.clear() }
