// What a tab has entered since it last managed to save the books.
import ../rules/receipt { Receipt }
import ../rules/stall { Stall }

// A payment keeps its own copy of the receipt, which a closing would erase from the books.
type Entry = sale | payment(Receipt) | other(name: Text)

pub type Backlog {
  // The books as they were saved before these entries.
  pub readonly saved: Stall,
  entries: List<Entry> = [],
  // The names of the saved entries that have been undone since.
  undone: List<Text> = [],
}

pub fn Backlog.new(take saved: Stall) -> Backlog { Backlog { saved } }

// `was` and `now` are the books before and after the entry.
pub fn Backlog.add(edit self, name: Str, was: Stall, now: Stall) {
  @entries.push(
    if now.payments.size > was.payments.size {
      :payment(now.receipt(now.payments.size))
    } else if now.lines.size > was.lines.size {
      :sale
    } else {
      :other(name)
    }
  )
}

pub fn Backlog.undo(edit self, name: Str) {
  if @entries.pop() is none { @undone.push(name) }
}

// Each receipt whose payment isn't saved, and then the open one, if one of its lines isn't.
pub fn Backlog.receipts(self, now: Stall) -> List<Receipt> {
  var found = List<Receipt>()
  for entry in @entries {
    if entry is :payment(receipt) { found.push(receipt) }
  }

  open = now.open_receipt()
  if @lines_saved(open) < open.lines.size { found.push(open) }
  found
}

pub fn Backlog.lines_saved(self, receipt: Receipt) -> Int {
  receipt.lines.count(line => @saved.lines.has(line))
}

// The names of the entries that no receipt shows.
pub fn Backlog.others(self) -> List<Text> {
  var names = @undone.map(name => "undoing {name}")
  for entry in @entries {
    if entry is :other(name) { names.push(name) }
  }

  names
}
