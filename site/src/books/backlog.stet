// What a tab has entered since it last managed to save the books.
import ../rules/receipt { Receipt }
import ../rules/stall { Stall }

// An unsaved sale or payment is shown on its receipt, and any other entry is named.
pub type Kind = sale | payment | other

// A payment keeps its own copy of the receipt, which a closing would erase from the books.
type Entry = sale | payment(Receipt) | other(name: Text)

pub type Backlog {
  // The books as they were saved before these entries.
  pub readonly saved: Stall,
  // Whether another tab has saved without these entries. Only dropping them ends that.
  pub readonly tabs_disagree: Bool = false,
  entries: List<Entry> = [],
  // The names of the saved entries that have been undone since.
  undone: List<Text> = [],
}

pub fn Backlog.new(take saved: Stall) -> Backlog { Backlog { saved } }

pub fn Backlog.compare_with(edit self, stored: Stall) {
  if stored != @saved { @tabs_disagree = true }
}

// `now` is the books after the entry.
pub fn Backlog.add(edit self, name: Str, kind: Kind, now: Stall) {
  @entries.push(match kind {
    :sale => :sale
    :payment => :payment(now.receipt(now.payments.size))
    :other => :other(name)
  })
}

pub fn Backlog.undo(edit self, name: Str) {
  if @entries.pop() is none { @undone.push(name) }
}

// Each receipt whose payment isn't saved, and then the open one, if one of its lines isn't.
pub fn Backlog.receipts(self, now: Stall) -> List<Receipt> {
  var found = List<Receipt>()
  for entry in @entries {
    if entry is :payment(receipt) { found.push(receipt) }
  }

  open = now.open_receipt()
  if @lines_saved(open) < open.lines.size { found.push(open) }
  found
}

pub fn Backlog.lines_saved(self, receipt: Receipt) -> Int {
  receipt.lines.count(line => @saved.lines.has(line))
}

// The names of the entries that no receipt shows.
pub fn Backlog.others(self) -> List<Text> {
  var names = @undone.map(name => "undoing {name}")
  for entry in @entries {
    if entry is :other(name) { names.push(name) }
  }

  names
}
