// When something was typed at the till. Each of these numbers only goes up.
pub data Stamp {
  // How often this tab has dropped its unsaved entries.
  drops: Int,
  switches: Int,
  customer: Int,
}

// The books that a tab carries on from may give the same number to another customer.
pub fn Stamp.is_same_turn(self, other: Stamp) -> Bool {
  (@drops, @customer) == (other.drops, other.customer)
}
