// What the seller is told when an entry is refused.
import ../rules/stall { StallError }
import ../rules/units { Unit }
import ../rules/wheel { WheelError }
import ../words { show_grams, too_heavy }

pub const out_of_date_reason = "Another tab has changed the books. Check them, and try again."

pub const disagreement_reason =
  "The tabs disagree, so that wasn't entered. See the top of the page."

const in_use_reason = "That wheel is in this market's books, so it can't be removed. "
  + "Sell it, trim it or count it to nothing, and it will leave at closing."

pub const carried_over_reason = "That wheel has been through a closing, so it can't be removed. "
  + "Trim it or count it to nothing, and it will leave at closing."

pub table stall_reason(error: StallError) -> Text {
  :wheel_is_gone         => "That wheel is no longer on the stall."
  :wheel_is_in_use       => in_use_reason
  :wheel_is_carried_over => carried_over_reason
  :piece_needs_weighing  => "That piece has to be weighed again."
  :charge_has_changed    => "Another tab has changed what that piece comes to."
  :line_is_gone          => "That's no longer on the receipt."
  :nothing_to_pay        => "There's nothing on the receipt to pay for."
  :total_has_changed     => "Another tab has changed the total."
  :not_enough_cash       => "That isn't enough cash."
  :receipt_is_open       => "The open receipt has to be paid or put back first."
  :unit_has_changed      => "Another tab has changed the unit. Weigh it again."
}

pub fn wheel_reason(error: WheelError, unit: Unit) -> Text {
  match error {
    :only_has(grams) => "The books have only {show_grams(grams, unit)} there."
    :piece_is_gone => "That piece has already gone."
    :nothing_is_uncut => "None of that wheel is uncut."
    :round_is_too_heavy => too_heavy(unit)
  }
}
