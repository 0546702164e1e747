// What the scale says about a reading.
import ../rules/request { Request }
import ../rules/units { Mass, Thousandths, Unit }
import ../rules/weighing { Weighing }
import ../rules/wheel { Wheel }
import ../words { difference, miss, no_cheese, show_mass }

// Says why there's nothing to charge for yet.
pub view Prompt(
  reading: Thousandths?,
  wrapping: Thousandths?,
  unit: Unit,
  can_sell_as_weighed: Bool,
) {
  match (reading, wrapping) {
    (none, _) => <p class="muted">
      if can_sell_as_weighed { "If you weigh it anyway, " } else { "Wrap it, and " }
      "type the reading in "
      if unit == :grams { "whole grams." } else { "pounds, to three places." }
    </p>
    (_, none) => <p class="danger">"Enter what the wrapping weighs, or 0."</p>
    (some(gross), some(tare)) => <p class="muted">{no_cheese(gross, tare)}</p>
  }
}

// A reading that's far from the request is more likely a slip of the finger than of the knife.
pub view Verdict(request: Request, net: Thousandths, wheel: Wheel) {
  price = wheel.cheese.price_in(request.unit)
  excess = request.excess(net, price)
  by = miss(request, excess)

  if excess == 0 {
    <p class="success">"Spot on!"</p>
  } else if request.accepts(net, price) {
    <p class="success">"{by}, and within their leeway."</p>
  } else if excess.abs() * 2 > request.amount() {
    <p class="danger">"{by}. Is the reading right?"</p>
  } else {
    <p class="warning">"{by}. Ask if that's all right."</p>
  }
}

pub view Correction(booked: Mass, weighing: Weighing) {
  (missing, unit) = (booked.grams - weighing.grams(), weighing.unit)

  if missing != 0 {
    <p class={if missing.abs() * 10 > booked.grams { "danger" } else { "muted" }}>
      "The books have {show_mass(booked, unit)}, so it will be counted {difference(missing, unit)}."
    </p>
  }
}
