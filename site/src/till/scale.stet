// Takes the scale reading, and shows the sum that the customer is charged by.
import ../books/books
import ../inputs { WeightInput }
import ../rules/piece { Piece }
import ../rules/portion { OnScale }
import ../rules/quantities { Price, Usd }
import ../rules/request { Request }
import ../rules/stall { Portion }
import ../rules/typed { TypedWeight, blank_reading }
import ../rules/units { Mass, Thousandths, Unit }
import ../rules/weighing { Weighing, weigh }
import ../rules/wheel { Wheel }
import ../rules/wrapping { Wrapping }
import ../words {
  difference, miss, money, no_cheese, rate, show_grams, show_mass, show_thousandths,
}

pub data Weighed { portion: Portion, weighing: Weighing }

// `piece` is the precut piece that's on the scale, if any. `expects_last` is true if the seller has
// been told to sell all that's left. `on.sell_as_weighed` sends the amount that's on its button.
pub view Scale(
  wheel: Wheel,
  unit: Unit,
  request: Request?,
  piece: Piece?,
  expects_last: Bool,
  on.sell: Weighed,
  on.sell_as_weighed: Usd,
  on.set_aside: Weighing,
) {
  var reading = blank_reading
  var wrapping =
    blank_reading.holding((piece?.wrapper() else books.wrappings.mass(:paper)).shown(unit), unit)
  var said_last: Bool? = none

  // This is none if she typed the wrapping's weight, or it's a piece's own.
  var usual: Wrapping? = if piece is none { :paper } else { none }

  // Another tab may change what it weighs.
  task follow_wrapping {
    restart on @usual, books.wrappings.mass(:paper), books.wrappings.mass(:tub)

    if @usual is some(usual) {
      @wrapping = blank_reading.holding(books.wrappings.mass(usual).shown(unit), unit)
    }
  }

  live weighing = if @reading.shown(unit) is some(gross) and @wrapping.shown(unit) is some(tare) {
    weigh(gross, tare, unit)
  } else {
    none
  }

  live earlier = piece?.as_weighed(unit)

  // This is in grams, which the last of a wheel goes by in either unit.
  live net = @weighing.map(weighing => weighing.grams())
  live on_scale = OnScale {
    net: @net,
    piece: piece?.number,
    uncut: wheel.uncut,
    expects_last,
    said_last: @said_last,
  }

  live portion = @on_scale.portion()
  live is_last = @portion == :all_of(:uncut)
  live is_too_much = @net is some(net) and net > wheel.uncut and @portion == :wedge

  // No tick is kept out of sight, where it could come back without a tap.
  tested claim @said_last != true or @on_scale.may_be_last()

  task drop_hidden_tick {
    run while @said_last == true and not @on_scale.may_be_last()

    @said_last = none
  }

  fn sell() {
    if @weighing is some(weighing) { on.sell(Weighed { portion: @portion, weighing }) }
  }

  <form class="scale panel" aria-label="Scale" on.submit={sell()}>
    <header>
      <h2 class="step" data-step="3">
        if @earlier is none { "Weigh it" } else { "Sell it" }
      </h2>
      <WrappingPicker wrapping={@wrapping.shown(unit)} unit={unit} on.pick={@usual = value}/>
    </header>
    <Sum
      reading={edit @reading}
      wrapping={edit @wrapping}
      weighing={@weighing}
      price={wheel.cheese.price_in(unit)}
      unit={unit}
      on.type_wrapping={@usual = none}
    />
    <div class="notes" aria-live="polite">
      if @is_too_much {
        <p class="danger">"The books have only {show_grams(wheel.uncut, unit)} on the board."</p>
      } else if @weighing is some(weighing) {
        if request is some(asked) {
          <Verdict request={asked} net={weighing.net()} wheel={wheel}/>
        }
        if piece is some(precut) {
          <Correction booked={precut.cheese()} weighing={weighing}/>
        }
        if @is_last {
          <Correction booked={Mass { grams: wheel.uncut }} weighing={weighing}/>
        }
      } else {
        <Prompt
          reading={@reading.shown(unit)}
          wrapping={@wrapping.shown(unit)}
          unit={unit}
          is_weighed={@earlier is not none}
        />
      }
      if @on_scale.may_be_last() {
        <label>
          <input type="checkbox" checked={@is_last} on.change={@said_last = checked}/>
          "This is the last of the wheel"
        </label>
      }
    </div>
    <div class="actions">
      if @portion == :wedge {
        <button
          type="button"
          data-tip="Keep it as a precut piece"
          disabled={@weighing is none or @is_too_much}
          on.click={if @weighing is some(weighing) { on.set_aside(weighing) }}
        >
          "Set aside"
        </button>
      }
      // Text that isn't a reading never reaches the var, so scale.css hides this for that.
      if @earlier is some(earlier) and @reading.shown(unit) is none {
        charge = earlier.charge(wheel.cheese.price_in(unit))
        <button type="button" class="primary as-weighed" on.click={on.sell_as_weighed(charge)}>
          "Sell as weighed: {money(charge)}"
        </button>
      }
      <button class="primary" disabled={@weighing is none or @is_too_much}>"Add to receipt"</button>
    </div>
  </form>
}

view WrappingPicker(wrapping: Thousandths?, unit: Unit, on.pick: Wrapping) {
  <div class="presets" role="group" aria-label="Usual wrappings">
    for usual in Wrapping.all {
      <button
        type="button"
        class="small"
        aria-pressed={wrapping == books.wrappings.mass(usual).shown(unit)}
        on.click={on.pick(usual)}
      >
        {usual.label}
      </button>
    }
  </div>
}

view Sum(
  edit reading: TypedWeight,
  edit wrapping: TypedWeight,
  weighing: Weighing?,
  price: Price,
  unit: Unit,
  on.type_wrapping,
) {
  <div class="sum" class.pounds={unit == :pounds}>
    <label>
      <small>"Scale reads"</small>
      <WeightInput id="reading" placeholder={unit.symbol} weight={edit @reading}/>
    </label>
    <span aria-hidden="true">"−"</span>
    <label on.input={on.type_wrapping()}>
      <small>"Wrapping"</small>
      <WeightInput id="wrapping" placeholder={unit.symbol} weight={edit @wrapping}/>
    </label>
    <span aria-hidden="true">"="</span>
    <p class="net">
      <small>"Cheese"</small><output>{show_thousandths(weighing?.net() else 0, unit)}</output>
    </p>
    <p class="charge">
      <small>"At {rate(price, unit)}"</small>
      <output>{money(weighing?.charge(price) else 0)}</output>
    </p>
  </div>
}

// Says why there's nothing to charge for yet.
view Prompt(reading: Thousandths?, wrapping: Thousandths?, unit: Unit, is_weighed: Bool) {
  match (reading, wrapping) {
    (none, _) => <p class="muted">
      if is_weighed { "If you weigh it anyway, " } else { "Wrap it, and " }
      "type the reading in "
      if unit == :grams { "whole grams." } else { "pounds, to three places." }
    </p>
    (_, none) => <p class="danger">"Enter what the wrapping weighs, or 0."</p>
    (some(gross), some(tare)) => <p class="muted">{no_cheese(gross, tare)}</p>
  }
}

// A reading that's far from the request is more likely a slip of the finger than of the knife.
view Verdict(request: Request, net: Thousandths, wheel: Wheel) {
  price = wheel.cheese.price_in(request.unit)
  excess = request.excess(net, price)
  by = miss(request, excess)

  if excess == 0 {
    <p class="success">"Spot on!"</p>
  } else if request.accepts(net, price) {
    <p class="success">"{by}, and within their leeway."</p>
  } else if excess.abs() * 2 > request.amount() {
    <p class="danger">"{by}. Is the reading right?"</p>
  } else {
    <p class="warning">"{by}. Ask if that's all right."</p>
  }
}

view Correction(booked: Mass, weighing: Weighing) {
  (missing, unit) = (booked.grams - weighing.grams(), weighing.unit)

  if missing != 0 {
    <p class={if missing.abs() * 10 > booked.grams { "danger" } else { "muted" }}>
      "The books have {show_mass(booked, unit)}, so it will be counted {difference(missing, unit)}."
    </p>
  }
}
