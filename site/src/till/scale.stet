// Takes the scale reading, and shows the sum that the customer is charged by.
import ../inputs { WeightInput }
import ../rules/piece { Piece }
import ../rules/portion { OnScale }
import ../rules/quantities { Price, Usd }
import ../rules/request { Request }
import ../rules/stall { Portion }
import ../rules/typed { TypedWeight, blank_reading }
import ../rules/units { Mass, Unit }
import ../rules/weighing { Weighing, weigh }
import ../rules/wheel { Wheel }
import ../words { money, rate, show_grams, show_thousandths }
import ./as_weighed { SellAsWeighed }
import ./last_of_wheel { LastOfWheel }
import ./scale_notes { Correction, Prompt, Verdict }
import ./tare { Tare, TarePresets, starting_tare }

// Cheese is sold by the reading on the scale, or a piece for the amount that was on its button.
pub type Sale = by_reading(Portion, Weighing) | as_weighed(piece: Int, charge: Usd)

// `piece` is the precut piece that's on the scale, if any. `expects_last` is true if the seller has
// been told to sell all that's left.
pub view Scale(
  wheel: Wheel,
  unit: Unit,
  request: Request?,
  piece: Piece?,
  expects_last: Bool,
  on.sell: Sale,
  on.set_aside: Weighing,
) {
  var reading = blank_reading
  var tare = starting_tare(piece, unit)
  var said_last: Bool? = none

  live (gross, wrapping) = (@reading.shown(unit), @tare.weight.shown(unit))
  live weighing = if @gross is some(gross) and @wrapping is some(wrapping) {
    weigh(gross, wrapping, unit)
  } else {
    none
  }

  // This is in grams, which the last of a wheel goes by in either unit.
  live net = @weighing.map(weighing => weighing.grams())
  live on_scale = OnScale {
    net: @net,
    piece: piece?.number,
    uncut: wheel.uncut,
    expects_last,
    said_last: @said_last,
  }

  live portion = @on_scale.portion()
  live is_too_much = @net is some(net) and net > wheel.uncut and @portion == :wedge

  fn sell() {
    if @weighing is some(weighing) { on.sell(:by_reading(@portion, weighing)) }
  }

  price = wheel.cheese.price_in(unit)
  can_sell_as_weighed = piece?.as_weighed(unit) is not none

  <form class="scale panel" aria-label="Scale" on.submit={sell()}>
    <header>
      <h2 class="step" data-step="3">
        if can_sell_as_weighed { "Sell it" } else { "Weigh it" }
      </h2>
      <TarePresets tare={edit @tare} unit={unit}/>
    </header>
    <Sum reading={edit @reading} tare={edit @tare} weighing={@weighing} price={price} unit={unit}/>
    <div class="notes" aria-live="polite">
      if @is_too_much {
        <p class="danger">"The books have only {show_grams(wheel.uncut, unit)} on the board."</p>
      } else if @weighing is some(weighing) {
        if request is some(asked) {
          <Verdict request={asked} net={weighing.net()} wheel={wheel}/>
        }
        if piece is some(precut) {
          <Correction booked={precut.cheese()} weighing={weighing}/>
        }
        if @portion == :all_of(:uncut) {
          <Correction booked={Mass { grams: wheel.uncut }} weighing={weighing}/>
        }
      } else {
        <Prompt
          reading={@gross}
          wrapping={@wrapping}
          unit={unit}
          can_sell_as_weighed={can_sell_as_weighed}
        />
      }
      <LastOfWheel on_scale={@on_scale} said_last={edit @said_last}/>
    </div>
    <div class="actions">
      if @portion == :wedge {
        <button
          type="button"
          data-tip="Keep it as a precut piece"
          disabled={@weighing is none or @is_too_much}
          on.click={if @weighing is some(weighing) { on.set_aside(weighing) }}
        >
          "Set aside"
        </button>
      }
      // Text that isn't a reading never reaches the var, so scale.css hides this for that.
      if piece is some(precut) and @gross is none {
        <SellAsWeighed
          piece={precut}
          price={price}
          unit={unit}
          on.sell={on.sell(:as_weighed(precut.number, value))}
        />
      }
      <button class="primary" disabled={@weighing is none or @is_too_much}>"Add to receipt"</button>
    </div>
  </form>
}

view Sum(
  edit reading: TypedWeight,
  edit tare: Tare,
  weighing: Weighing?,
  price: Price,
  unit: Unit,
) {
  <div class="sum" class.pounds={unit == :pounds}>
    <label>
      <small>"Scale reads"</small>
      <WeightInput id="reading" placeholder={unit.symbol} weight={edit @reading}/>
    </label>
    <span aria-hidden="true">"−"</span>
    <label on.input={@tare.preset = none}>
      <small>"Wrapping"</small>
      <WeightInput id="wrapping" placeholder={unit.symbol} weight={edit @tare.weight}/>
    </label>
    <span aria-hidden="true">"="</span>
    <p class="net">
      <small>"Cheese"</small><output>{show_thousandths(weighing?.net() else 0, unit)}</output>
    </p>
    <p class="charge">
      <small>"At {rate(price, unit)}"</small>
      <output>{money(weighing?.charge(price) else 0)}</output>
    </p>
  </div>
}
