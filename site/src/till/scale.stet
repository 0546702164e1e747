// Takes the scale reading, and shows the sum that the customer is charged by.
import ../rules/portion { OnScale }
import ../rules/request { Request }
import ../rules/stall { Portion }
import ../rules/units { Grams, Price, Weight }
import ../rules/weighing { Weighing, weigh }
import ../rules/wheel { Piece, Wheel }
import ../words { difference, miss, money, rate, weight }
import ../wrappings { Wrapping }

pub data Weighed { portion: Portion, weighing: Weighing }

// `piece` is the precut piece that's on the scale, if any. `expects_last` is true if the seller has
// been told to sell all that's left.
pub view Scale(
  wheel: Wheel,
  request: Request?,
  piece: Piece?,
  expects_last: Bool,
  on.sell: Weighed,
  on.set_aside: Weighing,
) {
  var reading: Grams? = none
  var wrapping: Grams? = piece?.wrapping else wrappings.paper
  var said_last: Bool? = none

  // This is none if she typed the wrapping's weight, or it's a piece's own.
  var usual: Wrapping? = if piece is none { :paper } else { none }

  // Another tab may change what it weighs.
  task follow_wrapping {
    restart on @usual, wrappings.paper, wrappings.tub

    if @usual is some(usual) { @wrapping = wrappings.grams(usual) }
  }

  live weighing = if @reading is some(reading) and @wrapping is some(wrapping) {
    weigh(reading, wrapping, :grams)
  } else {
    none
  }

  live net = @weighing.map(weighing => weighing.grams())
  live on_scale = OnScale {
    net: @net,
    piece: piece?.number,
    uncut: wheel.uncut,
    expects_last,
    said_last: @said_last,
  }

  live portion = @on_scale.portion()
  live is_last = @portion == :all_of(:uncut)
  live is_too_much = @net is some(net) and net > wheel.uncut and @portion == :wedge

  // No tick is kept out of sight, where it could come back without a tap.
  tested claim @said_last != true or @on_scale.may_be_last()

  task drop_hidden_tick {
    run while @said_last == true and not @on_scale.may_be_last()

    @said_last = none
  }

  fn sell() {
    if @weighing is some(weighing) { on.sell(Weighed { portion: @portion, weighing }) }
  }

  <form class="scale panel" aria-label="Scale" on.submit={sell()}>
    <header>
      <h2 class="step" data-step="3">"Weigh it"</h2>
      <WrappingPicker wrapping={@wrapping} on.pick={@usual = value}/>
    </header>
    <Sum
      reading={edit @reading}
      wrapping={edit @wrapping}
      weighing={@weighing}
      per_kg={wheel.cheese.price}
      on.type_wrapping={@usual = none}
    />
    <div class="notes" aria-live="polite">
      if @is_too_much {
        <p class="danger">"The books have only {weight(wheel.uncut, :grams)} on the board."</p>
      } else if @net is some(net) {
        if request is some(asked) { <Verdict request={asked} net={net} wheel={wheel}/> }
        if piece is some(precut) { <Correction booked={precut.grams} net={net}/> }
        if @is_last { <Correction booked={wheel.uncut} net={net}/> }
      } else {
        <Prompt reading={@reading} wrapping={@wrapping}/>
      }
      if @on_scale.may_be_last() {
        <label>
          <input type="checkbox" checked={@is_last} on.change={@said_last = checked}/>
          "This is the last of the wheel"
        </label>
      }
    </div>
    <div class="actions">
      if @portion == :wedge {
        <button
          type="button"
          data-tip="Keep it as a precut piece"
          disabled={@weighing is none or @is_too_much}
          on.click={if @weighing is some(weighing) { on.set_aside(weighing) }}
        >
          "Set aside"
        </button>
      }
      <button class="primary" disabled={@weighing is none or @is_too_much}>"Add to receipt"</button>
    </div>
  </form>
}

view WrappingPicker(wrapping: Grams?, on.pick: Wrapping) {
  <div class="presets" role="group" aria-label="Usual wrappings">
    for usual in Wrapping.all {
      <button
        type="button"
        class="small"
        aria-pressed={wrapping == wrappings.grams(usual)}
        on.click={on.pick(usual)}
      >
        {usual.label}
      </button>
    }
  </div>
}

view Sum(
  edit reading: Grams?,
  edit wrapping: Grams?,
  weighing: Weighing?,
  per_kg: Price,
  on.type_wrapping,
) {
  <div class="sum">
    <GramsField label="Scale reads" id="reading" grams={edit @reading}/>
    <span aria-hidden="true">"−"</span>
    <GramsField
      label="Wrapping"
      id="wrapping"
      grams={edit @wrapping}
      on.input={on.type_wrapping()}
    />
    <span aria-hidden="true">"="</span>
    <p class="net">
      <small>"Cheese"</small><output>{weight(weighing?.net() else 0, :grams)}</output>
    </p>
    <p class="charge">
      <small>"At {rate(per_kg, :grams)}"</small>
      <output>{money(weighing?.charge(per_kg) else 0)}</output>
    </p>
  </div>
}

view GramsField(label: Str, id: HtmlName, edit grams: Grams?, ...input) {
  <label>
    <small>{label}</small>
    <input id={id} inputmode="numeric" autocomplete="off" placeholder="g" value={edit @grams} .../>
  </label>
}

// Says why there's nothing to charge for yet.
view Prompt(reading: Grams?, wrapping: Grams?) {
  if reading is none {
    <p class="muted">"Wrap it, and type the reading in whole grams."</p>
  } else if wrapping is none {
    <p class="danger">"Enter what the wrapping weighs, or 0."</p>
  } else {
    <p class="muted">"That's no more than the wrapping."</p>
  }
}

// A reading that's far from the request is more likely a slip of the finger than of the knife.
view Verdict(request: Request, net: Weight, wheel: Wheel) {
  excess = request.excess(net, wheel.cheese.price)
  by = miss(request, excess)

  if excess == 0 {
    <p class="success">"Spot on!"</p>
  } else if request.accepts(net, wheel.cheese.price) {
    <p class="success">"{by}, and within their leeway."</p>
  } else if excess.abs() * 2 > request.amount() {
    <p class="danger">"{by}. Is the reading right?"</p>
  } else {
    <p class="warning">"{by}. Ask if that's all right."</p>
  }
}

view Correction(booked: Grams, net: Weight) {
  if booked != net {
    <p class={if (booked - net).abs() * 10 > booked { "danger" } else { "muted" }}>
      "The books have {weight(booked, :grams)}, so it will be counted {difference(booked - net, :grams)}."
    </p>
  }
}
