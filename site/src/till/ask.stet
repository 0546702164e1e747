import ../books/books
import ../inputs { WeightInput }
import ../rules/piece { Piece }
import ../rules/quantities { Price }
import ../rules/request { Leeway, People, Percent, Serving, Side }
import ../rules/typed { TypedCheese }
import ../rules/units { Thousandths, Unit }
import ../words { show_mass }
import ./order { Mode, Order }

const usual_prices: List<Price> = [5, 6, 8, 10, 15]

const usual_grams: List<(Text, Thousandths)> = [
  ("100 g", 100), ("250 g", 250), ("¼ lb", 113), ("½ lb", 227), ("1 lb", 454),
]

const usual_pounds: List<(Text, Thousandths)> = [
  ("2 oz", 125), ("¼ lb", 250), ("6 oz", 375), ("½ lb", 500), ("1 lb", 1000),
]

const usual_parties: List<People> = [1, 2, 4, 6, 8]
const usual_leeways: List<Percent> = [0, 5, 10, 15, 25]

pub view AskForm(edit order: Order, pieces: [Piece]) {
  <section class="ask">
    <h2 class="step" data-step="1">"They ask by"</h2>
    <div class="segmented fill" role="group" aria-label="How they ask">
      for mode in Mode.all {
        <button aria-pressed={@order.mode == mode} on.click={@order.mode = mode}>
          {mode.label}
        </button>
      }
    </div>
    match @order.mode {
      :price => <ByPrice price={edit @order.price}/>
      :weight => <ByWeight wanted={edit @order.weight} unit={books.unit}/>
      :people => <ByPeople people={edit @order.people} serving={edit @order.serving}/>
      :pointing => <ByPointing pieces={pieces} chosen={edit @order.piece}/>
    }
    if @order.mode != :pointing { <LeewayPicker leeway={edit @order.leeway}/> }
  </section>
}

view ByPrice(edit price: Price?) {
  <div class="input amount">
    <span>"$"</span>
    <input
      aria-label="Dollars' worth"
      inputmode="decimal"
      autocomplete="off"
      on.keydown.enter.prevent={Window.focus("reading")}
      value={edit @price}
    />
    <span>"worth"</span>
  </div>
  <div class="presets">
    for usual in usual_prices {
      <button aria-pressed={@price == usual} on.click={@price = usual}>
        "${usual.to_int(:down)}"
      </button>
    }
  </div>
}

view ByWeight(edit wanted: TypedCheese, unit: Unit) {
  <div class="input amount" on.keydown.enter.prevent={Window.focus("reading")}>
    <WeightInput label="{unit.label} wanted" weight={edit @wanted}/>
    <span>{unit.name}</span>
  </div>
  <div class="presets">
    for (label, usual) in (if unit == :grams { usual_grams } else { usual_pounds }) key label {
      <button
        aria-pressed={@wanted.shown(unit) == usual}
        on.click={@wanted = @wanted.holding(usual, unit)}
      >
        {label}
      </button>
    }
  </div>
}

view ByPeople(edit people: People?, edit serving: Serving) {
  <div class="input amount">
    <span>"Enough for"</span>
    <input
      aria-label="Enough for"
      inputmode="numeric"
      autocomplete="off"
      on.keydown.enter.prevent={Window.focus("reading")}
      value={edit @people}
    />
  </div>
  <div class="presets">
    for usual in usual_parties {
      <button aria-label="For {usual}" aria-pressed={@people == usual} on.click={@people = usual}>
        "{usual}"
      </button>
    }
  </div>
  <div class="presets" role="group" aria-label="How much each person eats">
    for size in Serving.all {
      <button aria-pressed={@serving == size} on.click={@serving = size}>
        if books.unit == :grams {
          "{size.label} {size.grams} g"
        } else {
          "{size.label} {size.ounces} oz"
        }
      </button>
    }
  </div>
}

view ByPointing(pieces: [Piece], edit chosen: Int?) {
  <h3>
    if pieces.is_empty() {
      "None of this cheese is precut."
    } else {
      "Which one are they pointing at?"
    }
  </h3>
  <div class="presets tray">
    for piece in pieces {
      <button aria-pressed={@chosen == piece.number} on.click={@chosen = piece.number}>
        "Piece {piece.number}: {show_mass(piece.cheese(), books.unit)}"
      </button>
    }
  </div>
}

view LeewayPicker(edit leeway: Leeway) {
  <h3>"How much leeway will they give?"</h3>
  <div class="presets" role="group" aria-label="Leeway">
    for percent in usual_leeways {
      <button aria-pressed={@leeway.percent == percent} on.click={@leeway.percent = percent}>
        if percent == 0 { "None" } else { "{percent}%" }
      </button>
    }
  </div>
  <div class="presets" role="group" aria-label="Which way">
    for side in Side.all {
      <button aria-pressed={@leeway.side == side} on.click={@leeway.side = side}>
        {side.label}
      </button>
    }
  </div>
}
