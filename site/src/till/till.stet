// The screen that the seller works at.
import widgets/toasts
import ../books/books
import ../rules/cut { Plan }
import ../rules/piece { Piece }
import ../rules/request { Leeway }
import ../rules/stall { Stall }
import ../rules/weighing { Weighing }
import ../rules/wheel { Wheel }
import ../start_over
import ../words { money }
import ./ask { AskForm }
import ./checkout { Checkout }
import ./cutting { Cutting, Precut, headline }
import ./loss { LossButtons }
import ./offers { Offers }
import ./order { Order }
import ./scale { Sale, Scale }
import ./shelf { Shelf }

var tapped: Int? = none

// The page opens on a request, to show what it does.
var order = Order { stamp: start_over.at_turn, price: 6.00 }

task follow_turn {
  restart on start_over.at_turn

  @order = @order.as_of(start_over.at_turn)
}

// The first wheel stands in until one is tapped, or if that one has gone.
live chosen: Int? = if @tapped is some(id) and books.today.wheels.has(id) {
  id
} else {
  books.today.wheels.keys().first()
}

live shown_piece: Piece? = if @chosen is some(id) and books.today.wheels.get(id) is some(wheel) {
  @order.piece_to_sell(wheel, books.unit)
} else {
  none
}

// No choice is kept out of sight, where it could come back without a tap.
tested claim @order.piece == @shown_piece?.number

task drop_lost_piece {
  run while @order.piece is not none and @shown_piece is none

  @order.piece = none
}

// Counting these gives each wedge a fresh scale.
var weighings = 0

// Each wheel numbers its own pieces, and the wheel can change without a tap.
task forget_piece {
  restart on @chosen

  @order.piece = none
}

fn sell(id: Int, name: Str, sale: Sale) {
  books.change("the sale of {name}", stall => book(edit stall, id, sale), kind: :sale) else return
  @order = @order.next()
  @weighings += 1
}

fn book(edit stall: Stall, id: Int, sale: Sale) {
  match sale {
    :by_reading(portion, weighing) => stall.sell(id, portion, weighing)
    :as_weighed(number, charge) => stall.sell_as_weighed(id, number, charge)
  }
}

// The request stands, since a wedge is often set aside because it missed.
fn set_aside(id: Int, weighing: Weighing) {
  number = books.change("setting a piece aside", stall => stall.set_aside(id, weighing)) else return
  toasts.show("It's on the tray. Mark it as piece {number}.")
  @weighings += 1
}

pub view Till(on.stock_up) {
  if @chosen is none {
    <div class="empty panel">
      <p>"There's no cheese on the stall."</p>
      <button class="primary" on.click={on.stock_up()}>"Set out your wheels"</button>
    </div>
  }

  id = @chosen else return
  wheel = books.today.wheels.get(id) else return
  plan = @order.request(wheel, books.unit).map(request => cut.plan(request, wheel))

  // On a narrow screen the board and the receipt are far apart, so this stays in sight for both.
  <p class="glance">
    <strong>{headline(wheel, plan, @shown_piece)}</strong>
    <span>"Total " <strong>{money(books.today.open_receipt().total())}</strong></span>
  </p>
  <div class="till">
    <Shelf wheels={books.today.wheels} chosen={id} on.choose={@tapped = value}/>
    <Counter id={id} wheel={wheel} plan={plan}/>
    <Checkout has_leeway={@order.leeway != Leeway {}}/>
  </div>
}

view Counter(id: Int, wheel: Wheel, plan: Plan?) {
  live request = @order.request(wheel, books.unit)
  live is_pointing = @order.mode == :pointing

  <div class="counter panel">
    <div class="asking">
      <AskForm key={start_over.at_switch} order={edit @order} pieces={wheel.pieces}/>
      if @request is some(request) and not @is_pointing {
        <Offers wheel={wheel} request={request} chosen={edit @order.piece}/>
      }
    </div>
    <section class="cutting">
      <header>
        <h2 class="step" data-step="2">{wheel.cheese.name}</h2>
        <LossButtons key={id} id={id} wheel={wheel}/>
      </header>
      match @shown_piece {
        some(piece) => <Precut wheel={wheel} piece={piece}/>
        none => <Cutting wheel={wheel} plan={plan} on.aim={@order.show_size(value, books.unit)}/>
      }
    </section>
  </div>

  // Without this, a piece that nobody tapped would be booked as a cut from the wheel.
  if @is_pointing and @shown_piece is none { return }
  <Scale
    key={(id, @shown_piece?.number, @weighings, start_over.at_turn)}
    wheel={wheel}
    unit={books.unit}
    request={@request}
    piece={@shown_piece}
    expects_last={plan is some(:all_that_is_left(_))}
    on.sell={sell(id, wheel.cheese.name, value)}
    on.set_aside={set_aside(id, value)}
  />
}
