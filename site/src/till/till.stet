// The screen that the seller works at.
import ../books
import ../rules/cut
import ../rules/wheel { Wheel }
import ./ask { AskForm }
import ./checkout { Checkout }
import ./cutting { Cutting }
import ./order { Order }
import ./scale { Scale, Weighed }
import ./shelf { Shelf }

var tapped: Int? = none

// The page opens on a request, to show what it does.
var order = Order { price: 6.00 }

// The first wheel stands in until one is tapped, or if that one has gone.
live chosen: Int? = if @tapped is some(id) and books.today.wheels.has(id) {
  id
} else {
  books.today.wheels.keys().first()
}

// Counting these gives each wedge a fresh scale.
var weighings = 0

fn sell(id: Int, name: Str, weighed: Weighed) {
  books.change("the sale of {name}", stall => stall.sell(id, weighed.portion, weighed.weighing))
    else return
  @order = @order.next()
  @weighings += 1
}

pub view Till() {
  id = @chosen else return
  wheel = books.today.wheels.get(id) else return

  <div class="till">
    <Shelf wheels={books.today.wheels} chosen={id} on.choose={@tapped = value}/>
    <Counter id={id} wheel={wheel}/>
    // A leeway is one customer's, so it goes when they do.
    <Checkout on.paid={@order = Order {}}/>
  </div>
}

view Counter(id: Int, wheel: Wheel) {
  live request = @order.request()
  live plan = @request.map(request => cut.plan(request, wheel))

  <div class="counter panel">
    <div class="asking"><AskForm order={edit @order}/></div>
    <section class="cutting">
      <header><h2 class="step" data-step="2">{wheel.cheese.name}</h2></header>
      <Cutting wheel={wheel} plan={@plan}/>
    </section>
  </div>
  <Scale
    key={(id, @weighings)}
    wheel={wheel}
    request={@request}
    expects_last={@plan is some(:all_that_is_left(_))}
    on.sell={sell(id, wheel.cheese.name, value)}
  />
}
