// The screen that the seller works at.
import ../books
import ../rules/cut
import ../rules/wheel { Wheel }
import ./ask { AskForm }
import ./cutting { Cutting }
import ./order { Order }
import ./shelf { Shelf }

var tapped: Int? = none

// The page opens on a request, to show what it does.
var order = Order { price: 6.00 }

// The first wheel stands in until one is tapped, or if that one has gone.
live chosen: Int? = if @tapped is some(id) and books.stall.wheels.has(id) {
  id
} else {
  books.stall.wheels.keys().first()
}

pub view Till() {
  id = @chosen else return
  wheel = books.stall.wheels.get(id) else return

  <div class="till">
    <Shelf wheels={books.stall.wheels} chosen={id} on.choose={@tapped = value}/>
    <Counter wheel={wheel}/>
  </div>
}

view Counter(wheel: Wheel) {
  live request = @order.request()
  live plan = @request.map(request => cut.plan(request, wheel))

  <div class="counter panel">
    <div class="asking"><AskForm order={edit @order}/></div>
    <section class="cutting">
      <header><h2 class="step" data-step="2">{wheel.cheese.name}</h2></header>
      <Cutting wheel={wheel} plan={@plan}/>
    </section>
  </div>
}
