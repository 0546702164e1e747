// The screen that the seller works at.
import ../books
import ./shelf { Shelf }

var tapped: Int? = none

// The first wheel stands in until one is tapped, or if that one has gone.
live chosen: Int? = if @tapped is some(id) and books.stall.wheels.has(id) {
  id
} else {
  books.stall.wheels.keys().first()
}

pub view Till() {
  id = @chosen else return

  <div class="till">
    <Shelf wheels={books.stall.wheels} chosen={id} on.choose={@tapped = value}/>
  </div>
}
