// The pieces that are already cut and close enough.
import ../rules/quantities { value_of }
import ../rules/request { Request }
import ../rules/wheel { Wheel }
import ../words { miss, money, show_thousandths }

pub view Offers(wheel: Wheel, request: Request, edit chosen: Int?) {
  live offers = request.offers(wheel)

  if not @offers.is_empty() {
    <section class="offers">
      <h3>"Already cut, and close enough"</h3>
      for piece in @offers {
        is_chosen = @chosen == piece.number
        (size, price) = (piece.shown(request.unit), wheel.cheese.price_in(request.unit))
        <div class="offer" class.chosen={is_chosen}>
          <p>
            <strong>"Piece {piece.number}: {show_thousandths(size, request.unit)}"</strong>
            <small>
              "{money(value_of(size, price))}, {miss(request, request.excess(size, price))}"
            </small>
          </p>
          <button on.click={@chosen = if is_chosen { none } else { piece.number }}>
            if is_chosen { "Cut fresh" } else { "Use piece {piece.number}" }
          </button>
        </div>
      }
    </section>
  } else if not wheel.pieces.is_empty() {
    <p class="hint">
      "{wheel.pieces.size.with_noun("piece is", "pieces are")} already cut"
      if request.leeway.percent == 0 {
        ". Ask if a little over or under is all right."
      } else {
        ", but not within their leeway."
      }
    </p>
  }
}
