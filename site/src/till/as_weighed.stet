// Sells a piece in one tap, by the weighing that it has had at this market.
import ../rules/piece { Piece }
import ../rules/quantities { Price, Usd }
import ../rules/units { Unit }
import ../words { money }

// There's no button if it has to be weighed again. `on.sell` sends the amount that's on the button.
pub view SellAsWeighed(piece: Piece, price: Price, unit: Unit, on.sell: Usd) {
  weighing = piece.as_weighed(unit) else return
  charge = weighing.charge(price)

  <button type="button" class="primary as-weighed" on.click={on.sell(charge)}>
    "Sell as weighed: {money(charge)}"
  </button>
}
