import widgets/toasts
import ../books
import ../slip { Slip }

pub view Checkout() {
  <aside class="checkout" aria-label="Receipt">
    <div class="paper">
      <Slip receipt={books.today.open_receipt()} on.put_back={put_back(value)}/>
    </div>
  </aside>
}

fn put_back(line: Int) {
  number = books.change("putting a wedge back", stall => stall.put_back(line)) else return
  toasts.show("It's back on the tray. Mark it as piece {number}.")
}
