// The receipt that's being built, and paying for it.
import icons { Icon }
import widgets/toasts
import ../books/books
import ../rules/quantities { Usd }
import ../rules/receipt { Method, Payment }
import ../slip { Slip }
import ../start_over
import ../words { money }

type Cash = Usd where it >= 0, "Enter what they handed over."

// `has_leeway` is true while one that a customer stated still stands.
pub view Checkout(has_leeway: Bool) {
  live open = books.today.open_receipt()

  // The last receipt stays up between customers, while their change is counted out.
  live shown = if @open.lines.is_empty() and @open.number > 1 {
    books.today.receipt(@open.number - 1)
  } else {
    @open
  }

  fn pay(method: Method) {
    payment = Payment { at: Clock.now(), method }
    asked = @open.total()
    name = "the payment for receipt {@open.number}"
    _ = books.change(name, stall => stall.pay(payment, asked), kind: :payment)
  }

  <aside class="checkout" aria-label="Receipt" tabindex="-1">
    <button disabled={not @open.lines.is_empty()} on.click={new_customer()}>
      <Icon name={icons.user_plus}/>"New customer"
    </button>
    <div class="paper"><Slip receipt={@shown} on.put_back={put_back(value)}/></div>
    if not @open.lines.is_empty() {
      <Tender key={(@open.number, start_over.at_switch)} due={@open.total()} on.pay={pay(value)}/>
    } else if @open.number > 1 and not has_leeway {
      <p class="muted">"Ready for the next customer."</p>
    }
  </aside>
}

view Tender(due: Usd, on.pay: Method) {
  var given: Cash? = none

  live cash: Usd = @given else due

  <form aria-label="Payment" on.submit={on.pay(:cash(@cash))}>
    <input
      aria-label="Cash given"
      placeholder="Cash given"
      inputmode="decimal"
      autocomplete="off"
      value={edit @given}
    />
    <output class.danger={@cash < due}>
      if @cash < due {
        "{money(due - @cash)} short"
      } else if @cash > due {
        "{money(@cash - due)} change"
      } else {
        "No change"
      }
    </output>
    <button class="primary" disabled={@cash < due}><Icon name={icons.banknote}/>"Paid cash"</button>
    <button type="button" class="primary" on.click={on.pay(:card)}>
      <Icon name={icons.credit_card}/>"Paid by card"
    </button>
  </form>
}

fn new_customer() {
  _ = books.change("the change of customer", stall => stall.new_customer())
}

fn put_back(line: Int) {
  number = books.change("putting a wedge back", stall => stall.put_back(line)) else return
  toasts.show("It's back on the tray. Mark it as piece {number}.")
}
