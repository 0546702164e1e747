// A receipt, as it looks on paper.
import icons { Icon }
import locale
import ./rules/quantities { Usd }
import ./rules/receipt { Line, Payment, Receipt }
import ./rules/weighing { Weighing }
import ./words { money, rate, show_thousandths }

// `on.put_back` sends a line's id, and only while the receipt is unpaid.
pub view Slip(receipt: Receipt, can_put_back: Bool = true, on.put_back: Int) {
  <div class="slip">
    <h2>"Receipt {receipt.number}"</h2>
    if receipt.lines.is_empty() {
      <p class="blank">"Nothing yet. What you weigh will be listed here."</p>
    }
    <ul tabindex="-1">
      for line in receipt.lines {
        <li>
          <Item line={line}/>
          if can_put_back and receipt.payment is none {
            net = show_thousandths(line.weighing.net(), line.weighing.unit)
            <button
              class="ghost icon small"
              aria-label="Put back {net} of {line.name}"
              data-tip="Put it back as a precut piece"
              on.click={on.put_back(line.id)}
            >
              <Icon name={icons.x}/>
            </button>
          }
        </li>
      }
    </ul>
    <p class="total"><span>"Total"</span><span>{money(receipt.total())}</span></p>
    if receipt.payment is some(payment) { <Paid payment={payment} total={receipt.total()}/> }
  </div>
}

view Item(line: Line) {
  Weighing { reading, wrapping, unit } = line.weighing

  <p class="item"><span>{line.name}</span><span>{money(line.charge())}</span></p>
  <small>"{show_thousandths(reading, unit)} − {show_thousandths(wrapping, unit)} wrapping"</small>
  <small>"{show_thousandths(line.weighing.net(), unit)} at {rate(line.price, unit)}"</small>
}

view Paid(payment: Payment, total: Usd) {
  match payment.method {
    :card => <p class="tender"><span>"Card"</span><span>{money(total)}</span></p>
    :cash(given) => {
      <p class="tender"><span>"Cash"</span><span>{money(given)}</span></p>
      <p class="tender change"><span>"Change"</span><span>{money(given - total)}</span></p>
    }
  }
  <p class="stamp">"Paid {locale.moment_time(payment.at)}"</p>
}
