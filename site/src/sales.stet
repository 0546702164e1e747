// The receipts that have been paid at this market.
import fields
import locale
import extra/data_table { column }
import widgets/dialog
import ./books/books
import ./rules/quantities { Usd }
import ./rules/receipt { Receipt }
import ./slip { Slip }
import ./words { money, show_thousandths }

data Row { number: Int, at: Moment, items: Text, method: Text, total: Usd }
Row is fields.Fields

fn row_of(receipt: Receipt) -> Row? {
  payment = try receipt.payment
  Row {
    number: receipt.number,
    at: payment.at,
    items: receipt.lines
      .map(line => "{line.name} {show_thousandths(line.weighing.net(), line.weighing.unit)}")
      .join(", "),
    method: if payment.method == :card { "Card" } else { "Cash" },
    total: receipt.total(),
  }
}

pub view Sales() {
  var opened: Int? = none

  live columns = [
    column("items", "Bought", sortable: false, cell_class: "wrap"),
    column("at", "Time"),
    column("method", "Paid by"),
    column("total", "Total"),
    column("number", "Receipt"),
  ]
  live rows = books.today.paid_receipts().filter_map(row_of)
  live table = data_table.table(@rows, row => "{row.number}", @columns, default_sort: "-number")

  <div class="screen">
    <header>
      <hgroup>
        <h2>"This market's sales"</h2><p>"Open a receipt to see its weights, or to print it."</p>
      </hgroup>
      <data_table.Search table={@table}/>
    </header>
    <div class="panel">
      <data_table.Table table={@table} label="Receipts" empty="Nobody has paid yet.">
        view cell(row, field) {
          match field {
            "at" => "{locale.moment_time(row.at)}"
            "total" => "{money(row.total)}"
            "number" => <button class="link" on.click={@opened = row.number}>
              "Receipt {row.number}"
            </button>
            else => "{@table.cell_text(row, field)}"
          }
        }
      </data_table.Table>
      <data_table.Footer table={@table}/>
    </div>
  </div>
  if @opened is some(number) and number <= @rows.size {
    <ReceiptDialog receipt={books.today.receipt(number)} on.close={@opened = none}/>
  }
}

view ReceiptDialog(receipt: Receipt, on.close) {
  <dialog.Dialog class="copy" aria-label="Copy of a receipt" on.close={on.close()}>
    <Slip receipt={receipt}/>
    <footer class="row">
      <button class="end" on.click={on.close()}>"Close"</button>
      <button class="primary" on.click={Window.print()}>"Print"</button>
    </footer>
  </dialog.Dialog>
}
