// The end of the day: what each wheel really earned.
import ../books
import ../rules/report { Report }
import ../words { money }
import ./account_card { AccountCard }
import ./count { CountButton }

pub view Closing() {
  live report = books.today.report()

  <div class="screen">
    <header>
      <hgroup>
        <h2>"What each wheel really earned"</h2>
        <p>"That's its takings, less what you paid for every gram that's gone."</p>
      </hgroup>
    </header>
    <Totals report={@report}/>
    <div class="accounts">
      for account in @report.accounts key account.id {
        <AccountCard account={account}>
          if books.today.wheels.get(account.id) is some(wheel) {
            <CountButton id={account.id} wheel={wheel}/>
          }
        </AccountCard>
      }
    </div>
  </div>
}

view Totals(report: Report) {
  <dl class="totals panel">
    <div>
      <dt>"Taken from {report.customers.with_noun("customer", "customers")}"</dt>
      <dd>{money(report.takings())}</dd>
      <dd class="detail">
        "{money(report.cash)} cash, {money(report.card)} card"
        unpaid = report.takings() - report.cash - report.card
        if unpaid > 0 { ", {money(unpaid)} unpaid" }
      </dd>
    </div>
    <div><dt>"Cost of what sold"</dt><dd>{money(report.cost_of_sales())}</dd></div>
    <div><dt>"Tasted, trimmed or missing"</dt><dd>{money(report.losses())}</dd></div>
    <div class="result"><dt>"Real earnings"</dt><dd>{money(report.earnings())}</dd></div>
  </dl>
}
