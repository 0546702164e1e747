// The end of the day: what each wheel really earned, at this market or an earlier one.
import browser
import icons { Icon }
import locale
import time
import widgets/dialog
import widgets/toasts
import ../books/books
import ../rules/report { Report }
import ../rules/stall { markets_kept }
import ../words { money }
import ./account_card { AccountCard }
import ./count { CountButton }
import ./spreadsheet

pub view Closing() {
  // When the picked market closed, in milliseconds, since its position changes as others close.
  var picked: Int? = none

  live past = books.today.past.first_where(market => @picked == market.closed_at.ms())
  live report = @past?.report else books.today.report()
  live is_owed = not books.today.open_receipt().lines.is_empty()

  <div class="screen">
    <header>
      <hgroup>
        <h2>"What each wheel really earned"</h2>
        <p>
          "That's its takings, less what you paid for "
          if books.unit == :grams { "every gram that's gone." } else { "all that's gone." }
        </p>
      </hgroup>
      if not books.today.past.is_empty() {
        <MarketPicker shown={@past?.closed_at.ms()} on.pick={@picked = value}/>
      }
      <button on.click={download(@report, @past?.closed_at else Clock.now())}>
        <Icon name={icons.download}/>"Spreadsheet"
      </button>
      if @past is none {
        <button
          class="primary"
          disabled={@is_owed or @report.accounts.is_empty()}
          on.click={if await close_market() is some(at) { @picked = at.ms() }}
        >
          "Close the market"
        </button>
      }
    </header>
    if @is_owed and @past is none {
      <p class="alert warning">
        "There's a receipt open at the till. It has to be paid or put back before you close."
      </p>
    }
    <Totals report={@report}/>
    if @report.accounts.is_empty() { <p class="empty">"There are no wheels on the stall."</p> }
    <div class="accounts">
      for account in @report.accounts key account.id {
        <AccountCard account={account} unit={books.unit}>
          if @past is none and books.today.wheels.get(account.id) is some(wheel) {
            <CountButton id={account.id} wheel={wheel}/>
          }
        </AccountCard>
      }
    </div>
  </div>
}

view MarketPicker(shown: Int?, on.pick: Int?) {
  <select aria-label="Market" value={shown} on.change={on.pick(value)}>
    <option value="">"The open market"</option>
    for position, market in books.today.past key position {
      <option value="{market.closed_at.ms()}">"Closed {locale.date_time(market.closed_at)}"</option>
    }
  </select>
}

view Totals(report: Report) {
  <dl class="totals panel">
    <div>
      <dt>"Taken from {report.customers.with_noun("customer", "customers")}"</dt>
      <dd>{money(report.takings())}</dd>
      <dd class="detail">
        "{money(report.cash)} cash, {money(report.card)} card"
        if report.unpaid() > 0 { ", {money(report.unpaid())} unpaid" }
      </dd>
    </div>
    <div><dt>"Cost of what sold"</dt><dd>{money(report.cost_of_sales())}</dd></div>
    <div><dt>"Tasted, trimmed or missing"</dt><dd>{money(report.losses())}</dd></div>
    <div class="result"><dt>"Real earnings"</dt><dd>{money(report.earnings())}</dd></div>
  </dl>
}

// Returns when it closed, or none if the market stays open.
fn close_market() -> Moment? {
  seen = copy books.today
  uncounted = seen.wheels.count((_, wheel) => wheel.needs_counting())
  var detail = "What remains will open the next one. The last {markets_kept} reports are kept."
  if uncounted > 0 {
    detail += " {uncounted.with_noun("wheel hasn't", "wheels haven't")} been weighed."
  }

  if not await dialog.confirm("Close the market?", detail, accept: "Close it") { return none }

  now = Clock.now()
  books.change_from(seen, "closing the market", stall => stall.close(now)) else return none
  toasts.show("The market is closed, and the till is ready for the next.", kind: :success)
  now
}

fn download(report: Report, at: Moment) {
  day = locale.local_date(at) else time.date(at)
  Files.download(File([spreadsheet.to_csv(report, books.unit)], "market-{day}.csv"))
}
