import ../drawing/pie { Pie }
import ../rules/report { Account, Share }
import ../rules/units { Unit }
import ../words { money, rate, show_grams }

pub view AccountCard(account: Account, unit: Unit, children: view()) {
  <article class="account panel" aria-label={account.cheese.name}>
    <header>
      <Pie account={account}/>
      <div>
        <h3>{account.cheese.name}</h3>
        <p class="earned">
          <strong class.danger={account.earnings() < 0}>{money(account.earnings())}</strong>
          " earned"
        </p>
        <small>
          "{money(account.takings)} taken, less {money(account.takings - account.earnings())} of cheese"
        </small>
        if account.real_price(unit) is some(real) {
          <small>"Really {rate(real, unit)}, marked {money(account.cheese.price_in(unit))}"</small>
        }
      </div>
    </header>
    <p class="opening">
      <span>"It opened at {show_grams(account.opening, unit)}"</span><span>"Cost you"</span>
    </p>
    <ul>
      for share in Share.all {
        <li class="share-{share.name}" class.muted={account.grams(share) == 0}>
          <span>{label(share, account)}</span>
          <span class="grams">{show_grams(account.grams(share), unit)}</span>
          <span class="cost">{money(account.cost(share))}</span>
        </li>
      }
    </ul>
    children()
  </article>
}

fn label(share: Share, account: Account) -> Text {
  if share != :difference or account.difference == 0 { return share.label }
  if account.difference > 0 { "Counted short" } else { "Counted over" }
}
