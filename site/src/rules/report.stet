// What each wheel really earned, once everything that left it has been paid for.
import json { Json }
import ./cheese { Cheese }
import ./quantities { Usd }
import ./receipt { Line, cents }
import ./units { Unit, fetched_per_pound }
import ./wheel { Wheel }

// One wheel's day.
pub type Account {
  pub readonly id: Int,
  pub readonly cheese: Cheese,
  pub readonly opening: Int,
  pub readonly sold: Int,
  pub readonly tasted: Int,
  pub readonly trimmed: Int,
  pub readonly difference: Int,
  pub readonly remaining: Int,
  pub readonly takings: Usd,
}
  claim @opening == @sold + @tasted + @trimmed + @difference + @remaining

pub data Report { accounts: List<Account>, customers: Int, cash: Usd, card: Usd }

pub Account is Json
pub Report is Json

pub table Share | label: Str {
  sold          | "Sold"
  tasted        | "Tasted"
  trimmed       | "Trimmed"
  difference    | "Counted difference"
  remaining     | "Remaining"
}

// Each share is under its own name, and the takings are what this wheel's lines were charged.
pub spec fn is_account_of(account: Account, id: Int, wheel: Wheel, lines: [Line]) -> Bool {
  (account.id, account.cheese, account.opening) == (id, wheel.cheese, wheel.opening)
    and (account.sold, account.tasted, account.trimmed) == (wheel.sold, wheel.tasted, wheel.trimmed)
    and account.difference == wheel.difference
    and account.takings.units == lines.sum(line => cents_from(id, line))
}

pub spec fn cents_from(wheel: Int, line: Line) -> Int {
  if line.wheel == wheel { cents(line) } else { 0 }
}

pub fn account_for(id: Int, wheel: Wheel, lines: [Line]) -> Account {
  claim is_account_of(result, id, wheel, lines)

  Account {
    id,
    cheese: wheel.cheese,
    opening: wheel.opening,
    sold: wheel.sold,
    tasted: wheel.tasted,
    trimmed: wheel.trimmed,
    difference: wheel.difference,
    remaining: wheel.remaining(),
    takings: lines.filter(line => line.wheel == id).sum(line => line.charge()),
  }
}

pub fn Account.grams(self, share: Share) -> Int {
  match share {
    :sold => @sold
    :tasted => @tasted
    :trimmed => @trimmed
    :difference => @difference
    :remaining => @remaining
  }
}

// The cards and the spreadsheet go by these, so no share may be left out or put under another's
// name.
pub proof fn each_share_is_listed_once(account: Account) {
  claim Share.all.sum(share => account.grams(share)) == account.opening
  claim account.grams(:sold) == account.sold and account.grams(:tasted) == account.tasted
  claim account.grams(:trimmed) == account.trimmed
    and account.grams(:remaining) == account.remaining
}

// What the seller paid for some grams at the cost as she entered it, to the nearest cent.
spec fn cents_paid(account: Account, grams: Int) -> Int {
  match account.cheese.pound_cost {
    some(typed) => (grams * typed.units * 100_000 + 22_679_618).floor_div(45_359_237)
    none => (grams * account.cheese.cost.units + 500).floor_div(1000)
  }
}

spec fn cents_lost(account: Account) -> Int {
  cents_paid(account, account.tasted)
    + cents_paid(account, account.trimmed)
    + cents_paid(account, account.difference)
}

spec fn cents_earned(account: Account) -> Int {
  account.takings.units - cents_paid(account, account.sold) - cents_lost(account)
}

// What the seller paid for a share.
pub fn Account.cost(self, share: Share) -> Usd {
  claim result.units == cents_paid(self, @grams(share))

  @cheese.cost_of(@grams(share))
}

// What the seller paid for cheese that's gone without being sold.
pub fn Account.losses(self) -> Usd {
  claim result.units == cents_lost(self)

  @cost(:tasted) + @cost(:trimmed) + @cost(:difference)
}

// What remains can still be sold, so it isn't a cost yet.
pub fn Account.earnings(self) -> Usd {
  // Each of the four costs is rounded, so that the figures on the page add up. That's never more
  // than two cents from the exact cost of all that's gone.
  spec gone = @opening - @remaining
  spec spent = @takings.units - result.units
  claim match @cheese.pound_cost {
    some(typed) => (spent * 45_359_237 - gone * typed.units * 100_000).abs() <= 2 * 45_359_237
    none => (spent * 1000 - gone * @cheese.cost.units).abs() <= 2000
  }

  claim result.units == cents_earned(self)

  @takings - @cost(:sold) - @losses()
}

// What a kilogram or a pound really fetched, counting the grams that nobody paid for.
pub fn Account.real_price(self, unit: Unit) -> Usd? {
  // Only a past report that was edited by hand could have one of these below zero.
  spec is_real = @takings >= 0 and @sold >= 0 and @tasted >= 0 and @trimmed >= 0

  // To the nearest cent, it spreads the takings over every gram that's known to have left.
  spec unpaid = @tasted + @trimmed + max(0, @difference)
  claim if is_real and result is some(real) {
    match unit {
      :grams => 2 * (real.units * (@sold + unpaid) - @takings.units * 1000).abs() <= @sold + unpaid
      :pounds => 2 * (real.units * (@sold + unpaid) * 100_000 - @takings.units * 45_359_237).abs()
        <= (@sold + unpaid) * 100_000
    }
  }

  // Cheese is never said to have fetched more than its customers paid.
  claim if is_real and result is some(real) {
    match unit {
      :grams => 2 * real.units * @sold <= 2000 * @takings.units + @sold
      :pounds => 200_000 * real.units * @sold <= 2 * 45_359_237 * @takings.units + 100_000 * @sold
    }
  }

  // What a count found over is still on the stall or among what was sold, so it isn't taken off.
  gone = @sold + @tasted + @trimmed + max(0, @difference)
  if @sold == 0 or gone <= 0 { return none }
  if unit == :pounds { return fetched_per_pound(@takings, gone) }
  @takings.mul_div(1000, gone, :half_up)
}

pub fn Report.takings(self) -> Usd {
  claim result.units == @accounts.sum(account => account.takings.units)

  @accounts.sum(account => account.takings)
}

pub fn Report.unpaid(self) -> Usd {
  claim @cash.units + @card.units + result.units == @accounts.sum(account => account.takings.units)

  @takings() - @cash - @card
}

pub fn Report.cost_of_sales(self) -> Usd {
  claim result.units == @accounts.sum(account => cents_paid(account, account.sold))

  @accounts.sum(account => account.cost(:sold))
}

pub fn Report.losses(self) -> Usd {
  claim result.units == @accounts.sum(cents_lost)

  @accounts.sum(account => account.losses())
}

pub fn Report.earnings(self) -> Usd {
  claim result.units == @accounts.sum(cents_earned)

  @accounts.sum(account => account.earnings())
}
