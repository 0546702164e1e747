// What each wheel really earned, once everything that left it has been paid for.
import json { Json }
import ./cheese { Cheese }
import ./receipt { Line }
import ./units { Usd, value_of }
import ./wheel { Wheel }

// One wheel's day.
pub type Account {
  pub readonly id: Int,
  pub readonly cheese: Cheese,
  pub readonly opening: Int,
  pub readonly sold: Int,
  pub readonly tasted: Int,
  pub readonly trimmed: Int,
  pub readonly difference: Int,
  pub readonly remaining: Int,
  pub readonly takings: Usd,
}
  claim @opening == @sold + @tasted + @trimmed + @difference + @remaining

pub data Report { accounts: List<Account>, customers: Int, cash: Usd, card: Usd }

pub Account is Json
pub Report is Json

pub table Share | label: Str {
  sold          | "Sold"
  tasted        | "Tasted"
  trimmed       | "Trimmed"
  difference    | "Counted difference"
  remaining     | "Remaining"
}

pub fn account_for(id: Int, wheel: Wheel, lines: [Line]) -> Account {
  Account {
    id,
    cheese: wheel.cheese,
    opening: wheel.opening,
    sold: wheel.sold,
    tasted: wheel.tasted,
    trimmed: wheel.trimmed,
    difference: wheel.difference,
    remaining: wheel.remaining(),
    takings: lines.filter(line => line.wheel == id).sum(line => line.charge()),
  }
}

pub fn Account.grams(self, share: Share) -> Int {
  match share {
    :sold => @sold
    :tasted => @tasted
    :trimmed => @trimmed
    :difference => @difference
    :remaining => @remaining
  }
}

// What the seller paid for a share.
pub fn Account.cost(self, share: Share) -> Usd { value_of(@grams(share), @cheese.cost) }

// What the seller paid for cheese that's gone without being sold.
pub fn Account.losses(self) -> Usd { @cost(:tasted) + @cost(:trimmed) + @cost(:difference) }

// What remains can still be sold, so it isn't a cost yet.
pub fn Account.earnings(self) -> Usd {
  // Each of the four costs is rounded, so that the figures on the page add up. That's never more
  // than two cents from the exact cost of all that's gone.
  spec gone = @opening - @remaining
  claim ((@takings.units - result.units) * 1000 - gone * @cheese.cost.units).abs() <= 2000

  @takings - @cost(:sold) - @losses()
}

// What a kilogram really fetched, counting the grams that nobody paid for.
pub fn Account.real_price(self) -> Usd? {
  gone = @opening - @remaining
  if @sold == 0 or gone <= 0 { return none }
  @takings.mul_div(1000, gone, :half_up)
}

pub fn Report.takings(self) -> Usd { @accounts.sum(account => account.takings) }
pub fn Report.cost_of_sales(self) -> Usd { @accounts.sum(account => account.cost(:sold)) }
pub fn Report.losses(self) -> Usd { @accounts.sum(account => account.losses()) }
pub fn Report.earnings(self) -> Usd { @accounts.sum(account => account.earnings()) }
