// One market day: the wheels on the counter, and everything that's been rung up.
import json { Json }
import ./cheese { Cheese }
import ./quantities { Degrees, Grams, Usd, Weight }
import ./receipt { Line, Payment, Receipt, cents }
import ./report { Report, account_for, cents_from, is_account_of }
import ./units { Mass, Unit }
import ./weighing { Weighing, net_grams }
import ./wheel {
  Moved, Part, Wheel, booked, has_been_counted, has_been_weighed, has_new_piece, is_left_to_count,
  is_resized, is_same_round, is_untouched, moved, reads_as, round_weight,
}
import ./wrapping { Wrappings }

part proofs/stall

// What's on the scale is a fresh wedge, or all of a piece, or all of the uncut part.
pub type Portion = wedge | all_of(Part)

pub type Loss = tasting | trimming

pub type StallError =
  | wheel_is_gone
  | wheel_is_in_use
  | wheel_is_carried_over
  | piece_needs_weighing
  | charge_has_changed
  | line_is_gone
  | nothing_to_pay
  | total_has_changed
  | not_enough_cash
  | receipt_is_open
  | unit_has_changed

pub data PastMarket { closed_at: Moment, report: Report }

// A customer's turn, the time between two switches of unit, and a market. Unlike a receipt's, the
// number of each never goes back, at closing or by Undo. So a tab can tell that one has ended.
pub type Period = turn | unit | market

pub data Market { number: Int = 1, is_reopened: Bool = false }

// The browser has only so much room.
pub const markets_kept = 100

pub type Stall {
  pub readonly wheels: Map<Int, Wheel> = Map(),
  pub readonly lines: List<Line> = [],
  // The first payment is for receipt 1, and so on. The receipt after the last is the open one.
  pub readonly payments: List<Payment> = [],
  // The latest comes first.
  pub readonly past: List<PastMarket> = [],
  // Whose turn it is.
  pub readonly customer: Int = 1,
  // What she weighs and prices in. The wheels' shares are in grams either way.
  pub readonly unit: Unit = :grams,
  // How often the unit has changed.
  pub readonly switches: Int = 0,
  pub readonly market: Market = Market {},
  // This is none until she changes one.
  pub readonly wrappings: Wrappings? = none,
  next_id: Int = 1,
}
  // What a wheel has sold is just what's on the receipts.
  // allow(slow-guard): a stall has tens of wheels, and its lines are cleared after each market.
  claim every id, wheel in @wheels { wheel.sold == @lines.sum(line => grams_from(id, line)) }
  claim every id, _ in @wheels { id < @next_id }
  claim every line in @lines { @wheels.has(line.wheel) }
  // The lines are in the order that they were rung up, so no two share an id.
  claim every i in 1..@lines.size { @lines[i - 1].id < @lines[i].id }
  claim every line in @lines { line.id < @next_id }
  // Every line is on a paid receipt or the open one.
  claim every line in @lines { 1 <= line.receipt <= @payments.size + 1 }
  // Once a receipt is paid, it stays as it is until the market closes.
  claim every method except [close, clear] {
    every number in 1..=old @payments.size { lines_on(number, self) == lines_on(number, old self) }
  }
  claim every method except [pay, close, clear] { @payments == old @payments }
  claim every method except [close, clear] { @past == old @past }
  // An entry that's refused changes nothing.
  claim every method except [add_wheel, set_wrappings, clear] {
    if fails { identical(self, old self) }
  }
  claim every method except [sell, sell_as_weighed, put_back, close, clear] { @lines == old @lines }
  // What a closing carried over stays in its wheel's five shares for the whole market.
  claim every method except [close, clear] {
    every id, was in old @wheels {
      if was_at_last_closing(id, old self) {
        @wheels.get(id) is some(now) and now.opening == was.opening
      }
    }
  }
  // A piece is marked as weighed only by going on the scale, and only until it changes.
  claim every method except [count, set_aside, put_back] {
    every id, now in @wheels {
      every piece in now.pieces {
        if piece.weighed_in is not none {
          (old @wheels).get(id) is some(was) and was.pieces.has(piece)
        }
      }
    }
  }
  // Only these four end a customer's turn.
  claim every method except [pay, new_customer, close, clear] { @customer == old @customer }
  // Only a closing opens a new market.
  claim every method except [close] { @market == old @market }
  // The unit lasts through every other entry, even closing and clearing.
  claim every method except [switch_to] { (@unit, @switches) == old (@unit, @switches) }
  // So do the wrappings.
  claim every method except [set_wrappings] { @wrappings == old @wrappings }

pub Stall is Json

fn grams_from(wheel: Int, line: Line) -> Grams {
  if line.wheel == wheel { line.weighing.grams() } else { 0 }
}

spec fn lines_on(number: Int, stall: Stall) -> [Line] {
  stall.lines.filter(line => line.receipt == number)
}

spec fn unpaid_lines(stall: Stall) -> [Line] { lines_on(stall.payments.size + 1, stall) }

spec fn was_at_last_closing(id: Int, stall: Stall) -> Bool {
  stall.past.first() is some(last) and any account in last.report.accounts { account.id == id }
}

// Every other wheel is just as it was, and none has come or gone.
spec fn only_changes(id: Int, was: Stall, now: Stall) -> Bool {
  every other: Int {
    other == id or now.wheels.get(other) == was.wheels.get(other)
  }
}

pub fn Stall.new() -> Stall { Stall {} }

// A stall whose wheels come as if from an earlier market, so that nothing on them is marked.
pub fn Stall.opening_with(brought: [Wheel]) -> Stall {
  claim are_carried_over(brought, result.wheels)

  var wheels = Map<Int, Wheel>()
  for i, wheel in brought {
    invariant are_carried_over(brought[..i], wheels)

    wheels[i + 1] = wheel.carried_over()
  }

  Stall { wheels, next_id: brought.size + 1 }
}

// The wheels are numbered from 1.
spec fn are_carried_over(brought: [Wheel], wheels: Map<Int, Wheel>) -> Bool {
  wheels.size == brought.size and every id, now in wheels {
    brought.get(id - 1) is some(was) and is_untouched(now) and is_left_to_count(was, now)
  }
}

pub fn Stall.receipt(self, number: Int) -> Receipt {
  claim result.number == number and result.lines == lines_on(number, self)
  claim result.payment == @payments.get(number - 1)

  lines = @lines.filter(line => line.receipt == number)
  Receipt { number, lines, payment: @payments.get(number - 1) }
}

pub fn Stall.open_receipt(self) -> Receipt {
  claim result.lines == unpaid_lines(self) and result.payment is none

  @receipt(@payments.size + 1)
}

// Returns the new wheel's id.
pub fn Stall.add_wheel(edit self, cheese: Cheese, grams: Weight, round: Weight) -> Int {
  claim not (old @wheels).has(result) and only_changes(result, old self, self)
  claim @wheels.get(result) is some(added)
    and (added.cheese, added.round) == (cheese, round)
    and added.opening == grams
    and added.uncut == grams
    and is_untouched(added)

  @wheels[@next_id] = Wheel(cheese, grams, round)
  @next_id += 1
  @next_id - 1
}

pub fn Stall.relabel(edit self, id: Int, cheese: Cheese) {
  spec was = (old @wheels)[id]
  claim succeeds == (old @wheels).has(id)
  claim only_changes(id, old self, self)
  claim if succeeds {
    @wheels[id].cheese == cheese
      and moved(was, @wheels[id]) == Moved {}
      and @wheels[id].pieces == was.pieces
      and is_same_round(was, @wheels[id])
  }

  edit wheel = @wheels.get(id) else fail StallError.wheel_is_gone
  wheel.relabel(cheese)
}

pub fn Stall.reshape(edit self, id: Int, degrees: Degrees) {
  spec was = (old @wheels)[id]
  spec whole = was.uncut * 360 / degrees
  claim succeeds == ((old @wheels).has(id) and 1 <= whole <= 200_000)
  claim only_changes(id, old self, self)
  claim if succeeds {
    round_weight(@wheels[id]) == whole
      and moved(was, @wheels[id]) == Moved {}
      and @wheels[id].pieces == was.pieces
  }

  edit wheel = @wheels.get(id) else fail StallError.wheel_is_gone
  wheel.reshape(degrees)
}

// A wheel can be removed only while no report needs its grams, which is until any of it has gone or
// it has been through a closing.
pub fn Stall.remove_wheel(edit self, id: Int) {
  claim succeeds
    == ((old @wheels).get(id) is some(was)
      and is_untouched(was)
      and not was_at_last_closing(id, old self))
  claim only_changes(id, old self, self)
  claim if succeeds { not @wheels.has(id) }
  claim if succeeds {
    (old @wheels).get(id) is some(was) and was.remaining() == was.opening
  }

  wheel = @wheels.get(id) else fail StallError.wheel_is_gone

  // A report lists every wheel that was on the stall, and an id isn't given out twice.
  if @past.first() is some(last) and last.report.accounts.any(account => account.id == id) {
    fail StallError.wheel_is_carried_over
  }

  if wheel.sold > 0 or wheel.tasted > 0 or wheel.trimmed > 0 or wheel.difference != 0 {
    fail StallError.wheel_is_in_use
  }

  @wheels.retain((other, _) => other != id)
}

// When all of a part is on the scale, the scale is right and the books are corrected. So a piece
// that has dried since it was cut is charged at what it weighs now.
pub fn Stall.sell(edit self, id: Int, portion: Portion, weighing: Weighing) {
  spec was = (old @wheels)[id]
  spec net = net_grams(weighing)
  claim if succeeds {
    (old @wheels).has(id)
      and @lines.last() is some(line)
      and @lines == old @lines + [line]
      and (line.wheel, line.weighing, line.price) == (id, weighing, was.cheese.price_in(@unit))
      and line.name == was.cheese.name
      and line.receipt == @payments.size + 1
  }

  claim if (old @wheels).has(id) {
    succeeds
      == (weighing.unit == @unit and match portion {
        :wedge => net <= was.uncut
        :all_of(part) => part == :uncut or booked(was, part) > 0
      })
  }

  // A wedge comes off the uncut part. Anything else is gone once it's sold, whatever it weighed.
  claim if succeeds {
    match portion {
      :wedge => is_resized(was, @wheels[id], :uncut, was.uncut - net)
        and moved(was, @wheels[id]) == Moved { sold: net, remaining: -net }
      :all_of(part) => is_resized(was, @wheels[id], part, 0)
        and moved(was, @wheels[id])
          == Moved { sold: net, difference: booked(was, part) - net, remaining: -booked(was, part) }
    }
  }

  claim only_changes(id, old self, self)

  if weighing.unit != @unit { fail StallError.unit_has_changed }
  edit wheel = @wheels.get(id) else fail StallError.wheel_is_gone
  match portion {
    :wedge => wheel.use_up(:uncut, weighing.grams(), :sold)
    :all_of(part) => {
      wheel.count(part, weighing.cheese())
      wheel.use_up(part, weighing.grams(), :sold)

      // The count found the whole difference, and its marks have left with the part.
      prove wheel.difference == was.difference + booked(was, part) - net
      prove wheel.remaining() == was.remaining() - booked(was, part)
      prove every piece in wheel.pieces {
        if piece.weighed_in is not none { was.pieces.has(piece) }
      }
    }
  }

  @lines.push(Line {
    id: @next_id,
    receipt: @payments.size + 1,
    wheel: id,
    name: wheel.cheese.name,
    price: wheel.cheese.price_in(weighing.unit),
    weighing,
  })

  @next_id += 1
}

// Sells a piece by the weighing that it has had at this market. `asked` is the amount that the
// seller was shown.
pub fn Stall.sell_as_weighed(edit self, id: Int, number: Int, asked: Usd) {
  spec was = (old @wheels)[id]
  spec grams = booked(was, :piece(number))
  claim succeeds
    == ((old @wheels).has(id) and any piece in was.pieces {
      piece.number == number
        and piece.as_weighed(@unit) is some(weighing)
        and weighing.charge(was.cheese.price_in(@unit)) == asked
    })

  claim if succeeds {
    @lines.last() is some(line)
      and @lines == old @lines + [line]
      and (line.wheel, line.name, line.price) == (id, was.cheese.name, was.cheese.price_in(@unit))
      and line.receipt == @payments.size + 1
      and cents(line) == asked.units
      and any piece in was.pieces {
        piece.number == number and piece.as_weighed(@unit) == line.weighing
      }
  }

  claim if succeeds {
    is_resized(was, @wheels[id], :piece(number), 0)
      and moved(was, @wheels[id]) == Moved { sold: grams, remaining: -grams }
  }

  claim only_changes(id, old self, self)

  // Nobody pays by an earlier market's weight, by one that was converted from the other unit, or
  // for a piece that someone else has bought.
  claim if succeeds { has_been_weighed(was, number, @unit) }
  claim if succeeds {
    every piece in @wheels[id].pieces { piece.number != number }
  }

  wheel = @wheels.get(id) else fail StallError.wheel_is_gone
  weighing = wheel.piece(number).as_weighed(@unit) else fail StallError.piece_needs_weighing
  if weighing.charge(wheel.cheese.price_in(@unit)) != asked { fail StallError.charge_has_changed }
  @sell(id, :all_of(:piece(number)), weighing)
}

// Takes a line off the open receipt, and returns the number of the piece that it becomes.
pub fn Stall.put_back(edit self, line_id: Int) -> Int {
  claim succeeds
    == any line in old @lines { line.id == line_id and line.receipt == @payments.size + 1 }
  claim if succeeds {
    any i, line in old @lines {
      line.id == line_id
        and @lines == (old @lines).without(i)
        and is_back_on_tray(line, result, old self, self)
    }
  }

  open = @payments.size + 1
  position = @lines.find_where(line => line.id == line_id and line.receipt == open)
    else fail StallError.line_is_gone
  line = @lines.remove(position)
  edit wheel = @wheels.get(line.wheel) else panic("every line has its wheel")
  wheel.take_back(line.weighing)
}

spec fn is_back_on_tray(line: Line, number: Int, before: Stall, after: Stall) -> Bool {
  net = net_grams(line.weighing)
  before.wheels.get(line.wheel) is some(was)
    and after.wheels.get(line.wheel) is some(now)
    and moved(was, now) == Moved { sold: -net, remaining: net }
    and has_new_piece(was, now, number, line.weighing)
    and only_changes(line.wheel, before, after)
}

// `asked` is the total that the customer was told, which another tab may have changed since.
pub fn Stall.pay(edit self, payment: Payment, asked: Usd) {
  spec owed = unpaid_lines(old self)
  claim (@customer > old @customer) == succeeds
  claim succeeds
    == (not owed.is_empty()
      and asked.units == owed.sum(cents)
      and if payment.method is :cash(given) { given.units >= owed.sum(cents) })
  claim if succeeds { @payments == old @payments + [payment] }
  claim identical(@wheels, old @wheels)

  // Nobody pays for what the customer before them bought.
  claim if succeeds { unpaid_lines(self).is_empty() }

  due = @open_receipt()
  if due.lines.is_empty() { fail StallError.nothing_to_pay }
  if asked != due.total() { fail StallError.total_has_changed }
  if payment.method is :cash(given) and given < asked { fail StallError.not_enough_cash }
  @payments.push(payment)
  @customer += 1
}

// Ends the turn of someone who leaves without buying.
pub fn Stall.new_customer(edit self) {
  claim succeeds == unpaid_lines(old self).is_empty()
  claim (@customer > old @customer) == succeeds
  claim identical(self, Stall { ..old self, customer: @customer })

  if not @open_receipt().lines.is_empty() { fail StallError.receipt_is_open }
  @customer += 1
}

// A receipt is all in one unit, so this waits until the open one is empty.
pub fn Stall.switch_to(edit self, unit: Unit) {
  claim succeeds == unpaid_lines(old self).is_empty()
  claim if succeeds { @unit == unit }
  claim (@switches > old @switches) == (@unit != old @unit)

  // No gram, receipt, report or figure changes, and it's still the same customer's turn.
  claim identical(self, Stall { ..old self, unit: @unit, switches: @switches })

  if not @open_receipt().lines.is_empty() { fail StallError.receipt_is_open }
  if unit != @unit { @switches += 1 }
  @unit = unit
}

pub fn Stall.set_wrappings(edit self, wrappings: Wrappings) {
  claim identical(self, Stall { ..old self, wrappings })

  @wrappings = wrappings
}

pub fn Stall.set_aside(edit self, id: Int, weighing: Weighing) -> Int {
  spec was = (old @wheels)[id]
  claim succeeds == ((old @wheels).has(id) and net_grams(weighing) <= was.uncut)
  claim if succeeds {
    moved(was, @wheels[id]) == Moved {} and has_new_piece(was, @wheels[id], result, weighing)
  }

  claim only_changes(id, old self, self)

  edit wheel = @wheels.get(id) else fail StallError.wheel_is_gone
  wheel.set_aside(weighing)
}

pub fn Stall.record_loss(edit self, id: Int, part: Part, grams: Weight, loss: Loss) {
  spec was = (old @wheels)[id]
  claim succeeds == ((old @wheels).has(id) and grams <= booked(was, part))
  claim if succeeds {
    is_resized(was, @wheels[id], part, booked(was, part) - grams)
  }

  claim if succeeds {
    moved(was, @wheels[id]) == match loss {
      :tasting => Moved { tasted: grams, remaining: -grams }
      :trimming => Moved { trimmed: grams, remaining: -grams }
    }
  }

  claim only_changes(id, old self, self)

  edit wheel = @wheels.get(id) else fail StallError.wheel_is_gone
  wheel.use_up(part, grams, if loss == :tasting { :tasted } else { :trimmed })
}

pub fn Stall.count(edit self, id: Int, part: Part, found: Mass) {
  spec was = (old @wheels)[id]
  spec missing = booked(was, part) - found.grams
  claim succeeds == ((old @wheels).has(id) and (part == :uncut or booked(was, part) > 0))
  claim if succeeds { is_resized(was, @wheels[id], part, found.grams) }
  claim if succeeds { reads_as(@wheels[id], part, found) }
  claim if succeeds and found.grams > 0 { has_been_counted(@wheels[id], part) }
  claim if succeeds and found.grams > 0 and part is :piece(number) {
    has_been_weighed(@wheels[id], number, found.unit())
  }

  claim if succeeds {
    moved(was, @wheels[id]) == Moved { difference: missing, remaining: -missing }
  }

  claim only_changes(id, old self, self)

  edit wheel = @wheels.get(id) else fail StallError.wheel_is_gone
  wheel.count(part, found)
}

spec fn are_paid_receipts(receipts: [Receipt], stall: Stall) -> Bool {
  receipts.size == stall.payments.size and every i, receipt in receipts {
    receipt.number == i + 1
      and receipt.lines == lines_on(i + 1, stall)
      and receipt.payment == stall.payments[i]
  }
}

pub fn Stall.paid_receipts(self) -> List<Receipt> {
  claim are_paid_receipts(result, self)

  List.filled_by(@payments.size, i => @receipt(i + 1))
}

type Settled = in_cash | by_card | not_yet

spec fn how_settled(number: Int, stall: Stall) -> Settled {
  payment = stall.payments.get(number - 1) else return :not_yet
  if payment.method is :cash(_) { :in_cash } else { :by_card }
}

spec fn cents_settled(how: Settled, stall: Stall) -> Int {
  stall.lines.sum(line => if how_settled(line.receipt, stall) == how { cents(line) } else { 0 })
}

spec fn is_report_of(report: Report, stall: Stall) -> Bool {
  report.customers == stall.payments.size
    and report.cash.units == cents_settled(:in_cash, stall)
    and report.card.units == cents_settled(:by_card, stall)
    and report.accounts.size == stall.wheels.size
    and every i, entry in stall.wheels.entry_list() {
      is_account_of(report.accounts[i], entry.key, entry.value, stall.lines)
    }
}

fn Stall.taken(self, paid: [Receipt], how: Settled) -> Usd {
  proved require how != :not_yet and are_paid_receipts(paid, self)
  claim result.units == cents_settled(how, self)

  receipts = paid.filter(receipt => (receipt.payment?.method == :card) == (how == :by_card))
  prove receipts == paid.filter(receipt => how_settled(receipt.number, self) == how)
  proof adds_up_by_receipt(how, self, paid)
  receipts.sum(receipt => receipt.total())
}

pub fn Stall.report(self) -> Report {
  claim is_report_of(result, self)

  // Every cent that a wheel took is in the cash box, on a card or on the open receipt.
  claim result.accounts.sum(account => account.takings.units)
    == result.cash.units + result.card.units + unpaid_lines(self).sum(cents)

  paid = @paid_receipts()
  proof adds_up_by_wheel(self)
  proof each_line_is_settled_one_way(self)
  Report {
    accounts: @wheels.map((id, wheel) => account_for(id, wheel, @lines)),
    customers: paid.size,
    cash: @taken(paid, :in_cash),
    card: @taken(paid, :by_card),
  }
}

// Files the day's report, and opens the next market with whatever remains.
pub fn Stall.close(edit self, at: Moment) {
  claim succeeds == (old @open_receipt()).lines.is_empty()
  claim (@customer > old @customer) == succeeds
  claim if succeeds {
    @market.number > old @market.number and not @market.is_reopened
  }

  claim if succeeds {
    @past.first() is some(filed)
      and filed.closed_at == at
      and is_report_of(filed.report, old self)
      and @past[1..] == (old @past)[..min(old @past.size, 99)]
  }

  // Nothing from this market is counted again at the next.
  claim if succeeds {
    @lines.is_empty() and @payments.is_empty() and every id, now in @wheels {
      (old @wheels).get(id) is some(was)
        and is_untouched(now)
        and now.cheese == was.cheese
        and is_left_to_count(was, now)
    }
  }

  claim every id, was in old @wheels {
    if was.remaining() > 0 {
      @wheels.get(id) is some(now) and now.remaining() == was.remaining()
    }
  }

  claim if succeeds {
    every id, _ in @wheels { was_at_last_closing(id, self) }
  }

  // Closing doesn't settle a wheel's size, so a mistyped count can be mended at any later market.
  claim every id, now in @wheels {
    (old @wheels).get(id) is some(was) and is_same_round(was, now)
  }

  if not @open_receipt().lines.is_empty() { fail StallError.receipt_is_open }
  @past.insert(0, PastMarket { closed_at: at, report: @report() })
  @past.truncate(markets_kept)

  var kept = Map<Int, Wheel>()
  for id, wheel in @wheels {
    if wheel.remaining() > 0 { kept[id] = wheel.carried_over() }
  }

  @wheels = kept
  @lines.clear()
  @payments.clear()
  @market = Market { number: @market.number + 1 }
  @customer += 1
}

// Erases every wheel, receipt and past market.
pub fn Stall.clear(edit self) {
  claim @wheels.is_empty() and @payments.is_empty() and @past.is_empty()
  claim @customer > old @customer

  self = Stall {
    customer: @customer + 1,
    unit: @unit,
    switches: @switches,
    market: @market,
    wrappings: @wrappings,
  }
}

pub fn Stall.number_of(self, period: Period) -> Int {
  claim if period == :turn { result == @customer }
  claim if period == :unit { result == @switches }
  claim if period == :market { result == @market.number }

  match period {
    :turn => @customer
    :unit => @switches
    :market => @market.number
  }
}

pub fn Stall.ended_since(self, earlier: Stall) -> List<Period> {
  claim every period: Period {
    result.has(period) == (@number_of(period) != earlier.number_of(period))
  }

  Period.all.filter(period => @number_of(period) != earlier.number_of(period))
}

// The books as they were before the latest entry. Taking it back ends the same periods that it
// `ended`. They get new numbers, or a tab that missed both would think that its own had never
// ended.
pub fn Stall.undone(self, take earlier: Stall, ended: [Period]) -> Stall {
  require ended.has(:unit) == (earlier.unit != @unit)
  claim every period: Period {
    if ended.has(period) {
      result.number_of(period) > @number_of(period)
    } else {
      result.number_of(period) == @number_of(period)
    }
  }

  claim result.market.is_reopened == (ended.has(:market) or @market.is_reopened)
  claim identical(result, Stall {
    ..earlier,
    customer: result.customer,
    switches: result.switches,
    market: result.market,
  })

  Stall {
    ..earlier,
    customer: @number_after(ended, :turn),
    switches: @number_after(ended, :unit),
    market: Market {
      number: @number_after(ended, :market),
      is_reopened: ended.has(:market) or @market.is_reopened,
    },
  }
}

fn Stall.number_after(self, ended: [Period], period: Period) -> Int {
  @number_of(period) + (if ended.has(period) { 1 } else { 0 })
}
