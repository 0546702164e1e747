// Whole markets, checked after each entry against a tally that uses none of the rules' code.
import json
import ./cheese { Cheese, Figures }
import ./fixtures { tomme }
import ./quantities { Degrees, Usd }
import ./receipt { Payment }
import ./report { Report }
import ./stall { Loss, Stall }
import ./units { Mass, Unit }
import ./weighing { Weighing, weigh }
import ./wheel { Part }

// With only a few wheels and pieces, steps often meet on the same one.
table Which | grams: Small | cost: Int {
  first     | 900          | 1800
  second    | 640          | 2649
  third     | 75           | 0
}

table Tag | cents: Int {
  round   | 3000
  odd     | 2499
  dear    | 104_250
}

table Wrap | grams: Int {
  bare     | 0
  paper    | 6
  tub      | 18
}

table Arc | degrees: Degrees {
  sliver  | 15
  odd     | 205
  whole   | 360
}

// A reading is in grams or in thousandths of a pound, whichever the stall is in by then.
type Small = Int where 1 <= it <= 900
type Found = Int where 0 <= it <= 900

// 0 is the uncut part, and the others are pieces' numbers.
type Spot = Int where 0 <= it <= 3

type Step =
  | cut(Which, Small, Wrap)
  | sell_all(Which, Spot, Small, Wrap)
  | sell_as_weighed(Which, Spot)
  | precut(Which, Small, Wrap)
  | lose(Which, Spot, Small, Loss)
  | count(Which, Spot, Found)
  | put_back(from_last: Spot)
  | pay_by_card
  | pay_cash(extra_cents: Extra)
  | new_customer
  | reprice(Which, Tag)
  | reshape(Which, Arc)
  | add(Which, Tag)
  | remove(Which)
  | switch(Unit)
  | close

type Extra = Int where -1 <= it <= 3

// Cents for a kilogram or a pound, as she wrote it.
data Rate { cents: Int, unit: Unit }

// What the scale and the "Wrapping" field had.
data Reading { gross: Int, tare: Int, unit: Unit }

fn Reading.net(self) -> Int { @gross - @tare }

// One wheel's column. Weights are in grams, and money in cents.
data Column {
  id: Int,
  price: Rate,
  cost: Rate,
  parts: Map<Int, Int>,
  // The thousandths of a pound that she wrote for a piece, until it changes.
  pounds: Map<Int, Int> = Map(),
  // The parts that have been counted at this market since they last changed.
  counted: Set<Int> = Set(),
  // The reading that each piece came to the tray with, which says what it's wrapped in.
  wrapped: Map<Int, Reading> = Map(),
  // A piece's latest reading at this market, unless it has changed since.
  weighed: Map<Int, Reading> = Map(),
  pieces_cut: Int = 0,
  tasted: Int = 0,
  trimmed: Int = 0,
  missing: Int = 0,
  is_carried_over: Bool = false,
  round: Int = 900,
  // The cheese that's been found to belong to the round.
  seen: Int,
  is_reshaped: Bool = false,
}

data Sale { which: Which, reading: Reading, grams: Int, cents: Int, is_paid: Bool = false }

// A day, kept as a seller would with a pencil.
data Tally {
  unit: Unit = :grams,
  columns: Map<Which, Column> = Map(),
  sales: List<Sale> = [],
  bills: List<Int> = [],
  cash: Int = 0,
  card: Int = 0,
}

fn half_up(top: Int, bottom: Int) -> Int {
  top.floor_div(bottom) + (if top.floor_mod(bottom) * 2 >= bottom { 1 } else { 0 })
}

// What a kilogram or a pound weighs, in hundred-thousandths of a gram.
table heft(unit: Unit) -> Int {
  :grams  => 100_000_000
  :pounds => 45_359_237
}

fn Rate.per(self, unit: Unit) -> Int { half_up(@cents * heft(unit), heft(@unit)) }
fn Rate.cost_of(self, grams: Int) -> Int { half_up(grams * @cents * 100_000, heft(@unit)) }
fn Tally.grams(self, weight: Int) -> Int { half_up(weight * heft(@unit), heft(:grams)) }

fn Tally.reading(self, net: Int, tare: Int) -> Reading {
  Reading { gross: net + tare, tare, unit: @unit }
}

// This is none if it comes to no cheese.
fn Tally.cheese(self, weight: Int) -> Int? {
  if @grams(weight) == 0 { none } else { @grams(weight) }
}

// This and the other changes return none if they're refused.
fn Column.take_off(edit self, spot: Int, grams: Int) -> ()? {
  left = (try @parts.get(spot)) - grams
  if left < 0 { return none }
  @parts[spot] = left
  _ = @counted.swap_remove(spot)
  _ = @weighed.swap_remove(spot)
  if grams != 0 { _ = @pounds.swap_remove(spot) }
  @parts.retain((number, weight) => number == 0 or weight > 0)
  some(())
}

fn Column.weigh(edit self, spot: Int, found: Int) -> ()? {
  gap = (try @parts.get(spot)) - found
  @missing += gap
  if spot == 0 or not @is_reshaped { @seen -= gap }
  @take_off(spot, gap)
}

fn Column.put_on_tray(edit self, grams: Int, reading: Reading) {
  @pieces_cut += 1
  @parts[@pieces_cut] = grams
  @wrapped[@pieces_cut] = reading
  @weighed[@pieces_cut] = reading
  if reading.unit == :pounds { @pounds[@pieces_cut] = reading.net() }
}

fn Tally.due(self) -> Int {
  @sales.filter(sale => not sale.is_paid).sum(sale => sale.cents)
}

fn Tally.settle(edit self) -> Int? {
  if @sales.all(sale => sale.is_paid) { return none }
  @bills.push(@due())
  for edit sale in @sales { sale.is_paid = true }
  @bills.last()
}

fn Tally.sell(edit self, which: Which, spot: Int, reading: Reading) -> ()? {
  net = reading.net()
  grams = try @cheese(net)
  edit column = try @columns.get(which)
  try column.take_off(spot, grams)
  @sales.push(Sale { which, reading, grams, cents: half_up(net * column.price.per(@unit), 1000) })
  some(())
}

// What a piece weighs in the stall's unit, as she has it written down.
fn Tally.written(self, which: Which, spot: Int) -> Int? {
  column = try @columns.get(which)
  grams = try column.parts.get(spot)
  if @unit == :grams { return grams }
  column.pounds.get(spot) else half_up(grams * heft(:grams), heft(:pounds))
}

// What she expects the button to say, in cents.
fn Tally.worth(self, which: Which, spot: Int) -> Int? {
  half_up((try @written(which, spot)) * @columns[which].price.per(@unit), 1000)
}

fn Tally.follow(edit self, step: Step, newest_id: Int) -> ()? {
  match step {
    :cut(which, net, wrap) => try @sell(which, 0, @reading(net, wrap.grams))
    :sell_all(which, spot, net, wrap) => {
      grams = try @cheese(net)
      edit column = try @columns.get(which)
      try column.weigh(spot, grams)
      try @sell(which, spot, @reading(net, wrap.grams))
    }
    :sell_as_weighed(which, spot) => {
      reading = try (try @columns.get(which)).weighed.get(spot)
      if reading.unit != @unit { return none }
      try @sell(which, spot, reading)
    }
    :precut(which, net, wrap) => {
      (grams, reading) = (try @cheese(net), @reading(net, wrap.grams))
      edit column = try @columns.get(which)
      try column.take_off(0, grams)
      column.put_on_tray(grams, reading)
    }
    :lose(which, spot, grams, loss) => {
      edit column = try @columns.get(which)
      try column.take_off(spot, grams)
      if loss == :tasting { column.tasted += grams } else { column.trimmed += grams }
    }
    :count(which, spot, found) => {
      grams = @grams(found)
      edit column = try @columns.get(which)
      try column.weigh(spot, grams)
      column.counted.add(spot)
      if grams > 0 and column.wrapped.get(spot) is some(first) {
        tare = half_up(first.tare * heft(first.unit), heft(@unit))
        column.weighed[spot] = Reading { gross: found + tare, tare, unit: @unit }
      }

      if @unit == :pounds and spot > 0 { column.pounds[spot] = found }
    }
    :put_back(from_last) => {
      position = @sales.size - 1 - from_last
      if (try @sales.get(position)).is_paid { return none }
      sale = @sales.remove(position)
      @columns[sale.which].put_on_tray(sale.grams, sale.reading)
    }
    :pay_by_card => @card += try @settle()
    :pay_cash(extra) => if extra < 0 { return none } else { @cash += try @settle() }
    :new_customer => if @sales.any(sale => not sale.is_paid) { return none }
    :reprice(which, tag) => {
      edit column = try @columns.get(which)
      if column.price.per(@unit) != tag.cents {
        column.price = Rate { cents: tag.cents, unit: @unit }
      }
    }
    :reshape(which, arc) => {
      edit column = try @columns.get(which)
      if column.parts[0] == 0 { return none }
      column.round = column.parts[0] * 360 / arc.degrees
      column.seen = column.parts[0]
      column.is_reshaped = true
    }
    :add(which, tag) => if not @columns.has(which) {
      @columns[which] = Column {
        id: newest_id,
        price: Rate { cents: tag.cents, unit: @unit },
        cost: Rate { cents: which.cost, unit: @unit },
        parts: Map(),
        seen: which.grams,
      }

      @columns[which].parts[0] = which.grams
    }
    :remove(which) => {
      column = try @columns.get(which)
      if column.is_carried_over { return none }
      if (column.tasted, column.trimmed, column.missing) != (0, 0, 0) { return none }
      if @sales.any(sale => sale.which == which) { return none }
      @columns.retain((other, _) => other != which)
    }
    :switch(unit) => if @sales.any(sale => not sale.is_paid) { return none } else { @unit = unit }
    :close => {
      if @sales.any(sale => not sale.is_paid) { return none }
      var next = Tally { unit: @unit }
      for which, column in @columns {
        if column.parts.values().sum() > 0 {
          next.columns[which] = Column {
            ..column,
            counted: Set(),
            weighed: Map(),
            tasted: 0,
            trimmed: 0,
            missing: 0,
            is_carried_over: true,
          }
        }
      }

      self = next
    }
  }

  some(())
}

type NoCheese {}

fn wrapped(net: Small, wrap: Wrap, unit: Unit) -> Weighing {
  weigh(net + wrap.grams, wrap.grams, unit) else fail NoCheese {}
}

fn figures(tag: Tag, cost_cents: Int, unit: Unit) -> Figures {
  (price, cost) = (Usd.units(tag.cents), Usd.units(cost_cents))
  if unit == :grams { :metric(price, cost, 24) } else { :by_pound(price, cost, 9.4) }
}

// She types a new price into the form, and leaves the cost as it's shown.
fn repriced(stall: Stall, id: Int, tag: Tag) -> Cheese {
  cheese = stall.wheels.get(id)?.cheese else tomme().cheese
  cheese.edited(
    cheese.name,
    cheese.look,
    figures(tag, cheese.cost_in(stall.unit).units, stall.unit),
  )
}

fn part_at(spot: Int) -> Part {
  if spot == 0 { :uncut } else { :piece(spot) }
}

fn Tally.id(self, which: Which) -> Int { @columns.get(which)?.id else 0 }

fn enter(edit stall: Stall, step: Step, tally: Tally) {
  (at, due, unit) = (Clock.now(), Usd.units(tally.due()), tally.unit)
  match step {
    :cut(which, net, wrap) => stall.sell(tally.id(which), :wedge, wrapped(net, wrap, unit))
    :sell_all(which, spot, net, wrap) =>
      stall.sell(tally.id(which), :all_of(part_at(spot)), wrapped(net, wrap, unit))
    :sell_as_weighed(which, spot) =>
      stall.sell_as_weighed(tally.id(which), spot, Usd.units(tally.worth(which, spot) else 0))
    :precut(which, net, wrap) => _ = stall.set_aside(tally.id(which), wrapped(net, wrap, unit))
    :lose(which, spot, grams, loss) =>
      stall.record_loss(tally.id(which), part_at(spot), grams, loss)
    :count(which, spot, found) => stall.count(tally.id(which), part_at(spot), unit.mass(found))
    :put_back(from_last) => _ = stall.put_back(stall.lines.reversed().get(from_last)?.id else 0)
    :pay_by_card => stall.pay(Payment { at, method: :card }, due)
    :pay_cash(extra) => stall.pay(Payment { at, method: :cash(due + Usd.units(extra)) }, due)
    :new_customer => stall.new_customer()
    :reprice(which, tag) => stall.relabel(tally.id(which), repriced(stall, tally.id(which), tag))
    :reshape(which, arc) => stall.reshape(tally.id(which), arc.degrees)
    :add(which, tag) => if not tally.columns.has(which) {
      _ = stall.add_wheel(
        Cheese(which.name, :alpine, figures(tag, which.cost, unit)),
        which.grams,
        900,
      )
    }
    :remove(which) => stall.remove_wheel(tally.id(which))
    :switch(other) => stall.switch_to(other)
    :close => stall.close(at)
  }
}

fn expect_report(report: Report, tally: Tally) {
  expect report.accounts.map(account => account.id) == tally.columns.map((_, column) => column.id)
  var earned = 0
  for i, which in tally.columns.keys() {
    (account, column) = (report.accounts[i], tally.columns[which])
    sales = tally.sales.filter(sale => sale.which == which)
    gone = [sales.sum(sale => sale.grams), column.tasted, column.trimmed, column.missing]
    expect [account.sold, account.tasted, account.trimmed, account.difference] == gone
    expect account.remaining == column.parts.values().sum()
    expect account.takings.units == sales.sum(sale => sale.cents)
    earned += sales.sum(sale => sale.cents) - gone.sum(grams => column.cost.cost_of(grams))
  }

  expect (report.cash.units, report.card.units) == (tally.cash, tally.card)
  expect report.unpaid().units == tally.due()
  expect report.customers == tally.bills.size and report.earnings().units == earned
}

fn reading_of(weighing: Weighing) -> Reading {
  Reading { gross: weighing.reading, tare: weighing.wrapping, unit: weighing.unit }
}

fn expect_till(stall: Stall, tally: Tally) {
  expect stall.unit == tally.unit and stall.open_receipt().total().units == tally.due()
  expect stall.paid_receipts().map(receipt => receipt.total().units) == tally.bills

  // Every line's reading is one that she typed for that cheese, at this market and in that unit.
  expect stall.lines.map(line => (line.wheel, reading_of(line.weighing)))
    == tally.sales.map(sale => (tally.id(sale.which), sale.reading))
  for _, column in tally.columns {
    wheel = stall.wheels[column.id]
    expect wheel.full_round() == max(column.round, column.seen)
    is_counted = column.parts.all((spot, grams) => grams == 0 or column.counted.has(spot))
    expect wheel.needs_counting() == not is_counted
    expect wheel.parts().map(held => (held.part, Int(held.cheese.grams)))
      == column.parts.map((number, grams) => (part_at(number), grams))
    expect wheel.parts().map(held => Int(held.cheese.shown(:pounds))) == column.parts.map(
      (number, grams) => column.pounds.get(number) else half_up(grams * heft(:grams), heft(:pounds))
    )

    for piece in wheel.pieces {
      expect Unit.all.filter_map(unit => piece.as_weighed(unit)).map(reading_of)
        == [piece.number].filter_map(number => column.weighed.get(number))
    }

    for unit in Unit.all {
      expect wheel.cheese.price_in(unit).units == column.price.per(unit)
    }
  }
}

// Generated steps start from here, so that even a few of them meet pieces, counted parts, cash and
// an open receipt.
const morning: List<Step> = [
  :add(:first, :round), :add(:second, :odd), :add(:third, :dear),
  :precut(:first, 120, :paper), :precut(:first, 45, :tub), :precut(:second, 101, :paper),
  :cut(:first, 212, :paper), :cut(:second, 33, :tub), :pay_cash(3),
  :cut(:third, 2, :bare), :pay_by_card,
  :cut(:second, 50, :paper),
  :count(:first, 0, 520), :count(:first, 1, 120), :count(:first, 2, 44), :count(:second, 0, 456),
]

// The same morning, begun in pounds.
const morning_in_pounds: List<Step> = [Step.switch(:pounds)] + morning

test "any market matches a pencil tally, and its books read back" (steps: List<Step>) {
  expect_market(morning + steps)
}

test "any market in pounds matches a pencil tally" (steps: List<Step>) {
  expect_market(morning_in_pounds + steps)
}

test "any market that changes its unit matches a pencil tally" (
  steps: List<Step>,
  later: List<Step>,
) {
  (start, other) = each((morning, Unit.pounds), (morning_in_pounds, Unit.grams))
  expect_market(start + steps + [Step.pay_by_card, Step.switch(other)] + later)
}

test "pieces that are sold as weighed match a pencil tally, whatever came before" (
  steps: List<Step>,
) {
  start = each(morning, morning_in_pounds)
  between: List<Step> = each(
    [],
    [Step.pay_by_card, Step.close],
    [Step.pay_by_card, Step.switch(:grams), Step.count(:first, 1, 54)],
    [Step.pay_by_card, Step.switch(:pounds), Step.count(:first, 1, 265)],
  )
  sales = [1, 1, 2, 3].map(spot => Step.sell_as_weighed(:first, spot))
  expect_market(start + between + steps + sales)
}

fn expect_market(steps: [Step]) {
  var stall = Stall(), tally = Tally {}
  for step in steps {
    (before, tally_before) = (copy stall, copy tally)
    var is_refused = false
    enter(edit stall, step, tally) catch _ { is_refused = true }

    outcome = tally.follow(step, stall.wheels.keys().last() else 0)
    expect is_refused == (outcome is none)
    if is_refused {
      expect stall == before
    } else if step == :close {
      expect_report(stall.past[0].report, tally_before)
    }

    expect_report(stall.report(), tally)
    expect_till(stall, tally)
  }

  expect json.try_decode<Stall>(json.encode(stall)) == stall
}
