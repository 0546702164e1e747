import json
import ./fixtures { in_paper, tomme }
import ./sample
import ./wheel { WheelError }

fn with_tomme() -> Stall {
  var stall = Stall()
  _ = stall.add_wheel(tomme().cheese, 3600, 3600)
  stall
}

fn the_wheel(stall: Stall) -> Wheel { stall.wheels.get(1) else panic("there's no wheel") }

test "a piece that has dried is charged at what it weighs now" {
  var stall = with_tomme()
  number = stall.set_aside(1, in_paper(200))
  stall.sell(1, :all_of(:piece(number)), in_paper(197))
  expect stall.open_receipt().total() == 5.91
  expect the_wheel(stall).difference == 3
  expect stall.sell(1, :all_of(:piece(number)), in_paper(197)) fails WheelError.piece_is_gone
}

test "a weighed piece is sold once, and only for the amount that was shown" {
  var stall = with_tomme()
  number = stall.set_aside(1, in_paper(200))
  expect stall.sell_as_weighed(1, number, 5.99) fails StallError.charge_has_changed
  stall.sell_as_weighed(1, number, 6.00)
  expect stall.lines.map(line => line.weighing) == [in_paper(200)]
  expect stall.open_receipt().total() == 6.00 and the_wheel(stall).difference == 0
  expect stall.sell_as_weighed(1, number, 6.00) fails WheelError.piece_is_gone
}

test "a piece that's carried over, tasted or trimmed isn't sold as weighed until it's counted" {
  var stall = with_tomme()
  number = stall.set_aside(1, in_paper(200))
  match each(none, some(Loss.tasting), some(Loss.trimming)) {
    none => stall.close(Clock.now())
    some(loss) => stall.record_loss(1, :piece(number), 10, loss)
  }

  for asked in [Usd.units(600), Usd.units(570)] {
    expect stall.sell_as_weighed(1, number, asked) fails StallError.piece_needs_weighing
  }

  stall.count(1, :piece(number), Mass { grams: 190 })
  stall.sell_as_weighed(1, number, 5.70)
}

test "only the last of a wheel can weigh more than the books have" {
  var stall = with_tomme()
  expect stall.sell(1, :wedge, in_paper(3610)) fails WheelError.only_has(3600)
  stall.sell(1, :all_of(:uncut), in_paper(3610))
  expect the_wheel(stall).difference == -10 and the_wheel(stall).remaining() == 0
}

test "a line can be put back until it's paid for" {
  var stall = with_tomme()
  stall.sell(1, :wedge, in_paper(100))
  stall.sell(1, :wedge, in_paper(200))
  expect stall.put_back(stall.lines[0].id) == 1
  expect the_wheel(stall).sold == 200 and the_wheel(stall).uncut == 3300

  at = Clock.now()
  expect stall.pay(Payment { at, method: :cash(5.99) }, 6.00) fails StallError.not_enough_cash
  stall.pay(Payment { at, method: :cash(6.00) }, 6.00)
  expect stall.put_back(stall.lines[0].id) fails StallError.line_is_gone
  expect stall.pay(Payment { at, method: :card }, 0) fails StallError.nothing_to_pay
}

test "closing files the day's earnings, and carries over what remains" {
  var stall = with_tomme()
  sold_out = stall.add_wheel(tomme().cheese, 100, 3600)
  _ = stall.set_aside(1, in_paper(150))
  stall.sell(1, :wedge, in_paper(1000))
  stall.sell(sold_out, :all_of(:uncut), in_paper(100))
  stall.record_loss(1, :uncut, 50, :tasting)
  stall.record_loss(1, :uncut, 30, :trimming)
  stall.count(1, :uncut, Mass { grams: 2350 })
  expect stall.close(Clock.now()) fails StallError.receipt_is_open
  stall.pay(Payment { at: Clock.now(), method: :card }, 33.00)
  stall.close(Clock.now())

  // It took $30.00, and the 1,100 g that are gone cost $19.80.
  account = stall.past[0].report.accounts[0]
  expect account.earnings() == 10.20 and account.real_price(:grams) == 27.27
  expect stall.wheels.keys() == [1] and stall.lines.is_empty()
  expect the_wheel(stall).opening == 2500 and the_wheel(stall).pieces.size == 1
}

test "a sale that was weighed in the other unit is refused" {
  var stall = with_tomme()
  stall.switch_to(:pounds)
  expect stall.sell(1, :wedge, in_paper(100)) fails StallError.unit_has_changed
}

test "a piece keeps the pounds that it was weighed at, until its weight changes" {
  var stall = with_tomme()
  stall.switch_to(:pounds)
  stall.sell(1, :wedge, Weighing { reading: 470, wrapping: 10, unit: :pounds })
  piece = Part.piece(stall.put_back(stall.lines[0].id))
  stall.close(Clock.now())
  stall.switch_to(:grams)
  stall.count(1, piece, Mass { grams: 209 })
  expect the_wheel(stall).pieces[0].shown(:pounds) == 460

  stall.record_loss(1, piece, 9, :tasting)
  expect the_wheel(stall).pieces[0].shown(:pounds) == 441
  expect the_wheel(stall).pieces[0].wrapper().shown(:pounds) == 10
}

test "only the latest markets are kept" {
  var stall = with_tomme()
  start = Clock.now()
  for day in 0..=100 { stall.close(start + 24h * day) }
  expect stall.past.size == 100 and stall.past[99].closed_at == start + 24h
}

// Saved books are checked against the claims on their types, so a new claim could lock a seller
// out.
const first_version_books = `{"wheels":[[1,{"cheese":{"name":"Tomme","look":"alpine",`
  + `"price":30.00,"cost":18.00,"diameter":24},"round":3600,"opening":2600,"uncut":2060,`
  + `"pieces":[{"number":2,"grams":90,"wrapping":6},{"number":3,"grams":100,"wrapping":6}],`
  + `"sold":347,"tasted":0,"trimmed":0,"difference":3,"is_counted":false,"next_piece":4}]],`
  + `"lines":[{"id":3,"receipt":1,"wheel":1,"name":"Tomme","per_kg":30.00,`
  + `"weighing":{"reading":153,"wrapping":6}},{"id":5,"receipt":2,"wheel":1,"name":"Tomme",`
  + `"per_kg":30.00,"weighing":{"reading":206,"wrapping":6}}],`
  + `"payments":[{"at":"2027-03-01T09:00:00Z","method":{"cash":5.00}}],"past":[],"next_id":6}`

test "books that the first version saved are still read" {
  stall = json.decode<Stall>(first_version_books)
  expect stall.report().cash == 4.41 and stall.open_receipt().total() == 6.00
  expect stall.unit == :grams and stall.lines.all(line => line.weighing.unit == :grams)
}

// Wheel 1 was carried over and has been counted since, and wheel 2 was added after the closing.
const saved_tomme =
  `"cheese":{"name":"Tomme","look":"alpine","price":30.00,"cost":18.00,` + `"diameter":24}`

const books_saved_after_a_closing = `{"wheels":[[1,{`
  + saved_tomme
  + `,"round":3600,"used_earlier":50,"opening":3550,"uncut":3400,`
  + `"pieces":[{"number":1,"grams":150,"wrapping":6}],"sold":0,"tasted":0,"trimmed":0,`
  + `"difference":0,"is_counted":true,"next_piece":2}],[2,{`
  + saved_tomme
  + `,"round":3600,"used_earlier":0,"opening":900,"uncut":900,"pieces":[],"sold":0,"tasted":0,`
  + `"trimmed":0,"difference":0,"is_counted":false,"next_piece":1}]],"lines":[],"payments":[],`
  + `"past":[{"closed_at":"2027-03-01T09:00:00Z","report":{"accounts":[{"id":1,`
  + saved_tomme
  + `,"opening":3600,"sold":0,"tasted":50,"trimmed":0,"difference":0,"remaining":3550,`
  + `"takings":0.00}],"customers":0,"cash":0.00,"card":0.00}}],"customer":2,"next_id":3}`

test "in books that were saved earlier, only the wheel that's new at this market can be removed" {
  var stall = json.decode<Stall>(books_saved_after_a_closing)
  expect stall.remove_wheel(1) fails StallError.wheel_is_carried_over
  stall.remove_wheel(2)
  expect stall.wheels.keys() == [1]
}

test "in books that were saved earlier, the wheel's count stands and its pieces are still to do" {
  var stall = json.decode<Stall>(books_saved_after_a_closing)
  expect the_wheel(stall).needs_counting()
  stall.count(1, :piece(1), Mass { grams: 150 })
  expect not the_wheel(stall).needs_counting()
}

test "in books that were saved earlier, no piece is taken as weighed, even one that was counted" {
  counted = books_saved_after_a_closing.replace(`"wrapping":6`, `"wrapping":6,"is_counted":true`)
  wheel = the_wheel(json.decode<Stall>(counted))
  expect not wheel.needs_counting() and wheel.pieces[0].as_weighed(:grams) is none
}

test "no sample piece has been weighed" {
  pieces = sample.stall().wheels.values().flat_map(wheel => wheel.pieces)
  expect pieces.size == 5 and pieces.all(piece => piece.as_weighed(:grams) is none)
}

// The books as the version before `weighed_in` would have saved them.
fn saved_without_units(stall: Stall) -> Text {
  var text = json.encode(stall)
  for unit in Unit.all { text = text.replace(`,"weighed_in":"` + unit.name + `"`, "") }
  expect not text.contains(`"weighed_in":"`)
  text
}

type Handling = switch | count_the_same | count_less | taste

// Sets a piece aside in `first`, and then takes the steps.
fn with_piece(first: Unit, steps: [Handling]) -> Stall {
  var stall = with_tomme()
  stall.switch_to(first)
  part = Part.piece(stall.set_aside(1, Weighing { reading: 470, wrapping: 10, unit: first }))
  for step in steps {
    (unit, size) = (stall.unit, the_wheel(stall).pieces[0].shown(stall.unit))
    match step {
      :switch => stall.switch_to(if unit == :grams { :pounds } else { :grams })
      :count_the_same => stall.count(1, part, unit.mass(size))
      :count_less => stall.count(1, part, unit.mass(size - 1))
      :taste => stall.record_loss(1, part, 1, :tasting)
    }
  }

  stall
}

fn units_with_button(stall: Stall) -> List<Unit> {
  Unit.all.filter(unit => the_wheel(stall).pieces[0].as_weighed(unit) is not none)
}

fn read_as_older(stall: Stall) -> Stall {
  read_books(saved_without_units(stall)) else panic("the books can't be read")
}

test "in older books, a piece keeps its button just where they settle its unit" {
  for unit in Unit.all {
    for steps in [List<Handling>(), [:switch], [:switch, :switch], [:count_the_same]] {
      expect units_with_button(read_as_older(with_piece(unit, steps))) == [unit]
    }

    // A count before the switch and one after it left the same books.
    for steps in [[Handling.count_the_same, :switch], [:switch, :count_the_same]] {
      expect units_with_button(read_as_older(with_piece(unit, steps))).is_empty()
    }
  }

  expect units_with_button(read_as_older(with_piece(:grams, [:switch, :count_less]))) == [:pounds]
}

test "older books never give a piece a button in a unit that it wasn't last weighed in" {
  steps = List.filled_by(4, _ => Handling.all[each(0..Handling.all.size)])
  stall = with_piece(each(Unit.grams, :pounds), steps)
  expect units_with_button(read_as_older(stall)).all(unit => units_with_button(stall).has(unit))
  expect read_books(json.encode(stall)) == stall
}
