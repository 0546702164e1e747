import ./fixtures { in_paper, the_wheel, tomme, with_tomme }
import ./sample
import ./wheel { WheelError }

test "a piece that has dried is charged at what it weighs now" {
  var stall = with_tomme()
  number = stall.set_aside(1, in_paper(200))
  stall.sell(1, :all_of(:piece(number)), in_paper(197))
  expect stall.open_receipt().total() == 5.91
  expect the_wheel(stall).difference == 3
  expect stall.sell(1, :all_of(:piece(number)), in_paper(197)) fails WheelError.piece_is_gone
}

test "a weighed piece is sold once, and only for the amount that was shown" {
  var stall = with_tomme()
  number = stall.set_aside(1, in_paper(200))
  expect stall.sell_as_weighed(1, number, 5.99) fails StallError.charge_has_changed
  stall.sell_as_weighed(1, number, 6.00)
  expect stall.lines.map(line => line.weighing) == [in_paper(200)]
  expect stall.open_receipt().total() == 6.00 and the_wheel(stall).difference == 0
  expect stall.sell_as_weighed(1, number, 6.00) fails WheelError.piece_is_gone
}

test "a piece that's carried over, tasted or trimmed isn't sold as weighed until it's counted" {
  var stall = with_tomme()
  number = stall.set_aside(1, in_paper(200))
  match each(none, some(Loss.tasting), some(Loss.trimming)) {
    none => stall.close(Clock.now())
    some(loss) => stall.record_loss(1, :piece(number), 10, loss)
  }

  for asked in [Usd.units(600), Usd.units(570)] {
    expect stall.sell_as_weighed(1, number, asked) fails StallError.piece_needs_weighing
  }

  stall.count(1, :piece(number), Mass { grams: 190 })
  stall.sell_as_weighed(1, number, 5.70)
}

test "only the last of a wheel can weigh more than the books have" {
  var stall = with_tomme()
  expect stall.sell(1, :wedge, in_paper(3610)) fails WheelError.only_has(3600)
  stall.sell(1, :all_of(:uncut), in_paper(3610))
  expect the_wheel(stall).difference == -10 and the_wheel(stall).remaining() == 0
}

test "a line can be put back until it's paid for" {
  var stall = with_tomme()
  stall.sell(1, :wedge, in_paper(100))
  stall.sell(1, :wedge, in_paper(200))
  expect stall.put_back(stall.lines[0].id) == 1
  expect the_wheel(stall).sold == 200 and the_wheel(stall).uncut == 3300

  at = Clock.now()
  expect stall.pay(Payment { at, method: :cash(5.99) }, 6.00) fails StallError.not_enough_cash
  stall.pay(Payment { at, method: :cash(6.00) }, 6.00)
  expect stall.put_back(stall.lines[0].id) fails StallError.line_is_gone
  expect stall.pay(Payment { at, method: :card }, 0) fails StallError.nothing_to_pay
}

test "closing files the day's earnings, and carries over what remains" {
  var stall = with_tomme()
  sold_out = stall.add_wheel(tomme().cheese, 100, 3600)
  _ = stall.set_aside(1, in_paper(150))
  stall.sell(1, :wedge, in_paper(1000))
  stall.sell(sold_out, :all_of(:uncut), in_paper(100))
  stall.record_loss(1, :uncut, 50, :tasting)
  stall.record_loss(1, :uncut, 30, :trimming)
  stall.count(1, :uncut, Mass { grams: 2350 })
  expect stall.close(Clock.now()) fails StallError.receipt_is_open
  stall.pay(Payment { at: Clock.now(), method: :card }, 33.00)
  stall.close(Clock.now())

  // It took $30.00, and the 1,100 g that are gone cost $19.80.
  account = stall.past[0].report.accounts[0]
  expect account.earnings() == 10.20 and account.real_price(:grams) == 27.27
  expect stall.wheels.keys() == [1] and stall.lines.is_empty()
  expect the_wheel(stall).opening == 2500 and the_wheel(stall).pieces.size == 1
}

test "a sale that was weighed in the other unit is refused" {
  var stall = with_tomme()
  stall.switch_to(:pounds)
  expect stall.sell(1, :wedge, in_paper(100)) fails StallError.unit_has_changed
}

test "a piece keeps the pounds that it was weighed at, until its weight changes" {
  var stall = with_tomme()
  stall.switch_to(:pounds)
  stall.sell(1, :wedge, Weighing { reading: 470, wrapping: 10, unit: :pounds })
  piece = Part.piece(stall.put_back(stall.lines[0].id))
  stall.close(Clock.now())
  stall.switch_to(:grams)
  stall.count(1, piece, Mass { grams: 209 })
  expect the_wheel(stall).pieces[0].shown(:pounds) == 460

  stall.record_loss(1, piece, 9, :tasting)
  expect the_wheel(stall).pieces[0].shown(:pounds) == 441
  expect the_wheel(stall).pieces[0].wrapper().shown(:pounds) == 10
}

test "only the latest markets are kept" {
  var stall = with_tomme()
  start = Clock.now()
  for day in 0..=100 { stall.close(start + 24h * day) }
  expect stall.past.size == 100 and stall.past[99].closed_at == start + 24h
}

test "no sample piece has been weighed" {
  pieces = sample.stall().wheels.values().flat_map(wheel => wheel.pieces)
  expect pieces.size == 5 and pieces.all(piece => piece.as_weighed(:grams) is none)
}
