import json
import ./fixtures { tomme, tomme_with_pieces }

test "a tasting from one piece leaves the others and the wheel alone" {
  var wheel = tomme_with_pieces([100, 200])
  wheel.use_up(:piece(2), 30, :tasted)
  expect wheel.pieces.map(grams_of) == [100, 170]
  expect (wheel.uncut, wheel.tasted) == (3300, 30)
}

test "a piece that's used up is gone, and no more can be taken than there is" {
  var wheel = tomme_with_pieces([100])
  expect wheel.use_up(:piece(1), 101, :trimmed) fails WheelError.only_has(100)
  wheel.use_up(:piece(1), 100, :trimmed)
  expect wheel.count(:piece(1), Mass { grams: 5 }) fails WheelError.piece_is_gone
}

test "a second count mends a mistyped one" {
  var wheel = tomme()
  wheel.count(:uncut, Mass { grams: 35_800 })
  wheel.count(:uncut, Mass { grams: 3580 })
  expect wheel.difference == 20 and wheel.is_counted
  wheel.use_up(:uncut, 5, :tasted)
  expect not wheel.is_counted
}

test "a saved wheel whose grams don't add up isn't read" {
  saved = json.encode(tomme())
  expect json.try_decode<Wheel>(saved) == tomme()
  expect json.try_decode<Wheel>(saved.replace(`"uncut":3600`, `"uncut":3599`)) is none
}

test "a saved wheel isn't read if two pieces share a number, or the next one would" {
  saved = json.encode(tomme_with_pieces([100, 200]))
  expect json.try_decode<Wheel>(saved) is not none
  expect json.try_decode<Wheel>(saved.replace(`"number":2`, `"number":1`)) is none
  expect json.try_decode<Wheel>(saved.replace(`"next_piece":3`, `"next_piece":2`)) is none
}

test "a piece gives back the weighing that made it, and has none in the other unit" {
  var wheel = tomme_with_pieces([200])
  in_pounds = Weighing { reading: 470, wrapping: 10, unit: :pounds }
  _ = wheel.set_aside(in_pounds)
  expect wheel.pieces.map(piece => piece.as_weighed(:grams))
    == [some(Weighing { reading: 206, wrapping: 6 }), none]
  expect wheel.pieces.map(piece => piece.as_weighed(:pounds)) == [none, some(in_pounds)]
}

// These are 199,995.67 g and 4.54 g, and both round up.
test "a piece is sold as weighed only if its cheese and wrapping are within the unit's limit" {
  var wheel = Wheel(tomme().cheese, 200_000, 200_000)
  heaviest = Weighing { reading: 440_925, wrapping: 10, unit: :pounds }
  _ = wheel.set_aside(heaviest)
  expect wheel.pieces[0].as_weighed(:pounds) == heaviest
  expect wheel.pieces[0].as_weighed(:grams) is none

  // Each count is a weighing in grams, so only the limit tells them apart.
  wheel.count(:piece(1), Mass { grams: 199_996 })
  expect wheel.pieces[0].as_weighed(:grams) is none
  wheel.count(:piece(1), Mass { grams: 199_995 })
  expect wheel.pieces[0].as_weighed(:grams) == Weighing { reading: 200_000, wrapping: 5 }
}
