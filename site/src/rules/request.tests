import ./fixtures { tomme_with_pieces }
import ./quantities { Weight }
import ./weighing { Weighing }

fn offered(ask: Ask, leeway: Leeway, weights: [Weight]) -> List<Int> {
  Request { ask, leeway }.offers(tomme_with_pieces(weights)).map(piece => Int(piece.grams))
}

test "a leeway includes its ends, and the closest piece comes first" {
  weights: List<Weight> = [179, 220, 180, 221, 195]
  expect offered(:weight(200), Leeway { percent: 10 }, weights) == [195, 220, 180]
  expect offered(:weight(200), Leeway { percent: 10, side: :under }, weights) == [195, 180]
  expect offered(:weight(200), Leeway { percent: 10, side: :over }, weights) == [220]
}

test "with no leeway, only an exact piece is offered" {
  expect offered(:weight(200), Leeway {}, [199, 200, 201]) == [200]
  expect offered(:weight(200), Leeway {}, []).is_empty()
}

test "a price is judged in cents" {
  // At 3 cents a gram, these cost $4.74, $4.77, $5.25 and $5.28.
  expect offered(:worth(5.00), Leeway { percent: 5 }, [158, 159, 175, 176]) == [159, 175]
}

test "enough for four is judged by four servings" {
  expect offered(:enough_for(4, :board), Leeway { percent: 5 }, [60, 227, 228, 253]) == [228]
}

test "in pounds, a piece is judged by the pounds and the price that are shown" {
  // Both are 209 g, and the tomme is $13.61/lb.
  var wheel = tomme_with_pieces([209])
  _ = wheel.set_aside(Weighing { reading: 470, wrapping: 10, unit: :pounds })
  for (ask, unit, numbers) in [
    (Ask.weight(461), Unit.pounds, "1"),
    (Ask.weight(460), Unit.pounds, "2"),
    (Ask.worth(6.27), Unit.pounds, "1"),
    (Ask.worth(6.26), Unit.pounds, "2"),
    (Ask.worth(6.27), Unit.grams, "1 2"),
  ] {
    offers = Request { ask, leeway: Leeway {}, unit }.offers(wheel)
    expect offers.map(piece => "{piece.number}").join(" ") == numbers
  }
}
