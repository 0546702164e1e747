import ./fixtures { in_paper, the_wheel, with_tomme }
import ./stall { StallError }
import ./units { Mass }
import ./weighing { Weighing }
import ./wheel { Part }

// Saved books are checked against the claims on their types, so a new claim could lock a seller
// out.
const first_version_books = `{"wheels":[[1,{"cheese":{"name":"Tomme","look":"alpine",`
  + `"price":30.00,"cost":18.00,"diameter":24},"round":3600,"opening":2600,"uncut":2060,`
  + `"pieces":[{"number":2,"grams":90,"wrapping":6},{"number":3,"grams":100,"wrapping":6}],`
  + `"sold":347,"tasted":0,"trimmed":0,"difference":3,"is_counted":false,"next_piece":4}]],`
  + `"lines":[{"id":3,"receipt":1,"wheel":1,"name":"Tomme","per_kg":30.00,`
  + `"weighing":{"reading":153,"wrapping":6}},{"id":5,"receipt":2,"wheel":1,"name":"Tomme",`
  + `"per_kg":30.00,"weighing":{"reading":206,"wrapping":6}}],`
  + `"payments":[{"at":"2027-03-01T09:00:00Z","method":{"cash":5.00}}],"past":[],"next_id":6}`

test "books that the first version saved are still read" {
  stall = json.decode<Stall>(first_version_books)
  expect stall.report().cash == 4.41 and stall.open_receipt().total() == 6.00
  expect stall.unit == :grams and stall.lines.all(line => line.weighing.unit == :grams)
}

// Wheel 1 was carried over and has been counted since, and wheel 2 was added after the closing.
const saved_tomme =
  `"cheese":{"name":"Tomme","look":"alpine","price":30.00,"cost":18.00,` + `"diameter":24}`

const books_saved_after_a_closing = `{"wheels":[[1,{`
  + saved_tomme
  + `,"round":3600,"used_earlier":50,"opening":3550,"uncut":3400,`
  + `"pieces":[{"number":1,"grams":150,"wrapping":6}],"sold":0,"tasted":0,"trimmed":0,`
  + `"difference":0,"is_counted":true,"next_piece":2}],[2,{`
  + saved_tomme
  + `,"round":3600,"used_earlier":0,"opening":900,"uncut":900,"pieces":[],"sold":0,"tasted":0,`
  + `"trimmed":0,"difference":0,"is_counted":false,"next_piece":1}]],"lines":[],"payments":[],`
  + `"past":[{"closed_at":"2027-03-01T09:00:00Z","report":{"accounts":[{"id":1,`
  + saved_tomme
  + `,"opening":3600,"sold":0,"tasted":50,"trimmed":0,"difference":0,"remaining":3550,`
  + `"takings":0.00}],"customers":0,"cash":0.00,"card":0.00}}],"customer":2,"next_id":3}`

test "in books that were saved earlier, only the wheel that's new at this market can be removed" {
  var stall = json.decode<Stall>(books_saved_after_a_closing)
  expect stall.remove_wheel(1) fails StallError.wheel_is_carried_over
  stall.remove_wheel(2)
  expect stall.wheels.keys() == [1]
}

test "in books that were saved earlier, the wheel's count stands and its pieces are still to do" {
  var stall = json.decode<Stall>(books_saved_after_a_closing)
  expect the_wheel(stall).needs_counting()
  stall.count(1, :piece(1), Mass { grams: 150 })
  expect not the_wheel(stall).needs_counting()
}

test "in books that were saved earlier, no piece is taken as weighed, even one that was counted" {
  counted = books_saved_after_a_closing.replace(`"wrapping":6`, `"wrapping":6,"is_counted":true`)
  wheel = the_wheel(json.decode<Stall>(counted))
  expect not wheel.needs_counting() and wheel.pieces[0].as_weighed(:grams) is none
}

// The books as the version before `weighed_in` would have saved them.
fn saved_without_units(stall: Stall) -> Text {
  var text = json.encode(stall)
  for unit in Unit.all { text = text.replace(`,"weighed_in":"` + unit.name + `"`, "") }
  expect not text.contains(`"weighed_in":"`)
  text
}

type Handling = switch | count_the_same | count_less | taste

// Sets a piece aside in `first`, and then takes the steps.
fn with_piece(first: Unit, steps: [Handling]) -> Stall {
  var stall = with_tomme()
  stall.switch_to(first)
  part = Part.piece(stall.set_aside(1, Weighing { reading: 470, wrapping: 10, unit: first }))
  for step in steps {
    (unit, size) = (stall.unit, the_wheel(stall).pieces[0].shown(stall.unit))
    match step {
      :switch => stall.switch_to(if unit == :grams { :pounds } else { :grams })
      :count_the_same => stall.count(1, part, unit.mass(size))
      :count_less => stall.count(1, part, unit.mass(size - 1))
      :taste => stall.record_loss(1, part, 1, :tasting)
    }
  }

  stall
}

fn units_with_button(stall: Stall) -> List<Unit> {
  Unit.all.filter(unit => the_wheel(stall).pieces[0].as_weighed(unit) is not none)
}

fn read_as_older(stall: Stall) -> Stall {
  read_books(saved_without_units(stall)) else panic("the books can't be read")
}

test "in older books, a piece keeps its button just where they settle its unit" {
  for unit in Unit.all {
    for steps in [List<Handling>(), [:switch], [:switch, :switch], [:count_the_same]] {
      expect units_with_button(read_as_older(with_piece(unit, steps))) == [unit]
    }

    // A count before the switch and one after it left the same books.
    for steps in [[Handling.count_the_same, :switch], [:switch, :count_the_same]] {
      expect units_with_button(read_as_older(with_piece(unit, steps))).is_empty()
    }
  }

  expect units_with_button(read_as_older(with_piece(:grams, [:switch, :count_less]))) == [:pounds]
}

test "older books never give a piece a button in a unit that it wasn't last weighed in" {
  steps = List.filled_by(4, _ => Handling.all[each(0..Handling.all.size)])
  stall = with_piece(each(Unit.grams, :pounds), steps)
  expect units_with_button(read_as_older(stall)).all(unit => units_with_button(stall).has(unit))
  expect read_books(json.encode(stall)) == stall
}

const fresh_marks = `"is_counted":false,"is_weighed":true,"weighed_in":"grams"`

// The books of a stall that has switched so many times, with one piece that has these fields.
fn books_with_marks(marks: Str, switches: Int) -> Text {
  var stall = with_tomme()
  _ = stall.set_aside(1, in_paper(209))
  text = json.encode(stall)
  expect text.contains(`{"number":1,"grams":209,"wrapping":6,` + fresh_marks + `}`)
  text.replace(fresh_marks, marks).replace(`"switches":0`, `"switches":` + "{switches}")
}

const counted_marks = `"is_counted":true,"is_weighed":true`

test "a piece's marks are read as each version wrote them, and then read back the same" {
  // Each has the unit that the piece was weighed in after no switch, one and two.
  for (marks, units) in [
    (`"is_counted":false`, "- - -"),
    (`"is_counted":true`, "- - -"),
    (`"is_weighed":false,"weighed_in":"grams"`, "- - -"),
    (`"is_counted":true,"is_weighed":false,"weighed_in":"grams"`, "- - -"),
    (`"is_weighed":true`, "g g g"),
    (`"is_weighed":true,"wrapping_pounds":0.013`, "g g g"),
    (`"is_weighed":true,"pounds":0.460`, "lb lb lb"),
    (counted_marks, "g - -"),
    (counted_marks + `,"pounds":0.460`, "g lb -"),
    (counted_marks + `,"wrapping_pounds":0.013`, "g lb -"),
    (counted_marks + `,"weighed_in":"pounds"`, "lb lb lb"),
    (counted_marks + `,"weighed_in":"grams","pounds":0.460`, "g g g"),
  ] {
    for switches, expected in units.words().list() {
      stall = read_books(books_with_marks(marks, switches)) else panic("the books can't be read")
      (wheel, piece) = (the_wheel(stall), the_wheel(stall).pieces[0])
      expect (units_with_button(stall).first()?.symbol else "-") == expected
      expect piece.is_counted == marks.contains(`"is_counted":true`)
      expect (piece.pounds is not none) == marks.contains(`"pounds":`)
      expect (piece.grams, wheel.uncut, wheel.difference) == (209, 3391, 0)
      expect read_books(json.encode(stall)) == stall
    }
  }
}
