// How figures are written on the page.
import ./rules/quantities { Usd }
import ./rules/request { Request }
import ./rules/units { Mass, Unit }
import ./rules/wheel { Part }

// A weight that's already in this unit, such as a reading. Nothing is converted.
pub fn show_thousandths(thousandths: Int, unit: Unit) -> Text {
  size = thousandths.abs()
  digits = match unit {
    :grams => size.with_commas()
    :pounds => "{(size / 1000).with_commas()}.{(size % 1000).zero_pad(3)}"
  }

  "{sign(thousandths)}{digits} {unit.symbol}"
}

// Grams from the books, converted to this unit.
pub fn show_grams(grams: Int, unit: Unit) -> Text { show_thousandths(unit.of_grams(grams), unit) }

// A weight that she entered. It reads as she typed it in that unit, and is converted in the other.
pub fn show_mass(mass: Mass, unit: Unit) -> Text { show_thousandths(mass.shown(unit), unit) }

pub fn money(amount: Usd) -> Text {
  cents = amount.units.abs()
  "{sign(amount.units)}${(cents / 100).with_commas()}.{(cents % 100).zero_pad(2)}"
}

pub fn rate(price: Usd, unit: Unit) -> Text { "{money(price)}/{unit.priced_by}" }

pub table too_heavy(unit: Unit) -> Str {
  :grams  => "The whole round would weigh over 200 kg."
  :pounds => "The whole round would weigh over 440.925 lb."
}

// Tenths of a degree only matter on a thin wedge.
pub fn angle(tenths: Int) -> Text {
  if tenths < 100 { "{tenths / 10}.{tenths % 10}°" } else { "{(tenths + 5) / 10}°" }
}

// How far some cheese is from what was asked for, in the customer's own terms.
pub fn miss(request: Request, excess: Int) -> Text {
  if excess == 0 { return "spot on" }
  size = if request.ask is :worth(_) {
    money(Usd.units(excess.abs()))
  } else {
    show_thousandths(excess.abs(), request.unit)
  }

  if excess > 0 { "{size} over" } else { "{size} under" }
}

pub fn difference(missing: Int, unit: Unit) -> Text {
  if missing >= 0 {
    "{show_grams(missing, unit)} short"
  } else {
    "{show_grams(-missing, unit)} over"
  }
}

// Why a reading isn't a weighing. In pounds it can be over the wrapping, and still come to 0 g.
pub fn no_cheese(reading: Int, wrapping: Int) -> Str {
  if reading <= wrapping { return "That's no more than the wrapping." }
  "That's too little cheese to record. The least is 0.002 lb."
}

pub fn part_name(part: Part) -> Text {
  match part {
    :uncut => "The wheel"
    :piece(number) => "Piece {number}"
  }
}

fn sign(number: Int) -> Str {
  if number < 0 { "−" } else { "" }
}

expect show_grams(-1250, :grams) == "−1,250 g" and show_grams(-20, :pounds) == "−0.044 lb"
expect show_thousandths(1_234_050, :pounds) == "1,234.050 lb"
expect money(-0.05) == "−$0.05" and money(1234.50) == "$1,234.50"
expect angle(99) == "9.9°" and angle(204) == "20°" and angle(205) == "21°"
