// How figures are written on the page.
import ./rules/request { Ask }
import ./rules/units { Usd }
import ./rules/wheel { Part }

pub fn weight(grams: Int) -> Text { "{sign(grams)}{grams.abs().with_commas()} g" }

pub fn money(amount: Usd) -> Text {
  cents = amount.units.abs()
  "{sign(amount.units)}${(cents / 100).with_commas()}.{(cents % 100).zero_pad(2)}"
}

pub fn rate(per_kg: Usd) -> Text { "{money(per_kg)}/kg" }

// Tenths of a degree only matter on a thin wedge.
pub fn angle(tenths: Int) -> Text {
  if tenths < 100 { "{tenths / 10}.{tenths % 10}°" } else { "{(tenths + 5) / 10}°" }
}

// How far some cheese is from what was asked for, in the customer's own terms.
pub fn miss(ask: Ask, excess: Int) -> Text {
  if excess == 0 { return "spot on" }
  size = if ask is :worth(_) { money(Usd.units(excess.abs())) } else { weight(excess.abs()) }
  if excess > 0 { "{size} over" } else { "{size} under" }
}

pub fn difference(missing: Int) -> Text {
  if missing >= 0 { "{weight(missing)} short" } else { "{weight(-missing)} over" }
}

pub fn part_name(part: Part) -> Text {
  match part {
    :uncut => "The wheel"
    :piece(number) => "Piece {number}"
  }
}

fn sign(number: Int) -> Str {
  if number < 0 { "−" } else { "" }
}

expect weight(-1250) == "−1,250 g"
expect money(-0.05) == "−$0.05" and money(1234.50) == "$1,234.50"
expect angle(99) == "9.9°" and angle(204) == "20°" and angle(205) == "21°"
