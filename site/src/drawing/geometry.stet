// Shapes around the origin, as SVG paths. Angles are in degrees, clockwise from twelve o'clock.

pub data Point { x: F64, y: F64 }

pub fn point(degrees: F64, radius: F64) -> Point {
  radians = degrees.to_radians()

  // Adding zero turns a negative zero into a plain one.
  Point {
    x: (radius * radians.sin()).round_to(2) + 0.0,
    y: (-radius * radians.cos()).round_to(2) + 0.0,
  }
}

pub fn Point.angle(self) -> F64 { @x.atan2(-@y).to_degrees().floor_mod(360.0) }

fn place(degrees: F64, radius: F64) -> Text {
  at = point(degrees, radius)
  "{at.x.to_fixed(2)} {at.y.to_fixed(2)}"
}

// It's drawn in two halves, since one SVG arc can't go all the way round.
pub fn arc(from: F64, to: F64, radius: F64) -> Text {
  bend = "A{radius.to_fixed(1)} {radius.to_fixed(1)} 0 0 1"
  "M{place(from, radius)} {bend} {place((from + to) / 2.0, radius)} {bend} {place(to, radius)}"
}

pub fn sector(from: F64, to: F64, radius: F64) -> Text { "{arc(from, to, radius)} L0 0 Z" }

pub fn spoke(degrees: F64, inner: F64, outer: F64) -> Text {
  "M{place(degrees, inner)} L{place(degrees, outer)}"
}

expect sector(0.0, 180.0, 5.0)
  == "M0.00 -5.00 A5.0 5.0 0 0 1 5.00 0.00 A5.0 5.0 0 0 1 0.00 5.00 L0 0 Z"

expect point(250.0, 100.0).angle().is_near(250.0, 0.01)
