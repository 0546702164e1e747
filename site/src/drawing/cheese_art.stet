// A cheese seen from above. Its cut face is at twelve o'clock, and it runs clockwise from there.
import random
import ../rules/cheese { Look }
import ../rules/cut
import ../rules/wheel { Wheel }
import ./geometry { arc, point, sector }

pub const radius = 84.0

// A hole, a vein or a crystal in the paste.
data Speck { angle: F64, distance: F64, length: F64, width: F64, tilt: F64 }

// How many specks there are, how long the longest is, and how wide each is for its length.
table texture(look: Look) -> (Int, F64, F64) {
  :alpine => (90, 1.7, 0.7)
  :holes  => (34, 6.5, 0.9)
  :waxed  => (26, 2.2, 0.8)
  :blue   => (190, 5.0, 0.28)
  :bloomy => (40, 2.6, 0.45)
  :herbed => (170, 2.4, 0.35)
  :ashed  => (110, 1.0, 0.8)
}

// They're spread as a sunflower's seeds are, which is even without looking regular.
fn specks(look: Look) -> List<Speck> {
  (count, longest, roundness) = texture(look)
  var rng = random.new(7)
  List.filled_by(count, i => {
    length = longest * (0.35 + 0.65 * rng.float())
    Speck {
      angle: (F64(i) * 137.5 + 12.0 * rng.float()).floor_mod(360.0),
      distance: (radius - 9.0 - longest) * (F64(i + 1) / F64(count)).sqrt(),
      length,
      width: length * roundness,
      tilt: 180.0 * rng.float(),
    }
  })
}

fn Speck.fits(self, degrees: F64) -> Bool {
  margin = (@length / @distance).to_degrees()
  degrees >= 360.0 or margin <= @angle <= degrees - margin
}

pub fn degrees_left(wheel: Wheel) -> F64 { F64(cut.angle_of(wheel.uncut, wheel)) / 10.0 }

pub view Slice(look: Look, degrees: F64) {
  live scattered = specks(look)

  <g class="slice look-{look.name}">
    if degrees < 360.0 {
      <path class="paste" d={sector(0.0, degrees, radius - 1.0)}/>
    } else {
      <circle class="paste" r={radius - 1.0}/>
    }
    <path class="under-rind" d={arc(0.0, degrees, radius - 7.0)}/>
    <path class="rind" d={arc(0.0, degrees, radius - 2.5)}/>
    for i, speck in @scattered key i {
      if not speck.fits(degrees) { continue }
      at = point(speck.angle, speck.distance)
      <ellipse
        rx={speck.length}
        ry={speck.width}
        transform="translate({at.x} {at.y}) rotate({speck.tilt})"
      />
    }
  </g>
}

// A slice inside the outline of the full round.
pub view Round(look: Look, degrees: F64) {
  <circle class="outline" r={radius - 1.0}/>
  if degrees > 0.0 { <Slice look={look} degrees={degrees}/> }
}

pub view Thumbnail(look: Look, degrees: F64) {
  <svg class="thumbnail" viewBox="-92 -90 184 188" aria-hidden="true">
    <Round look={look} degrees={degrees}/>
  </svg>
}
