// The cutting board, which is marked like a protractor, with the wheel and the knife on it.
import ../rules/wheel { Wheel }
import ./cheese_art { Round, degrees_left, radius }
import ./geometry { Point, point, spoke }

const board_radius = 112.0
const half_width = 128.0

// `wedge` is the angle to cut at, if there's a cut to make. `on.aim` sends the angle at which the
// cheese was tapped, or to which the knife was dragged.
pub view Board(wheel: Wheel, wedge: F64?, on.aim: F64) {
  // Only a mouse or a pen drags the knife, since a finger on the board may be scrolling past it.
  var is_dragging = false

  fn aim(event: PointerEvent) {
    scale = 2.0 * half_width / event.width
    at = Point { x: event.x * scale - half_width, y: event.y * scale - half_width }
    is_on_board = @is_dragging or at.x.hypot(at.y) <= board_radius
    if is_on_board and at.angle() < degrees_left(wheel) { on.aim(at.angle()) }
  }

  fn nudge(event: KeyEvent) {
    step = match event.key {
      "ArrowRight" | "ArrowUp" => 1.0
      "ArrowLeft" | "ArrowDown" => -1.0
      else => return
    }

    event.prevent_default()

    // On a small wheel, the next degree could round back to the same gram, so it moves by grams.
    (from, gram) = (wedge else 0.0, 360.0 / F64(wheel.full_round()))
    degrees = if gram > 0.5 { from + step * gram } else { from.round() + step }
    if 0.0 < degrees < degrees_left(wheel) { on.aim(degrees) }
  }

  <svg
    class="board"
    viewBox="{-half_width} {-half_width} {2.0 * half_width} {2.0 * half_width}"
    role="slider"
    tabindex="0"
    aria-label="Knife angle"
    aria-valuemin="0"
    aria-valuemax={degrees_left(wheel)}
    aria-valuenow={wedge else 0.0}
    on.keydown={nudge(event)}
    on.click={aim(event)}
    on.pointerdown={@is_dragging = event.button == 0 and not event.touch}
    on.pointermove={if @is_dragging { aim(event) }}
    on.pointerup={@is_dragging = false}
    on.pointercancel={@is_dragging = false}
  >
    <Protractor/>
    <Round look={wheel.cheese.look} degrees={degrees_left(wheel)}/>
    if wedge is some(degrees) {
      // The wedge is one thick dash on a circle, since CSS can slide a dash along with the knife.
      <circle
        class="wedge"
        r={radius / 2.0}
        stroke-width={radius}
        pathLength="360"
        stroke-dasharray="{degrees.to_fixed(1)} 360"
      />
      <path class="face" d={spoke(0.0, 0.0, radius)}/>
      <Knife degrees={degrees}/>
    }
  </svg>
}

view Protractor() {
  <circle class="wood" r={board_radius}/>
  for ring in 1..=7 {
    <circle class="grain" cx={-ring} cy={ring / 2} r={ring * 12}/>
  }
  for mark in 0..360 by 5 {
    length = if mark % 30 == 0 { 7.0 } else if mark % 10 == 0 { 5.0 } else { 3.0 }
    <path class="tick" d={spoke(F64(mark), board_radius - length, board_radius)}/>
  }
  for mark in 0..360 by 30 {
    at = point(F64(mark), board_radius - 14.5)
    <text x={at.x} y={at.y}>"{mark}"</text>
  }
}

view Knife(degrees: F64) {
  <g class="knife" style.rotate="{degrees}deg">
    <path class="blade" d="M0 -2V-88H11V-42Q11 -16 0 -2Z"/>
    <path class="bevel" d="M0 -2V-88H3.5V-30Q3.5 -12 0 -2Z"/>
    <rect class="handle" x="3" y="-126" width="8.5" height="39" rx="3.5"/>
    for y in [-118, -107, -96] { <circle class="rivet" cx="7.25" cy={y} r="1.1"/> }
    <path class="edge" d={spoke(0.0, 0.0, board_radius)}/>
  </g>
}
