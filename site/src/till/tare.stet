// The wrapping that the scale takes off.
import ../books/books
import ../rules/piece { Piece }
import ../rules/typed { TypedWeight, blank_reading }
import ../rules/units { Mass, Unit }
import ../rules/wrapping { Wrapping }

// `preset` is none if she typed the weight, or it's a piece's own.
pub data Tare { weight: TypedWeight, preset: Wrapping? }

// A piece is in its own wrapping, and a fresh wedge starts in paper.
pub fn starting_tare(piece: Piece?, unit: Unit) -> Tare {
  if piece is some(precut) {
    return Tare { weight: typed(precut.wrapper(), unit), preset: none }
  }

  Tare { weight: typed(books.wrappings.mass(:paper), unit), preset: :paper }
}

fn typed(mass: Mass, unit: Unit) -> TypedWeight { blank_reading.holding(mass.shown(unit), unit) }

pub view TarePresets(edit tare: Tare, unit: Unit) {
  // Another tab may change what the chosen one weighs.
  task follow_preset {
    restart on @tare.preset, books.wrappings

    if @tare.preset is some(preset) { @tare.weight = typed(books.wrappings.mass(preset), unit) }
  }

  // Any write to the tare would count as changing the page, which clears a mistyped reading.
  fn choose(preset: Wrapping) {
    if @tare.preset != preset { @tare.preset = preset }
  }

  <div class="presets" role="group" aria-label="Usual wrappings">
    for preset in Wrapping.all {
      <button
        type="button"
        class="small"
        aria-pressed={@tare.weight.shown(unit) == books.wrappings.mass(preset).shown(unit)}
        on.click={choose(preset)}
      >
        {preset.label}
      </button>
    }
  </div>
}
