// Fields for a weight in the stall's unit.
import ./books
import ./rules/typed { TypedWeight }

pub view WeightInput(
  edit weight: TypedWeight,
  label: Str? = none,
  is_required: Bool = false,
  takes_focus: Bool = false,
) {
  match books.unit {
    :grams => <input
      aria-label={label}
      required={is_required}
      autofocus={takes_focus}
      inputmode="numeric"
      autocomplete="off"
      value={edit @weight.grams}
    />
    :pounds => <input
      aria-label={label}
      required={is_required}
      autofocus={takes_focus}
      inputmode="decimal"
      autocomplete="off"
      value={edit @weight.pounds}
    />
  }
}
