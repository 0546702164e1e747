// Fields for a weight in the stall's unit.
import ./books/books
import ./rules/typed { TypedReading, TypedWeight }

pub view WeightInput(
  edit weight: TypedWeight,
  label: Str? = none,
  is_required: Bool = false,
  takes_focus: Bool = false,
) {
  match books.unit {
    :grams => <input
      aria-label={label}
      required={is_required}
      autofocus={takes_focus}
      inputmode="numeric"
      autocomplete="off"
      value={edit @weight.grams}
    />
    :pounds => <input
      aria-label={label}
      required={is_required}
      autofocus={takes_focus}
      inputmode="decimal"
      autocomplete="off"
      value={edit @weight.pounds}
    />
  }
}

pub view ReadingInput(
  edit reading: TypedReading,
  label: Str? = none,
  id: HtmlName? = none,
  placeholder: Str? = none,
) {
  match books.unit {
    :grams => <input
      aria-label={label}
      id={id}
      inputmode="numeric"
      autocomplete="off"
      placeholder={placeholder}
      value={edit @reading.grams}
    />
    :pounds => <input
      aria-label={label}
      id={id}
      inputmode="decimal"
      autocomplete="off"
      placeholder={placeholder}
      value={edit @reading.pounds}
    />
  }
}
