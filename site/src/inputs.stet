// Fields for a weight in the stall's unit.
import ./books/books
import ./rules/typed { TypedWeight }
import ./rules/units { Mass, PoundWeight, Pounds, Unit }

data Options {
  label: Str? = none,
  id: HtmlName? = none,
  placeholder: Str? = none,
  is_required: Bool = false,
  takes_focus: Bool = false,
}

// A weight that's stored at each key, and may be left blank.
pub view WeightInput(
  edit weight: TypedWeight,
  label: Str? = none,
  id: HtmlName? = none,
  placeholder: Str? = none,
  is_required: Bool = false,
  takes_focus: Bool = false,
) {
  options = Options { label, id, placeholder, is_required, takes_focus }

  match (@weight.least, books.unit) {
    (:zero, :grams) => <Input options={options} value={edit @weight.grams}/>
    (:zero, :pounds) => <Input options={options} value={edit @weight.pounds}/>
    (:a_gram, :grams) => <Input options={options} value={edit @weight.cheese_grams}/>
    (:a_gram, :pounds) => <Input options={options} value={edit @weight.cheese_pounds}/>
  }
}

// A weight from the books. A new one is sent when she leaves the field or presses Enter, and the
// field then shows what the books have.
pub view BookedWeightInput(mass: Mass, on.enter: Mass) {
  live pounds: Pounds = Pounds.units(mass.shown(:pounds))

  match books.unit {
    :grams => <Input value={mass.grams} on.change={on.enter(Unit.grams.mass(value))}/>
    :pounds => <Input value={@pounds} on.change={on.enter(Unit.pounds.mass(value.units))}/>
  }
}

view Input(options: Options = Options {}, ...input) {
  <input
    aria-label={options.label}
    id={options.id}
    required={options.is_required}
    autofocus={options.takes_focus}
    inputmode={if books.unit == :grams { "numeric" } else { "decimal" }}
    autocomplete="off"
    placeholder={options.placeholder}
    ...
  />
}
