// What the stall's wrappings weigh.
import json { Json }
import storage
import ./rules/measures { Mass, Pounds, agree }
import ./rules/units { Grams }

pub table Wrapping | label: Str {
  bare             | "Bare"
  paper            | "Paper"
  tub              | "Tub"
}

data Wrappings {
  paper: Grams = 6,
  tub: Grams = 18,
  // The same as she entered them, if that was in pounds.
  paper_pounds: Pounds? = none,
  tub_pounds: Pounds? = none,
} where agree(paper, paper_pounds) and agree(tub, tub_pounds)

Wrappings is Json

live saved = storage.slot("wrappings", Wrappings {})

fn Wrappings.mass(self, wrapping: Wrapping) -> Mass {
  match wrapping {
    :bare => Mass { grams: 0 }
    :paper => Mass { grams: @paper, pounds: @paper_pounds }
    :tub => Mass { grams: @tub, pounds: @tub_pounds }
  }
}

pub fn mass(wrapping: Wrapping) -> Mass { @saved.value.mass(wrapping) }

// Returns true if this tab had slept through a change to them.
pub fn catch_up() -> Bool {
  shown = copy @saved.value
  @saved.read_again()
  @saved.value != shown
}

pub fn set_paper(typed: Mass) {
  @saved.change(it => {
    Mass { grams, pounds } = it.mass(:paper).retyped(typed)
    it = Wrappings { ..it, paper: grams, paper_pounds: pounds }
  })
}

pub fn set_tub(typed: Mass) {
  @saved.change(it => {
    Mass { grams, pounds } = it.mass(:tub).retyped(typed)
    it = Wrappings { ..it, tub: grams, tub_pounds: pounds }
  })
}
