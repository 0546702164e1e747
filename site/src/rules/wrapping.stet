// What the stall's usual wrappings weigh.
import json { Json }
import ./quantities { Grams }
import ./units { Mass, Pounds, agree }

pub table Wrapping | label: Str {
  bare             | "Bare"
  paper            | "Paper"
  tub              | "Tub"
}

pub data Wrappings {
  paper: Grams = 6,
  tub: Grams = 18,
  // The same as she entered them, if that was in pounds.
  paper_pounds: Pounds? = none,
  tub_pounds: Pounds? = none,
} where agree(paper, paper_pounds) and agree(tub, tub_pounds)

pub Wrappings is Json

pub fn Wrappings.mass(self, wrapping: Wrapping) -> Mass {
  match wrapping {
    :bare => Mass { grams: 0 }
    :paper => Mass { grams: @paper, pounds: @paper_pounds }
    :tub => Mass { grams: @tub, pounds: @tub_pounds }
  }
}

pub fn Wrappings.retyped(self, wrapping: Wrapping, typed: Mass) -> Wrappings {
  claim if wrapping != :bare { result.mass(wrapping) == @mass(wrapping).retyped(typed) }
  claim every other: Wrapping { other == wrapping or result.mass(other) == @mass(other) }

  Mass { grams, pounds } = @mass(wrapping).retyped(typed)
  match wrapping {
    :bare => self
    :paper => Wrappings { ..self, paper: grams, paper_pounds: pounds }
    :tub => Wrappings { ..self, tub: grams, tub_pounds: pounds }
  }
}
