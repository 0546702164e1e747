// What the stall's wrappings weigh.
import json { Json }
import storage
import ./rules/units { Grams }

pub table Wrapping | label: Str {
  bare             | "Bare"
  paper            | "Paper"
  tub              | "Tub"
}

data Wrappings { paper: Grams = 6, tub: Grams = 18 }
Wrappings is Json

live saved = storage.slot("wrappings", Wrappings {})

pub live paper = @saved.value.paper
pub live tub = @saved.value.tub

pub fn grams(wrapping: Wrapping) -> Grams {
  match wrapping {
    :bare => 0
    :paper => @paper
    :tub => @tub
  }
}

// Returns true if this tab had slept through a change to them.
pub fn catch_up() -> Bool {
  shown = copy @saved.value
  @saved.read_again()
  @saved.value != shown
}

pub fn set_paper(grams: Grams) { @saved.change(it => it.paper = grams) }
pub fn set_tub(grams: Grams) { @saved.change(it => it.tub = grams) }
