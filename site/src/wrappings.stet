// What the stall's wrappings weigh.
import json { Json }
import storage
import ./rules/units { Grams }

data Wrappings { paper: Grams = 6, tub: Grams = 18 }
Wrappings is Json

live saved = storage.slot("wrappings", Wrappings {})

pub live paper = @saved.value.paper
pub live tub = @saved.value.tub
pub live choices: List<(Text, Grams)> = [("Bare", 0), ("Paper", @paper), ("Tub", @tub)]

pub fn set_paper(grams: Grams) { @saved.change(it => it.paper = grams) }
pub fn set_tub(grams: Grams) { @saved.change(it => it.tub = grams) }
