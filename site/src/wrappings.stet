// What the stall's wrappings weigh.
import json { Json }
import storage
import ./rules/units { Grams }

pub data Wrappings { paper: Grams = 6, tub: Grams = 18 }
Wrappings is Json

live saved = storage.slot("wrappings", Wrappings {})

pub live paper = @saved.value.paper
pub live choices: List<(Text, Grams)> = [("Bare", 0), ("Paper", @paper), ("Tub", @saved.value.tub)]
