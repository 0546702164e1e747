// The stall's books, which are saved in the browser.
import storage
import ./rules/sample

live saved = storage.slot("stall", sample.stall(), area: :unsent)

pub live stall = @saved.value
