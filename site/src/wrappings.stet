// The wrappings that the till takes off. Changing one is an entry in the books.
import storage
import ./books
import ./rules/measures { Mass }
import ./rules/wrapping { Wrapping, Wrappings }
import ./words { as_entered }

// Earlier versions kept them here. This is only read, and stands until the books have their own.
live saved_apart = storage.slot("wrappings", Wrappings {})

live current = books.today.wrappings else @saved_apart.value

pub fn mass(wrapping: Wrapping) -> Mass { @current.mass(wrapping) }

pub fn set(wrapping: Wrapping, typed: Mass) {
  changed = @current.retyped(wrapping, typed)
  if changed == @current { return }
  name = "the change of {wrapping.label} to {as_entered(typed, typed.unit())}"
  _ = books.change(name, stall => stall.set_wrappings(changed))
}
