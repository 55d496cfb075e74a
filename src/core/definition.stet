// What the quality manager defines. A test is a method, which is measured, or a total, which is
// calculated from other tests.
import ./method { Method }
import ./rounding { Rounding }

pub type Name = Text where not it.is_blank() and it.size <= 200, "must have 1 to 200 bytes"

// A label such as "mg/L". It's empty for a ratio, and is never converted.
pub type Unit = Text where it.size <= 40

pub type FormulaText = Text where it.size <= 10_000
pub data Source = method(Method) | total(FormulaText)
pub data Definition { name: Name, unit: Unit, source: Source, rounding: Rounding }

pub fn Definition.says_the_same_as(self, other: Definition) -> Bool {
  @with_defaults() == other.with_defaults()
}

fn Definition.with_defaults(self) -> Definition {
  :method(method) = @source else return self
  Definition { ..self, source: :method(method.with_defaults()) }
}

// Limits and formulas are written in a test's unit, so a new one would silently change them.
pub fn Definition.can_replace(self, previous: Definition) -> Bool {
  @unit == previous.unit and (@source is :method(_)) == (previous.source is :method(_))
}
