// Checks that a formula doesn't add or compare different units. Nothing here converts one.
import ./formula { Formula }

pub data MixedUnits = inside(first: Text, second: Text) | with_total(found: Text, wanted: Text)

// Fails with MixedUnits unless the formula suits a total in the unit `wanted`. Pass it as it was
// written and not expanded, since a total that it uses has its own unit, whatever is inside that.
pub fn check(written: Formula, wanted: Str, unit_of_test: fn(Str) -> Text) {
  if unit_of(written, unit_of_test) is some(found) and found != wanted {
    fail MixedUnits.with_total(found, wanted)
  }
}

// Returns none for a formula that fits any unit. An empty unit is a unit like any other.
fn unit_of(formula: Formula, unit_of_test: fn(Str) -> Text) -> Text? {
  match formula {
    :number(_) => none
    :name(code) => unit_of_test(code)
    :apply(operator, left, right) => {
      (a, b) = (unit_of(left, unit_of_test), unit_of(right, unit_of_test))
      if operator is :times | :divided_by { return none }
      if a is some(first) and b is some(second) and first != second {
        fail MixedUnits.inside(first, second)
      }

      a else b
    }
  }
}
