import ./amount { Amount }
import ./examples { figures, places, range }
import ./fraction { Fraction }
import ./rounding { Ties }

fn shown(known: Str, rule: Rounding) -> Text? { report(range(known), rule).words() }

test "a result is one number if all of its values round to it" {
  expect shown("12.345", figures(3)) == "12.3"
  expect shown("[12,12.04)", figures(3)) == "12.0"
  expect shown("[9.96,10.4]", figures(2)) == "10"
}

fn hundredths(count: Int) -> Fraction { Amount { units: count, places: 2 }.fraction() }

// This tries every range near `center` whose ends are multiples of 0.05, and rounds each hundredth
// in it.
test "a result is one number exactly when each value in it rounds to that number" {
  ties = each(Ties.all)
  rule = each(places(0, ties), places(1, ties), figures(1, ties), figures(2, ties))
  center = each(-1000, -100, 0, 100, 1000)
  (first, last) = (center - 60, center + 60)
  rounded = List.filled_by(last - first + 1, at => rule.apply(hundredths(first + at), ties.mode))
  (has_low, has_high) = (each(true, false), each(true, false))

  for low in first..=last by 5 {
    for high in low..=last by 5 {
      least = if has_low { low } else { low + 1 }
      most = if has_high { high } else { high - 1 }
      if least > most { continue }

      values = rounded[least - first..most - first + 1]
      is_one_number = values.all(value => value.is_same_as(values[0]))
        and (not values[0].is_zero() or (least == 0 and most == 0))
      expected: Text? = if is_one_number { values[0].text() } else { none }

      known = Bounds {
        low: End { at: hundredths(low), is_included: has_low },
        high: End { at: hundredths(high), is_included: has_high },
      }

      found: Text? = if report(known, rule) is :number(number) { number.text() } else { none }
      expect (low, high, found) == (low, high, expected)
    }
  }
}

test "the ends of a range are rounded outward" {
  (known, expected) = each(
    ("[12.19,12.51)", "12.1 to 12.6"),
    ("[0,0.51)", "<0.6"),
    ("[0,0.5)", "<0.5"),
    ("[0,0.5]", "<=0.5"),
    ("[0,0.49]", "<0.5"),
    ("(100.09,)", ">100.0"),
    ("[100,)", ">=100.0"),
    ("(-0.31,0.2]", "-0.4 to 0.2"),
    ("(,-1)", "<-1.0"),
  )
  expect shown(known, places(1)) == expected
}

test "nothing is shown as zero unless it's exactly zero" {
  expect shown("[0,0.001)", places(0)) == "<1"
  expect shown("0.004", places(2)) == "<0.01"
  expect shown("-0.004", places(2)) == "-0.01 to 0.00"
  expect shown("0", places(2)) == "0.00"
}

test "a result that could be anything has no value to show" {
  expect shown(each("[0,)", "(,)"), figures(2)) is none
}
