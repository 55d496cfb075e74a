import ./amount { Amount }
import ./examples { figures, number, places }

test "decimal places are rounded from the exact number" {
  (exact, mode, expected) = each(
    ("2.675", Round.half_up, "2.68"),  // A float would give 2.67.
    ("2.665", Round.half_up, "2.67"),
    ("2.665", Round.half_even, "2.66"),
    ("2.6650001", Round.half_even, "2.67"),
    ("2.6649", Round.half_up, "2.66"),  // Rounding twice would give 2.67.
    ("-2.665", Round.half_up, "-2.67"),
    ("3", Round.half_even, "3.00"),
  )
  expect places(2).apply(number(exact), mode).text() == expected
}

test "significant figures count from the first digit" {
  (exact, expected) = each(
    ("0.0012345", "0.00123"),
    ("12345", "12300"),
    ("0.1", "0.100"),
    ("100", "100"),
    ("9.996", "10.0"),
    ("999.5", "1000"),
    ("-0.09999", "-0.100"),
    ("0", "0"),
  )
  expect figures(3).apply(number(exact), :half_even).text() == expected
}

test "a rounded number has as many figures as the rule asks for" (
  a: Amount,
  b: Amount,
  digits: Digits,
  mode: Round,
) {
  if a.units == 0 or b.units <= 0 or digits == 0 { return }
  rounded = figures(digits).apply(a.fraction().times(b.fraction().inverse()), mode)
  expect rounded.units.magnitude.decimal().size == digits
}
