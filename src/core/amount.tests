import ./examples { number }

test "an amount keeps the places that it was written with" {
  text = each("0", "0.010", "-0.5", "120", "999999999999999999", "0.00000000000000001")
  expect Amount.read(text)?.text() == text
}

test "only plain decimals are amounts" {
  text = each("", "-", ".5", "5.", "1.2.3", "1,5", "1e3", "+1", "--1", " 1", "1.-2", "NaN", "½")
  expect Amount.read(text) is none
  expect Amount.read("1000000000000000000") is none
  expect Amount.read("0.000000000000000001") is none
}

test "every amount reads back from its text" (written: Amount) {
  expect Amount.read(written.text()) == written
}

test "arithmetic is exact" {
  expect number("0.1").plus(number("0.2")).equals(number("0.300"))
  expect number("3").inverse().times(number("3")).equals(number("1"))
  expect number("-0.5").is_below(number("0.01")) and not number("1.0").is_below(number("1"))
}
