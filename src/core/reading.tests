import ./examples { half_to_hundred, is_range, reading_of }

test "a reading means only what the instrument can vouch for" {
  (text, expected) = each(
    ("0.5", "0.5"),
    ("100", "100"),
    ("25.5x2.5", "63.75"),
    ("0.499", "[0,0.5)"),
    ("0", "[0,0.5)"),
    ("-0.02", "[0,0.5)"),
    ("<0", "[0,0.5)"),
    ("<0.1x10", "[0,5)"),
    ("<2", "[0,2)"),
    ("100.1", "(100,)"),
    (">250x10", "(1000,)"),
    (">80", "(80,)"),
  )
  expect is_range(half_to_hundred().meaning(reading_of(text)), expected)
}

test "a mark that points into the range from outside can't have been observed" {
  range = half_to_hundred()
  expect not range.can_observe(reading_of(each(">0.4", ">0", "<100.1")).observed)
  expect range.can_observe(reading_of(each(">0.5", ">200", "<100", "<0", "-1", "200")).observed)
}

test "every observation reads back from its text" (observed: Observation) {
  expect Observation.read(observed.text()) == observed
}
