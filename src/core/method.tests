import ./examples { amount, half_to_hundred, is_range, reading_of, uncertain }

test "a number stands for every value within the larger margin, times the dilution" {
  (text, expected) = each(
    ("8", "[7.2,8.8]"),
    ("2", "[1.8,2.2]"),
    ("0.5", "[0.3,0.7]"),
    ("100", "[90,110]"),
    ("0.9x10", "[7,11]"),
    ("4.111x2.5", "[9.24975,11.30525]"),
  )
  expect is_range(uncertain().meaning(reading_of(text)), expected)
}

test "no other reading has a margin" {
  (text, expected) =
    each(("0.4", "[0,0.5)"), ("<2x10", "[0,20)"), (">80", "(80,)"), ("100.1", "(100,)"))
  expect is_range(uncertain().meaning(reading_of(text)), expected)
}

test "a part that's left out counts as zero" {
  (uncertainty, expected) = each(
    (Uncertainty { percent: amount("99.9") }, "[0.0005,0.9995]"),
    (Uncertainty { absolute: amount("0.49") }, "[0.01,0.99]"),
  )
  method = Method { range: half_to_hundred(), uncertainty }
  expect is_range(method.meaning(reading_of("0.5")), expected)
}
