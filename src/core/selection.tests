import ./examples { half_to_hundred, is_range, number, reading_of, uncertain }

fn picked(readings: Str, method: Method = Method { range: half_to_hundred() }) -> Finding {
  pick(method, readings.words().map(text => reading_of(text)))
}

test "the least diluted number in the range is used" {
  (readings, expected, used) = each(
    (">100 25x10", "250", 1),
    ("140 2.6x100 25x10 <0.5x1000", "250", 2),
    ("9.5 1.05x10", "9.5", 0),
    ("<0.5x10 0.7", "0.7", 1),
  )
  found = picked(readings)
  expect is_range(found.known, expected) and found.used == [used] and not found.is_conflict
}

test "without such a number, the bounds narrow each other" {
  (readings, expected) = each(
    ("", "[0,)"),
    ("<0.5x10 0", "[0,0.5)"),
    (">100 >100x10", "(1000,)"),
    (">100 <0.5x1000", "(100,500)"),
  )
  found = picked(readings)
  expect is_range(found.known, expected) and not found.is_conflict
}

test "readings that contradict each other are all covered" {
  (readings, expected) = each(
    ("11 9", "[9,11]"),
    (">100 5x10", "[50,)"),
    (">100 10x10", "[100,)"),
    ("<0.5 2x10", "[0,20]"),
    (">100 <0.5x10", "[0,)"),
  )
  found = picked(readings)
  expect is_range(found.known, expected) and found.used == [0, 1] and found.is_conflict
}

test "a more diluted number is ignored only within 20% of every usable one" {
  (readings, expected, used) = each(
    ("10 1.2x10 0.8x10", "10", "[0]"),
    ("10 1.20000000000000001x10", "[10,12.0000000000000001]", "[0, 1]"),
    ("0.79999999999999999x10 10", "[7.9999999999999999,10]", "[0, 1]"),
    ("9 11 1x10", "[9,11]", "[0, 1]"),
    ("9 11 1.09x10", "[9,11]", "[0, 1, 2]"),
    ("9 11 0.87x10", "[8.7,11]", "[0, 1, 2]"),
    ("5x2 1.2x10 1.3x10", "[10,13]", "[0, 2]"),
    ("9 <20 5x10", "[0,50]", "[0, 1, 2]"),
  )
  found = picked(readings)
  expect is_range(found.known, expected) and "{found.used}" == used
  expect found.is_conflict == (used != "[0]")
}

test "a repeat that gives the same number isn't a conflict" {
  expect not picked("5.0x2 5x2.0").is_conflict
}

test "with an uncertainty, readings that agree cover the margins of just the usable numbers" {
  (readings, expected, used) = each(
    ("4.11 4.12", "[3.699,4.532]", "[0, 1]"),
    ("9 11", "[8.1,12.1]", "[0, 1]"),
    ("8 8 8", "[7.2,8.8]", "[0, 1, 2]"),
    ("1.05x10 8", "[7.2,8.8]", "[1]"),
    (">100 9.9x10", "[89.1,108.9]", "[1]"),
    ("0.5 <0.5", "[0.3,0.7]", "[0]"),
    (">100 <0.5x1000", "(100,500)", "[0, 1]"),
    ("", "[0,)", "[]"),
  )
  found = picked(readings, uncertain())
  expect is_range(found.known, expected) and "{found.used}" == used and not found.is_conflict
}

test "with an uncertainty, any reading can conflict, and then all are covered" {
  (readings, expected) = each(
    ("9 11.01", "[8.1,12.111]"),
    ("8 4x10", "[7.2,44]"),
    ("8 9 10.5", "[7.2,11.55]"),
    ("8 0.55x10 1.05x10", "[3.5,12.5]"),
    ("8 <7.2", "[0,8.8]"),
    ("8 >8.8", "[7.2,)"),
  )
  found = picked(readings, uncertain())
  expect is_range(found.known, expected) and found.is_conflict
  expect found.used.size == readings.words().count()
}

test "the mean is of the usable numbers, and counts an exact repeat each time" {
  (readings, expected) = each(
    ("4.11 4.12", "4.115"),
    ("8 8 8 9", "8.25"),
    ("1.05x10 8 <9", "8"),
    ("4x2.5 4.001x2.50", "10.00125"),
  )
  expect picked(readings, uncertain()).mean is some(found) and found.equals(number(expected))
}

test "there's no mean without an uncertainty, without a number, or in a conflict" {
  expect picked("8").mean is none
  expect picked(each("", "0.4", "9 11.01"), uncertain()).mean is none
}
