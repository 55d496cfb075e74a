import ./examples { range }

fn verdict(known: Str, limit: Str) -> Verdict? { Limit.read(limit)?.judge(range(known)) }

test "a result is within if all of its values are" {
  expect verdict(each("9.9", "10.000", "[0,10)", "[2,10]", "(,3)"), "10") == :within
  expect verdict(each("0.99", "[0,1)"), "<1") == :within
}

test "a result is over if all of its values are" {
  expect verdict(each("10.000000000000001", "(10,)", "(10,11)"), "10") == :over
  expect verdict(each("1", "[1,)"), "<1") == :over
}

test "a result that could be either is undetermined" {
  expect verdict(each("[0,10.1)", "[10,11)", "(9,)", "(,)"), "10") == :undetermined
  expect verdict("[0,1]", "<1") == :undetermined
  expect verdict("[0,1)", "0") == :undetermined
}

test "every limit reads back from its text" (limit: Limit) {
  expect Limit.read(limit.text()) == limit
}
