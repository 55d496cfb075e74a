import ./examples { is_range, range }

test "a sum carries both ends" {
  expect is_range(sum(range("12"), range("[0,0.5)")), "[12,12.5)")
  expect is_range(sum(range("(100,)"), range("[0,0.5)")), "(100,)")
  expect is_range(sum(range("3"), negated(range("[0,0.5)"))), "(2.5,3]")
}

test "a product is no wider than it has to be, whatever the signs" {
  (a, b, expected) = each(
    ("[0,0.5)", "4", "[0,2)"),
    ("[0,0.5)", "-4", "(-2,0]"),
    ("[0,0.5)", "(100,)", "[0,)"),
    ("0", "(,)", "0"),
    ("(0,1]", "(0,1]", "(0,1]"),
    ("[-2,3)", "(-5,4]", "(-15,12)"),
    ("[-2,-1]", "(,-3)", "(3,)"),
    ("[-1,1]", "(100,)", "(,)"),
  )
  expect is_range(product(range(a), range(b)), expected)
  expect is_range(product(range(b), range(a)), expected)
}

test "only a range without zero has an inverse" {
  expect is_range(inverse(range("[2,4)")), "(0.25,0.5]")
  expect is_range(inverse(range("(100,)")), "(0,0.01)")
  expect is_range(inverse(range("(0,2]")), "[0.5,)")
  expect is_range(inverse(range("[-2,0)")), "(,-0.5]")
  expect inverse(range(each("0", "[0,0.5)", "(-1,1)", "(-1,0]", "(,)"))) is none
}

test "the larger and the smaller of two ranges" {
  expect is_range(larger(range("(-0.3,0.2]"), range("0")), "[0,0.2]")
  expect is_range(smaller(range("(100,)"), range("[0,500)")), "[0,500)")
  expect is_range(smaller(range("(100,)"), range("7")), "7")
}
