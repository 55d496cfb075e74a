import ./examples { is_range, range }

test "a cover is no wider than it has to be" {
  expect is_range(range("[0,1)").cover(range("5")), "[0,5]")
  expect is_range(range("[0,1)").cover(range("1")), "[0,1]")
  expect is_range(range("(100,)").cover(range("100")), "[100,)")
}

test "ranges that only touch overlap if both include that value" {
  expect is_range(range("(100,)").overlap(range("[0,500)")), "(100,500)")
  expect not range("[0,1]").overlap(range("[1,2]")).is_empty()
  expect range("[0,1)").overlap(range("[1,2]")).is_empty()
  expect range("[0,1]").overlap(range("(1,2]")).is_empty()
}
