import ./examples { figures, places, range }

fn shown(known: Str, rule: Rounding) -> Text? { report(range(known), rule).words() }

test "a result is one number if all of its values round to it" {
  expect shown("12.345", figures(3)) == "12.3"
  expect shown("[12,12.04)", figures(3)) == "12.0"
  expect shown("[9.96,10.4]", figures(2)) == "10"
}

test "the ends of a range are rounded outward" {
  (known, expected) = each(
    ("[12.19,12.51)", "12.1 to 12.6"),
    ("[0,0.51)", "<0.6"),
    ("[0,0.5)", "<0.5"),
    ("[0,0.5]", "<=0.5"),
    ("[0,0.49]", "<0.5"),
    ("(100.09,)", ">100.0"),
    ("[100,)", ">=100.0"),
    ("(-0.31,0.2]", "-0.4 to 0.2"),
    ("(,-1)", "<-1.0"),
  )
  expect shown(known, places(1)) == expected
}

test "nothing is shown as zero unless it's exactly zero" {
  expect shown("[0,0.001)", places(0)) == "<1"
  expect shown("0.004", places(2)) == "<0.01"
  expect shown("-0.004", places(2)) == "-0.01 to 0.00"
  expect shown("0", places(2)) == "0.00"
}

test "a result that could be anything has no value to show" {
  expect shown(each("[0,)", "(,)"), figures(2)) is none
}
