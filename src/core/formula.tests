import ./examples { is_range, range }
import ./syntax

fn evaluated(text: Str) -> Bounds? {
  var inputs = Map<Text, Bounds>()
  inputs["found"] = range("12")
  inputs["absent"] = range("[0,0.5)")
  inputs["high"] = range("(100,)")
  syntax.parse(text).evaluate(inputs)
}

test "operators bind as they do in arithmetic" {
  (text, expected) = each(
    ("1 + 2 * 3", "7"),
    ("(1 + 2) * 3", "9"),
    ("10 - 3 - 2", "5"),
    ("12/2/3", "2"),
    ("-2 * -found + 1", "25"),
    ("1 / 3 * 3", "1"),
    ("max(1, found, 3) - min(4, 2)", "10"),
  )
  expect is_range(evaluated(text), expected)
}

test "bounds are carried through a formula" {
  (text, expected) = each(
    ("found + absent + absent", "[12,13)"),
    ("found - absent", "(11.5,12]"),
    ("found / high", "(0,0.12)"),
    ("high / 50 + absent / 2", "(2,)"),
    ("max(absent - 0.2, 0)", "[0,0.3)"),
  )
  expect is_range(evaluated(text), expected)
}

test "what might divide by zero has no value, whatever is done with it" {
  expect evaluated(each("found / absent", "1 / 0", "0 * (1 / absent)", "min(1 / absent, 3)"))
    is none
}
