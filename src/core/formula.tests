import ./examples { is_range, range }
import ./syntax

fn example_inputs() -> Map<Text, Bounds> {
  var inputs = Map<Text, Bounds>()
  inputs["found"] = range("12")
  inputs["absent"] = range("[0,0.5)")
  inputs["high"] = range("(100,)")
  inputs
}

fn evaluated(text: Str) -> Bounds? { syntax.parse(text).evaluate(example_inputs()) }

test "operators bind as they do in arithmetic" {
  (text, expected) = each(
    ("1 + 2 * 3", "7"),
    ("(1 + 2) * 3", "9"),
    ("10 - 3 - 2", "5"),
    ("12/2/3", "2"),
    ("-2 * -found + 1", "25"),
    ("1 / 3 * 3", "1"),
    ("max(1, found, 3) - min(4, 2)", "10"),
  )
  expect is_range(evaluated(text), expected)
}

test "bounds are carried through a formula" {
  (text, expected) = each(
    ("found + absent + absent", "[12,13)"),
    ("found - absent", "(11.5,12]"),
    ("found / high", "(0,0.12)"),
    ("high / 50 + absent / 2", "(2,)"),
    ("max(absent - 0.2, 0)", "[0,0.3)"),
  )
  expect is_range(evaluated(text), expected)
}

test "a name is one value throughout a weighted sum" {
  (text, expected) = each(
    ("found + absent - absent", "12"),
    ("high - high", "0"),
    ("(found - absent) / 50 + absent / 2", "[0.24,0.48)"),
    ("found * absent - absent * 14", "(-1,0]"),
    ("(absent - absent + 2) * high - high", "(100,)"),
    ("found / (high + 4 - high)", "3"),
    ("max(3 * absent - absent, 0.2) * 2", "[0.4,2)"),
  )
  expect is_range(evaluated(text), expected)
}

// These are wider than the values that they could have. See README.md's first limit.
test "a name ranges by itself on each side of any other step" {
  (text, expected) = each(
    ("high / (high + found)", "(0,)"),
    ("absent * (1 - absent)", "[0,0.5)"),
    ("max(found - absent, 0) + absent", "(11.5,12.5)"),
  )
  expect is_range(evaluated(text), expected)
}

// Works out each step from the ranges of its two sides alone.
fn step_by_step(formula: Formula, inputs: Map<Text, Bounds>) -> Bounds? {
  match formula {
    :number(amount) => bounds.exactly(amount.fraction())
    :name(name) => inputs[name]
    :apply(operator, left, right) => {
      (a, b) = (try step_by_step(left, inputs), try step_by_step(right, inputs))
      match operator {
        :plus => arithmetic.sum(a, b)
        :minus => arithmetic.sum(a, arithmetic.negated(b))
        :times => arithmetic.product(a, b)
        :divided_by => arithmetic.product(a, try arithmetic.inverse(b))
        :max => arithmetic.larger(a, b)
        :min => arithmetic.smaller(a, b)
      }
    }
  }
}

type Input = found | absent | high
type Shape = number(i8) | input(Input) | apply(Operator, Shape, Shape)

fn Shape.formula(self) -> Formula {
  match self {
    :number(tenths) => :number(Amount { units: tenths, places: 1 })
    :input(input) => :name(input.name)
    :apply(operator, left, right) => :apply(operator, left.formula(), right.formula())
  }
}

test "no formula's range is wider than it would be step by step" (shape: Shape) {
  plain = step_by_step(shape.formula(), example_inputs()) else return
  expect shape.formula().evaluate(example_inputs()) is some(known)
    and bounds.starts_from(known.low, plain.low)
    and bounds.ends_by(known.high, plain.high)
}

test "what might divide by zero has no value, whatever is done with it" {
  expect evaluated(each("found / absent", "1 / 0", "0 * (1 / absent)", "min(1 / absent, 3)"))
    is none
  expect evaluated(each("1 / (high - high)", "1 / absent - 1 / absent")) is none
}
