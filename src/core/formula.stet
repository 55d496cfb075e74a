// A total's formula, and the range of values that it could have.
import ./amount { Amount }
import ./arithmetic
import ./bounds { Bounds }
import ./fraction { Fraction }
import ./rational { Rational }
import ./weighted_sum { WeightedSum, are_possible, of_range, of_unknown }

pub type Operator = plus | minus | times | divided_by | max | min
pub type Formula = number(Amount) | name(Text) | apply(Operator, Formula, Formula)

// What a formula gives if `truth` has the real value of each name. It's none if it divides by zero.
pub spec fn true_value(formula: Formula, truth: Map<Text, Fraction>) -> Rational? {
  match formula {
    :number(amount) => amount.value()
    :name(name) => (try truth.get(name)).value()
    :apply(operator, left, right) =>
      true_step(operator, try true_value(left, truth), try true_value(right, truth))
  }
}

pub spec fn true_step(operator: Operator, x: Rational, y: Rational) -> Rational? {
  match operator {
    :plus => x.plus(y)
    :minus => x.plus(y.negated())
    :times => x.times(y)
    :divided_by => if y.top == 0 { none } else { x.times(y.inverse()) }
    :max => x.max(y)
    :min => x.min(y)
  }
}

// Whether `truth` gives each input a value that it could have.
pub spec fn is_possible(truth: Map<Text, Fraction>, inputs: Map<Text, Bounds>) -> Bool {
  every name, known in inputs {
    truth.get(name) is some(real) and known.could_be(real.value())
  }
}

pub spec fn are_exact(inputs: Map<Text, Bounds>) -> Bool {
  every _, known in inputs { known.is_exact() }
}

// Returns none if the formula might divide by zero, since it may then have no value at all.
pub fn Formula.evaluate(self, inputs: Map<Text, Bounds>) -> Bounds? {
  require @uses_only(inputs)
  claim every truth: Map<Text, Fraction> {
    if is_possible(truth, inputs) and result is some(known) {
      true_value(self, truth) is some(x) and known.could_be(x)
    }
  }

  claim every truth: Map<Text, Fraction> {
    if is_possible(truth, inputs) and are_exact(inputs) and true_value(self, truth) is not none {
      result is some(known) and known.is_exact()
    }
  }

  // A name that's exact, or is only mentioned once, loses nothing by being a plain range.
  names = inputs.keys().filter(name => inputs[name].only_value() is none and @mentions(name) > 1)
  unknowns = names.map(name => inputs[name])
  (try @to_sum(inputs, names, unknowns)).range(unknowns)
}

spec fn values_of(names: [Text], truth: Map<Text, Fraction>) -> [Rational] {
  names.map(name => truth.get(name)?.value() else Rational { top: 0, bottom: 1 })
}

// `unknowns` has the range of each of `names`.
fn Formula.to_sum(
  self,
  inputs: Map<Text, Bounds>,
  names: [Text],
  unknowns: [Bounds],
) -> WeightedSum? {
  proved require names.size == unknowns.size, every name in names { inputs.has(name) }
  claim if result is some(sum) { sum.weights.size == names.size }
  claim every truth: Map<Text, Fraction> {
    if is_possible(truth, inputs)
        and are_possible(values_of(names, truth), unknowns)
        and result is some(sum) {
      true_value(self, truth) is some(x) and sum.could_be(x, values_of(names, truth))
    }
  }

  claim every truth: Map<Text, Fraction> {
    if is_possible(truth, inputs)
        and are_exact(inputs)
        and names.size == 0
        and true_value(self, truth) is not none {
      result is some(sum) and sum.is_exact()
    }
  }

  match self {
    :number(amount) => of_range(bounds.exactly(amount.fraction()), names.size)
    :name(name) => if names.find(name) is some(position) {
      of_unknown(position, names.size)
    } else {
      of_range(inputs[name], names.size)
    }
    :apply(operator, left, right) => {
      (a, b) = (try left.to_sum(inputs, names, unknowns), try right.to_sum(inputs, names, unknowns))
      step(operator, a, b, unknowns)
    }
  }
}

// Adding, subtracting and scaling by an exact number keep the weights. Anything else goes by the
// range of each side.
fn step(operator: Operator, a: WeightedSum, b: WeightedSum, unknowns: [Bounds]) -> WeightedSum? {
  proved require a.weights.size == unknowns.size, b.weights.size == unknowns.size
  claim if result is some(sum) { sum.weights.size == unknowns.size }
  claim every x: Rational, y: Rational, values: List<Rational> {
    if are_possible(values, unknowns)
        and a.could_be(x, values)
        and b.could_be(y, values)
        and result is some(sum) {
      true_step(operator, x, y) is some(z) and sum.could_be(z, values)
    }
  }

  claim operator is :divided_by or result is not none
  claim if result is none and b.range(unknowns).has_a_value() {
    b.range(unknowns).could_be(Rational { top: 0, bottom: 1 })
  }

  claim every y: Rational, values: List<Rational> {
    if result is none and b.is_exact() and b.could_be(y, values) { y.top == 0 }
  }

  claim if a.is_exact() and b.is_exact() and result is some(sum) { sum.is_exact() }

  count = unknowns.size
  match operator {
    :plus => a.plus(b)
    :minus => a.plus(b.times(fraction.whole(-1)))
    :times => product(a, b, unknowns)
    :divided_by => product(a, of_range(try arithmetic.inverse(b.range(unknowns)), count), unknowns)
    :max => of_range(arithmetic.larger(a.range(unknowns), b.range(unknowns)), count)
    :min => of_range(arithmetic.smaller(a.range(unknowns), b.range(unknowns)), count)
  }
}

fn product(a: WeightedSum, b: WeightedSum, unknowns: [Bounds]) -> WeightedSum {
  proved require a.weights.size == unknowns.size, b.weights.size == unknowns.size
  claim result.weights.size == unknowns.size
  claim if a.is_exact() and b.is_exact() { result.is_exact() }
  claim every x: Rational, y: Rational, values: List<Rational> {
    if are_possible(values, unknowns) and a.could_be(x, values) and b.could_be(y, values) {
      result.could_be(x.times(y), values)
    }
  }

  if b.only_value() is some(factor) { return a.times(factor) }
  if a.only_value() is some(factor) { return b.times(factor) }
  of_range(arithmetic.product(a.range(unknowns), b.range(unknowns)), unknowns.size)
}

fn Formula.mentions(self, wanted: Str) -> Int {
  match self {
    :number(_) => 0
    :name(name) => if name == wanted { 1 } else { 0 }
    :apply(_, left, right) => left.mentions(wanted) + right.mentions(wanted)
  }
}

pub fn Formula.uses_only(self, inputs: Map<Text, Bounds>) -> Bool {
  match self {
    :number(_) => true
    :name(name) => inputs.has(name)
    :apply(_, left, right) => left.uses_only(inputs) and right.uses_only(inputs)
  }
}

// Returns how many numbers and names the formula has.
pub fn Formula.term_count(self) -> Int {
  if self is :apply(_, left, right) { left.term_count() + right.term_count() } else { 1 }
}
