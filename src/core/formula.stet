// A total's formula, and the range of values that it could have.
import ./amount { Amount }
import ./arithmetic
import ./bounds { Bounds }
import ./fraction { Fraction }
import ./rational { Rational }

pub type Operator = plus | minus | times | divided_by | max | min
pub type Formula = number(Amount) | name(Text) | apply(Operator, Formula, Formula)

// What a formula gives if `truth` has the real value of each name. It's none if it divides by zero.
pub spec fn true_value(formula: Formula, truth: Map<Text, Fraction>) -> Rational? {
  match formula {
    :number(amount) => amount.value()
    :name(name) => (try truth.get(name)).value()
    :apply(operator, left, right) =>
      true_step(operator, try true_value(left, truth), try true_value(right, truth))
  }
}

pub spec fn true_step(operator: Operator, x: Rational, y: Rational) -> Rational? {
  match operator {
    :plus => x.plus(y)
    :minus => x.plus(y.negated())
    :times => x.times(y)
    :divided_by => if y.top == 0 { none } else { x.times(y.inverse()) }
    :max => x.max(y)
    :min => x.min(y)
  }
}

// Whether `truth` gives each input a value that it could have.
pub spec fn is_possible(truth: Map<Text, Fraction>, inputs: Map<Text, Bounds>) -> Bool {
  every name, known in inputs {
    truth.get(name) is some(real) and known.could_be(real.value())
  }
}

pub spec fn are_exact(inputs: Map<Text, Bounds>) -> Bool {
  every _, known in inputs { known.is_exact() }
}

// Returns none if the formula might divide by zero, since it may then have no value at all.
pub fn Formula.evaluate(self, inputs: Map<Text, Bounds>) -> Bounds? {
  require @uses_only(inputs)
  claim every truth: Map<Text, Fraction> {
    if is_possible(truth, inputs) and result is some(known) {
      true_value(self, truth) is some(x) and known.could_be(x)
    }
  }

  claim every truth: Map<Text, Fraction> {
    if is_possible(truth, inputs) and are_exact(inputs) and true_value(self, truth) is not none {
      result is some(known) and known.is_exact()
    }
  }

  match self {
    :number(amount) => bounds.exactly(amount.fraction())
    :name(name) => inputs[name]
    :apply(operator, left, right) =>
      step(operator, try left.evaluate(inputs), try right.evaluate(inputs))
  }
}

pub fn Formula.uses_only(self, inputs: Map<Text, Bounds>) -> Bool {
  match self {
    :number(_) => true
    :name(name) => inputs.has(name)
    :apply(_, left, right) => left.uses_only(inputs) and right.uses_only(inputs)
  }
}

fn step(operator: Operator, a: Bounds, b: Bounds) -> Bounds? {
  claim every x: Rational, y: Rational {
    if a.could_be(x) and b.could_be(y) and result is some(known) {
      true_step(operator, x, y) is some(z) and known.could_be(z)
    }
  }

  claim operator is :divided_by or result is not none
  claim if result is none and b.has_a_value() { b.could_be(Rational { top: 0, bottom: 1 }) }
  claim if a.is_exact() and b.is_exact() and result is some(known) { known.is_exact() }

  match operator {
    :plus => arithmetic.sum(a, b)
    :minus => arithmetic.sum(a, arithmetic.negated(b))
    :times => arithmetic.product(a, b)
    :divided_by => arithmetic.product(a, try arithmetic.inverse(b))
    :max => arithmetic.larger(a, b)
    :min => arithmetic.smaller(a, b)
  }
}

// Returns how many numbers and names the formula has.
pub fn Formula.term_count(self) -> Int {
  if self is :apply(_, left, right) { left.term_count() + right.term_count() } else { 1 }
}
