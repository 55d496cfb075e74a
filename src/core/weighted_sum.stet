// A part of a formula, which remembers how much it has of each unknown. Ranges alone would forget
// that, so `a + b - b` would be in doubt twice over for `b`, though it doesn't depend on `b` at
// all.
import big { Integer }
import ./arithmetic
import ./bounds { Bounds }
import ./fraction { Fraction }
import ./rational { Rational }

// Its value is each unknown times its weight, plus something in `rest`, all over `divisor`.
// Fractions aren't reduced, so if each weight had its own divisor, their total would be very long.
pub type WeightedSum { pub readonly weights: List<Integer>, rest: Bounds, divisor: Integer }
  claim @divisor.value() > 0

// Whether it could be `x`, if the unknowns really have these values.
pub spec fn WeightedSum.could_be(self, x: Rational, values: [Rational]) -> Bool {
  values.size == @weights.size
    and @rest.could_be(left_over(x, @divisor.value(), weighted(@weights, values, values.size)))
}

pub spec fn WeightedSum.is_exact(self) -> Bool { @weights.size == 0 and @rest.is_exact() }

pub spec fn are_possible(values: [Rational], unknowns: [Bounds]) -> Bool {
  values.size == unknowns.size and every at in 0..values.size { unknowns[at].could_be(values[at]) }
}

// What the rest has to be for the sum to be `x`, if the unknowns give this `part`.
spec fn left_over(x: Rational, divisor: Int, part: Rational) -> Rational {
  x.times(whole(divisor)).plus(part.negated())
}

// Adds up the first `count` values, each times its weight.
spec fn weighted(weights: [Integer], values: [Rational], count: Int) -> Rational {
  decreases max(count, 0)

  if not (1 <= count <= min(weights.size, values.size)) { return whole(0) }
  last = values[count - 1].times(whole(weights[count - 1].value()))
  weighted(weights, values, count - 1).plus(last)
}

spec fn whole(n: Int) -> Rational { Rational { top: n, bottom: 1 } }

// Returns a sum that has none of the `count` unknowns.
pub fn of_range(known: Bounds, count: Size) -> WeightedSum {
  claim result.weights.size == count
  claim if count == 0 and known.is_exact() { result.is_exact() }
  claim every x: Rational, values: List<Rational> {
    if values.size == count and known.could_be(x) { result.could_be(x, values) }
  } by {
    zeros_add_nothing(result.weights, values, 0, count)
    bounds.equals_are_alike(known, x, left_over(x, 1, weighted(result.weights, values, count)))
  }

  WeightedSum {
    weights: List.filled(count, Integer.from_int(0)),
    rest: known,
    divisor: Integer.from_int(1),
  }
}

pub fn of_unknown(position: Int, count: Size) -> WeightedSum {
  proved require 0 <= position < count
  claim result.weights.size == count
  claim every values: List<Rational> {
    if values.size == count { result.could_be(values[position], values) }
  } by {
    zeros_add_nothing(result.weights, values, 0, position)
    zeros_add_nothing(result.weights, values, position + 1, count)
    prove weighted(result.weights, values, position + 1).equals(values[position])
    prove weighted(result.weights, values, count).equals(values[position])
  }

  WeightedSum {
    weights: List.filled_by(count, at => Integer.from_int(if at == position { 1 } else { 0 })),
    rest: bounds.exactly(fraction.whole(0)),
    divisor: Integer.from_int(1),
  }
}

pub fn WeightedSum.times(self, factor: Fraction) -> WeightedSum {
  claim result.weights.size == @weights.size
  claim if @is_exact() { result.is_exact() }
  claim every x: Rational, z: Rational, values: List<Rational> {
    if @could_be(x, values) and z.equals(x.times(factor.value())) { result.could_be(z, values) }
  }

  @scaled(factor.top, factor.bottom)
}

fn WeightedSum.scaled(self, top: Integer, bottom: Integer) -> WeightedSum {
  proved require bottom.value() > 0
  spec factor = Rational { top: top.value(), bottom: bottom.value() }

  claim result.weights.size == @weights.size
  claim result.divisor.value() == @divisor.value() * bottom.value()
  claim if @is_exact() { result.is_exact() }
  claim every x: Rational, z: Rational, values: List<Rational> {
    if @could_be(x, values) and z.equals(x.times(factor)) { result.could_be(z, values) }
  } by {
    weights_scale(@weights, top.value(), result.weights, values, values.size)
    (before, after) =
      (weighted(@weights, values, values.size), weighted(result.weights, values, values.size))
    bounds.equals_are_alike(
      result.rest,
      left_over(x, @divisor.value(), before).times(whole(top.value())),
      left_over(z, result.divisor.value(), after),
    )
  }

  WeightedSum {
    weights: @weights.map(weight => weight.mul(top)),
    rest: arithmetic.scaled(@rest, fraction.decimal(top, 0)),
    divisor: @divisor.mul(bottom),
  }
}

pub fn WeightedSum.plus(self, other: WeightedSum) -> WeightedSum {
  proved require @weights.size == other.weights.size
  claim result.weights.size == @weights.size
  claim if @is_exact() and other.is_exact() { result.is_exact() }
  claim every x: Rational, y: Rational, values: List<Rational> {
    if @could_be(x, values) and other.could_be(y, values) { result.could_be(x.plus(y), values) }
  }

  over_one_divisor(@scaled(other.divisor, other.divisor), other.scaled(@divisor, @divisor))
}

fn over_one_divisor(a: WeightedSum, b: WeightedSum) -> WeightedSum {
  proved require a.weights.size == b.weights.size, a.divisor.value() == b.divisor.value()
  claim result.weights.size == a.weights.size
  claim if a.is_exact() and b.is_exact() { result.is_exact() }
  claim every x: Rational, y: Rational, values: List<Rational> {
    if a.could_be(x, values) and b.could_be(y, values) { result.could_be(x.plus(y), values) }
  } by {
    (count, divisor) = (values.size, a.divisor.value())
    weights_add(a.weights, b.weights, result.weights, values, count)
    (p, q) = (weighted(a.weights, values, count), weighted(b.weights, values, count))
    both = weighted(result.weights, values, count)
    left_overs_add(x, y, divisor, p, q, both)
    bounds.equals_are_alike(
      result.rest,
      left_over(x, divisor, p).plus(left_over(y, divisor, q)),
      left_over(x.plus(y), divisor, both),
    )
  }

  WeightedSum {
    weights: List.filled_by(a.weights.size, at => a.weights[at].add(b.weights[at])),
    rest: arithmetic.sum(a.rest, b.rest),
    divisor: a.divisor,
  }
}

// Returns none unless it has the same value whatever the unknowns are.
pub fn WeightedSum.only_value(self) -> Fraction? {
  claim if @is_exact() { result is not none }
  claim every x: Rational, values: List<Rational> {
    if @could_be(x, values) and result is some(only) { x.equals(only.value()) }
  } by {
    zeros_add_nothing(@weights, values, 0, values.size)
    bounds.equals_are_alike(
      @rest,
      left_over(x, @divisor.value(), weighted(@weights, values, values.size)),
      x.times(whole(@divisor.value())),
    )
  }

  if @weights.any(weight => not weight.is_zero()) { return none }
  (try @rest.only_value()).times(fraction.decimal(@divisor, 0).inverse())
}

// Returns the values that it could have, given the range of each unknown.
pub fn WeightedSum.range(self, unknowns: [Bounds]) -> Bounds {
  proved require unknowns.size == @weights.size
  claim if @is_exact() { result.is_exact() }
  claim every x: Rational, values: List<Rational> {
    if are_possible(values, unknowns) and @could_be(x, values) { result.could_be(x) }
  } by {
    part = weighted(@weights, values, values.size)
    undivided = left_over(x, @divisor.value(), part).plus(part)
    bounds.equals_are_alike(result, undivided.times(whole(@divisor.value()).inverse()), x)
  }

  total = arithmetic.sum(@rest, weighted_range(@weights, unknowns))
  arithmetic.scaled(total, fraction.decimal(@divisor, 0).inverse())
}

fn weighted_range(weights: [Integer], unknowns: [Bounds]) -> Bounds {
  proved require unknowns.size == weights.size
  claim if weights.size == 0 { result.is_exact() }
  claim every values: List<Rational> {
    if are_possible(values, unknowns) { result.could_be(weighted(weights, values, values.size)) }
  }

  var total = bounds.exactly(fraction.whole(0))
  for at, weight in weights {
    invariant at > 0 or total.is_exact()
    invariant every values: List<Rational> {
      if are_possible(values, unknowns) { total.could_be(weighted(weights, values, at)) }
    }

    if weight.is_zero() {
      prove every values: List<Rational> {
        if are_possible(values, unknowns) { total.could_be(weighted(weights, values, at + 1)) }
      } by {
        bounds.equals_are_alike(
          total,
          weighted(weights, values, at),
          weighted(weights, values, at + 1),
        )
      }

      continue
    }

    total = arithmetic.sum(total, arithmetic.scaled(unknowns[at], fraction.decimal(weight, 0)))
  }

  total
}

proof fn zeros_add_nothing(weights: [Integer], values: [Rational], from: Int, to: Int) {
  require 0 <= from <= to <= weights.size, weights.size == values.size
  require every at in from..to { weights[at].value() == 0 }
  claim weighted(weights, values, to).equals(weighted(weights, values, from))
  decreases to - from

  if from < to { zeros_add_nothing(weights, values, from, to - 1) }
}

proof fn weights_scale(
  before: [Integer],
  factor: Int,
  after: [Integer],
  values: [Rational],
  count: Int,
) {
  require 0 <= count <= values.size, before.size == values.size, after.size == values.size
  require every at in 0..count { after[at].value() == before[at].value() * factor }
  claim weighted(after, values, count) == weighted(before, values, count).times(whole(factor))
  decreases count

  if count > 0 { weights_scale(before, factor, after, values, count - 1) }
}

proof fn weights_add(a: [Integer], b: [Integer], both: [Integer], values: [Rational], count: Int) {
  require 0 <= count <= values.size,
    a.size == values.size,
    b.size == values.size,
    both.size == values.size
  require every at in 0..count { both[at].value() == a[at].value() + b[at].value() }
  claim tops_add(
    weighted(a, values, count),
    weighted(b, values, count),
    weighted(both, values, count),
  )
  decreases count

  if count > 0 { weights_add(a, b, both, values, count - 1) }
}

spec fn tops_add(p: Rational, q: Rational, both: Rational) -> Bool {
  p.bottom == both.bottom and q.bottom == both.bottom and p.top + q.top == both.top
}

proof fn left_overs_add(
  x: Rational,
  y: Rational,
  divisor: Int,
  p: Rational,
  q: Rational,
  both: Rational,
) {
  require tops_add(p, q, both)
  claim left_over(x, divisor, p)
    .plus(left_over(y, divisor, q))
    .equals(left_over(x.plus(y), divisor, both))

  (apart, together) =
    (left_over(x, divisor, p).plus(left_over(y, divisor, q)), left_over(x.plus(y), divisor, both))

  // One is the other with its top and its bottom multiplied by the same number.
  prove apart.top == together.top * both.bottom
  prove apart.bottom == together.bottom * both.bottom  // It's the same factor.
}
