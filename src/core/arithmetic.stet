// Arithmetic on ranges. Each function claims that its result has every value that the operation
// could give, and that exact numbers give an exact result. For ranges, it's only tested that the
// result has no other values.
import ./bounds { Bounds, End }
import ./fraction { Fraction }
import ./rational { Rational }

pub fn negated(a: Bounds) -> Bounds {
  claim result.is_exact() == a.is_exact()
  claim every x: Rational {
    if is_just(a, x) { is_just(result, x.negated()) }
  }

  claim every x: Rational { result.could_be(x.negated()) == a.could_be(x) }
  claim every x: Rational { result.could_be(x) == a.could_be(x.negated()) }

  Bounds { low: negated_end(a.high), high: negated_end(a.low) }
}

fn negated_end(given: End?) -> End? {
  end = try given
  End { at: end.at.negated(), is_included: end.is_included }
}

pub fn sum(a: Bounds, b: Bounds) -> Bounds {
  claim if a.is_exact() and b.is_exact() { result.is_exact() }
  claim every x: Rational, y: Rational {
    if a.could_be(x) and b.could_be(y) { result.could_be(x.plus(y)) }
  } by {
    if a.low is some(p) and b.low is some(q) {
      rational.sums_keep_order(p.at.value(), x, q.at.value(), y)
    }

    if a.high is some(p) and b.high is some(q) {
      rational.sums_keep_order(x, p.at.value(), y, q.at.value())
    }
  }

  Bounds { low: sum_of_ends(a.low, b.low), high: sum_of_ends(a.high, b.high) }
}

fn sum_of_ends(first: End?, second: End?) -> End? {
  (a, b) = (try first, try second)
  End { at: a.at.plus(b.at), is_included: a.is_included and b.is_included }
}

// This is much quicker than a `product`, since it compares no fractions.
pub fn scaled(a: Bounds, factor: Fraction) -> Bounds {
  claim if a.is_exact() { result.is_exact() }
  claim every x: Rational {
    if a.could_be(x) { result.could_be(x.times(factor.value())) }
  } by {
    if a.low is some(p) {
      rational.scaling_keeps_order(p.at.value(), x, factor.value())
    }

    if a.high is some(p) {
      rational.scaling_keeps_order(x, p.at.value(), factor.value())
    }
  }

  if factor.is_zero() { return bounds.exactly(factor) }
  (low, high) = (scaled_end(a.low, factor), scaled_end(a.high, factor))
  if factor.is_negative() { Bounds { low: high, high: low } } else { Bounds { low, high } }
}

fn scaled_end(given: End?, factor: Fraction) -> End? {
  end = try given
  End { at: end.at.times(factor), is_included: end.is_included }
}

pub fn larger(a: Bounds, b: Bounds) -> Bounds {
  claim if a.is_exact() and b.is_exact() { result.is_exact() }
  claim every x: Rational, y: Rational {
    if a.could_be(x) and b.could_be(y) { result.could_be(x.max(y)) }
  } by {
    // The larger value is over its own low end, and through the other value, over the other's.
    if a.low is some(p) { rational.order_is_transitive(p.at.value(), x, y) }
    if b.low is some(q) { rational.order_is_transitive(q.at.value(), y, x) }
  }

  Bounds { low: a.overlap(b).low, high: a.cover(b).high }
}

pub fn smaller(a: Bounds, b: Bounds) -> Bounds {
  claim if a.is_exact() and b.is_exact() { result.is_exact() }
  claim every x: Rational, y: Rational {
    if a.could_be(x) and b.could_be(y) { result.could_be(x.min(y)) }
  } by {
    // If `y` is the smaller value, it's under the other's high end.
    if a.high is some(p) { rational.order_is_transitive(y, x, p.at.value()) }

    // Likewise, if `x` is the smaller value, it's under the other's high end.
    if b.high is some(q) { rational.order_is_transitive(x, y, q.at.value()) }
  }

  Bounds { low: a.cover(b).low, high: a.overlap(b).high }
}

// A range that has no negative values, and so always has a low end.
data Magnitude { low: End, high: End? }

spec fn Magnitude.could_be(self, x: Rational) -> Bool {
  @low.at.value().top >= 0 and bounds.is_over(x, @low) and bounds.is_under(x, @high)
}

// Returns the values from zero up, or none if there aren't any.
fn from_zero(a: Bounds) -> Magnitude? {
  claim every x: Rational {
    if is_just(a, x) and result is some(part) { is_at(part.low, x) and is_at(part.high, x) }
  }

  claim every x: Rational {
    if a.could_be(x) and x.top >= 0 { result is some(part) and part.could_be(x) }
  }

  low = if a.low is some(end) and not end.at.is_negative() {
    end
  } else {
    bounds.including(fraction.whole(0))
  }

  if Bounds { low, high: a.high }.is_empty() { return none }
  Magnitude { low, high: a.high }
}

fn Magnitude.is_zero(self) -> Bool { @high is some(end) and end.at.is_zero() }
fn Magnitude.has_zero(self) -> Bool { @low.is_included and @low.at.is_zero() }

fn Magnitude.times(self, other: Magnitude) -> Bounds {
  claim every x: Rational, y: Rational {
    if is_at(@low, x) and is_at(@high, x) and is_at(other.low, y) and is_at(other.high, y) {
      is_just(result, x.times(y))
    }
  } by {
    rational.products_of_equals(@low.at.value(), x, other.low.at.value(), y)
    if @high is some(p) and other.high is some(q) {
      rational.products_of_equals(p.at.value(), x, q.at.value(), y)
    }
  }

  claim every x: Rational, y: Rational {
    if @could_be(x) and other.could_be(y) { result.could_be(x.times(y)) }
  } by {
    rational.products_keep_order(@low.at.value(), x, other.low.at.value(), y)
    if @high is some(p) and other.high is some(q) {
      rational.products_keep_order(x, p.at.value(), y, q.at.value())
    }
  }

  if @is_zero() or other.is_zero() { return bounds.exactly(fraction.whole(0)) }
  low = End {
    at: @low.at.times(other.low.at),
    is_included: (@low.is_included and other.low.is_included) or @has_zero() or other.has_zero(),
  }

  Bounds { low, high: product_of_ends(@high, other.high) }
}

fn product_of_ends(first: End?, second: End?) -> End? {
  (a, b) = (try first, try second)
  End { at: a.at.times(b.at), is_included: a.is_included and b.is_included }
}

spec fn is_just(a: Bounds, x: Rational) -> Bool { is_at(a.low, x) and is_at(a.high, x) }

spec fn is_at(given: End?, x: Rational) -> Bool {
  given is some(end) and end.is_included and end.at.value().equals(x)
}

spec fn is_none_or_just(given: Bounds?, x: Rational) -> Bool {
  if given is some(a) { is_just(a, x) } else { true }
}

// Returns the products of the values from zero up, or none if there aren't any.
fn product_from_zero(a: Bounds, b: Bounds) -> Bounds? {
  claim every x: Rational, y: Rational {
    if is_just(a, x) and is_just(b, y) { is_none_or_just(result, x.times(y)) }
  }

  claim every x: Rational, y: Rational {
    if a.could_be(x) and b.could_be(y) and x.top >= 0 and y.top >= 0 {
      result is some(products) and products.could_be(x.times(y))
    }
  }

  (try from_zero(a)).times(try from_zero(b))
}

fn cover_of(first: Bounds?, second: Bounds?) -> Bounds? {
  claim every x: Rational {
    if is_none_or_just(first, x) and is_none_or_just(second, x) { is_none_or_just(result, x) }
  }

  claim every x: Rational {
    if (first is some(a) and a.could_be(x)) or (second is some(b) and b.could_be(x)) {
      result is some(both) and both.could_be(x)
    }
  }

  a = first else return second
  a.cover(second else return a)
}

// Splits each range at zero, and covers the four products.
pub fn product(a: Bounds, b: Bounds) -> Bounds {
  claim if a.is_exact() and b.is_exact() { result.is_exact() } by {
    if a.low is some(p) and b.low is some(q) {
      (x, y) = (p.at.value(), q.at.value())
      prove is_just(a, x) and is_just(b, y)
      prove is_just(negated(a), x.negated()) and is_just(negated(b), y.negated())
      prove x.negated().times(y.negated()) == x.times(y)
      prove x.negated().times(y) == x.times(y).negated()
      prove x.times(y.negated()) == x.times(y).negated()
      prove is_just(result, x.times(y))
    }
  }

  claim every x: Rational, y: Rational {
    if a.could_be(x) and b.could_be(y) { result.could_be(x.times(y)) }
  } by {
    prove x.negated().times(y.negated()) == x.times(y)
    prove x.negated().times(y) == x.times(y).negated()
    prove x.times(y.negated()) == x.times(y).negated()
  }

  (minus_a, minus_b) = (negated(a), negated(b))
  same_signs = cover_of(product_from_zero(a, b), product_from_zero(minus_a, minus_b))
  mixed_signs = cover_of(product_from_zero(minus_a, b), product_from_zero(a, minus_b))
  cover_of(same_signs, mixed_signs.map(sizes => negated(sizes)))
    else panic("neither range is empty")
}

// Returns one divided by each value, or none if one of them could be zero.
pub fn inverse(a: Bounds) -> Bounds? {
  claim if a.is_exact() and result is some(inverses) { inverses.is_exact() }
  claim if a.has_a_value() and result is none { a.could_be(Rational { top: 0, bottom: 1 }) }
  claim every x: Rational {
    if a.could_be(x) and result is some(inverses) { x.top != 0 and inverses.could_be(x.inverse()) }
  }

  if inverse_if_positive(a) is some(inverses) { return inverses }
  negated(try inverse_if_positive(negated(a)))
}

fn inverse_if_positive(a: Bounds) -> Bounds? {
  claim every x: Rational {
    if a.could_be(x) and result is some(inverses) { x.top > 0 and inverses.could_be(x.inverse()) }
  }

  zero = bounds.excluding(fraction.whole(0))
  if not bounds.starts_from(a.low, zero) { return none }
  Bounds { low: inverse_end(a.high) else zero, high: inverse_end(a.low) }
}

// An end at zero has no inverse, and nor has one that isn't there.
fn inverse_end(given: End?) -> End? {
  end = try given
  if end.at.is_negative() or end.at.is_zero() { return none }
  End { at: end.at.inverse(), is_included: end.is_included }
}
