// The rational numbers of mathematics, which claims use for "any value that a result could have".
// Nothing here is built into the program.

pub spec data Rational { top: Int, bottom: Int } where bottom > 0

pub spec fn Rational.is_at_most(self, other: Rational) -> Bool {
  @top * other.bottom <= other.top * @bottom
}

pub spec fn Rational.is_below(self, other: Rational) -> Bool {
  @top * other.bottom < other.top * @bottom
}

pub spec fn Rational.equals(self, other: Rational) -> Bool {
  @top * other.bottom == other.top * @bottom
}

pub spec fn Rational.negated(self) -> Rational { Rational { top: -@top, bottom: @bottom } }

pub spec fn Rational.plus(self, other: Rational) -> Rational {
  Rational { top: @top * other.bottom + other.top * @bottom, bottom: @bottom * other.bottom }
}

pub spec fn Rational.times(self, other: Rational) -> Rational {
  Rational { top: @top * other.top, bottom: @bottom * other.bottom }
}

pub spec fn Rational.inverse(self) -> Rational {
  require @top != 0

  if @top > 0 {
    Rational { top: @bottom, bottom: @top }
  } else {
    Rational { top: -@bottom, bottom: -@top }
  }
}

pub spec fn Rational.max(self, other: Rational) -> Rational {
  if @is_below(other) { other } else { self }
}

pub spec fn Rational.min(self, other: Rational) -> Rational {
  if @is_below(other) { self } else { other }
}

// A number that's strictly between the two, if they differ.
pub spec fn Rational.toward(self, other: Rational) -> Rational {
  Rational { top: @top + other.top, bottom: @bottom + other.bottom }
}

pub proof fn order_is_transitive(a: Rational, b: Rational, c: Rational) {
  claim if a.is_at_most(b) and b.is_at_most(c) { a.is_at_most(c) }
  claim if a.is_below(b) and b.is_at_most(c) { a.is_below(c) }
  claim if a.is_at_most(b) and b.is_below(c) { a.is_below(c) }
}

pub proof fn sums_keep_order(a: Rational, b: Rational, c: Rational, d: Rational) {
  claim if a.is_at_most(b) and c.is_at_most(d) { a.plus(c).is_at_most(b.plus(d)) }
  claim if a.is_below(b) and c.is_at_most(d) { a.plus(c).is_below(b.plus(d)) }
  claim if a.is_at_most(b) and c.is_below(d) { a.plus(c).is_below(b.plus(d)) }
}

pub proof fn products_keep_order(a: Rational, b: Rational, c: Rational, d: Rational) {
  require a.top >= 0, c.top >= 0, a.is_at_most(b), c.is_at_most(d)
  claim a.times(c).is_at_most(b.times(d))
  claim if a.is_below(b) and d.top > 0 { a.times(c).is_below(b.times(d)) }
  claim if c.is_below(d) and b.top > 0 { a.times(c).is_below(b.times(d)) }

  whole_products_keep_order(a.top * b.bottom, b.top * a.bottom, c.top * d.bottom, d.top * c.bottom)
}

// A negative factor turns the order around.
pub proof fn scaling_keeps_order(a: Rational, b: Rational, factor: Rational) {
  spec first = if factor.top > 0 { a.times(factor) } else { b.times(factor) }
  spec second = if factor.top > 0 { b.times(factor) } else { a.times(factor) }

  claim if a.is_at_most(b) { first.is_at_most(second) }
  claim if a.is_below(b) and factor.top != 0 { first.is_below(second) }

  gap = b.top * a.bottom - a.top * b.bottom
  stretch = factor.top.abs() * factor.bottom
  prove second.top * first.bottom - first.top * second.bottom == gap * stretch
}

pub proof fn scaling_distributes(sum: Rational, a: Rational, b: Rational, factor: Rational) {
  require sum.equals(a.plus(b))
  claim sum.times(factor).equals(a.times(factor).plus(b.times(factor)))
}

pub proof fn products_of_equals(a: Rational, b: Rational, c: Rational, d: Rational) {
  require a.equals(b), c.equals(d)
  claim a.times(c).equals(b.times(d))
}

proof fn whole_products_keep_order(a: Int, b: Int, c: Int, d: Int) {
  require 0 <= a <= b, 0 <= c <= d
  claim a * c <= b * d
  claim if (a < b and d > 0) or (c < d and b > 0) { a * c < b * d }
}
