// What's known about a quantity: the range of values that it could have. An exact reading is a
// range of one value, and "<0.5" is everything from zero up to 0.5, without 0.5 itself.
import ./fraction { Fraction }
import ./rational { Rational }

pub data End { at: Fraction, is_included: Bool }

// An end that's none means that the range goes on forever on that side.
pub data Bounds { low: End?, high: End? }

pub spec fn is_over(x: Rational, low: End?) -> Bool {
  end = low else return true
  if end.is_included { end.at.value().is_at_most(x) } else { end.at.value().is_below(x) }
}

pub spec fn is_under(x: Rational, high: End?) -> Bool {
  end = high else return true
  if end.is_included { x.is_at_most(end.at.value()) } else { x.is_below(end.at.value()) }
}

pub spec fn Bounds.could_be(self, x: Rational) -> Bool { is_over(x, @low) and is_under(x, @high) }

pub spec fn Bounds.has_a_value(self) -> Bool {
  any x: Rational { @could_be(x) }
}

// Whether the range is a single value.
pub spec fn Bounds.is_exact(self) -> Bool {
  @low is some(low)
    and @high is some(high)
    and low.is_included
    and high.is_included
    and low.at.value().equals(high.at.value())
}

pub spec fn Bounds.reaches_above_zero(self) -> Bool {
  end = @high else return true
  end.at.value().top > 0
}

// One of the range's values, unless it has none.
pub spec fn Bounds.example(self) -> Rational {
  match (@low, @high) {
    (some(low), some(high)) => low.at.value().toward(high.at.value())
    (some(low), none) => low.at.value().plus(Rational { top: 1, bottom: 1 })
    (none, some(high)) => high.at.value().plus(Rational { top: -1, bottom: 1 })
    (none, none) => Rational { top: 0, bottom: 1 }
  }
}

pub fn including(at: Fraction) -> End { End { at, is_included: true } }
pub fn excluding(at: Fraction) -> End { End { at, is_included: false } }

pub fn exactly(at: Fraction) -> Bounds {
  claim result.could_be(at.value())

  Bounds { low: including(at), high: including(at) }
}

// Whether the first high end is at least as tight as the second.
pub fn ends_by(first: End?, second: End?) -> Bool {
  claim every x: Rational {
    if result {
      not is_under(x, first) or is_under(x, second)
    } else {
      not is_under(x, second) or is_under(x, first)
    }
  }

  b = second else return true
  a = first else return false
  if a.is_included and not b.is_included { a.at.is_below(b.at) } else { not b.at.is_below(a.at) }
}

// Whether the first low end is at least as tight as the second.
pub fn starts_from(first: End?, second: End?) -> Bool {
  claim every x: Rational {
    if result {
      not is_over(x, first) or is_over(x, second)
    } else {
      not is_over(x, second) or is_over(x, first)
    }
  }

  b = second else return true
  a = first else return false
  if a.is_included and not b.is_included { b.at.is_below(a.at) } else { not a.at.is_below(b.at) }
}

// Returns the narrowest range that has every value of both.
pub fn Bounds.cover(take self, other: Bounds) -> Bounds {
  claim every x: Rational {
    if (old self).could_be(x) or other.could_be(x) { result.could_be(x) }
  }

  Bounds {
    low: if starts_from(@low, other.low) { other.low } else { @low },
    high: if ends_by(@high, other.high) { other.high } else { @high },
  }
}

// Returns the values that are in both, which may be none at all.
pub fn Bounds.overlap(take self, other: Bounds) -> Bounds {
  claim every x: Rational {
    result.could_be(x) == ((old self).could_be(x) and other.could_be(x))
  }

  Bounds {
    low: if starts_from(@low, other.low) { @low } else { other.low },
    high: if ends_by(@high, other.high) { @high } else { other.high },
  }
}

pub fn Bounds.is_empty(self) -> Bool {
  claim result == not @has_a_value() by { prove result or @could_be(@example()) }

  low = @low else return false
  high = @high else return false
  if low.is_included and high.is_included {
    high.at.is_below(low.at)
  } else {
    not low.at.is_below(high.at)
  }
}

// Returns none unless the range is a single value.
pub fn Bounds.only_value(self) -> Fraction? {
  claim (result is not none) == @is_exact()
  claim every x: Rational {
    if result is some(only) and @could_be(x) { x.equals(only.value()) }
  }

  (low, high) = (try @low, try @high)
  if low.is_included and high.is_included and low.at.equals(high.at) { low.at } else { none }
}

pub proof fn equals_are_alike(known: Bounds, x: Rational, y: Rational) {
  require known.could_be(x), x.equals(y)
  claim known.could_be(y)
}

// If a range has a value, such as `x`, and none under `floor`, then its low end isn't under it
// either.
pub proof fn low_end_is_tight(known: Bounds, x: Rational, floor: Rational) {
  require known.could_be(x),
    every y: Rational {
      if known.could_be(y) { floor.is_at_most(y) }
    }

  claim known.low is some(low) and floor.is_at_most(low.at.value())

  under = if known.low is some(low) {
    low.at.value().toward(floor)
  } else {
    Rational { top: floor.top - 1, bottom: floor.bottom }
  }

  rational.order_is_transitive(under, floor, x)
  if known.high is some(high) { rational.order_is_transitive(under, x, high.at.value()) }

  // The range would have this value, if its low end were under `floor`.
  prove if under.is_below(floor) { not known.could_be(under) }
}

pub proof fn high_end_is_tight(known: Bounds, x: Rational, ceiling: Rational) {
  require known.could_be(x),
    every y: Rational {
      if known.could_be(y) { y.is_at_most(ceiling) }
    }

  claim known.high is some(high) and high.at.value().is_at_most(ceiling)

  over = if known.high is some(high) {
    high.at.value().toward(ceiling)
  } else {
    Rational { top: ceiling.top + 1, bottom: ceiling.bottom }
  }

  rational.order_is_transitive(x, ceiling, over)
  if known.low is some(low) { rational.order_is_transitive(low.at.value(), x, over) }

  // The range would have this value, if its high end were over `ceiling`.
  prove if ceiling.is_below(over) { not known.could_be(over) }
}

// If a range ends after `end`, then one of its values is over it.
pub proof fn has_value_over(known: Bounds, end: End) {
  claim if known.has_a_value() and not ends_by(known.high, end) {
    any y: Rational { known.could_be(y) and not is_under(y, end) }
  }

  prove every x: Rational {
    if known.could_be(x) and not ends_by(known.high, end) {
      any y: Rational { known.could_be(y) and not is_under(y, end) }
    }
  } by {
    if every y: Rational { not known.could_be(y) or is_under(y, end) } {
      high_end_is_tight(known, x, end.at.value())
    }
  }
}

pub proof fn has_value_under(known: Bounds, end: End) {
  claim if known.has_a_value() and not starts_from(known.low, end) {
    any y: Rational { known.could_be(y) and not is_over(y, end) }
  }

  prove every x: Rational {
    if known.could_be(x) and not starts_from(known.low, end) {
      any y: Rational { known.could_be(y) and not is_over(y, end) }
    }
  } by {
    if every y: Rational { not known.could_be(y) or is_over(y, end) } {
      low_end_is_tight(known, x, end.at.value())
    }
  }
}

pub proof fn one_value_is_exact(known: Bounds, only: Rational) {
  require known.has_a_value(),
    every y: Rational {
      if known.could_be(y) { y.equals(only) }
    }

  claim known.is_exact()

  prove every x: Rational {
    if known.could_be(x) { known.is_exact() }
  } by {
    low_end_is_tight(known, x, only)
    high_end_is_tight(known, x, only)
  }
}
