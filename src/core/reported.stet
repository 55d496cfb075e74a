// The value that a client is shown. This is the only place where anything is rounded.
import ./bounds { Bounds, End }
import ./rational { Rational }
import ./rounding { Rounded, Rounding }

pub type Reported =
  | number(Rounded)
  | less_than(Rounded)
  | at_most(Rounded)
  | greater_than(Rounded)
  | at_least(Rounded)
  | between(Rounded, Rounded)
  | unknown

// Whether a client who reads this has been told the truth, if the value is really `x`.
pub spec fn Reported.is_true_of(self, x: Rational, ties: Round) -> Bool {
  match self {
    :number(shown) => shown.comes_from(x, ties)
    :less_than(high) => x.is_below(high.value())
    :at_most(high) => x.is_at_most(high.value())
    :greater_than(low) => low.value().is_below(x)
    :at_least(low) => low.value().is_at_most(x)
    :between(low, high) => low.value().is_at_most(x) and x.is_at_most(high.value())
    :unknown => true
  }
}

pub spec fn Reported.says_none_is_there(self) -> Bool {
  match self {
    :number(shown) => shown.value().top == 0
    :less_than(high) | :at_most(high) | :between(_, high) => high.value().top <= 0
    :greater_than(_) | :at_least(_) | :unknown => false
  }
}

// Whether the range has a value, and each one that it has rounds to `shown`.
pub spec fn all_round_to(known: Bounds, shown: Rounded, ties: Round) -> Bool {
  (any x: Rational { known.could_be(x) }) and every x: Rational {
    if known.could_be(x) { shown.comes_from(x, ties) }
  }
}

// Returns one number if all the values round to it. Otherwise the ends are rounded outward, so that
// rounding never makes a range look narrower than it is.
pub fn report(known: Bounds, rule: Rounding) -> Reported {
  claim every x: Rational {
    if known.could_be(x) { result.is_true_of(x, rule.ties.mode) }
  }

  claim if known.reaches_above_zero() { not result.says_none_is_there() }

  // A client isn't given a range where the laboratory knows the number.
  claim every shown: Rounded {
    if rule.has_places_of(shown)
        and shown.value().top != 0
        and all_round_to(known, shown, rule.ties.mode) {
      result is :number(number) and number.is_same_as(shown)
    }
  }

  if single_number(known, rule) is some(shown) { return :number(shown) }
  high = known.high else {
    low = known.low else return :unknown
    return if low.at.is_zero() and low.is_included { :unknown } else { floor_of(low, rule) }
  }

  low = known.low else return ceiling_of(high, rule)
  floor = rule.apply(low.at, :floor)
  if floor.is_zero() {
    ceiling_of(high, rule)
  } else {
    :between(floor, rule.apply(high.at, :ceiling))
  }
}

// Only a value that's exactly zero is shown as zero.
fn single_number(known: Bounds, rule: Rounding) -> Rounded? {
  claim every x: Rational {
    if known.could_be(x) and result is some(shown) { shown.comes_from(x, rule.ties.mode) }
  } by {
    if result is some(shown) and known.low is some(first) and known.high is some(last) {
      rounding.rounds_alike_between(shown, first.at.value(), x, last.at.value(), rule.ties.mode)
    }
  }

  claim if known.reaches_above_zero() and result is some(shown) { shown.value().top != 0 }

  (low, high) = ((try known.low).at, (try known.high).at)
  rounded = rule.apply(low, rule.ties.mode)
  if not rounded.is_same_as(rule.apply(high, rule.ties.mode)) { return none }
  if rounded.is_zero() and not (low.is_zero() and high.is_zero()) { return none }
  rounded
}

fn ceiling_of(high: End, rule: Rounding) -> Reported {
  claim every x: Rational {
    if bounds.is_under(x, high) { result.is_true_of(x, rule.ties.mode) }
  }

  claim if high.at.value().top > 0 { not result.says_none_is_there() }

  shown = rule.apply(high.at, :ceiling)
  if high.is_included and shown.equals(high.at) { :at_most(shown) } else { :less_than(shown) }
}

fn floor_of(low: End, rule: Rounding) -> Reported {
  claim every x: Rational {
    if bounds.is_over(x, low) { result.is_true_of(x, rule.ties.mode) }
  }

  claim not result.says_none_is_there()

  shown = rule.apply(low.at, :floor)
  if low.is_included and shown.equals(low.at) { :at_least(shown) } else { :greater_than(shown) }
}

// Returns none if there's nothing to show.
pub fn Reported.words(self) -> Text? {
  match self {
    :number(shown) => "{shown}"
    :less_than(high) => "<{high}"
    :at_most(high) => "<={high}"
    :greater_than(low) => ">{low}"
    :at_least(low) => ">={low}"
    :between(low, high) => "{low} to {high}"
    :unknown => none
  }
}
