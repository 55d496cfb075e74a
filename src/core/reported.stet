// The value that a client is shown. This is the only place where anything is rounded.
import ./bounds { Bounds, End }
import ./numeral { Numeral }
import ./rational { Rational }
import ./rounding { Rounded, Rounding, Ties }
import ./wording { Statement }

pub type Reported =
  | number(Rounded)
  | less_than(Rounded)
  | at_most(Rounded)
  | greater_than(Rounded)
  | at_least(Rounded)
  | between(Rounded, Rounded)
  | unknown

// Whether a client who reads this has been told the truth, if the value is really `x`.
pub spec fn Reported.is_true_of(self, x: Rational, rule: Rounding) -> Bool {
  match self {
    :number(shown) => rule.gives(x, rule.ties.mode, shown.numeral())
    :less_than(high) => x.is_below(high.value())
    :at_most(high) => x.is_at_most(high.value())
    :greater_than(low) => low.value().is_below(x)
    :at_least(low) => low.value().is_at_most(x)
    :between(low, high) => low.value().is_at_most(x) and x.is_at_most(high.value())
    :unknown => true
  }
}

pub spec fn Reported.says_none_is_there(self) -> Bool {
  match self {
    :number(shown) => shown.value().top == 0
    :less_than(high) | :at_most(high) | :between(_, high) => high.value().top <= 0
    :greater_than(_) | :at_least(_) | :unknown => false
  }
}

spec fn Reported.floor(self) -> Rounded? {
  match self {
    :greater_than(low) | :at_least(low) | :between(low, _) => low
    :number(_) | :less_than(_) | :at_most(_) | :unknown => none
  }
}

spec fn Reported.ceiling(self) -> Rounded? {
  match self {
    :less_than(high) | :at_most(high) | :between(_, high) => high
    :number(_) | :greater_than(_) | :at_least(_) | :unknown => none
  }
}

// Whether the range has a value, and each one that it has rounds to `shown`.
pub spec fn all_round_to(known: Bounds, shown: Numeral, rule: Rounding) -> Bool {
  known.has_a_value() and every x: Rational {
    if known.could_be(x) { rule.gives(x, rule.ties.mode, shown) }
  }
}

spec fn is_only_zero(known: Bounds) -> Bool {
  every x: Rational {
    if known.could_be(x) { x.top == 0 }
  }
}

// Returns one number if all the values round to it. Otherwise the ends are rounded outward, so that
// rounding never makes a range look narrower than it is.
pub fn report(known: Bounds, rule: Rounding) -> Reported {
  claim every x: Rational {
    if known.could_be(x) { result.is_true_of(x, rule) }
  }

  claim if known.reaches_above_zero() { not result.says_none_is_there() }

  // A client isn't given a range where the laboratory knows the number.
  claim every shown: Numeral {
    if shown.units != 0 and all_round_to(known, shown, rule) {
      result is :number(number) and number.numeral() == shown
    }
  }

  claim if known.has_a_value() {
    (result is :number(shown) and shown.value().top == 0) == is_only_zero(known)
  }

  // Otherwise each end is shown as closely as the rule allows. Only a low end of zero is left out.
  claim if result is not :number(_) and known.high is some(high) {
    result.ceiling() is some(shown) and rule.gives(high.at.value(), :ceiling, shown.numeral())
  }

  claim if result is not :number(_) and known.low is some(low) {
    if result.floor() is some(shown) {
      rule.gives(low.at.value(), :floor, shown.numeral())
    } else {
      low.at.value().top == 0
        or any zero: Numeral { zero.units == 0 and rule.gives(low.at.value(), :floor, zero) }
    }
  }

  claim if known.has_a_value() and result is :at_most(end) | :at_least(end) {
    known.could_be(end.value())
  }

  // Nothing is shown only if the result could be anything from zero up.
  claim every x: Rational {
    if result is :unknown and x.top >= 0 { known.could_be(x) }
  }

  if single_number(known, rule) is some(shown) { return :number(shown) }
  high = known.high else {
    low = known.low else return :unknown
    return if low.at.is_zero() and low.is_included { :unknown } else { floor_of(low, rule) }
  }

  low = known.low else return ceiling_of(high, rule)
  floor = rule.apply(low.at, :floor)
  if floor.is_zero() {
    ceiling_of(high, rule)
  } else {
    :between(floor, rule.apply(high.at, :ceiling))
  }
}

// Only a value that's exactly zero is shown as zero.
fn single_number(known: Bounds, rule: Rounding) -> Rounded? {
  claim every x: Rational {
    if known.could_be(x) and result is some(shown) {
      rule.gives(x, rule.ties.mode, shown.numeral())
    }
  } by {
    if result is some(shown) and rule.fits(shown.numeral()) {
      values_round_as_ends_do(known, shown.numeral(), rule, x)
    }
  }

  claim if known.reaches_above_zero() and result is some(shown) { shown.value().top != 0 }
  claim if known.has_a_value() {
    (result is some(shown) and shown.value().top == 0) == is_only_zero(known)
  } by {
    prove every x: Rational {
      if known.could_be(x) and is_only_zero(known) {
        known.low is some(first)
          and first.at.value().top == 0
          and known.high is some(last)
          and last.at.value().top == 0
      }
    } by {
      bounds.low_end_is_tight(known, x, Rational { top: 0, bottom: 1 })
      bounds.high_end_is_tight(known, x, Rational { top: 0, bottom: 1 })
    }
  }

  claim every shown: Numeral {
    if shown.units != 0 and all_round_to(known, shown, rule) {
      result is some(number) and number.numeral() == shown
    }
  } by {
    prove every x: Rational {
      if known.could_be(x) { ends_round_to(known, shown, rule) }
    } by {
      ends_round_as_values_do(known, shown, rule, x)
    }

    if known.low is some(first) and known.high is some(last) {
      (down, up) = (mode_at_low(first, rule.ties), mode_at_high(last, rule.ties))
      rounding.has_one_result(
        rule,
        first.at.value(),
        down,
        shown,
        rule.apply(first.at, down).numeral(),
      )
      rounding.has_one_result(rule, last.at.value(), up, shown, rule.apply(last.at, up).numeral())
    }
  }

  (low, high) = (try known.low, try known.high)
  rounded = rule.apply(low.at, mode_at_low(low, rule.ties))
  if not rounded.is_same_as(rule.apply(high.at, mode_at_high(high, rule.ties))) { return none }
  if rounded.is_zero() and not (low.at.is_zero() and high.at.is_zero()) { return none }
  rounded
}

// An excluded end stands for the values just inside it. So if it's a tie, it's rounded toward them,
// whatever the rule does with ties.
fn mode_at_low(low: End, ties: Ties) -> Round {
  if low.is_included { ties.mode } else if low.at.is_negative() { :half_down } else { :half_up }
}

fn mode_at_high(high: End, ties: Ties) -> Round {
  if high.is_included { ties.mode } else if high.at.is_negative() { :half_up } else { :half_down }
}

fn ceiling_of(high: End, rule: Rounding) -> Reported {
  claim every x: Rational {
    if bounds.is_under(x, high) { result.is_true_of(x, rule) }
  }

  claim if high.at.value().top > 0 { not result.says_none_is_there() }
  claim result is :less_than(shown) | :at_most(shown)
    and rule.gives(high.at.value(), :ceiling, shown.numeral())
  claim if result is :at_most(shown) { high.is_included and shown.value().equals(high.at.value()) }

  shown = rule.apply(high.at, :ceiling)
  if high.is_included and shown.equals(high.at) { :at_most(shown) } else { :less_than(shown) }
}

fn floor_of(low: End, rule: Rounding) -> Reported {
  claim every x: Rational {
    if bounds.is_over(x, low) { result.is_true_of(x, rule) }
  }

  claim not result.says_none_is_there()
  claim result is :greater_than(shown) | :at_least(shown)
    and rule.gives(low.at.value(), :floor, shown.numeral())
  claim if result is :at_least(shown) { low.is_included and shown.value().equals(low.at.value()) }

  shown = rule.apply(low.at, :floor)
  if low.is_included and shown.equals(low.at) { :at_least(shown) } else { :greater_than(shown) }
}

spec fn Reported.statement(self) -> Statement? {
  match self {
    :number(shown) => :number(shown.written())
    :less_than(high) => :less_than(high.written())
    :at_most(high) => :at_most(high.written())
    :greater_than(low) => :greater_than(low.written())
    :at_least(low) => :at_least(low.written())
    :between(low, high) => :between(low.written(), high.written())
    :unknown => none
  }
}

// Returns none if there's nothing to show.
pub fn Reported.words(self) -> Text? {
  claim (result is none) == (self is :unknown)
  claim if result is some(words) { wording.read(words) == @statement() }

  claim every x: Rational, rule: Rounding {
    if result is some(words) and @is_true_of(x, rule) { wording.is_true(words, x, rule) }
  }

  claim if result is some(words) { wording.says_none_is_there(words) == @says_none_is_there() }

  match self {
    :number(shown) => "{shown}"
    :less_than(high) => "<{high}"
    :at_most(high) => "<={high}"
    :greater_than(low) => ">{low}"
    :at_least(low) => ">={low}"
    :between(low, high) => "{low} to {high}"
    :unknown => none
  }
}

spec fn ends_round_to(known: Bounds, shown: Numeral, rule: Rounding) -> Bool {
  known.low is some(low)
    and rule.gives(low.at.value(), mode_at_low(low, rule.ties), shown)
    and known.high is some(high)
    and rule.gives(high.at.value(), mode_at_high(high, rule.ties), shown)
}

proof fn values_round_as_ends_do(known: Bounds, shown: Numeral, rule: Rounding, x: Rational) {
  require known.could_be(x), rule.fits(shown), ends_round_to(known, shown, rule)
  claim rule.gives(x, rule.ties.mode, shown)

  rounding.lies_between_ties(rule, shown, x, rule.ties.mode)
  if known.low is some(low) and known.high is some(high) {
    rounding.lies_between_ties(rule, shown, low.at.value(), mode_at_low(low, rule.ties))
    rounding.lies_between_ties(rule, shown, high.at.value(), mode_at_high(high, rule.ties))
    rational.order_is_transitive(rule.lower_edge(shown).tie_below(), low.at.value(), x)
    rational.order_is_transitive(x, high.at.value(), rule.upper_edge(shown).tie_above())
  }
}

proof fn ends_round_as_values_do(known: Bounds, shown: Numeral, rule: Rounding, x: Rational) {
  require known.could_be(x), shown.units != 0, all_round_to(known, shown, rule)
  claim ends_round_to(known, shown, rule)

  (floor, ceiling) = (rule.lower_edge(shown).tie_below(), rule.upper_edge(shown).tie_above())
  prove every y: Rational {
    if known.could_be(y) { floor.is_at_most(y) and y.is_at_most(ceiling) }
  } by {
    rounding.lies_between_ties(rule, shown, y, rule.ties.mode)
  }

  bounds.low_end_is_tight(known, x, floor)
  bounds.high_end_is_tight(known, x, ceiling)
  if known.low is some(low) and known.high is some(high) {
    rounding.lies_between_ties(rule, shown, low.at.value(), mode_at_low(low, rule.ties))
    rounding.lies_between_ties(rule, shown, high.at.value(), mode_at_high(high, rule.ties))
    rational.order_is_transitive(low.at.value(), x, high.at.value())
    rational.order_is_transitive(low.at.value(), x, ceiling)
    rational.order_is_transitive(floor, x, high.at.value())
    prove if low.is_included { known.could_be(low.at.value()) }
    prove if high.is_included { known.could_be(high.at.value()) }
  }
}
