// Rounding rules. A `Rounded` has no arithmetic, so it can be shown but not calculated with.
import big { Integer }
import json { Json }
import ./amount
import ./fraction { Fraction }
import ./rational { Rational }

pub type Precision = decimal_places | significant_figures
pub type Digits = Int where 0 <= it <= 18

pub table Ties | mode: Round {
  half_even    | :half_even
  half_up      | :half_up
}

pub data Rounding is Json { to: Precision, digits: Digits, ties: Ties = :half_even }
  where to is :decimal_places or digits > 0, "needs at least one significant figure"

// The number is `units` divided by ten to the power `places`, which may be negative.
pub type Rounded { units: Integer, places: Int }

pub spec fn Rounded.value(self) -> Rational {
  Rational { top: @units.value() * big.power(10, -@places), bottom: big.power(10, @places) }
}

// Whether this is what `x` gives when it's rounded to as many places as this has.
pub spec fn Rounded.comes_from(self, x: Rational, mode: Round) -> Bool {
  big.is_rounded_quotient(
    @units.value(),
    x.top * big.power(10, @places),
    x.bottom * big.power(10, -@places),
    mode,
  )
}

pub fn Rounded.is_zero(self) -> Bool {
  claim result == (@value().top == 0)

  @units.is_zero()
}

pub fn Rounded.equals(self, exact: Fraction) -> Bool {
  claim result == (@value().is_at_most(exact.value()) and exact.value().is_at_most(@value()))

  fraction.decimal(@units, -@places).equals(exact)
}

pub fn Rounded.is_same_as(self, other: Rounded) -> Bool {
  claim result == (@units.value() == other.units.value() and @places == other.places)

  @units.compare(other.units) == 0 and @places == other.places
}

pub Rounded is Shown {
  fn text(self) -> Text { amount.decimal_text(@units, @places) }
}

// Whether the rule asks for decimal places, and for as many as `shown` has.
pub spec fn Rounding.has_places_of(self, shown: Rounded) -> Bool {
  @to is :decimal_places and shown.places == @digits
}

pub fn Rounding.apply(self, exact: Fraction, mode: Round) -> Rounded {
  claim result.comes_from(exact.value(), mode)
  claim if @to is :decimal_places { result.places == @digits }
  claim if mode is :floor { result.value().is_at_most(exact.value()) }
  claim if mode is :ceiling { exact.value().is_at_most(result.value()) }

  if @to is :decimal_places { return to_places(exact, @digits, mode) }
  if exact.is_zero() { return to_places(exact, 0, mode) }

  places = @digits - 1 - leading_power(exact)
  rounded = to_places(exact, places, mode)

  // 9.996 to three figures is 10.0, and not 10.00. This starts again from the exact number.
  if digit_count(rounded.units) > @digits { to_places(exact, places - 1, mode) } else { rounded }
}

fn to_places(exact: Fraction, places: Int, mode: Round) -> Rounded {
  claim result.comes_from(exact.value(), mode) and result.places == places
  claim if mode is :floor { result.value().is_at_most(exact.value()) }
  claim if mode is :ceiling { exact.value().is_at_most(result.value()) }

  scaled = exact.times(power_of_ten(places))
  units = scaled.top.div_rounded(scaled.bottom, mode) else panic("a denominator isn't zero")
  Rounded { units, places }
}

// Returns the power of ten of a number's first digit, which is 2 for 123 and -2 for 0.05.
fn leading_power(exact: Fraction) -> Int {
  size = if exact.is_negative() { exact.negated() } else { exact }
  estimate = digit_count(size.top) - digit_count(size.bottom)
  if size.is_below(power_of_ten(estimate)) { estimate - 1 } else { estimate }
}

fn digit_count(n: Integer) -> Int { n.magnitude.decimal().size }
fn power_of_ten(exponent: Int) -> Fraction { fraction.decimal(Integer.from_int(1), exponent) }

// The numbers that are half of the last place below and above this one.
pub spec fn Rounded.tie_below(self) -> Rational { @halves(2 * @units.value() - 1) }
pub spec fn Rounded.tie_above(self) -> Rational { @halves(2 * @units.value() + 1) }

spec fn Rounded.halves(self, count: Int) -> Rational {
  Rational { top: count * big.power(10, -@places), bottom: 2 * big.power(10, @places) }
}

// Whether a tie that's next to this number is rounded to it.
pub spec fn Rounded.wins_tie(self, is_farther_from_zero: Bool, mode: Round) -> Bool {
  if mode is :half_even {
    @units.value() % 2 == 0
  } else {
    is_farther_from_zero == (mode is :half_up)
  }
}

// What rounds to a number is all that's between its two ties, and any tie that it wins.
pub proof fn lies_between_ties(shown: Rounded, x: Rational, mode: Round) {
  require mode is :half_even | :half_up | :half_down

  spec is_high_enough = if shown.wins_tie(shown.value().top > 0, mode) {
    shown.tie_below().is_at_most(x)
  } else {
    shown.tie_below().is_below(x)
  }

  spec is_low_enough = if shown.wins_tie(shown.value().top < 0, mode) {
    x.is_at_most(shown.tie_above())
  } else {
    x.is_below(shown.tie_above())
  }

  claim shown.comes_from(x, mode) == (is_high_enough and is_low_enough)
}

// Only one number is a correct rounding to the rule's places, so `apply` returns that one.
pub proof fn has_one_result(rule: Rounding, exact: Fraction, mode: Round, shown: Rounded) {
  require mode is :half_even | :half_up | :half_down
  claim if rule.has_places_of(shown) and shown.comes_from(exact.value(), mode) {
    rule.apply(exact, mode).is_same_as(shown)
  }
}
