// Rounding rules. A `Rounded` has no arithmetic, so it can be shown but not calculated with.
import big { Integer }
import json { Json }
import ./amount
import ./fraction { Fraction }
import ./rational { Rational }

pub type Precision = decimal_places | significant_figures
pub type Digits = Int where 0 <= it <= 18

pub table Ties | mode: Round {
  half_even    | :half_even
  half_up      | :half_up
}

pub data Rounding is Json { to: Precision, digits: Digits, ties: Ties = :half_even }
  where to is :decimal_places or digits > 0, "needs at least one significant figure"

// The number is `units` divided by ten to the power `places`, which may be negative.
pub type Rounded { units: Integer, places: Int }

pub spec fn Rounded.value(self) -> Rational {
  Rational { top: @units.value() * big.power(10, -@places), bottom: big.power(10, @places) }
}

// Whether this is what `x` gives when it's rounded to as many places as this has.
pub spec fn Rounded.comes_from(self, x: Rational, mode: Round) -> Bool {
  big.is_rounded_quotient(
    @units.value(),
    x.top * big.power(10, @places),
    x.bottom * big.power(10, -@places),
    mode,
  )
}

pub fn Rounded.is_zero(self) -> Bool {
  claim result == (@value().top == 0)

  @units.is_zero()
}

pub fn Rounded.equals(self, exact: Fraction) -> Bool {
  claim result == (@value().is_at_most(exact.value()) and exact.value().is_at_most(@value()))

  fraction.decimal(@units, -@places).equals(exact)
}

pub fn Rounded.is_same_as(self, other: Rounded) -> Bool {
  claim result == (@units.value() == other.units.value() and @places == other.places)

  @units.compare(other.units) == 0 and @places == other.places
}

pub Rounded is Shown {
  fn text(self) -> Text { amount.decimal_text(@units, @places) }
}

// Whether the rule asks for decimal places, and for as many as `shown` has.
pub spec fn Rounding.has_places_of(self, shown: Rounded) -> Bool {
  @to is :decimal_places and shown.places == @digits
}

pub fn Rounding.apply(self, exact: Fraction, mode: Round) -> Rounded {
  claim result.comes_from(exact.value(), mode)
  claim if @to is :decimal_places { result.places == @digits }
  claim if mode is :floor { result.value().is_at_most(exact.value()) }
  claim if mode is :ceiling { exact.value().is_at_most(result.value()) }

  if @to is :decimal_places { return to_places(exact, @digits, mode) }
  if exact.is_zero() { return to_places(exact, 0, mode) }

  places = @digits - 1 - leading_power(exact)
  rounded = to_places(exact, places, mode)

  // 9.996 to three figures is 10.0, and not 10.00. This starts again from the exact number.
  if digit_count(rounded.units) > @digits { to_places(exact, places - 1, mode) } else { rounded }
}

fn to_places(exact: Fraction, places: Int, mode: Round) -> Rounded {
  claim result.comes_from(exact.value(), mode) and result.places == places
  claim if mode is :floor { result.value().is_at_most(exact.value()) }
  claim if mode is :ceiling { exact.value().is_at_most(result.value()) }

  scaled = exact.times(power_of_ten(places))
  units = scaled.top.div_rounded(scaled.bottom, mode) else panic("a denominator isn't zero")
  Rounded { units, places }
}

// Returns the power of ten of a number's first digit, which is 2 for 123 and -2 for 0.05.
fn leading_power(exact: Fraction) -> Int {
  size = if exact.is_negative() { exact.negated() } else { exact }
  estimate = digit_count(size.top) - digit_count(size.bottom)
  if size.is_below(power_of_ten(estimate)) { estimate - 1 } else { estimate }
}

fn digit_count(n: Integer) -> Int { n.magnitude.decimal().size }
fn power_of_ten(exponent: Int) -> Fraction { fraction.decimal(Integer.from_int(1), exponent) }

// If two numbers round to the same one, so does everything between them.
pub proof fn rounds_alike_between(
  shown: Rounded,
  low: Rational,
  x: Rational,
  high: Rational,
  mode: Round,
) {
  require low.is_at_most(x), x.is_at_most(high)
  claim if shown.comes_from(low, mode) and shown.comes_from(high, mode) {
    shown.comes_from(x, mode)
  }

  scale = Rational { top: big.power(10, shown.places), bottom: big.power(10, -shown.places) }
  quotients_agree_between(
    shown.units.value(),
    low.times(scale),
    x.times(scale),
    high.times(scale),
    mode,
  )
}

proof fn quotients_agree_between(
  quotient: Int,
  low: Rational,
  x: Rational,
  high: Rational,
  mode: Round,
) {
  require low.is_at_most(x), x.is_at_most(high)
  claim if big.is_rounded_quotient(quotient, low.top, low.bottom, mode)
      and big.is_rounded_quotient(quotient, high.top, high.bottom, mode) {
    big.is_rounded_quotient(quotient, x.top, x.bottom, mode)
  }

  halves_keep_order(2 * quotient - 2, low, x, high)
  halves_keep_order(2 * quotient - 1, low, x, high)
  halves_keep_order(2 * quotient, low, x, high)
  halves_keep_order(2 * quotient + 1, low, x, high)
  halves_keep_order(2 * quotient + 2, low, x, high)
}

proof fn halves_keep_order(halves: Int, low: Rational, x: Rational, high: Rational) {
  require low.is_at_most(x), x.is_at_most(high)
  claim if halves * low.bottom <= 2 * low.top { halves * x.bottom <= 2 * x.top }
  claim if halves * low.bottom < 2 * low.top { halves * x.bottom < 2 * x.top }
  claim if 2 * high.top <= halves * high.bottom { 2 * x.top <= halves * x.bottom }
  claim if 2 * high.top < halves * high.bottom { 2 * x.top < halves * x.bottom }
}
