// Rounding rules. A `Rounded` has no arithmetic, so it can be shown but not calculated with.
import big { Integer }
import json { Json }
import ./amount
import ./figures
import ./fraction { Fraction }
import ./numeral { Numeral }
import ./rational { Rational }
import ./writing

pub type Precision = decimal_places | significant_figures
pub type Digits = Int where 0 <= it <= 18

pub table Ties | mode: Round {
  half_even    | :half_even
  half_up      | :half_up
}

// The code and the other claims both take that table's word, so this says what each name has to
// mean. Halfway between `lower` and the next number up, it says when `lower` is the answer.
pub proof fn ties_mean_what_they_say(ties: Ties, lower: Numeral) {
  claim lower.comes_from(lower.tie_above(), ties.mode) == match ties {
    :half_even => lower.units % 2 == 0
    :half_up => lower.units < 0
  }
}

pub data Rounding is Json { to: Precision, digits: Digits, ties: Ties = :half_even }
  where to is :decimal_places or digits > 0, "needs at least one significant figure"

// The number is `units` divided by ten to the power `places`, which may be negative.
pub type Rounded { units: Integer, places: Int }

pub spec fn Rounded.numeral(self) -> Numeral { Numeral { units: @units.value(), places: @places } }
pub spec fn Rounded.value(self) -> Rational { @numeral().value() }
pub spec fn Rounded.written(self) -> Numeral { writing.in_full(@numeral()) }

pub fn Rounded.is_zero(self) -> Bool {
  claim result == (@value().top == 0)

  @units.is_zero()
}

pub fn Rounded.equals(self, exact: Fraction) -> Bool {
  claim result == (@value().is_at_most(exact.value()) and exact.value().is_at_most(@value()))

  fraction.decimal(@units, -@places).equals(exact)
}

pub fn Rounded.is_same_as(self, other: Rounded) -> Bool {
  claim result == (@numeral() == other.numeral())

  @units.compare(other.units) == 0 and @places == other.places
}

pub Rounded is Shown {
  fn text(self) -> Text {
    claim writing.read(result) == @written()

    amount.decimal_text(@units, @places)
  }
}

// Whether `shown` is `x`, correctly rounded to just the places or figures that the rule asks for.
pub spec fn Rounding.gives(self, x: Rational, mode: Round, shown: Numeral) -> Bool {
  shown.comes_from(x, mode) and match @to {
    :decimal_places => shown.places == @digits
    :significant_figures => figures.gives(@digits, x, mode, shown)
  }
}

pub fn Rounding.apply(self, exact: Fraction, mode: Round) -> Rounded {
  claim @gives(exact.value(), mode, result.numeral())
  claim if mode is :floor { result.value().is_at_most(exact.value()) }
  claim if mode is :ceiling { exact.value().is_at_most(result.value()) }

  if @to is :decimal_places { return to_places(exact, @digits, mode) }
  if exact.is_zero() { return to_places(exact, 0, mode) }

  first = leading_power(exact)
  proof figures.counts_from_first(exact.value(), -first, @digits)
  places = @digits - 1 - first
  rounded = to_places(exact, places, mode)
  proof figures.keeps_digits_or_carries(@digits, exact.value(), mode, rounded.numeral())
  length = digit_count(rounded.units)
  proof figures.longer_is_larger(rounded.units.value(), length, @digits)
  if length <= @digits { return rounded }

  // 9.996 to three figures is 10.0, and not 10.00. This starts again from the exact number.
  shorter = to_places(exact, places - 1, mode)
  proof figures.carry_drops_a_zero(
    @digits,
    exact.value(),
    mode,
    rounded.numeral(),
    shorter.numeral(),
  )
  shorter
}

fn to_places(exact: Fraction, places: Int, mode: Round) -> Rounded {
  claim result.numeral().comes_from(exact.value(), mode) and result.places == places
  claim if mode is :floor { result.value().is_at_most(exact.value()) }
  claim if mode is :ceiling { exact.value().is_at_most(result.value()) }

  scaled = exact.times(power_of_ten(places))
  units = scaled.top.div_rounded(scaled.bottom, mode) else panic("a denominator isn't zero")
  Rounded { units, places }
}

// Returns the power of ten of a number's first digit, which is 2 for 123 and -2 for 0.05.
fn leading_power(exact: Fraction) -> Int {
  proved require exact.value().top != 0
  claim figures.ends_at(exact.value(), 1, -result)

  size = if exact.is_negative() { exact.negated() } else { exact }
  (top_count, bottom_count) = (digit_count(size.top), digit_count(size.bottom))
  proof figures.first_digit_is_near(exact.value(), top_count, bottom_count)
  estimate = top_count - bottom_count
  if size.is_below(power_of_ten(estimate)) { estimate - 1 } else { estimate }
}

fn digit_count(n: Integer) -> Int {
  claim if n.value() != 0 { result >= 1 and figures.has_digits(n.value(), result) } by {
    figures.counts_digits(n.magnitude.value())
  }

  n.magnitude.decimal().size
}

fn power_of_ten(exponent: Int) -> Fraction { fraction.decimal(Integer.from_int(1), exponent) }

// Whether `shown` has the places or figures that the rule asks for. Zero has no figures.
pub spec fn Rounding.fits(self, shown: Numeral) -> Bool {
  if @to is :decimal_places {
    shown.places == @digits
  } else {
    figures.has_digits(shown.units, @digits)
  }
}

// What rounds to `shown` runs from the tie below the first of these to the tie above the second.
pub spec fn Rounding.lower_edge(self, shown: Numeral) -> Numeral {
  if @to is :decimal_places { shown } else { figures.lower_edge(@digits, shown) }
}

pub spec fn Rounding.upper_edge(self, shown: Numeral) -> Numeral {
  if @to is :decimal_places { shown } else { figures.upper_edge(@digits, shown) }
}

pub proof fn lies_between_ties(rule: Rounding, shown: Numeral, x: Rational, mode: Round) {
  require rule.fits(shown), mode is :half_even | :half_up | :half_down
  claim rule.gives(x, mode, shown)
    == (rule.lower_edge(shown).is_high_enough(x, mode)
      and rule.upper_edge(shown).is_low_enough(x, mode))

  if rule.to is :decimal_places {
    numeral.lies_between_ties(shown, x, mode)
  } else {
    figures.lies_between_ties(rule.digits, shown, x, mode)
  }
}

pub proof fn has_one_result(rule: Rounding, x: Rational, mode: Round, a: Numeral, b: Numeral) {
  claim if rule.gives(x, mode, a) and rule.gives(x, mode, b) { a == b }

  numeral.has_one_result(x, mode, a, b)
  if rule.to is :significant_figures and rule.gives(x, mode, a) and rule.gives(x, mode, b) {
    figures.has_one_result(rule.digits, x, mode, a, b)
  }
}
