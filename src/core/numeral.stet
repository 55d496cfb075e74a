// A decimal number as it's shown, and what it means to round to one. Only claims use this, so
// nothing here is built into the program.
import big { power }
import ./rational { Rational }

// The number is `units` divided by ten to the power `places`, which may be negative.
pub spec data Numeral { units: Int, places: Int }

pub spec fn Numeral.value(self) -> Rational {
  Rational { top: @units * power(10, -@places), bottom: power(10, @places) }
}

// The same number, with one more zero at its end.
pub spec fn Numeral.finer(self) -> Numeral { Numeral { units: 10 * @units, places: @places + 1 } }

// `x` times ten to the power `places`.
pub spec fn scaled(x: Rational, places: Int) -> Rational {
  Rational { top: x.top * power(10, places), bottom: x.bottom * power(10, -places) }
}

// Whether this is what `x` gives when it's rounded to as many places as this has.
pub spec fn Numeral.comes_from(self, x: Rational, mode: Round) -> Bool {
  big.is_rounded_quotient(@units, scaled(x, @places).top, scaled(x, @places).bottom, mode)
}

pub proof fn one_more_place(x: Rational, places: Int) {
  spec coarse = scaled(x, places)
  spec fine = scaled(x, places + 1)

  claim if places >= 0 {
    fine.top == 10 * coarse.top and fine.bottom == coarse.bottom
  } else {
    fine.top == coarse.top and 10 * fine.bottom == coarse.bottom
  }
}

// The numbers that are half of the last place below and above this one.
pub spec fn Numeral.tie_below(self) -> Rational { @halves(2 * @units - 1) }
pub spec fn Numeral.tie_above(self) -> Rational { @halves(2 * @units + 1) }

spec fn Numeral.halves(self, count: Int) -> Rational {
  Rational { top: count * power(10, -@places), bottom: 2 * power(10, @places) }
}

// Whether a tie that's next to this number is rounded to it.
spec fn Numeral.wins_tie(self, is_farther_from_zero: Bool, mode: Round) -> Bool {
  if mode is :half_even { @units % 2 == 0 } else { is_farther_from_zero == (mode is :half_up) }
}

pub spec fn Numeral.is_high_enough(self, x: Rational, mode: Round) -> Bool {
  if @wins_tie(@units > 0, mode) { @tie_below().is_at_most(x) } else { @tie_below().is_below(x) }
}

pub spec fn Numeral.is_low_enough(self, x: Rational, mode: Round) -> Bool {
  if @wins_tie(@units < 0, mode) { x.is_at_most(@tie_above()) } else { x.is_below(@tie_above()) }
}

// What rounds to a number is all that's between its two ties, and any tie that it wins.
pub proof fn lies_between_ties(shown: Numeral, x: Rational, mode: Round) {
  require mode is :half_even | :half_up | :half_down
  claim shown.comes_from(x, mode)
    == (shown.is_high_enough(x, mode) and shown.is_low_enough(x, mode))
}

pub proof fn has_one_result(x: Rational, mode: Round, a: Numeral, b: Numeral) {
  claim if a.places == b.places and a.comes_from(x, mode) and b.comes_from(x, mode) { a == b }
}

// The ties, in the terms that `comes_from` uses.
pub proof fn ties_when_scaled(shown: Numeral, x: Rational, mode: Round) {
  spec moved = scaled(x, shown.places)
  spec error = shown.units * moved.bottom - moved.top

  claim shown.is_high_enough(x, mode)
    == (2 * error < moved.bottom
      or (2 * error == moved.bottom and shown.wins_tie(shown.units > 0, mode)))
  claim shown.is_low_enough(x, mode)
    == (-2 * error < moved.bottom
      or (-2 * error == moved.bottom and shown.wins_tie(shown.units < 0, mode)))
}
