// What it means to round to significant figures. Only claims use this.
import big { power }
import ./numeral { Numeral, scaled }
import ./rational { Rational }

// Whether `n` is written with this many digits, which zero never is.
pub spec fn has_digits(n: Int, count: Int) -> Bool {
  power(10, count - 1) <= n.abs() < power(10, count)
}

// Whether `x` has this many digits from its first one that isn't zero down to this decimal place.
pub spec fn ends_at(x: Rational, count: Int, places: Int) -> Bool {
  Rational { top, bottom } = scaled(x, places)
  power(10, count - 1) * bottom <= top.abs() < power(10, count) * bottom
}

// Whether `shown` is `x` to this many figures. If rounding adds a digit, as from 9.96 to 10.0, then
// the last zero is dropped.
pub spec fn gives(count: Int, x: Rational, mode: Round, shown: Numeral) -> Bool {
  if x.top == 0 { return shown == Numeral { units: 0, places: 0 } }
  has_digits(shown.units, count)
    and (is_rounded_at_last(count, x, mode, shown)
      or is_rounded_at_last(count, x, mode, shown.finer()))
}

pub spec fn is_rounded_at_last(count: Int, x: Rational, mode: Round, shown: Numeral) -> Bool {
  ends_at(x, count, shown.places) and shown.comes_from(x, mode)
}

pub proof fn counts_digits(n: Int) {
  require n > 0
  claim signed_decimal(n).size >= 1 and has_digits(n, signed_decimal(n).size)
  decreases n

  if n >= 10 { counts_digits(n / 10) }
}

pub proof fn longer_is_larger(n: Int, length: Int, count: Int) {
  require has_digits(n, length), count >= 1
  claim (length > count) == (n.abs() >= power(10, count))
}

// The lengths of a fraction's top and bottom put its first digit in one of two places.
pub proof fn first_digit_is_near(x: Rational, top_count: Int, bottom_count: Int) {
  require top_count >= 1, bottom_count >= 1
  require has_digits(x.top, top_count), has_digits(x.bottom, bottom_count)

  spec places = bottom_count - top_count
  spec moved = scaled(x, places)

  claim if moved.top.abs() < moved.bottom {
    ends_at(x, 1, places + 1)
  } else {
    ends_at(x, 1, places)
  }

  // Adding zeros to the shorter one makes them the same length, so neither is ten times the other.
  if places >= 0 {
    lengths_match(x.top.abs(), top_count, places)
  } else {
    big.exponents_add(10, bottom_count - 1, -places)
    lengths_match(x.bottom, bottom_count, -places)
  }
}

proof fn lengths_match(n: Int, count: Int, zeros: Int) {
  require n > 0, count >= 1, zeros >= 0, has_digits(n, count)
  claim power(10, count + zeros - 1) <= n * power(10, zeros) < 10 * power(10, count + zeros - 1)
}

// Each further place adds a digit.
pub proof fn counts_from_first(x: Rational, places: Int, count: Int) {
  require count >= 1, ends_at(x, 1, places)
  claim ends_at(x, count, places + count - 1)
  decreases count

  if count > 1 { counts_from_first(x, places, count - 1) }
}

// Rounding leaves as many digits as there were, unless it carries to the next power of ten.
pub proof fn keeps_digits_or_carries(count: Int, x: Rational, mode: Round, shown: Numeral) {
  require count >= 1, is_rounded_at_last(count, x, mode, shown)
  claim has_digits(shown.units, count) or shown.units.abs() == power(10, count)
}

// If it does carry, then rounding to one place fewer gives the same number.
pub proof fn carry_drops_a_zero(
  count: Int,
  x: Rational,
  mode: Round,
  fine: Numeral,
  coarse: Numeral,
) {
  require count >= 1, is_rounded_at_last(count, x, mode, fine), fine.units.abs() == power(10, count)
  require coarse.comes_from(x, mode), coarse.places + 1 == fine.places
  claim coarse.finer() == fine

  numeral.one_more_place(x, coarse.places)
  tenth = Numeral { units: fine.units.sign() * power(10, count - 1), places: coarse.places }
  prove tenth.finer() == fine
  prove tenth.comes_from(x, mode)
  numeral.has_one_result(x, mode, tenth, coarse)
}

// Numbers just under 10 have one more place than 10 has, so the tie on that side is a finer one.
pub spec fn lower_edge(count: Int, shown: Numeral) -> Numeral {
  if shown.units == power(10, count - 1) { shown.finer() } else { shown }
}

pub spec fn upper_edge(count: Int, shown: Numeral) -> Numeral {
  if shown.units == -power(10, count - 1) { shown.finer() } else { shown }
}

pub proof fn lies_between_ties(count: Int, shown: Numeral, x: Rational, mode: Round) {
  require count >= 1, has_digits(shown.units, count), mode is :half_even | :half_up | :half_down
  claim (shown.comes_from(x, mode) and gives(count, x, mode, shown))
    == (lower_edge(count, shown).is_high_enough(x, mode)
      and upper_edge(count, shown).is_low_enough(x, mode))

  spec coarse = scaled(x, shown.places)
  spec fine = scaled(x, shown.places + 1)
  numeral.one_more_place(x, shown.places)
  numeral.ties_when_scaled(shown, x, mode)
  numeral.ties_when_scaled(shown.finer(), x, mode)
  prove power(10, count) == 10 * power(10, count - 1)
  prove (x.top > 0) == (coarse.top > 0) and (x.top < 0) == (coarse.top < 0)
  prove if shown.units.abs() > power(10, count - 1) {
    (shown.units.abs() - 1) * coarse.bottom >= power(10, count - 1) * coarse.bottom
  }

  prove (shown.units.abs() + 1) * coarse.bottom <= power(10, count) * coarse.bottom
}

// At any later place, `x` has more digits.
proof fn grows_with_places(x: Rational, count: Int, places: Int, later: Int) {
  require count >= 1, ends_at(x, count, places), places < later
  claim scaled(x, later).top.abs() >= power(10, count) * scaled(x, later).bottom
  decreases later - places

  if places + 1 < later { grows_with_places(x, count, places, later - 1) }
}

proof fn ends_at_one_place(x: Rational, count: Int, a: Int, b: Int) {
  require count >= 1
  claim if ends_at(x, count, a) and ends_at(x, count, b) { a == b }

  // Whichever place is later has too many digits.
  if ends_at(x, count, a) and a < b { grows_with_places(x, count, a, b) }

  // The same, the other way around.
  if ends_at(x, count, b) and b < a { grows_with_places(x, count, b, a) }
}

pub proof fn has_one_result(count: Int, x: Rational, mode: Round, a: Numeral, b: Numeral) {
  require count >= 1, gives(count, x, mode, a), gives(count, x, mode, b)
  claim a == b

  if x.top != 0 {
    first = if is_rounded_at_last(count, x, mode, a) { a } else { a.finer() }
    second = if is_rounded_at_last(count, x, mode, b) { b } else { b.finer() }
    ends_at_one_place(x, count, first.places, second.places)
    numeral.has_one_result(x, mode, first, second)
  }
}
