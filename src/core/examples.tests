// Short ways to write values in tests.
import ./amount { Amount }
import ./bounds { Bounds, End }
import ./fraction { Fraction }
import ./method { Method, Uncertainty }
import ./reading { MeasuringRange, Observation, Reading }
import ./rounding { Digits, Rounding, Ties }

pub fn amount(text: Str) -> Amount { Amount.read(text) else panic("that isn't an amount") }
pub fn number(text: Str) -> Fraction { amount(text).fraction() }

// Reads a range as mathematics writes it, such as "[0,0.5)" or "(100,)". A lone number is exact.
pub fn range(text: Str) -> Bounds {
  (low, rest) = text.cut(',')
  high = rest else return bounds.exactly(number(text))
  Bounds {
    low: end(low[1..], low.starts_with("[")),
    high: end(high[..high.size - 1], high.ends_with("]")),
  }
}

fn end(text: Str, is_included: Bool) -> End? {
  if text.is_empty() { none } else { End { at: number(text), is_included } }
}

pub fn is_range(found: Bounds?, text: Str) -> Bool {
  known = found else return false
  is_same_end(known.low, range(text).low) and is_same_end(known.high, range(text).high)
}

fn is_same_end(first: End?, second: End?) -> Bool {
  a = first else return second is none
  second is some(b) and a.at.equals(b.at) and a.is_included == b.is_included
}

pub fn half_to_hundred() -> MeasuringRange {
  MeasuringRange { low: amount("0.5"), high: amount("100") }
}

// A method with that range, which is good to 10 percent or to 0.2, whichever is more.
pub fn uncertain() -> Method {
  uncertainty = Uncertainty { percent: amount("10"), absolute: amount("0.2") }
  Method { range: half_to_hundred(), uncertainty }
}

// Reads a reading such as "<0.5", or "25x10" for one that was diluted ten times.
pub fn reading_of(text: Str) -> Reading {
  (observed, dilution) = text.cut('x')
  Reading {
    observed: Observation.read(observed) else panic("that isn't an observation"),
    dilution: amount(dilution else "1"),
  }
}

pub fn figures(digits: Digits, ties: Ties = :half_even) -> Rounding {
  Rounding { to: :significant_figures, digits, ties }
}

pub fn places(digits: Digits, ties: Ties = :half_even) -> Rounding {
  Rounding { to: :decimal_places, digits, ties }
}
