// How a client reads a reported value such as "<0.50" or "4 to 5". Only claims use this.
import ./numeral { Numeral }
import ./rational { Rational }
import ./rounding { Rounding }
import ./writing { read_after }

pub spec type Statement =
  | number(Numeral)
  | less_than(Numeral)
  | at_most(Numeral)
  | greater_than(Numeral)
  | at_least(Numeral)
  | between(Numeral, Numeral)

pub spec fn read(words: [u8]) -> Statement? {
  if read_after("<=", words) is some(high) { return :at_most(high) }
  if read_after(">=", words) is some(low) { return :at_least(low) }
  if read_after("<", words) is some(high) { return :less_than(high) }
  if read_after(">", words) is some(low) { return :greater_than(low) }
  (first, after_space) = words.cut(' ')
  rest = after_space else return :number(try writing.read(words))
  :between(try writing.read(first), try read_after("to ", rest))
}

// Whether a client who reads these words has been told the truth, if the value is really `x`.
pub spec fn is_true(words: [u8], x: Rational, rule: Rounding) -> Bool {
  statement = read(words) else return false
  match statement {
    :number(written) => any shown: Numeral {
      rule.gives(x, rule.ties.mode, shown) and writing.in_full(shown) == written
    }
    :less_than(high) => x.is_below(high.value())
    :at_most(high) => x.is_at_most(high.value())
    :greater_than(low) => low.value().is_below(x)
    :at_least(low) => low.value().is_at_most(x)
    :between(low, high) => low.value().is_at_most(x) and x.is_at_most(high.value())
  }
}

pub spec fn says_none_is_there(words: [u8]) -> Bool {
  statement = read(words) else return false
  match statement {
    :number(shown) => shown.units == 0
    :less_than(high) | :at_most(high) | :between(_, high) => high.units <= 0
    :greater_than(_) | :at_least(_) => false
  }
}
