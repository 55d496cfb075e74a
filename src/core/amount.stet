// A decimal number as someone wrote it, such as "0.010". It's never a float.
import big { Integer }
import ./fraction { Fraction }
import ./numeral { Numeral }
import ./rational { Rational }
import ./writing

pub const max_digits = 18

type Units = Int where -1_000_000_000_000_000_000 < it < 1_000_000_000_000_000_000
type Places = Int where 0 <= it < max_digits

// The number is `units` divided by ten to the power `places`.
pub data Amount { units: Units, places: Places }

pub spec fn Amount.value(self) -> Rational {
  Rational { top: @units, bottom: big.power(10, @places) }
}

pub spec fn Amount.numeral(self) -> Numeral { Numeral { units: @units, places: @places } }

pub fn Amount.fraction(self) -> Fraction {
  claim result.value() == @value()

  fraction.decimal(Integer.from_int(@units), -@places)
}

pub fn Amount.is_below(self, other: Amount) -> Bool {
  claim result == @value().is_below(other.value())

  @fraction().is_below(other.fraction())
}

pub Amount is Shown, FromText {
  misfit = "must be a decimal of up to 18 digits in quotes, such as \"0.05\""

  fn text(self) -> Text {
    claim writing.read(result) == @numeral()

    decimal_text(Integer.from_int(@units), @places)
  }

  fn read(text: Str) -> Amount? {
    claim if result is some(amount) { writing.read(text) == amount.numeral() }

    (whole, after_point) = (text.strip_prefix("-") else text).cut('.')
    decimals = after_point else ""
    if whole.is_empty() or after_point == "" { return none }
    if whole.size + decimals.size > max_digits { return none }
    size = try Int.of(try "{whole}{decimals}".to_u64())
    units = try Units.of(if text.starts_with("-") { -size } else { size })
    Amount { units, places: decimals.size }
  }
}

// Writes `units` with this many decimal places. Fewer than none means that it counts tens, hundreds
// and so on.
pub fn decimal_text(units: Integer, places: Int) -> Text {
  claim writing.read(result) == writing.in_full(Numeral { units: units.value(), places })

  sign = if units.negative { "-" } else { "" }
  digits = units.magnitude.decimal()
  proof writing.zeros_after(digits, max(-places, 0))
  if places <= 0 { return "{sign}{digits}{"0".repeat(-places)}" }
  padded = digits.pad_start(places + 1, '0')
  point = padded.size - places
  proof writing.zeros_before(digits, padded.size - digits.size)
  proof writing.point_inside(padded, point)
  proof writing.sign_before(sign, padded.bytes[..point] + "." + padded.bytes[point..])
  "{sign}{padded[..point]}.{padded[point..]}"
}
