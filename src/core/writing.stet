// How a person reads a decimal such as "-12.50". Only claims use this.
import big { power }
import ./numeral { Numeral }

pub spec fn read(text: [u8]) -> Numeral? {
  if not text.starts_with("-") { return read_unsigned(text) }
  size = try read_unsigned(text[1..])
  Numeral { units: -size.units, places: size.places }
}

// Reads a decimal that follows a sign such as "<".
pub spec fn read_after(sign: [u8], text: [u8]) -> Numeral? {
  if text.starts_with(sign) { read(text[sign.size..]) } else { none }
}

pub spec fn read_unsigned(text: [u8]) -> Numeral? {
  (whole, after_point) = text.cut('.')
  if not are_digits(whole) { return none }
  decimals = after_point else return Numeral { units: value_of_digits(whole, 10), places: 0 }
  if not are_digits(decimals) { return none }
  Numeral { units: value_of_digits(whole + decimals, 10), places: decimals.size }
}

pub spec fn are_digits(text: [u8]) -> Bool {
  text.size > 0 and every c in text { '0' <= c <= '9' }
}

// A number that's rounded to tens or hundreds is written with all of its zeros.
pub spec fn in_full(shown: Numeral) -> Numeral {
  Numeral { units: shown.units * power(10, -shown.places), places: max(shown.places, 0) }
}

pub proof fn zeros_after(digits: Str, count: Int) {
  require count >= 0, are_digits(digits)
  claim read_unsigned(digits + "0".repeat(count))
    == Numeral { units: value_of_digits(digits, 10) * power(10, count), places: 0 }

  zeros_multiply(digits, count)
}

proof fn zeros_multiply(digits: [u8], count: Int) {
  require count >= 0
  claim "0".bytes.repeat(count) == repeated_byte('0', count)
  claim value_of_digits(digits + repeated_byte('0', count), 10)
    == value_of_digits(digits, 10) * power(10, count)
  decreases count

  if count > 0 { zeros_multiply(digits, count - 1) }
}

pub proof fn zeros_before(digits: [u8], count: Int) {
  claim value_of_digits(repeated_byte('0', count) + digits, 10) == value_of_digits(digits, 10)
  decreases digits.size + max(count, 0)

  if digits.size > 0 {
    zeros_before(digits[..digits.size - 1], count)
  } else if count > 0 {
    zeros_before(digits, count - 1)
  }
}

pub proof fn point_inside(digits: [u8], point: Int) {
  require are_digits(digits), 0 < point < digits.size
  claim read_unsigned(digits[..point] + "." + digits[point..])
    == Numeral { units: value_of_digits(digits, 10), places: digits.size - point }
}

pub proof fn sign_before(sign: [u8], text: [u8]) {
  require sign == "" or sign == "-"
  claim if read_unsigned(text) is some(size) {
    read(sign + text)
      == Numeral { units: if sign == "-" { -size.units } else { size.units }, places: size.places }
  }
}
