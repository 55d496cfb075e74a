// Exact numbers of any size. A third stays a third, so nothing is rounded before it's reported.
import big { Integer }
import ./rational { Rational }

const leading_bits = 256

// Fractions aren't reduced, so compare them with their methods and not with `==`.
pub type Fraction { pub readonly top: Integer, pub readonly bottom: Integer }
  claim @bottom.value() > 0

pub spec fn Fraction.value(self) -> Rational {
  Rational { top: @top.value(), bottom: @bottom.value() }
}

pub fn whole(n: Int) -> Fraction {
  claim result.value() == Rational { top: n, bottom: 1 }

  Fraction { top: Integer.from_int(n), bottom: Integer.from_int(1) }
}

// Returns `digits` times ten to the power `exponent`.
pub fn decimal(digits: Integer, exponent: Int) -> Fraction {
  claim result.value().top == digits.value() * big.power(10, exponent)
  claim result.value().bottom == big.power(10, -exponent)

  ten = Integer.from_int(10)
  Fraction { top: digits.mul(ten.pow(max(exponent, 0))), bottom: ten.pow(max(-exponent, 0)) }
}

pub fn Fraction.is_zero(self) -> Bool {
  claim result == (@value().top == 0)

  @top.is_zero()
}

pub fn Fraction.is_negative(self) -> Bool {
  claim result == (@value().top < 0)

  @top.compare(Integer.from_int(0)) < 0
}

pub fn Fraction.is_below(self, other: Fraction) -> Bool {
  claim result == @value().is_below(other.value())

  @compare(other) < 0
}

pub fn Fraction.equals(self, other: Fraction) -> Bool {
  claim result == (@value().is_at_most(other.value()) and other.value().is_at_most(@value()))

  @compare(other) == 0
}

// Multiplying two long fractions out would be most of the work in a long formula, and their leading
// bits nearly always settle it.
fn Fraction.compare(self, other: Fraction) -> Int {
  claim (result < 0) == @value().is_below(other.value())
  claim (result > 0) == other.value().is_below(@value())

  if @is_long() and other.is_long() {
    shift = leading_bits + @bottom.magnitude.bit_length() - @top.magnitude.bit_length()
    (a, b) = (@shifted(shift), other.shifted(shift))
    (first, second) = (a.floor(), b.floor())
    order = first.compare(second)
    proof rational.order_is_transitive(
      a.value(),
      Rational { top: second.value(), bottom: 1 },
      b.value(),
    )
    proof rational.order_is_transitive(
      b.value(),
      Rational { top: first.value(), bottom: 1 },
      a.value(),
    )
    spec factor = Rational { top: big.power(2, shift), bottom: big.power(2, -shift) }
    prove a.value() == @value().times(factor) and b.value() == other.value().times(factor)
    proof rational.scaling_keeps_order(@value(), other.value(), factor)
    proof rational.scaling_keeps_order(other.value(), @value(), factor)
    if order != 0 { return order }
  }

  @top.mul(other.bottom).compare(other.top.mul(@bottom))
}

fn Fraction.is_long(self) -> Bool { @bottom.magnitude.bit_length() > 8 * leading_bits }

// Returns this number times two to the power `shift`.
fn Fraction.shifted(self, shift: Int) -> Fraction {
  Fraction { top: @top.shl(max(shift, 0)), bottom: @bottom.shl(max(-shift, 0)) }
}

fn Fraction.floor(self) -> Integer {
  claim result.value() * @value().bottom <= @value().top < (result.value() + 1) * @value().bottom

  (@top.div_rem_floor(@bottom) else panic("a denominator isn't zero")).quotient
}

pub fn Fraction.negated(self) -> Fraction {
  claim result.value() == @value().negated()

  Fraction { top: @top.neg(), bottom: @bottom }
}

pub fn Fraction.abs(take self) -> Fraction {
  claim result.value() == (old self).value().max((old self).value().negated())

  if @is_negative() { @negated() } else { self }
}

pub fn Fraction.plus(self, other: Fraction) -> Fraction {
  claim result.value() == @value().plus(other.value())

  Fraction {
    top: @top.mul(other.bottom).add(other.top.mul(@bottom)),
    bottom: @bottom.mul(other.bottom),
  }
}

pub fn Fraction.times(self, other: Fraction) -> Fraction {
  claim result.value() == @value().times(other.value())

  Fraction { top: @top.mul(other.top), bottom: @bottom.mul(other.bottom) }
}

// Returns one divided by this number, which has to be positive.
pub fn Fraction.inverse(self) -> Fraction {
  proved require @value().top > 0
  claim result.value() == @value().inverse()

  Fraction { top: @bottom, bottom: @top }
}
