// Exact numbers of any size. A third stays a third, so nothing is rounded before it's reported.
import big { Integer }
import ./rational { Rational }

// Fractions aren't reduced, so compare them with their methods and not with `==`.
pub type Fraction { pub readonly top: Integer, pub readonly bottom: Integer }
  claim @bottom.value() > 0

pub spec fn Fraction.value(self) -> Rational {
  Rational { top: @top.value(), bottom: @bottom.value() }
}

pub fn whole(n: Int) -> Fraction {
  claim result.value() == Rational { top: n, bottom: 1 }

  Fraction { top: Integer.from_int(n), bottom: Integer.from_int(1) }
}

// Returns `digits` times ten to the power `exponent`.
pub fn decimal(digits: Integer, exponent: Int) -> Fraction {
  claim result.value().top == digits.value() * big.power(10, exponent)
  claim result.value().bottom == big.power(10, -exponent)

  ten = Integer.from_int(10)
  Fraction { top: digits.mul(ten.pow(max(exponent, 0))), bottom: ten.pow(max(-exponent, 0)) }
}

pub fn Fraction.is_zero(self) -> Bool {
  claim result == (@value().top == 0)

  @top.is_zero()
}

pub fn Fraction.is_negative(self) -> Bool {
  claim result == (@value().top < 0)

  @top.compare(Integer.from_int(0)) < 0
}

pub fn Fraction.is_below(self, other: Fraction) -> Bool {
  claim result == @value().is_below(other.value())

  @top.mul(other.bottom).compare(other.top.mul(@bottom)) < 0
}

pub fn Fraction.equals(self, other: Fraction) -> Bool {
  claim result == (@value().is_at_most(other.value()) and other.value().is_at_most(@value()))

  @top.mul(other.bottom).compare(other.top.mul(@bottom)) == 0
}

pub fn Fraction.negated(self) -> Fraction {
  claim result.value() == @value().negated()

  Fraction { top: @top.neg(), bottom: @bottom }
}

pub fn Fraction.plus(self, other: Fraction) -> Fraction {
  claim result.value() == @value().plus(other.value())

  Fraction {
    top: @top.mul(other.bottom).add(other.top.mul(@bottom)),
    bottom: @bottom.mul(other.bottom),
  }
}

pub fn Fraction.times(self, other: Fraction) -> Fraction {
  claim result.value() == @value().times(other.value())

  Fraction { top: @top.mul(other.top), bottom: @bottom.mul(other.bottom) }
}

// Returns one divided by this number, which has to be positive.
pub fn Fraction.inverse(self) -> Fraction {
  proved require @value().top > 0
  claim result.value() == @value().inverse()

  Fraction { top: @bottom, bottom: @top }
}
