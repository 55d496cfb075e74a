// How closely a method can measure, and so which values one of its numbers stands for.
import bytes { Bytes }
import json { Json }
import ./amount { Amount }
import ./bounds { Bounds }
import ./fraction { Fraction }
import ./rational { Rational }
import ./reading { MeasuringRange, Reading }

const zero = Amount { units: 0, places: 0 }
const hundred = Amount { units: 100, places: 0 }

pub type NotNegative = Amount where it.units >= 0, "can't be negative"
pub type Percent = NotNegative where it.is_below(hundred), "must be under 100"

// A part that's left out counts as zero.
pub data Uncertainty { percent: Percent? = none, absolute: NotNegative? = none }
  where (percent else zero).units > 0 or (absolute else zero).units > 0,
    "must have a percent or an absolute that's more than 0"

pub Uncertainty is Json { null_is_none = false }

// Without an uncertainty, a number in the range is exact.
pub data Method { range: MeasuringRange, uncertainty: Uncertainty? = none }
  where (uncertainty?.absolute else zero).is_below(range.low)

// The first version saved a method as just its range.
pub Method is Bytes {
  version = 2
  fn upgrade(take range: MeasuringRange) -> Method { Method { range } }
}

// Returns none unless the absolute uncertainty is under the detection limit.
pub fn Method.of(range: MeasuringRange, uncertainty: Uncertainty?) -> Method? {
  if not (uncertainty?.absolute else zero).is_below(range.low) { return none }
  Method { range, uncertainty }
}

// Writes a zero for any part of its uncertainty that was left out.
pub fn Method.with_defaults(self) -> Method {
  Uncertainty { percent, absolute } = @uncertainty else return self
  Method {
    ..self,
    uncertainty: Uncertainty { percent: percent else zero, absolute: absolute else zero },
  }
}

spec fn Uncertainty.margin(self, reading: Reading) -> Rational {
  share = (@percent else zero).value().times(Rational { top: 1, bottom: 100 })
  larger = (@absolute else zero).value().max(reading.observed.amount.value().times(share))
  larger.times(reading.dilution.value())
}

spec fn is_within(x: Rational, margin: Rational, middle: Rational) -> Bool {
  opaque

  middle.plus(margin.negated()).is_at_most(x) and x.is_at_most(middle.plus(margin))
}

// Whether the undiluted sample could have the value `x`, going by this reading alone.
pub spec fn Method.allows(self, reading: Reading, x: Rational) -> Bool {
  if @range.has(reading) and @uncertainty is some(uncertainty) {
    is_within(x, uncertainty.margin(reading), reading.value())
  } else {
    @range.allows(reading, x)
  }
}

// Returns the values that the undiluted sample could have.
pub fn Method.meaning(self, reading: Reading) -> Bounds {
  claim every x: Rational { result.could_be(x) == @allows(reading, x) }
  claim result.reaches_above_zero() and result.has_a_value()

  // However wide its margin is, something that was detected can't turn out not to be there.
  claim every x: Rational {
    if @range.has(reading) and result.could_be(x) { x.top > 0 }
  }

  if @uncertainty is some(uncertainty) and @range.quantifies(reading) {
    uncertainty.around(reading)
  } else {
    @range.meaning(reading)
  }
}

fn Uncertainty.around(self, reading: Reading) -> Bounds {
  proved require (@absolute else zero).value().is_below(reading.observed.amount.value())
  claim every x: Rational {
    result.could_be(x) == is_within(x, @margin(reading), reading.value())
  }

  claim result.reaches_above_zero() and result.could_be(reading.value())
  claim every x: Rational {
    if result.could_be(x) { x.top > 0 }
  }

  (shown, dilution) = (reading.observed.amount.fraction(), reading.dilution.fraction())
  absolute = (@absolute else zero).fraction()
  share = (@percent else zero).fraction().times(fraction.whole(100).inverse())
  (low, high) = widened(shown, absolute, share)
  (first, last) = (low.times(dilution), high.times(dilution))

  spec larger = absolute.value().max(shown.value().times(share.value()))
  proof rational.scaling_distributes(low.value(), shown.value(), larger.negated(), dilution.value())
  proof rational.scaling_distributes(high.value(), shown.value(), larger, dilution.value())
  prove larger.negated().times(dilution.value()) == @margin(reading).negated()
  prove first.value().top > 0 and last.value().top > 0
  proof ends_of_margin(first.value(), last.value(), @margin(reading), reading.value())
  Bounds { low: bounds.including(first), high: bounds.including(last) }
}

// Returns `shown` minus and plus the larger of `absolute` and that `share` of it.
fn widened(shown: Fraction, absolute: Fraction, share: Fraction) -> (Fraction, Fraction) {
  proved require absolute.value().top >= 0, absolute.value().is_below(shown.value())
  proved require 0 <= share.value().top < share.value().bottom
  spec larger = absolute.value().max(shown.value().times(share.value()))

  claim result.0.value().equals(shown.value().plus(larger.negated()))
  claim result.1.value().equals(shown.value().plus(larger))
  claim result.0.value().top > 0 and result.1.value().top > 0

  // Scaling the number gives a shorter fraction than adding a share of it would.
  if absolute.is_below(shown.times(share)) {
    one = fraction.whole(1)
    (shown.times(one.plus(share.negated())), shown.times(one.plus(share)))
  } else {
    (shown.plus(absolute.negated()), shown.plus(absolute))
  }
}

proof fn ends_of_margin(first: Rational, last: Rational, margin: Rational, middle: Rational) {
  require margin.top >= 0,
    first.equals(middle.plus(margin.negated())),
    last.equals(middle.plus(margin))
  claim is_within(middle, margin, middle)
  claim every x: Rational {
    is_within(x, margin, middle) == (first.is_at_most(x) and x.is_at_most(last))
  }
}
