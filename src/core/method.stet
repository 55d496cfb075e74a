// How closely a method can measure, and so which values one of its numbers stands for.
import bytes { Bytes }
import json { Json }
import ./amount { Amount }
import ./bounds { Bounds }
import ./fraction { Fraction }
import ./rational { Rational }
import ./reading { MeasuringRange, Reading }

const zero = Amount { units: 0, places: 0 }
const hundred = Amount { units: 100, places: 0 }

pub type NotNegative = Amount where it.units >= 0, "can't be negative"
pub type Percent = NotNegative where it.is_below(hundred), "must be under 100"

// A part that's left out counts as zero.
pub data Uncertainty { percent: Percent? = none, absolute: NotNegative? = none }
  where (percent else zero).units > 0 or (absolute else zero).units > 0,
    "must have a percent or an absolute that's more than 0"

pub Uncertainty is Json { null_is_none = false }

// Without an uncertainty, a number in the range is exact.
pub data Method { range: MeasuringRange, uncertainty: Uncertainty? = none }
  where (uncertainty?.absolute else zero).is_below(range.low)

// The first version saved a method as just its range.
pub Method is Bytes {
  version = 2
  fn upgrade(take range: MeasuringRange) -> Method { Method { range } }
}

// Returns none unless the absolute uncertainty is under the detection limit.
pub fn Method.of(range: MeasuringRange, uncertainty: Uncertainty?) -> Method? {
  if not (uncertainty?.absolute else zero).is_below(range.low) { return none }
  Method { range, uncertainty }
}

// Writes a zero for any part of its uncertainty that was left out.
pub fn Method.in_full(self) -> Method {
  Uncertainty { percent, absolute } = @uncertainty else return self
  Method {
    ..self,
    uncertainty: Uncertainty { percent: percent else zero, absolute: absolute else zero },
  }
}

spec fn Uncertainty.margin(self, reading: Reading) -> Rational {
  share = (@percent else zero).value().times(Rational { top: 1, bottom: 100 })
  larger = (@absolute else zero).value().max(reading.observed.amount.value().times(share))
  larger.times(reading.dilution.value())
}

// Whether the undiluted sample could have the value `x`, going by this reading alone.
pub spec fn Method.allows(self, reading: Reading, x: Rational) -> Bool {
  if @range.has(reading) and @uncertainty is some(uncertainty) {
    margin = uncertainty.margin(reading)
    reading.value().plus(margin.negated()).is_at_most(x)
      and x.is_at_most(reading.value().plus(margin))
  } else {
    @range.allows(reading, x)
  }
}

// Returns the values that the undiluted sample could have.
pub fn Method.meaning(self, reading: Reading) -> Bounds {
  claim every x: Rational { result.could_be(x) == @allows(reading, x) }
  claim result.reaches_above_zero() and result.has_a_value()

  // However wide its margin is, something that was detected can't turn out not to be there.
  claim every x: Rational {
    if @range.has(reading) and result.could_be(x) { x.top > 0 }
  }

  if @uncertainty is some(uncertainty) and @range.quantifies(reading) {
    uncertainty.around(reading)
  } else {
    @range.meaning(reading)
  }
}

fn Uncertainty.around(self, reading: Reading) -> Bounds {
  (shown, dilution) = (reading.observed.amount.fraction(), reading.dilution.fraction())
  absolute = (@absolute else zero).fraction()
  share = (@percent else zero).fraction().times(fraction.whole(100).inverse())

  // Scaling the number gives a shorter fraction than adding a share of it would.
  (low, high) = if absolute.is_below(shown.times(share)) {
    one = fraction.whole(1)
    (shown.times(one.plus(share.negated())), shown.times(one.plus(share)))
  } else {
    (shown.plus(absolute.negated()), shown.plus(absolute))
  }

  Bounds {
    low: bounds.including(low.times(dilution)),
    high: bounds.including(high.times(dilution)),
  }
}
