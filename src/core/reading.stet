// What one reading says about the sample, given its dilution and the method's measuring range.
import json { Json }
import ./amount { Amount }
import ./bounds { Bounds }
import ./fraction { Fraction }
import ./rational { Rational }
import ./writing

pub type Positive = Amount where it.units > 0, "must be more than 0"

// How many times the sample was diluted. An undiluted sample has 1.
pub type Dilution = Positive where not it.is_below(undiluted), "must be at least 1"

pub const undiluted = Amount { units: 1, places: 0 }

// What the instrument can measure, with both ends. The low one is its detection limit.
pub data MeasuringRange is Json { low: Positive, high: Positive }
  where low.is_below(high), "must have a low end that's below its high end"

pub type Mark = plain | less_than | greater_than

// What the instrument showed, such as "2.5", "<0.5" or ">100".
pub data Observation { mark: Mark, amount: Amount }

pub data Reading { observed: Observation, dilution: Dilution }

pub spec fn Reading.value(self) -> Rational { @observed.amount.value().times(@dilution.value()) }

spec fn Observation.is_written_as(self, text: [u8]) -> Bool {
  sign = match @mark {
    :plain => ""
    :less_than => "<"
    :greater_than => ">"
  }

  writing.read_after(sign, text) == @amount.numeral()
}

pub Observation is Shown, FromText {
  misfit = "must be a decimal in quotes, such as \"2.5\", \"<0.5\" or \">100\""

  fn text(self) -> Text {
    claim @is_written_as(result)

    match @mark {
      :plain => "{@amount}"
      :less_than => "<{@amount}"
      :greater_than => ">{@amount}"
    }
  }

  fn read(text: Str) -> Observation? {
    claim if result is some(observed) { observed.is_written_as(text) }

    if text.strip_prefix("<") is some(rest) {
      return Observation { mark: :less_than, amount: try Amount.read(rest) }
    }

    if text.strip_prefix(">") is some(rest) {
      return Observation { mark: :greater_than, amount: try Amount.read(rest) }
    }

    Observation { mark: :plain, amount: try Amount.read(text) }
  }
}

// An instrument can't tell that a value is over something it can't detect, or under something that
// it can't reach.
pub fn MeasuringRange.can_observe(self, observed: Observation) -> Bool {
  match observed.mark {
    :plain => true
    :less_than => not @high.is_below(observed.amount)
    :greater_than => not observed.amount.is_below(@low)
  }
}

// Returns as much of an observation as the instrument can vouch for. With a range of 0.5 to 100,
// "0" and "<0.1" only say "<0.5", and "140" only says ">100".
pub fn MeasuringRange.supported(self, observed: Observation) -> Observation {
  claim result.mark is :greater_than or result.amount.units > 0

  if observed.mark is not :greater_than and observed.amount.is_below(@low) {
    return Observation { mark: :less_than, amount: @low }
  }

  if observed.mark is not :less_than and @high.is_below(observed.amount) {
    return Observation { mark: :greater_than, amount: @high }
  }

  observed
}

// Returns an observation as staff see it, which is as it was entered unless it's below detection.
pub fn MeasuringRange.to_show(self, observed: Observation) -> Observation {
  claim result.amount.units > 0
  claim if observed.amount.value().is_below(@low.value()) { result.mark is :less_than }

  if observed.amount.is_below(@low) {
    Observation { mark: :less_than, amount: @low }
  } else {
    observed
  }
}

// Whether a reading is a number inside the measuring range.
pub spec fn MeasuringRange.has(self, reading: Reading) -> Bool {
  shown = reading.observed.amount.value()
  reading.observed.mark is :plain
    and @low.value().is_at_most(shown)
    and shown.is_at_most(@high.value())
}

pub fn MeasuringRange.quantifies(self, reading: Reading) -> Bool {
  claim result == @has(reading)

  @supported(reading.observed).mark is :plain
}

// Whether the undiluted sample could have the value `x`, going by this reading alone.
pub spec fn MeasuringRange.allows(self, reading: Reading, x: Rational) -> Bool {
  (mark, shown) = (reading.observed.mark, reading.observed.amount.value())
  (low, high, dilution) = (@low.value(), @high.value(), reading.dilution.value())
  if mark is not :greater_than and shown.is_below(low) {
    return x.top >= 0 and x.is_below(low.times(dilution))
  }

  if mark is not :less_than and high.is_below(shown) { return high.times(dilution).is_below(x) }
  match mark {
    :plain => x.equals(shown.times(dilution))
    :less_than => x.top >= 0 and x.is_below(shown.times(dilution))
    :greater_than => shown.times(dilution).is_below(x)
  }
}

// Returns the values that the undiluted sample could have.
pub fn MeasuringRange.meaning(self, reading: Reading) -> Bounds {
  spec mark = reading.observed.mark
  spec shown = reading.observed.amount.value()
  spec dilution = reading.dilution.value()

  claim every x: Rational { result.could_be(x) == @allows(reading, x) }
  claim result.reaches_above_zero()
  claim result.has_a_value() by { prove result.could_be(result.example()) }
  claim if @has(reading) { result.could_be(shown.times(dilution)) }

  // Every other proof takes `allows` on trust, so the last four claims repeat it on purpose. They
  // give each kind of bound without it, and would catch a slip that was made both there and here.

  // A reading below detection could be anything from zero up to the diluted detection limit.
  claim every x: Rational {
    if mark is not :greater_than and shown.is_below(@low.value()) {
      result.could_be(x) == (x.top >= 0 and x.is_below(@low.value().times(dilution)))
    }
  }

  // One above the range could be anything over the top of it.
  claim every x: Rational {
    if mark is not :less_than and @high.value().is_below(shown) {
      result.could_be(x) == @high.value().times(dilution).is_below(x)
    }
  }

  // Any other mark is taken at its word.
  claim every x: Rational {
    if mark is :less_than and @low.value().is_at_most(shown) {
      result.could_be(x) == (x.top >= 0 and x.is_below(shown.times(dilution)))
    }
  }

  claim every x: Rational {
    if mark is :greater_than and shown.is_at_most(@high.value()) {
      result.could_be(x) == shown.times(dilution).is_below(x)
    }
  }

  observed = @supported(reading.observed)
  at = observed.amount.fraction().times(reading.dilution.fraction())
  match observed.mark {
    :plain => bounds.exactly(at)
    :less_than => Bounds { low: bounds.including(fraction.whole(0)), high: bounds.excluding(at) }
    :greater_than => Bounds { low: bounds.excluding(at), high: none }
  }
}
