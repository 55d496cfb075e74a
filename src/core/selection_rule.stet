// The rule for what a method's readings say together. Only claims use this. selection.stet is the
// code that it checks, so the two share no function and no constant.
import ./bounds { Bounds }
import ./method { Method }
import ./rational { Rational }
import ./reading { MeasuringRange, Reading }

// Diluting adds error, so a number gives way to one that was diluted less.
pub spec fn is_usable(range: MeasuringRange, readings: [Reading], reading: Reading) -> Bool {
  range.has(reading) and every other in readings {
    not range.has(other) or reading.dilution.value().is_at_most(other.dilution.value())
  }
}

pub spec fn usable_numbers(range: MeasuringRange, readings: [Reading]) -> [Reading] {
  readings.filter(each => is_usable(range, readings, each))
}

// Whether a number differs from a usable one by more than 20% of the usable one.
pub spec fn is_far(number: Rational, usable: Rational) -> Bool {
  opaque

  gap = number.plus(usable.negated())
  usable.times(Rational { top: 20, bottom: 100 }).is_below(gap.max(gap.negated()))
}

// Every reading counts, including each one that only gives a bound. The exception is a more diluted
// number that has no margin and is near every usable one, since it would hardly ever agree exactly.
pub spec fn counts(method: Method, readings: [Reading], reading: Reading) -> Bool {
  method.uncertainty is not none
    or not method.range.has(reading)
    or is_usable(method.range, readings, reading)
    or any usable in readings {
      is_usable(method.range, readings, usable) and is_far(reading.value(), usable.value())
    }
}

// Whether these are the positions of just the readings that count.
pub spec fn are_counted(method: Method, readings: [Reading], positions: [Int]) -> Bool {
  (every at in positions {
    0 <= at < readings.size and counts(method, readings, readings[at])
  })
    and every at in 0..readings.size {
      if counts(method, readings, readings[at]) { positions.has(at) }
    }
}

pub spec fn all_allow(method: Method, readings: [Reading], x: Rational) -> Bool {
  x.top >= 0 and every reading in readings {
    not counts(method, readings, reading) or method.allows(reading, x)
  }
}

pub spec fn conflict(method: Method, readings: [Reading]) -> Bool {
  not any x: Rational { all_allow(method, readings, x) }
}

// Whether there's a usable number, which nothing contradicts.
pub spec fn are_settled(method: Method, readings: [Reading]) -> Bool {
  not conflict(method, readings)
    and any reading in readings { is_usable(method.range, readings, reading) }
}

// Whether the sample could have the value `x`. Repeats that agree don't narrow a usable number's
// margin. If the readings that count conflict, nothing says which is wrong, so any may be right.
pub spec fn could_be(method: Method, readings: [Reading], x: Rational) -> Bool {
  if are_settled(method, readings) {
    return any reading in readings {
      is_usable(method.range, readings, reading) and method.allows(reading, x)
    }
  }

  if not conflict(method, readings) { return all_allow(method, readings, x) }
  any reading in readings {
    counts(method, readings, reading) and method.allows(reading, x)
  }
}

// Whether each end of a range is that of a reading that counts, so that it's no wider than they
// are.
pub spec fn has_ends_that_count(method: Method, readings: [Reading], known: Bounds) -> Bool {
  (any reading in readings {
    counts(method, readings, reading) and method.meaning(reading).low == known.low
  })
    and any reading in readings {
      counts(method, readings, reading) and method.meaning(reading).high == known.high
    }
}

// The order in which readings were entered makes no difference, and nor does an exact repeat.
pub proof fn order_is_ignored(method: Method, a: [Reading], b: [Reading], x: Rational) {
  require every reading in a { b.has(reading) }, every reading in b { a.has(reading) }
  claim could_be(method, a, x) == could_be(method, b, x)
  claim are_settled(method, a) == are_settled(method, b)

  prove every reading: Reading {
    is_usable(method.range, a, reading) == is_usable(method.range, b, reading)
  }

  prove every y: Rational { all_allow(method, a, y) == all_allow(method, b, y) }
  prove conflict(method, a) == conflict(method, b)
  prove are_settled(method, a) == are_settled(method, b)
}

// Of any numbers in the range, one is the least diluted.
pub proof fn a_number_is_usable(range: MeasuringRange, readings: [Reading]) {
  claim if any reading in readings { range.has(reading) } {
    any reading in readings { is_usable(range, readings, reading) }
  }

  if least_diluted(range, readings) is some(least) { prove is_usable(range, readings, least) }
}

spec fn least_diluted(range: MeasuringRange, readings: [Reading]) -> Reading? {
  claim if result is some(least) { readings.has(least) and range.has(least) }
  claim every other in readings {
    if range.has(other) {
      result is some(least) and least.dilution.value().is_at_most(other.dilution.value())
    }
  }

  last = try readings.last()
  before = least_diluted(range, readings[..readings.size - 1])
  if not range.has(last) { return before }
  if before is some(least) and least.dilution.value().is_at_most(last.dilution.value()) {
    least
  } else {
    last
  }
}

// Without an uncertainty, what settled readings allow is a range of one value.
pub proof fn settled_is_exact(method: Method, readings: [Reading], known: Bounds) {
  require method.uncertainty is none, are_settled(method, readings), known.has_a_value()
  require every x: Rational { known.could_be(x) == all_allow(method, readings, x) }
  claim known.is_exact()

  prove every reading in readings {
    if is_usable(method.range, readings, reading) { known.is_exact() }
  } by {
    bounds.one_value_is_exact(known, reading.value())
  }
}

// Without an uncertainty, a usable number is the one value that all of the readings allow.
pub proof fn exact_numbers_agree(method: Method, readings: [Reading], x: Rational) {
  require method.uncertainty is none, are_settled(method, readings)
  claim all_allow(method, readings, x) == could_be(method, readings, x)

  prove every common: Rational, number: Reading {
    if all_allow(method, readings, common)
        and readings.has(number)
        and is_usable(method.range, readings, number)
        and method.allows(number, x) {
      all_allow(method, readings, x)
    }
  } by {
    prove x.equals(common)
    prove every other in readings {
      if method.allows(other, common) { method.allows(other, x) }
    }
  }
}

pub proof fn far_numbers_conflict(
  method: Method,
  readings: [Reading],
  number: Reading,
  usable: Reading,
) {
  require method.uncertainty is none, is_far(number.value(), usable.value())
  require readings.has(number), method.range.has(number)
  require readings.has(usable), is_usable(method.range, readings, usable)
  claim conflict(method, readings) and could_be(method, readings, number.value())

  prove counts(method, readings, number) and counts(method, readings, usable)
  prove every x: Rational { not all_allow(method, readings, x) } by {
    far_numbers_differ(number.value(), usable.value(), x)
  }

  prove method.allows(number, number.value())
}

proof fn far_numbers_differ(number: Rational, usable: Rational, x: Rational) {
  require is_far(number, usable), usable.top > 0
  claim not (x.equals(number) and x.equals(usable))
}
