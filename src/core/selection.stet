// Picks the usable reading from all that were taken for one method on one sample.
import ./bounds { Bounds }
import ./fraction
import ./rational { Rational }
import ./reading { MeasuringRange, Reading }

// `used` has the positions of the readings that `known` rests on.
pub data Finding { known: Bounds, is_conflict: Bool, used: List<Int> }

// Diluting adds error, so a number gives way to one that was diluted less. Every other reading
// counts, including each one that only gives a bound.
spec fn counts(range: MeasuringRange, readings: [Reading], reading: Reading) -> Bool {
  not range.has(reading) or every other in readings {
    not range.has(other) or reading.dilution.value().is_at_most(other.dilution.value())
  }
}

pub spec fn all_allow(range: MeasuringRange, readings: [Reading], x: Rational) -> Bool {
  x.top >= 0 and every reading in readings {
    not counts(range, readings, reading) or range.allows(reading, x)
  }
}

pub spec fn conflict(range: MeasuringRange, readings: [Reading]) -> Bool {
  not any x: Rational { all_allow(range, readings, x) }
}

// Whether the sample could have the value `x`. If the readings that count conflict, nothing says
// which is wrong, so any of them may be right.
pub spec fn could_be(range: MeasuringRange, readings: [Reading], x: Rational) -> Bool {
  if not conflict(range, readings) { return all_allow(range, readings, x) }
  any reading in readings {
    counts(range, readings, reading) and range.allows(reading, x)
  }
}

// Whether there's a usable number, which nothing contradicts.
pub spec fn are_settled(range: MeasuringRange, readings: [Reading]) -> Bool {
  not conflict(range, readings)
    and any reading in readings { range.has(reading) and counts(range, readings, reading) }
}

// With no readings, the result is anything from zero up.
pub fn pick(range: MeasuringRange, readings: [Reading]) -> Finding {
  claim result.is_conflict == conflict(range, readings)
  claim every x: Rational {
    if not result.is_conflict { result.known.could_be(x) == all_allow(range, readings, x) }
  }

  claim every x: Rational {
    if could_be(range, readings, x) { result.known.could_be(x) }
  }

  // A conflict makes the result no wider than the readings that count.
  claim if result.is_conflict {
    (any reading in readings {
      counts(range, readings, reading) and range.meaning(reading).low == result.known.low
    })
      and any reading in readings {
        counts(range, readings, reading) and range.meaning(reading).high == result.known.high
      }
  }

  claim if are_settled(range, readings) { result.known.is_exact() } by {
    prove every reading in readings {
      if range.has(reading) and counts(range, readings, reading) { result.known.is_exact() }
    } by {
      bounds.one_value_is_exact(
        result.known,
        reading.observed.amount.value().times(reading.dilution.value()),
      )
    }
  }

  claim result.known.reaches_above_zero() and result.known.has_a_value()
  claim every at in result.used {
    0 <= at < readings.size and counts(range, readings, readings[at])
  }

  counted = counted_readings(range, readings)
  meanings = counted.map(at => range.meaning(readings[at]))
  agreed = overlap_of(meanings)
  prove every x: Rational { agreed.could_be(x) == all_allow(range, readings, x) }
  if agreed.is_empty() {
    prove conflict(range, readings)
    prove every reading in readings {
      if counts(range, readings, reading) {
        any each in meanings {
          every x: Rational { each.could_be(x) == range.allows(reading, x) }
        }
      }
    }

    return Finding { known: cover_of(meanings), is_conflict: true, used: counted }
  }

  numbers = counted.filter(at => range.quantifies(readings[at]))
  Finding {
    known: agreed,
    is_conflict: false,
    used: if numbers.is_empty() { counted } else { numbers },
  }
}

fn counted_readings(range: MeasuringRange, readings: [Reading]) -> List<Int> {
  claim every at in result {
    0 <= at < readings.size and counts(range, readings, readings[at])
  }

  claim every at in 0..readings.size {
    if counts(range, readings, readings[at]) { result.has(at) }
  }

  var counted = List<Int>()
  for at, reading in readings {
    if not gives_way(range, readings, reading) { counted.push(at) }
  }

  counted
}

fn gives_way(range: MeasuringRange, readings: [Reading], reading: Reading) -> Bool {
  claim result == not counts(range, readings, reading)

  if not range.quantifies(reading) { return false }
  for other in readings {
    if other.dilution.is_below(reading.dilution) and range.quantifies(other) { return true }
  }

  false
}

fn overlap_of(meanings: [Bounds]) -> Bounds {
  claim every x: Rational {
    result.could_be(x) == (x.top >= 0 and every each in meanings { each.could_be(x) })
  }

  claim if every each in meanings { each.reaches_above_zero() } { result.reaches_above_zero() }

  var known = Bounds { low: bounds.including(fraction.whole(0)), high: none }
  for meaning in meanings { known = known.overlap(meaning) }
  known
}

fn cover_of(meanings: [Bounds]) -> Bounds {
  require meanings.size > 0
  claim every x: Rational {
    every each in meanings {
      if each.could_be(x) { result.could_be(x) }
    }
  }

  claim if meanings[0].has_a_value() { result.has_a_value() }
  claim (any each in meanings { each.low == result.low })
    and any each in meanings { each.high == result.high }
  claim if every each in meanings { each.reaches_above_zero() } { result.reaches_above_zero() }

  var known = meanings[0]
  for meaning in meanings { known = known.cover(meaning) }
  known
}

// The order in which readings were entered makes no difference, and nor does an exact repeat.
pub proof fn order_is_ignored(range: MeasuringRange, a: [Reading], b: [Reading], x: Rational) {
  require every reading in a { b.has(reading) }, every reading in b { a.has(reading) }
  claim could_be(range, a, x) == could_be(range, b, x)
  claim are_settled(range, a) == are_settled(range, b)

  prove every reading: Reading { counts(range, a, reading) == counts(range, b, reading) }
  prove every y: Rational { all_allow(range, a, y) == all_allow(range, b, y) }
}
