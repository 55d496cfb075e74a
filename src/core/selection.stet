// Picks the usable reading from all that were taken for one method on one sample.
import ./bounds { Bounds }
import ./fraction { Fraction }
import ./mean
import ./method { Method }
import ./rational { Rational }
import ./reading { MeasuringRange, Reading }

// `used` has the positions of the readings that `known` rests on. `mean` is that of the usable
// numbers, if the method has an uncertainty and nothing contradicts them.
pub data Finding { known: Bounds, is_conflict: Bool, used: List<Int>, mean: Fraction? = none }

// Diluting adds error, so a number gives way to one that was diluted less.
spec fn is_usable(range: MeasuringRange, readings: [Reading], reading: Reading) -> Bool {
  range.has(reading) and every other in readings {
    not range.has(other) or reading.dilution.value().is_at_most(other.dilution.value())
  }
}

spec fn usable_numbers(range: MeasuringRange, readings: [Reading]) -> [Reading] {
  readings.filter(each => is_usable(range, readings, each))
}

// Whether a number differs from a usable one by more than 20% of the usable one.
spec fn is_far(number: Rational, usable: Rational) -> Bool {
  opaque

  gap = number.plus(usable.negated())
  usable.times(Rational { top: 20, bottom: 100 }).is_below(gap.max(gap.negated()))
}

// Every reading counts, including each one that only gives a bound. The exception is a more diluted
// number that has no margin and is near every usable one, since it would hardly ever agree exactly.
spec fn counts(method: Method, readings: [Reading], reading: Reading) -> Bool {
  method.uncertainty is not none
    or not method.range.has(reading)
    or is_usable(method.range, readings, reading)
    or any usable in readings {
      is_usable(method.range, readings, usable) and is_far(reading.value(), usable.value())
    }
}

pub spec fn all_allow(method: Method, readings: [Reading], x: Rational) -> Bool {
  x.top >= 0 and every reading in readings {
    not counts(method, readings, reading) or method.allows(reading, x)
  }
}

pub spec fn conflict(method: Method, readings: [Reading]) -> Bool {
  not any x: Rational { all_allow(method, readings, x) }
}

// Whether there's a usable number, which nothing contradicts.
pub spec fn are_settled(method: Method, readings: [Reading]) -> Bool {
  not conflict(method, readings)
    and any reading in readings { is_usable(method.range, readings, reading) }
}

// Whether the sample could have the value `x`. Repeats that agree don't narrow a usable number's
// margin. If the readings that count conflict, nothing says which is wrong, so any may be right.
pub spec fn could_be(method: Method, readings: [Reading], x: Rational) -> Bool {
  if are_settled(method, readings) {
    return any reading in readings {
      is_usable(method.range, readings, reading) and method.allows(reading, x)
    }
  }

  if not conflict(method, readings) { return all_allow(method, readings, x) }
  any reading in readings {
    counts(method, readings, reading) and method.allows(reading, x)
  }
}

// With no readings, the result is anything from zero up.
pub fn pick(method: Method, readings: [Reading]) -> Finding {
  claim result.is_conflict == conflict(method, readings)
  claim every x: Rational {
    if not result.is_conflict { result.known.could_be(x) == could_be(method, readings, x) }
  }

  claim every x: Rational {
    if not result.is_conflict and method.uncertainty is none {
      result.known.could_be(x) == all_allow(method, readings, x)
    }
  }

  // No repeat, whether it agrees or not, takes away any part of a usable number's margin.
  claim every x: Rational {
    every reading in readings {
      if is_usable(method.range, readings, reading) and method.allows(reading, x) {
        result.known.could_be(x)
      }
    }
  }

  // Without an uncertainty, no number that's far from a usable one is hidden. It's a value that the
  // sample could have, so every result's claims have to allow for it.
  claim every number: Reading, usable: Reading {
    if method.uncertainty is none
        and readings.has(number)
        and method.range.has(number)
        and readings.has(usable)
        and is_usable(method.range, readings, usable)
        and is_far(number.value(), usable.value()) {
      result.is_conflict and could_be(method, readings, number.value())
    }
  } by {
    far_numbers_conflict(method, readings, number, usable)
  }

  claim every x: Rational {
    if could_be(method, readings, x) { result.known.could_be(x) }
  }

  // A conflict makes the result no wider than the readings that count.
  claim if result.is_conflict {
    (any reading in readings {
      counts(method, readings, reading) and method.meaning(reading).low == result.known.low
    })
      and any reading in readings {
        counts(method, readings, reading) and method.meaning(reading).high == result.known.high
      }
  }

  claim if are_settled(method, readings) and method.uncertainty is none {
    result.known.is_exact()
  } by {
    prove every reading in readings {
      if is_usable(method.range, readings, reading) { result.known.is_exact() }
    } by {
      bounds.one_value_is_exact(result.known, reading.value())
    }
  }

  claim (result.mean is not none)
    == (method.uncertainty is not none and are_settled(method, readings))
  claim if result.mean is some(found) {
    mean.is_of(found.value(), usable_numbers(method.range, readings))
  }

  claim result.known.reaches_above_zero() and result.known.has_a_value()
  claim every at in result.used {
    0 <= at < readings.size and counts(method, readings, readings[at])
  }

  counted = counted_readings(method, readings)
  meanings = counted.map(at => method.meaning(readings[at]))
  agreed = overlap_of(meanings)
  prove every x: Rational { agreed.could_be(x) == all_allow(method, readings, x) }
  if agreed.is_empty() {
    prove every reading in readings {
      if counts(method, readings, reading) {
        any each in meanings {
          every x: Rational { each.could_be(x) == method.allows(reading, x) }
        }
      }
    }

    return Finding { known: cover_of(meanings), is_conflict: true, used: counted }
  }

  numbers = counted.filter(at => method.range.quantifies(readings[at]))
  proof a_number_is_usable(method.range, readings)
  prove are_settled(method, readings) == not numbers.is_empty()
  if method.uncertainty is not none and not numbers.is_empty() {
    return from_usable_numbers(method, readings)
  }

  prove every x: Rational {
    all_allow(method, readings, x) == could_be(method, readings, x)
  } by {
    if method.uncertainty is none and are_settled(method, readings) {
      exact_numbers_agree(method, readings, x)
    }
  }

  Finding {
    known: agreed,
    is_conflict: false,
    used: if numbers.is_empty() { counted } else { numbers },
  }
}

fn from_usable_numbers(method: Method, readings: [Reading]) -> Finding {
  proved require are_settled(method, readings)
  claim not result.is_conflict
  claim every x: Rational { result.known.could_be(x) == could_be(method, readings, x) }
  claim result.mean is some(found)
    and mean.is_of(found.value(), usable_numbers(method.range, readings))
  claim result.known.reaches_above_zero() and result.known.has_a_value()
  claim every at in result.used {
    0 <= at < readings.size and is_usable(method.range, readings, readings[at])
  }

  var used = List<Int>(), usable = List<Reading>()
  for at, reading in readings {
    invariant usable == readings[..at].filter(each => is_usable(method.range, readings, each))

    if can_use(method.range, readings, reading) {
      used.push(at)
      usable.push(reading)
    }
  }

  meanings = usable.map(reading => method.meaning(reading))
  known = cover_of(meanings)
  prove every x: Rational {
    could_be(method, readings, x) == any each in meanings { each.could_be(x) }
  }

  prove every x: Rational, common: Rational {
    if all_allow(method, readings, common) and known.could_be(x) {
      any each in meanings { each.could_be(x) }
    }
  } by {
    prove every reading in usable { method.allows(reading, common) }
    prove every at in 0..meanings.size { meanings[at].could_be(common) }
    leaves_no_gap(meanings, known, common, x)
  }

  Finding { known, is_conflict: false, used, mean: mean.of(usable) }
}

fn counted_readings(method: Method, readings: [Reading]) -> List<Int> {
  claim every at in result {
    0 <= at < readings.size and counts(method, readings, readings[at])
  }

  claim every at in 0..readings.size {
    if counts(method, readings, readings[at]) { result.has(at) }
  }

  if method.uncertainty is not none { return List.filled_by(readings.size, at => at) }

  usable = readings.filter(reading => can_use(method.range, readings, reading))
  var counted = List<Int>()
  for at, reading in readings {
    if usable.has(reading)
        or not method.range.quantifies(reading)
        or usable.any(number => strays_from(value_of(reading), value_of(number))) {
      counted.push(at)
    }
  }

  counted
}

fn can_use(range: MeasuringRange, readings: [Reading], reading: Reading) -> Bool {
  claim result == is_usable(range, readings, reading)

  if not range.quantifies(reading) { return false }
  for other in readings {
    if other.dilution.is_below(reading.dilution) and range.quantifies(other) { return false }
  }

  true
}

fn strays_from(number: Fraction, usable: Fraction) -> Bool {
  claim result == is_far(number.value(), usable.value())

  gap = number.plus(usable.negated())
  fifth = usable.times(fraction.whole(5).inverse())
  fifth.is_below(if gap.is_negative() { gap.negated() } else { gap })
}

fn value_of(number: Reading) -> Fraction {
  claim result.value() == number.value()

  number.observed.amount.fraction().times(number.dilution.fraction())
}

fn overlap_of(meanings: [Bounds]) -> Bounds {
  claim every x: Rational {
    result.could_be(x) == (x.top >= 0 and every each in meanings { each.could_be(x) })
  }

  claim if every each in meanings { each.reaches_above_zero() } { result.reaches_above_zero() }

  var known = Bounds { low: bounds.including(fraction.whole(0)), high: none }
  for meaning in meanings { known = known.overlap(meaning) }
  known
}

fn cover_of(meanings: [Bounds]) -> Bounds {
  require meanings.size > 0
  claim every x: Rational {
    every each in meanings {
      if each.could_be(x) { result.could_be(x) }
    }
  }

  claim if meanings[0].has_a_value() { result.has_a_value() }
  claim (any each in meanings { each.low == result.low })
    and any each in meanings { each.high == result.high }
  claim if every each in meanings { each.reaches_above_zero() } { result.reaches_above_zero() }

  var known = meanings[0]
  for meaning in meanings { known = known.cover(meaning) }
  known
}

// The order in which readings were entered makes no difference, and nor does an exact repeat.
pub proof fn order_is_ignored(method: Method, a: [Reading], b: [Reading], x: Rational) {
  require every reading in a { b.has(reading) }, every reading in b { a.has(reading) }
  claim could_be(method, a, x) == could_be(method, b, x)
  claim are_settled(method, a) == are_settled(method, b)

  prove every reading: Reading {
    is_usable(method.range, a, reading) == is_usable(method.range, b, reading)
  }

  prove every y: Rational { all_allow(method, a, y) == all_allow(method, b, y) }
  prove conflict(method, a) == conflict(method, b)
  prove are_settled(method, a) == are_settled(method, b)
}

// Of any numbers in the range, one is the least diluted.
proof fn a_number_is_usable(range: MeasuringRange, readings: [Reading]) {
  claim if any reading in readings { range.has(reading) } {
    any reading in readings { is_usable(range, readings, reading) }
  }

  if least_diluted(range, readings) is some(least) { prove is_usable(range, readings, least) }
}

spec fn least_diluted(range: MeasuringRange, readings: [Reading]) -> Reading? {
  claim if result is some(least) { readings.has(least) and range.has(least) }
  claim every other in readings {
    if range.has(other) {
      result is some(least) and least.dilution.value().is_at_most(other.dilution.value())
    }
  }

  last = try readings.last()
  before = least_diluted(range, readings[..readings.size - 1])
  if not range.has(last) { return before }
  if before is some(least) and least.dilution.value().is_at_most(last.dilution.value()) {
    least
  } else {
    last
  }
}

// Without an uncertainty, a usable number is the one value that all of the readings allow.
proof fn exact_numbers_agree(method: Method, readings: [Reading], x: Rational) {
  require method.uncertainty is none, are_settled(method, readings)
  claim all_allow(method, readings, x) == could_be(method, readings, x)

  prove every common: Rational, number: Reading {
    if all_allow(method, readings, common)
        and readings.has(number)
        and is_usable(method.range, readings, number)
        and method.allows(number, x) {
      all_allow(method, readings, x)
    }
  } by {
    prove x.equals(common)
    prove every other in readings {
      if method.allows(other, common) { method.allows(other, x) }
    }
  }
}

proof fn far_numbers_conflict(
  method: Method,
  readings: [Reading],
  number: Reading,
  usable: Reading,
) {
  require method.uncertainty is none, is_far(number.value(), usable.value())
  require readings.has(number), method.range.has(number)
  require readings.has(usable), is_usable(method.range, readings, usable)
  claim conflict(method, readings) and could_be(method, readings, number.value())

  prove counts(method, readings, number) and counts(method, readings, usable)
  prove every x: Rational { not all_allow(method, readings, x) } by {
    far_numbers_differ(number.value(), usable.value(), x)
  }

  prove method.allows(number, number.value())
}

proof fn far_numbers_differ(number: Rational, usable: Rational, x: Rational) {
  require is_far(number, usable), usable.top > 0
  claim not (x.equals(number) and x.equals(usable))
}

// If some ranges have a value in common, then the range that covers them has only their values.
proof fn leaves_no_gap(meanings: [Bounds], cover: Bounds, common: Rational, x: Rational) {
  require cover.could_be(x), every each in meanings { each.could_be(common) }
  require any each in meanings { each.low == cover.low }
  require any each in meanings { each.high == cover.high }
  claim any each in meanings { each.could_be(x) }
}
