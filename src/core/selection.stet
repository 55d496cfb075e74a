// Picks the usable reading from all that were taken for one method on one sample.
// selection_rule.stet states the rule, and a function here that has the name of one there is proved
// to agree with it.
import ./bounds { Bounds }
import ./fraction { Fraction }
import ./mean
import ./method { Method }
import ./rational { Rational }
import ./reading { MeasuringRange, Reading }
import ./selection_rule as rule

// A more diluted number counts if it differs from a usable one by more than this.
const far_percent = 20

// `used` has the positions of the readings that `known` rests on. `mean` is that of the usable
// numbers, if the method has an uncertainty and nothing contradicts them.
pub data Finding { known: Bounds, is_conflict: Bool, used: List<Int>, mean: Fraction? = none }

// With no readings, the result is anything from zero up. The public lemmas at the end of this file
// claim more of it.
pub fn pick(method: Method, readings: [Reading]) -> Finding {
  claim result.is_conflict == rule.conflict(method, readings)
  claim result.known.reaches_above_zero() and result.known.has_a_value()

  // The range has every value that the sample could have. Only a conflict adds any in between.
  claim every x: Rational {
    if rule.could_be(method, readings, x) {
      result.known.could_be(x)
    } else {
      result.is_conflict or not result.known.could_be(x)
    }
  } by {
    if method.uncertainty is none and rule.are_settled(method, readings) {
      rule.exact_numbers_agree(method, readings, x)
    }
  }

  claim if result.is_conflict { rule.has_ends_that_count(method, readings, result.known) }
  claim if rule.are_settled(method, readings) and method.uncertainty is none {
    result.known.is_exact()
  } by {
    rule.settled_is_exact(method, readings, result.known)
  }

  claim every at in result.used {
    0 <= at < readings.size and rule.counts(method, readings, readings[at])
  }

  claim (result.mean is not none)
    == (method.uncertainty is not none and rule.are_settled(method, readings))
  claim if result.mean is some(found) {
    mean.is_of(found.value(), rule.usable_numbers(method.range, readings))
  }

  usable = usable_numbers(method.range, readings)
  counted = counted_readings(method, readings, usable.readings)
  meanings = meanings_of(method, readings, counted)
  agreed = overlap_of(meanings)
  prove every x: Rational { agreed.could_be(x) == rule.all_allow(method, readings, x) }

  if agreed.is_empty() {
    // Nothing says which reading is wrong, so any may be right.
    Finding { known: cover_of(meanings), is_conflict: true, used: counted }
  } else if usable.readings.is_empty() {
    // There are only bounds, which narrow each other.
    Finding { known: agreed, is_conflict: false, used: counted }
  } else if method.uncertainty is none {
    // The usable number is exact, so it's the one value that they all agree on.
    Finding { known: agreed, is_conflict: false, used: usable.positions }
  } else {
    // Repeats that agree don't narrow a margin.
    Finding {
      known: across_margins(method, readings, usable.readings),
      is_conflict: false,
      used: usable.positions,
      mean: mean.of(usable.readings),
    }
  }
}

// `positions` says where each of these is among all of the method's readings.
data Usable { readings: List<Reading>, positions: List<Int> }

fn usable_numbers(range: MeasuringRange, readings: [Reading]) -> Usable {
  claim result.readings == rule.usable_numbers(range, readings)
  claim result.readings.is_empty()
    == not any reading in readings { rule.is_usable(range, readings, reading) }
  claim every at in result.positions {
    0 <= at < readings.size and rule.is_usable(range, readings, readings[at])
  }

  var usable = List<Reading>(), positions = List<Int>()
  for at, reading in readings {
    invariant usable == readings[..at].filter(each => rule.is_usable(range, readings, each))

    if is_usable(range, readings, reading) {
      usable.push(reading)
      positions.push(at)
    }
  }

  Usable { readings: usable, positions }
}

// Returns the positions of the readings that count.
fn counted_readings(method: Method, readings: [Reading], usable: [Reading]) -> List<Int> {
  proved require usable == rule.usable_numbers(method.range, readings)
  claim every at in result {
    0 <= at < readings.size and rule.counts(method, readings, readings[at])
  }

  claim every at in 0..readings.size {
    if rule.counts(method, readings, readings[at]) { result.has(at) }
  }

  if method.uncertainty is not none { return List.filled_by(readings.size, at => at) }

  var counted = List<Int>()
  for at, reading in readings {
    if usable.has(reading)
        or not method.range.quantifies(reading)
        or is_far_from_any(reading, usable) {
      counted.push(at)
    }
  }

  counted
}

// Returns the values that each reading that counts allows.
fn meanings_of(method: Method, readings: [Reading], counted: [Int]) -> List<Bounds> {
  proved require rule.are_counted(method, readings, counted)
  claim every x: Rational {
    rule.all_allow(method, readings, x)
      == (x.top >= 0 and every each in result { each.could_be(x) })
  }

  claim every x: Rational, reading: Reading {
    if readings.has(reading)
        and rule.counts(method, readings, reading)
        and method.allows(reading, x) {
      any each in result { each.could_be(x) }
    }
  }

  claim every each in result {
    each.reaches_above_zero() and each.has_a_value() and any reading in readings {
      rule.counts(method, readings, reading) and method.meaning(reading) == each
    }
  }

  counted.map(at => method.meaning(readings[at]))
}

// Returns every value that's within the margin of a usable number.
fn across_margins(method: Method, readings: [Reading], usable: [Reading]) -> Bounds {
  proved require usable == rule.usable_numbers(method.range, readings)
  proved require rule.are_settled(method, readings)
  claim every x: Rational { result.could_be(x) == rule.could_be(method, readings, x) }
  claim result.reaches_above_zero() and result.has_a_value()

  meanings = usable.map(reading => method.meaning(reading))
  known = cover_of(meanings)
  prove every x: Rational {
    rule.could_be(method, readings, x) == any each in meanings { each.could_be(x) }
  }

  prove every x: Rational, common: Rational {
    if rule.all_allow(method, readings, common) and known.could_be(x) {
      any each in meanings { each.could_be(x) }
    }
  } by {
    prove every reading in usable { method.allows(reading, common) }
    prove every at in 0..meanings.size { meanings[at].could_be(common) }
    leaves_no_gap(meanings, known, common, x)
  }

  known
}

fn is_usable(range: MeasuringRange, readings: [Reading], reading: Reading) -> Bool {
  claim result == rule.is_usable(range, readings, reading)

  if not range.quantifies(reading) { return false }
  for other in readings {
    if other.dilution.is_below(reading.dilution) and range.quantifies(other) { return false }
  }

  true
}

fn is_far_from_any(number: Reading, usable: [Reading]) -> Bool {
  claim result == any each in usable { rule.is_far(number.value(), each.value()) }

  value = value_of(number)
  usable.any(each => is_far(value, value_of(each)))
}

fn is_far(number: Fraction, usable: Fraction) -> Bool {
  claim result == rule.is_far(number.value(), usable.value())

  share = fraction.whole(far_percent).times(fraction.whole(100).inverse())
  usable.times(share).is_below(number.plus(usable.negated()).abs())
}

fn value_of(number: Reading) -> Fraction {
  claim result.value() == number.value()

  number.observed.amount.fraction().times(number.dilution.fraction())
}

fn overlap_of(meanings: [Bounds]) -> Bounds {
  claim every x: Rational {
    result.could_be(x) == (x.top >= 0 and every each in meanings { each.could_be(x) })
  }

  claim if every each in meanings { each.reaches_above_zero() } { result.reaches_above_zero() }

  var known = Bounds { low: bounds.including(fraction.whole(0)), high: none }
  for meaning in meanings { known = known.overlap(meaning) }
  known
}

fn cover_of(meanings: [Bounds]) -> Bounds {
  require meanings.size > 0
  claim every x: Rational {
    every each in meanings {
      if each.could_be(x) { result.could_be(x) }
    }
  }

  claim if meanings[0].has_a_value() { result.has_a_value() }
  claim (any each in meanings { each.low == result.low })
    and any each in meanings { each.high == result.high }
  claim if every each in meanings { each.reaches_above_zero() } { result.reaches_above_zero() }

  var known = meanings[0]
  for meaning in meanings { known = known.cover(meaning) }
  known
}

// If some ranges have a value in common, then the range that covers them has only their values.
proof fn leaves_no_gap(meanings: [Bounds], cover: Bounds, common: Rational, x: Rational) {
  require cover.could_be(x), every each in meanings { each.could_be(common) }
  require any each in meanings { each.low == cover.low }
  require any each in meanings { each.high == cover.high }
  claim any each in meanings { each.could_be(x) }
}

// No repeat, whether it agrees or not, takes away any part of a usable number's margin.
pub proof fn margins_are_kept(method: Method, readings: [Reading], usable: Reading, x: Rational) {
  require readings.has(usable), rule.is_usable(method.range, readings, usable)
  require method.allows(usable, x)
  claim if pick(method, readings) returns found { found.known.could_be(x) }
}

// Without an uncertainty, no number that's far from a usable one is hidden. It's a value that the
// sample could have, so every result's claims have to allow for it.
pub proof fn far_numbers_are_kept(
  method: Method,
  readings: [Reading],
  number: Reading,
  usable: Reading,
) {
  require method.uncertainty is none, rule.is_far(number.value(), usable.value())
  require readings.has(number), method.range.has(number)
  require readings.has(usable), rule.is_usable(method.range, readings, usable)
  claim if pick(method, readings) returns found { found.is_conflict }
  claim rule.could_be(method, readings, number.value())

  rule.far_numbers_conflict(method, readings, number, usable)
}

// Without an uncertainty or a conflict, the range is just what all the readings that count allow.
pub proof fn exact_readings_overlap(method: Method, readings: [Reading], x: Rational) {
  require method.uncertainty is none, not rule.conflict(method, readings)
  claim if pick(method, readings) returns found {
    found.known.could_be(x) == rule.all_allow(method, readings, x)
  }

  if rule.are_settled(method, readings) { rule.exact_numbers_agree(method, readings, x) }
}
