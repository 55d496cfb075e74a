// Picks the usable reading from all that were taken for one method on one sample.
// selection_rule.stet states the rule, and a function here that has the name of one there is proved
// to agree with it.
import ./bounds { Bounds }
import ./fraction { Fraction }
import ./mean
import ./method { Method }
import ./rational { Rational }
import ./reading { MeasuringRange, Reading }
import ./selection_rule as rule

// A more diluted number counts if it differs from a usable one by more than this.
const far_percent = 20

// `used` has the positions of the readings that `known` rests on. `mean` is that of the usable
// numbers, if the method has an uncertainty and nothing contradicts them.
pub data Finding { known: Bounds, is_conflict: Bool, used: List<Int>, mean: Fraction? = none }

// With no readings, the result is anything from zero up.
pub fn pick(method: Method, readings: [Reading]) -> Finding {
  claim result.is_conflict == rule.conflict(method, readings)
  claim every x: Rational {
    if not result.is_conflict {
      result.known.could_be(x) == rule.could_be(method, readings, x)
    }
  }

  claim every x: Rational {
    if not result.is_conflict and method.uncertainty is none {
      result.known.could_be(x) == rule.all_allow(method, readings, x)
    }
  }

  // No repeat, whether it agrees or not, takes away any part of a usable number's margin.
  claim every x: Rational {
    every reading in readings {
      if rule.is_usable(method.range, readings, reading) and method.allows(reading, x) {
        result.known.could_be(x)
      }
    }
  }

  // Without an uncertainty, no number that's far from a usable one is hidden. It's a value that the
  // sample could have, so every result's claims have to allow for it.
  claim every number: Reading, usable: Reading {
    if method.uncertainty is none
        and readings.has(number)
        and method.range.has(number)
        and readings.has(usable)
        and rule.is_usable(method.range, readings, usable)
        and rule.is_far(number.value(), usable.value()) {
      result.is_conflict and rule.could_be(method, readings, number.value())
    }
  } by {
    rule.far_numbers_conflict(method, readings, number, usable)
  }

  claim every x: Rational {
    if rule.could_be(method, readings, x) { result.known.could_be(x) }
  }

  // A conflict makes the result no wider than the readings that count.
  claim if result.is_conflict {
    (any reading in readings {
      rule.counts(method, readings, reading) and method.meaning(reading).low == result.known.low
    })
      and any reading in readings {
        rule.counts(method, readings, reading) and method.meaning(reading).high == result.known.high
      }
  }

  claim if rule.are_settled(method, readings) and method.uncertainty is none {
    result.known.is_exact()
  } by {
    prove every reading in readings {
      if rule.is_usable(method.range, readings, reading) { result.known.is_exact() }
    } by {
      bounds.one_value_is_exact(result.known, reading.value())
    }
  }

  claim (result.mean is not none)
    == (method.uncertainty is not none and rule.are_settled(method, readings))
  claim if result.mean is some(found) {
    mean.is_of(found.value(), rule.usable_numbers(method.range, readings))
  }

  claim result.known.reaches_above_zero() and result.known.has_a_value()
  claim every at in result.used {
    0 <= at < readings.size and rule.counts(method, readings, readings[at])
  }

  counted = counted_readings(method, readings)
  meanings = counted.map(at => method.meaning(readings[at]))
  agreed = overlap_of(meanings)
  prove every x: Rational { agreed.could_be(x) == rule.all_allow(method, readings, x) }
  if agreed.is_empty() {
    prove every reading in readings {
      if rule.counts(method, readings, reading) {
        any each in meanings {
          every x: Rational { each.could_be(x) == method.allows(reading, x) }
        }
      }
    }

    return Finding { known: cover_of(meanings), is_conflict: true, used: counted }
  }

  numbers = counted.filter(at => method.range.quantifies(readings[at]))
  proof rule.a_number_is_usable(method.range, readings)
  prove rule.are_settled(method, readings) == not numbers.is_empty()
  if method.uncertainty is not none and not numbers.is_empty() {
    return from_usable_numbers(method, readings)
  }

  prove every x: Rational {
    rule.all_allow(method, readings, x) == rule.could_be(method, readings, x)
  } by {
    if method.uncertainty is none and rule.are_settled(method, readings) {
      rule.exact_numbers_agree(method, readings, x)
    }
  }

  Finding {
    known: agreed,
    is_conflict: false,
    used: if numbers.is_empty() { counted } else { numbers },
  }
}

fn from_usable_numbers(method: Method, readings: [Reading]) -> Finding {
  proved require rule.are_settled(method, readings)
  claim not result.is_conflict
  claim every x: Rational {
    result.known.could_be(x) == rule.could_be(method, readings, x)
  }

  claim result.mean is some(found)
    and mean.is_of(found.value(), rule.usable_numbers(method.range, readings))
  claim result.known.reaches_above_zero() and result.known.has_a_value()
  claim every at in result.used {
    0 <= at < readings.size and rule.is_usable(method.range, readings, readings[at])
  }

  var used = List<Int>(), usable = List<Reading>()
  for at, reading in readings {
    invariant usable == readings[..at].filter(each => rule.is_usable(method.range, readings, each))

    if is_usable(method.range, readings, reading) {
      used.push(at)
      usable.push(reading)
    }
  }

  meanings = usable.map(reading => method.meaning(reading))
  known = cover_of(meanings)
  prove every x: Rational {
    rule.could_be(method, readings, x) == any each in meanings { each.could_be(x) }
  }

  prove every x: Rational, common: Rational {
    if rule.all_allow(method, readings, common) and known.could_be(x) {
      any each in meanings { each.could_be(x) }
    }
  } by {
    prove every reading in usable { method.allows(reading, common) }
    prove every at in 0..meanings.size { meanings[at].could_be(common) }
    leaves_no_gap(meanings, known, common, x)
  }

  Finding { known, is_conflict: false, used, mean: mean.of(usable) }
}

fn counted_readings(method: Method, readings: [Reading]) -> List<Int> {
  claim every at in result {
    0 <= at < readings.size and rule.counts(method, readings, readings[at])
  }

  claim every at in 0..readings.size {
    if rule.counts(method, readings, readings[at]) { result.has(at) }
  }

  if method.uncertainty is not none { return List.filled_by(readings.size, at => at) }

  usable = readings.filter(reading => is_usable(method.range, readings, reading))
  var counted = List<Int>()
  for at, reading in readings {
    if usable.has(reading)
        or not method.range.quantifies(reading)
        or usable.any(number => is_far(value_of(reading), value_of(number))) {
      counted.push(at)
    }
  }

  counted
}

fn is_usable(range: MeasuringRange, readings: [Reading], reading: Reading) -> Bool {
  claim result == rule.is_usable(range, readings, reading)

  if not range.quantifies(reading) { return false }
  for other in readings {
    if other.dilution.is_below(reading.dilution) and range.quantifies(other) { return false }
  }

  true
}

fn is_far(number: Fraction, usable: Fraction) -> Bool {
  claim result == rule.is_far(number.value(), usable.value())

  gap = number.plus(usable.negated())
  allowed = usable.times(fraction.whole(far_percent)).times(fraction.whole(100).inverse())
  allowed.is_below(if gap.is_negative() { gap.negated() } else { gap })
}

fn value_of(number: Reading) -> Fraction {
  claim result.value() == number.value()

  number.observed.amount.fraction().times(number.dilution.fraction())
}

fn overlap_of(meanings: [Bounds]) -> Bounds {
  claim every x: Rational {
    result.could_be(x) == (x.top >= 0 and every each in meanings { each.could_be(x) })
  }

  claim if every each in meanings { each.reaches_above_zero() } { result.reaches_above_zero() }

  var known = Bounds { low: bounds.including(fraction.whole(0)), high: none }
  for meaning in meanings { known = known.overlap(meaning) }
  known
}

fn cover_of(meanings: [Bounds]) -> Bounds {
  require meanings.size > 0
  claim every x: Rational {
    every each in meanings {
      if each.could_be(x) { result.could_be(x) }
    }
  }

  claim if meanings[0].has_a_value() { result.has_a_value() }
  claim (any each in meanings { each.low == result.low })
    and any each in meanings { each.high == result.high }
  claim if every each in meanings { each.reaches_above_zero() } { result.reaches_above_zero() }

  var known = meanings[0]
  for meaning in meanings { known = known.cover(meaning) }
  known
}

// If some ranges have a value in common, then the range that covers them has only their values.
proof fn leaves_no_gap(meanings: [Bounds], cover: Bounds, common: Rational, x: Rational) {
  require cover.could_be(x), every each in meanings { each.could_be(common) }
  require any each in meanings { each.low == cover.low }
  require any each in meanings { each.high == cover.high }
  claim any each in meanings { each.could_be(x) }
}
