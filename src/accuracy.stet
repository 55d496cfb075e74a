// What it means for a sample's results to be right. Only claims use this. It reads the tables
// itself, so that a mistake in one of State's lookups can't change the rule along with the code.
import ./core/expansion
import ./core/fraction { Fraction }
import ./core/method { Method }
import ./core/rational { Rational }
import ./core/reading { Reading }
import ./core/selection_rule
import ./core/wording
import ./state { Sample, State, TestResult }

// Whether `truth` could be what's really in the water. Going by the revisions that the sample was
// registered with, each method has a value that its readings allow, and each total obeys its
// formula.
pub spec fn is_possible(state: State, id: Str, sample: Sample, truth: Map<Text, Fraction>) -> Bool {
  every code, number in sample.revisions {
    state.tests.row((code, number)) is some(revision) and match revision.definition.source {
      :method(method) =>
        truth.get(code) is some(real) and readings_allow(state, id, code, method, real.value())
      :total(text) => expansion.obeys(truth, code, text)
    }
  }
}

pub spec fn readings_allow(state: State, id: Str, code: Str, method: Method, x: Rational) -> Bool {
  any readings: List<Reading> {
    are_standing(state, id, code, readings) and selection_rule.could_be(method, readings, x)
  }
}

pub spec fn has_all_exact_numbers(state: State, id: Str, sample: Sample) -> Bool {
  every code, number in sample.revisions {
    if state.tests.row((code, number))?.definition.source is some(:method(method)) {
      has_exact_number(state, id, code, method)
    }
  }
}

// Whether the method has a usable number with no margin, which nothing contradicts.
pub spec fn has_exact_number(state: State, id: Str, code: Str, method: Method) -> Bool {
  method.uncertainty is none and any readings: List<Reading> {
    are_standing(state, id, code, readings) and selection_rule.are_settled(method, readings)
  }
}

// Whether these are all of the sample's standing readings for the method, in any order.
pub spec fn are_standing(state: State, id: Str, code: Str, readings: [Reading]) -> Bool {
  (every reading in readings {
    any reading_id: Text { state.standing(id, code, reading_id) == reading }
  })
    and every reading_id: Text {
      if state.standing(id, code, reading_id) is some(reading) { readings.has(reading) }
    }
}

// Whether a result is about the sample's own revision of its test, and its own client's limit.
pub spec fn is_for(state: State, sample: Sample, told: TestResult) -> Bool {
  sample.revisions.get(told.test) == told.revision
    and state.tests.row((told.test, told.revision)) is some(revision)
    and told.name == revision.definition.name
    and told.unit == revision.definition.unit
    and told.limit == state.limits.row((sample.client, told.test))?.limit
    and (told.verdict is none) == (told.limit is none)
}

// Whether all that a result says is true, if its test really has this value, or has none.
pub spec fn is_true(state: State, told: TestResult, real: Rational?) -> Bool {
  x = real else return told.reported is none and told.verdict is none | some(:undetermined)
  revision = state.tests.row((told.test, told.revision)) else return false
  verdict_is_true = match (told.verdict, told.limit) {
    (some(:within), some(limit)) => limit.allows(x)
    (some(:over), some(limit)) => not limit.allows(x)
    else => true
  }

  words = told.reported else return verdict_is_true
  verdict_is_true
    and wording.is_true(words, x, revision.definition.rounding)
    and (x.top <= 0 or not wording.says_none_is_there(words))
}

pub spec fn is_firm(told: TestResult) -> Bool {
  told.reported is not none and told.verdict != :undetermined
}
