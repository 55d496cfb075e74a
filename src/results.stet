// Works out a sample's results from the readings and the limits as they are now.
import ./accuracy {
  are_standing, has_all_exact_numbers, has_exact_number, is_firm, is_for, is_possible, is_true,
  readings_allow,
}
import ./core/assessment
import ./core/bounds { Bounds }
import ./core/definition { Source }
import ./core/expansion
import ./core/formula { Formula, true_value }
import ./core/fraction { Fraction }
import ./core/method { Method }
import ./core/rational { Rational }
import ./core/reading { Reading }
import ./core/rounding { Rounding }
import ./core/selection
import ./core/selection_rule
import ./core/wording
import ./state { Caveat, Sample, State, TestResult }

// What a sample's standing readings say about one method.
data Evidence {
  known: Bounds,
  has_uncertainty: Bool,
  mean: Fraction?,
  caveat: Caveat?,
  used: List<Text>,
}

pub fn of_sample(state: State, id: Str, sample: Sample) -> List<TestResult> {
  proved require identical(state.samples.row(id), some(sample))
  claim result.size == sample.tests.size
  claim every at, told in result {
    told.test == sample.tests[at] and is_for(state, sample, told)
  }

  claim every truth: Map<Text, Fraction> {
    if is_possible(state, id, sample, truth) {
      every told in result { is_true(state, told, true_value(:name(told.test), truth)) }
    }
  }

  // Saying nothing would be true too. But with every number in, only dividing by zero excuses it.
  claim every truth: Map<Text, Fraction> {
    if is_possible(state, id, sample, truth) and has_all_exact_numbers(state, id, sample) {
      every told in result { is_firm(told) or true_value(:name(told.test), truth) is none }
    }
  }

  evidence = all_evidence(state, id, sample)
  sample.tests.map(code => of_test(state, sample, code, evidence))
}

spec fn fits(evidence: Map<Text, Evidence>, truth: Map<Text, Fraction>) -> Bool {
  every code, method in evidence {
    truth.get(code) is some(real) and method.known.could_be(real.value())
  }
}

spec fn is_exact(evidence: Map<Text, Evidence>) -> Bool {
  every _, method in evidence { method.known.is_exact() }
}

spec fn obeys_totals(state: State, sample: Sample, truth: Map<Text, Fraction>) -> Bool {
  every code, number in sample.revisions {
    if state.tests.row((code, number))?.definition.source is some(:total(text)) {
      expansion.obeys(truth, code, text)
    }
  }
}

fn all_evidence(state: State, id: Str, sample: Sample) -> Map<Text, Evidence> {
  claim every truth: Map<Text, Fraction> {
    if is_possible(state, id, sample, truth) { fits(result, truth) }
  }

  claim if has_all_exact_numbers(state, id, sample) { is_exact(result) }

  var evidence = Map<Text, Evidence>()
  for code, _ in sample.revisions {
    method = state.method_for(sample, code) else continue
    evidence[code] = evidence_for(state, id, code, method)
  }

  evidence
}

fn evidence_for(state: State, id: Str, code: Str, method: Method) -> Evidence {
  claim every x: Rational {
    if readings_allow(state, id, code, method, x) { result.known.could_be(x) }
  }

  claim if has_exact_number(state, id, code, method) { result.known.is_exact() }

  standing = state.standing_readings(id, code)
  readings = standing.map(((_, reading)) => reading)
  prove every x: Rational, same: List<Reading> {
    if are_standing(state, id, code, same) {
      selection_rule.could_be(method, same, x) == selection_rule.could_be(method, readings, x)
        and selection_rule.are_settled(method, same) == selection_rule.are_settled(method, readings)
    }
  } by {
    selection_rule.order_is_ignored(method, same, readings, x)
  }

  found = selection.pick(method, readings)
  Evidence {
    known: found.known,
    has_uncertainty: method.uncertainty is not none,
    mean: found.mean,
    caveat: if standing.is_empty() {
      :missing_reading
    } else if found.is_conflict {
      :conflicting_readings
    } else {
      none
    },
    used: found.used.map(at => standing[at].0),
  }
}

fn of_test(state: State, sample: Sample, code: Str, evidence: Map<Text, Evidence>) -> TestResult {
  claim result.test == code and is_for(state, sample, result)
  claim every truth: Map<Text, Fraction> {
    if fits(evidence, truth) and obeys_totals(state, sample, truth) {
      is_true(state, result, true_value(:name(code), truth))
    }
  }

  claim every truth: Map<Text, Fraction> {
    if fits(evidence, truth) and obeys_totals(state, sample, truth) and is_exact(evidence) {
      is_firm(result) or true_value(:name(code), truth) is none
    }
  }

  definition =
    state.definition_for(sample, code) else panic("a sample has a revision of each of its tests")
  expanded = expansion.expand(code, name => source_for(state, sample, name)) catch _ {
    panic("these revisions were expanded when the sample was registered")
  }

  var inputs = Map<Text, Bounds>(), caveats = List<Caveat>(), readings = List<Text>()
  for name in expanded.codes {
    invariant every used, known in inputs {
      evidence.get(used) is some(method) and method.known == known
    }

    method = evidence.get(name) else continue  // It's a total.
    inputs[name] = method.known
    readings.extend(method.used)
    if method.caveat is some(caveat) { caveats.push_unique(caveat) }
  }

  limit = state.limits.get((sample.client, code))?.limit
  assessed = assessment.assess(expanded.formula, inputs, definition.rounding, limit)
  words = assessed.reported.words()
  prove every truth: Map<Text, Fraction> {
    if fits(evidence, truth) { formula.is_possible(truth, inputs) }
  }

  prove every truth: Map<Text, Fraction> {
    if obeys_totals(state, sample, truth) {
      true_value(expanded.formula, truth) == true_value(:name(code), truth)
    }
  } by {
    prove every name: Text {
      if source_for(state, sample, name) is some(:total(text)) {
        expansion.obeys(truth, name, text)
      }
    }
  }

  if assessed.may_divide_by_zero { caveats.push(:may_divide_by_zero) }
  has_uncertainty = inputs.any((name, _) => evidence[name].has_uncertainty)
  TestResult {
    test: code,
    revision: sample.revisions[code],
    name: definition.name,
    unit: definition.unit,
    measured: if has_uncertainty {
      some(measured(expanded.formula, inputs, evidence, definition.rounding))
    } else {
      none
    },
    reported: words,
    limit,
    verdict: assessed.verdict,
    caveats,
    readings,
  }
}

spec fn fits_means(
  inputs: Map<Text, Bounds>,
  evidence: Map<Text, Evidence>,
  truth: Map<Text, Fraction>,
) -> Bool {
  every name, known in inputs {
    truth.get(name) is some(real)
      and if evidence.get(name)?.mean is some(mean) {
        real.value().equals(mean.value())
      } else {
        known.could_be(real.value())
      }
  }
}

// Works a test out again, with a method's mean in place of its range wherever it has one.
fn measured(
  expanded: Formula,
  inputs: Map<Text, Bounds>,
  evidence: Map<Text, Evidence>,
  rounding: Rounding,
) -> Text? {
  claim every truth: Map<Text, Fraction> {
    if fits_means(inputs, evidence, truth) and result is some(words) {
      true_value(expanded, truth) is some(x)
        and wording.is_true(words, x, rounding)
        and (x.top <= 0 or not wording.says_none_is_there(words))
    }
  }

  var plain = Map<Text, Bounds>()
  for name, known in inputs {
    invariant every truth: Map<Text, Fraction> {
      if fits_means(inputs, evidence, truth) { formula.is_possible(truth, plain) }
    }

    plain[name] = if evidence[name].mean is some(mean) { bounds.exactly(mean) } else { known }
  }

  assessment.assess(expanded, plain, rounding, none).reported.words()
}

// Unlike `definition_for`, this never panics, so `expand`'s claim covers every name.
fn source_for(state: State, sample: Sample, code: Str) -> Source? {
  claim result
    == if sample.revisions.get(code) is some(number) {
      state.tests.row((code, number))?.definition.source
    } else {
      none
    }

  state.tests.get((code, try sample.revisions.get(code)))?.definition.source
}
