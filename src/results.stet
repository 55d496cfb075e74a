// Works out a sample's results from the readings and the limits as they are now.
import server/http
import ./core/assessment
import ./core/bounds { Bounds }
import ./core/expansion
import ./core/selection
import ./state { Caveat, Sample, State, TestResult }

// The largest sample takes about 0.2 s, which is too near a request's usual 250 ms.
pub const allowance = http.Options { cpu: 2s }

// What a sample's standing readings say about one method.
data Evidence { known: Bounds, caveat: Caveat?, used: List<Text> }

pub fn of_sample(state: State, id: Str, sample: Sample) -> List<TestResult> {
  var evidence = Map<Text, Evidence>()
  for code, _ in sample.revisions {
    range = state.range_for(sample, code) else continue
    standing = state.standing_readings(id, code)
    found = selection.pick(range, standing.map(((_, reading)) => reading))
    evidence[code] = Evidence {
      known: found.known,
      caveat: if standing.is_empty() {
        :missing_reading
      } else if found.is_conflict {
        :conflicting_readings
      } else {
        none
      },
      used: found.used.map(at => standing[at].0),
    }
  }

  sample.tests.map(code => of_test(state, sample, code, evidence))
}

fn of_test(state: State, sample: Sample, code: Str, evidence: Map<Text, Evidence>) -> TestResult {
  definition =
    state.definition_for(sample, code) else panic("a sample has a revision of each of its tests")
  expanded = expansion.expand(code, name => state.definition_for(sample, name)?.source) catch _ {
    panic("these revisions were expanded when the sample was registered")
  }

  var inputs = Map<Text, Bounds>(), caveats = List<Caveat>(), readings = List<Text>()
  for name in expanded.codes {
    method = evidence.get(name) else continue  // It's a total.
    inputs[name] = method.known
    readings.extend(method.used)
    if method.caveat is some(caveat) { caveats.push_unique(caveat) }
  }

  limit = state.limits.get((sample.client, code))?.limit
  assessed = assessment.assess(expanded.formula, inputs, definition.rounding, limit)
  if assessed.may_divide_by_zero { caveats.push(:may_divide_by_zero) }
  TestResult {
    test: code,
    revision: sample.revisions[code],
    name: definition.name,
    unit: definition.unit,
    reported: assessed.reported.words(),
    limit,
    verdict: assessed.verdict,
    caveats,
    readings,
  }
}
