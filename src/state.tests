// These tests break each rule in `State.rules` on purpose. The routes never do, so nothing else
// would notice if a rule were weakened or removed.
import ./core/examples

fn signed() -> Signature { Signature { person: "ann", name: "Ann", at: Moment.epoch() } }

fn revision(formula: Str) -> Revision {
  definition = Definition {
    name: "Total",
    unit: "",
    source: :total(formula),
    rounding: examples.places(1),
  }

  Revision { definition, defined: signed() }
}

fn sample(client: Str) -> Sample {
  Sample { client, label: "Tap", tests: [], revisions: Map(), registered: signed() }
}

fn correction(before: Sample, after: Sample) -> Correction {
  Correction {
    before: before.identity(),
    after: after.identity(),
    reason: "Slip",
    corrected: signed(),
  }
}

fn entry(text: Str) -> Entry {
  Entry { method: "lead", reading: examples.reading_of(text), entered: signed() }
}

fn withdrawal() -> Withdrawal { Withdrawal { reason: "Wrong vial", withdrawn: signed() } }

fn limit(text: Str) -> ClientLimit {
  ClientLimit {
    limit: Limit { amount: examples.amount(text), is_strict: false },
    defined: signed(),
  }
}

fn report(owner: Str) -> Private<Report> {
  Private(owner, Report { label: "Tap", results: [], issued: signed() })
}

fn example() -> State {
  var state = State {}
  state.tests.insert(("total", 1), revision("1"))
  state.limits.insert(("farm", "total"), limit("10"))
  state.samples.insert("s1", sample("farm"))
  state.corrections.insert(("s1", 1), correction(sample("mill"), sample("farm")))
  state.readings.insert(("s1", "r1"), entry("12"))
  state.withdrawals.insert(("s1", "r1"), withdrawal())
  state.reports.insert(("farm", "s1", 1), report("farm"))
  state
}

// Returns whether the rules let someone of this rank make this edit.
fn is_allowed(rank: Int, make_edit: fn(edit State)) -> Bool {
  before = example()
  var after = copy before, tx = saved_state.fake_tx("ann", Moment.epoch(), role: rank)
  make_edit(edit after)
  saved_state.run_rules(before, after, edit tx)
  tx.broken_rule is none
}

test "only a manager adds a client" {
  rank = each(0..=2)
  expect is_allowed(rank, state => state.clients.insert("farm", Client { name: "Farm" }))
    == (rank == 2)
}

test "only a manager says whom a person works for" {
  rank = each(0..=2)
  invitee = Invitee { client: "farm", invited_by: "ann" }
  expect is_allowed(rank, state => state.invitees.insert("ann", invitee)) == (rank == 2)
}

test "only a manager revises a test, and nobody alters an earlier revision" {
  rank = each(0..=2)
  expect is_allowed(rank, state => state.tests.insert(("total", 2), revision("2"))) == (rank == 2)
  expect not is_allowed(rank, state => state.tests.put(("total", 1), revision("2")))
  expect not is_allowed(rank, state => state.tests.remove(("total", 1)))
}

test "only a manager sets, changes or removes a limit" {
  rank = each(0..=2)
  expect is_allowed(rank, state => state.limits.put(("town", "total"), limit("10"))) == (rank == 2)
  expect is_allowed(rank, state => state.limits.put(("farm", "total"), limit("20"))) == (rank == 2)
  expect is_allowed(rank, state => state.limits.remove(("farm", "total"))) == (rank == 2)
}

test "only staff register a sample, and nobody alters one without a correction" {
  rank = each(0..=2)
  expect is_allowed(rank, state => state.samples.insert("s2", sample("farm"))) == (rank >= 1)
  expect not is_allowed(rank, state => state.samples.put("s1", sample("town")))
  expect not is_allowed(rank, state => state.samples.remove("s1"))
}

// Replaces the example's sample, and records that truly.
fn correct_to(edit state: State, changed: Sample) {
  state.samples.put("s1", changed)
  state.corrections.insert(("s1", 2), correction(sample("farm"), changed))
}

test "only staff correct a sample, and nobody alters or erases a correction" {
  rank = each(0..=2)
  changed = each(sample("town"), Sample { ..sample("farm"), label: "Well" })
  expect is_allowed(rank, state => correct_to(edit state, changed)) == (rank >= 1)

  altered = Correction { ..correction(sample("mill"), sample("farm")), reason: "Other" }
  expect not is_allowed(rank, state => state.corrections.put(("s1", 1), altered))
  expect not is_allowed(rank, state => state.corrections.remove(("s1", 1)))
}

test "a correction changes nothing of a sample but its label and its client" {
  changed = each(
    Sample { ..sample("town"), tests: ["total"] },
    Sample { ..sample("town"), revisions: Map.of_pairs([(Text("total"), 1)]) },
    Sample { ..sample("town"), registered: Signature { ..signed(), name: "Bo" } },
  )
  expect not is_allowed(2, state => correct_to(edit state, changed))
}

test "a correction says just what happened, and comes after the last one" {
  (number, before, after, really) = each(
    (2, "mill", "town", "town"),
    (2, "farm", "mill", "town"),
    (2, "farm", "town", "farm"),
    (2, "farm", "farm", "farm"),
    (0, "farm", "town", "town"),
    (3, "farm", "town", "town"),
  )
  expect not is_allowed(2, state => {
    state.samples.put("s1", sample(really))
    state.corrections.insert(("s1", number), correction(sample(before), sample(after)))
  })
}

test "only staff enter or withdraw a reading, and nobody undoes either" {
  rank = each(0..=2)
  expect is_allowed(rank, state => state.readings.insert(("s1", "r2"), entry("9"))) == (rank >= 1)
  expect is_allowed(rank, state => state.withdrawals.insert(("s1", "r2"), withdrawal()))
    == (rank >= 1)
  expect not is_allowed(rank, state => state.readings.put(("s1", "r1"), entry("9")))
  expect not is_allowed(rank, state => state.readings.remove(("s1", "r1")))
  expect not is_allowed(rank, state => state.withdrawals.remove(("s1", "r1")))
}

test "only staff issue a report, to its sample's client, and nobody alters one" {
  rank = each(0..=2)
  expect is_allowed(rank, state => state.reports.insert(("farm", "s1", 2), report("farm")))
    == (rank >= 1)
  expect not is_allowed(rank, state => state.reports.insert(("farm", "s1", 2), report("town")))
  expect not is_allowed(rank, state => state.reports.insert(("town", "s1", 1), report("town")))

  altered = Private("farm", Report { label: "Well", results: [], issued: signed() })
  expect not is_allowed(rank, state => state.reports.put(("farm", "s1", 1), altered))
  expect not is_allowed(rank, state => state.reports.remove(("farm", "s1", 1)))
}
