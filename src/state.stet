// The stored data, and the rules that every change to it has to pass.
import json { Json }
import server/private_rows { Private }
import server/saved_state { Tx }
import server/store
import ./core/definition { Definition, Name }
import ./core/limit { Limit, Verdict }
import ./core/method { Method }
import ./core/reading { Reading }
import ./roles

// A customer of the laboratory.
pub data Client { name: Name }

// Everyone who signs in has one of these, apart from a manager whom the operator added. `client` is
// the one that they work for, and is none for staff.
pub data Invitee { client: Text?, invited_by: Text }

pub data InviteeIndexes { invited_by: store.Index<Text> }

pub InviteeIndexes is store.Indexes<Text, Invitee> {
  fn add_keys(edit self, _id: Text, invitee: Invitee) { @invited_by.add(invitee.invited_by) }
}

// Who did something, and when. It has their name, since their account may be removed later.
pub data Signature is Json { person: Text, name: Text, at: Moment }

pub fn Signature.new(tx: Tx) -> Signature {
  member = tx.members.get(tx.user_id) else panic("the store refuses a change by a removed member")
  Signature { person: tx.user_id, name: member.name, at: tx.now }
}

pub data Revision { definition: Definition, defined: Signature }

pub data ClientLimit { limit: Limit, defined: Signature }

// `tests` are the ones to report. `revisions` fixes the definition of those and of all that they
// use, so that revising a method can't give a new meaning to a reading that's been taken.
pub data Sample {
  client: Text,
  label: Name,
  tests: List<Text>,
  revisions: Map<Text, Int>,
  registered: Signature,
}

// The only parts of a sample that can be corrected.
pub data Identity is Json { label: Name, client: Text }

pub fn Sample.identity(self) -> Identity { Identity { label: @label, client: @client } }

// A reading just as it was entered.
pub data Entry { method: Text, reading: Reading, entered: Signature }

pub data EntryIndexes { method: store.Index<(Text, Text)> }

pub EntryIndexes is store.Indexes<(Text, Text), Entry> {
  fn add_keys(edit self, key: (Text, Text), entry: Entry) { @method.add((key.0, entry.method)) }
}

pub type Reason = Text where not it.is_blank() and it.size <= 1_000, "must have 1 to 1,000 bytes"
pub data Withdrawal is Json { reason: Reason, withdrawn: Signature }

pub data Correction is Json {
  before: Identity,
  after: Identity,
  reason: Reason,
  corrected: Signature,
}

// Why a result may say less than it could.
pub type Caveat = missing_reading | conflicting_readings | may_divide_by_zero

// What a client is told about one test. `readings` has the ids of those that it rests on.
// `measured` is left out unless the test uses a method with an uncertainty, and may then be null.
pub data TestResult {
  test: Text,
  revision: Int,
  name: Text,
  unit: Text,
  measured: Text?? = none,
  reported: Text?,
  limit: Limit?,
  verdict: Verdict?,
  caveats: List<Caveat>,
  readings: List<Text>,
}

pub TestResult is Json { writes_null = true }

// A sample's results as they were when they were issued, in the very words that were sent.
pub data Report { label: Name, results: List<TestResult>, issued: Signature }

// The client, the sample and the edition, which counts from 1.
pub type ReportKey = (Text, Text, Int)

pub type State {
  pub clients: store.Table<Text, Client> = store.Table(),
  pub invitees: store.Table<Text, Invitee, store.InMemory, InviteeIndexes> = store.Table(),

  // By code and revision, which counts from 1.
  pub tests: store.Table<(Text, Int), Revision> = store.Table(),

  // By client and test.
  pub limits: store.Table<(Text, Text), ClientLimit> = store.Table(),

  pub samples: store.Table<Text, Sample> = store.Table(),

  // By sample and number, which counts from 1.
  pub corrections: store.Table<(Text, Int), Correction> = store.Table(),

  // Both are by sample and reading.
  pub readings: store.Table<(Text, Text), Entry, store.InMemory, EntryIndexes> = store.Table(),
  pub withdrawals: store.Table<(Text, Text), Withdrawal> = store.Table(),

  // A report's owner is its client, and it can only be read through access.stet.
  pub reports: store.Table<ReportKey, Private<Report>> = store.Table(),
}

pub State is store.Tables

pub fn State.client_of(self, member_id: Str) -> Text? { (try @invitees.get(member_id)).client }

// Returns 0 if there's no such test.
pub fn State.latest_revision(self, code: Str) -> Int { @tests.count_under(code) }

pub fn State.definition(self, code: Str) -> Definition? {
  (try @tests.get((code, @latest_revision(code)))).definition
}

// Returns the definition that a sample was registered with, or none if it doesn't use that test.
pub fn State.definition_for(self, sample: Sample, code: Str) -> Definition? {
  number = try sample.revisions.get(code)
  (@tests.get((code, number)) else panic("a revision is never removed")).definition
}

// Returns none unless this is one of the sample's methods.
pub fn State.method_for(self, sample: Sample, code: Str) -> Method? {
  if (try @definition_for(sample, code)).source is :method(method) { method } else { none }
}

// The reading with this id, if it's this sample's, is for this method and hasn't been withdrawn.
pub spec fn State.standing(self, sample_id: Str, method: Str, id: Str) -> Reading? {
  entry = try @readings.row((sample_id, id))
  if entry.method == method and @withdrawals.row((sample_id, id)) is none {
    entry.reading
  } else {
    none
  }
}

// Returns a sample's readings for one method, with their ids, leaving out any that were withdrawn.
pub fn State.standing_readings(self, sample_id: Str, method: Str) -> List<(Text, Reading)> {
  claim every (id, reading) in result { @standing(sample_id, method, id) == reading }
  claim every id: Text {
    if @standing(sample_id, method, id) is some(reading) { result.has((id, reading)) }
  }

  var standing = List<(Text, Reading)>()
  for row in @readings.all_with_key(it => it.method, (sample_id, method)) {
    invariant every (id, reading) in standing { @standing(sample_id, method, id) == reading }
    invariant every id: Text {
      if @standing(sample_id, method, id) is some(reading) {
        _rest.rows_left().has((sample_id, id)) or standing.has((id, reading))
      }
    }

    if not @withdrawals.has(row.key()) { standing.push((row.key().1, row.value().reading)) }
  }

  standing
}

// Returns 0 if the sample has no report yet.
pub fn State.latest_edition(self, client: Str, sample_id: Str) -> Int {
  @reports.count_under((client, sample_id))
}

pub const database = saved_state.Database<State>.new()

pub State is saved_state.Stored {
  keeps_members = true

  fn rules(before: State, after: State, edit tx: Tx) {
    // A new table won't compile until it's listed here.
    State {
      clients,
      invitees,
      tests,
      limits,
      samples,
      corrections,
      readings,
      withdrawals,
      reports,
    } = after

    is_manager = tx.role >= roles.manager

    managed = clients.all_changes(before.clients, (_, _, _) => is_manager)
      and invitees.all_changes(before.invitees, (_, _, _) => is_manager)
      and tests.all_changes(before.tests, (_, _, _) => is_manager)
      and limits.all_changes(before.limits, (_, _, _) => is_manager)
    kept_managed = tx.keeps_rule("only a manager sets up the laboratory", managed)
    proved require kept_managed

    is_staff = tx.role >= roles.analyst
    staffed = samples.all_changes(before.samples, (_, _, _) => is_staff)
      and corrections.all_changes(before.corrections, (_, _, _) => is_staff)
      and readings.all_changes(before.readings, (_, _, _) => is_staff)
      and withdrawals.all_changes(before.withdrawals, (_, _, _) => is_staff)
      and reports.all_changes(before.reports, (_, _, _) => is_staff)
    kept_staffed = tx.keeps_rule("only staff work on samples", staffed)
    proved require kept_staffed

    records_are_fixed = tests.all_old_rows(before.tests, _ => false)
      and corrections.all_old_rows(before.corrections, _ => false)
      and readings.all_old_rows(before.readings, _ => false)
      and withdrawals.all_old_rows(before.withdrawals, _ => false)
      and reports.all_old_rows(before.reports, _ => false)
    kept_records_are_fixed =
      tx.keeps_rule("a record is never changed or removed", records_are_fixed)
    proved require kept_records_are_fixed

    rest_is_fixed = samples.all_changes(before.samples, (_, old_sample, new_sample) => {
      was = old_sample else return true
      new_sample is some(now) and now == Sample { ..was, label: now.label, client: now.client }
    })

    kept_rest_is_fixed = tx.keeps_rule("only a sample's label and client change", rest_is_fixed)
    proved require kept_rest_is_fixed

    is_recorded = samples.all_changes(before.samples, (id, old_sample, _) => {
      old_sample is none or corrections.count_under(id) == before.corrections.count_under(id) + 1
    })

    kept_is_recorded = tx.keeps_rule("each change to a sample has a correction", is_recorded)
    proved require kept_is_recorded

    is_faithful = corrections.all_changes(before.corrections, ((id, number), _, correction) => {
      number == before.corrections.count_under(id) + 1
        and correction?.before == before.samples.get(id).map(sample => sample.identity())
        and correction?.after == samples.get(id).map(sample => sample.identity())
        and correction?.before != correction?.after
    })

    kept_is_faithful = tx.keeps_rule("a correction says what changed, in order", is_faithful)
    proved require kept_is_faithful

    right_owner = reports.all_changes(before.reports, ((client, sample, _), _, report) => {
      report?.owner == client and samples.get(sample)?.client == client
    })

    kept_right_owner = tx.keeps_rule("a report belongs to its sample's client", right_owner)
    proved require kept_right_owner
  }
}
