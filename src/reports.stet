// The routes with which clients and staff read the reports that have been issued.
import error
import json { Json }
import server/http { Request, SignedIn }
import server/private_rows { Private, Reader }
import server/store
import server/verbs { Verbs }
import ./access
import ./paging { Listing, Wanted }
import ./roles
import ./state { database, Report, ReportKey, Signature, State, TestResult }

pub fn add_routes(edit router: http.Router<Text>) {
  router.read("GET /clients/:client/reports", list)
  router.read("GET /clients/:client/reports/:sample", list_editions)
}

pub data ReportView is Json {
  client: Text,
  sample: Text,
  edition: Int,
  is_superseded: Bool,
  is_in_doubt: Bool,
  label: Text,
  issued: Signature,
  results: List<TestResult>,
}

pub fn view(state: State, key: ReportKey, report: Report) -> ReportView {
  claim result.is_in_doubt == is_doubtful(state, result)

  (client, sample, edition) = key
  is_theirs = state.samples.read(sample, it => it.client) == client
  lists_withdrawn =
    report.results.any(told => told.readings.any(id => state.withdrawals.has((sample, id))))
  ReportView {
    client,
    sample,
    edition,
    is_superseded: is_superseded(state, key),
    is_in_doubt: lists_withdrawn or not is_theirs,
    label: report.label,
    issued: report.issued,
    results: report.results,
  }
}

fn is_superseded(state: State, key: ReportKey) -> Bool {
  (client, sample, edition) = key
  edition < state.latest_edition(client, sample)
}

fn list(
  caller: SignedIn<Text>,
  request: Request,
  client: Str,
  wanted: Wanted,
) -> Listing<ReportView> {
  database.read(request, state => read_page(state, caller, client, :latest_of_each_sample, wanted))
}

fn list_editions(
  caller: SignedIn<Text>,
  request: Request,
  client: Str,
  sample: Str,
  wanted: Wanted,
) -> Listing<ReportView> {
  database.read(request, state => read_page(state, caller, client, :editions_of(sample), wanted))
}

type Which = latest_of_each_sample | editions_of(Str)

// Both of a client's lists are read here, so these claims cover both.
fn read_page(
  state: State,
  caller: SignedIn<Text>,
  client: Str,
  which: Which,
  wanted: Wanted,
) -> Listing<ReportView> {
  claim if is_outsider(state, caller, client) {
    fails refusal and identical(refusal, error.not_found())
  } else if which is :latest_of_each_sample and state.clients.has(client) {
    succeeds
  }

  claim if succeeds {
    every shown in result.items { is_saved_for(state, client, shown) }
  }

  claim if succeeds {
    every shown in result.items { is_as_issued(state, shown) }
  }

  viewer = access.viewer_for(state, caller, client)
  if which is :editions_of(sample) and state.latest_edition(client, sample) == 0 {
    fail error.not_found()
  }

  paging.listing(rows_for(state, client, which).page(wanted.from, wanted.limit, (key, stored) => {
    view_for(state, viewer, which, key, stored)
  }))
}

// Returns the saved editions to look through, with the newest sample and its latest edition first.
fn rows_for(state: State, client: Str, which: Which) -> store.Iter<ReportKey, Private<Report>> {
  claim not result.has_started
  claim every key: ReportKey {
    if result.plan.rows.get(key) is some(stored) { identical(state.reports.row(key), some(stored)) }
  }

  match which {
    :latest_of_each_sample => state.reports.all().under(client).reversed()
    :editions_of(sample) => state.reports.all().under((client, sample)).reversed()
  }
}

// Returns none for an edition that this list leaves out.
fn view_for(
  state: State,
  viewer: access.Viewer,
  which: Which,
  key: ReportKey,
  stored: Private<Report>,
) -> ReportView? {
  claim if identical(state.reports.row(key), some(stored)) and result is some(shown) {
    is_saved_for(state, viewer.client(), shown) and is_as_issued(state, shown)
  }

  if which is :latest_of_each_sample and is_superseded(state, key) { return none }
  view(state, key, try viewer.read(stored))
}

// An outsider always gets the same refusal, so it tells them nothing about what's saved. This reads
// the table itself, so that a mistake in `client_of` can't change the rule along with the code.
spec fn is_outsider(state: State, caller: SignedIn<Text>, client: Str) -> Bool {
  caller.role < roles.analyst
    and not (state.invitees.row(caller.id) is some(person) and person.client == client)
}

spec fn is_saved_for(state: State, client: Str, shown: ReportView) -> Bool {
  opaque

  state.reports.row((shown.client, shown.sample, shown.edition))?.owner == client
}

// Whether a report is shown just as it was saved, and is marked as in doubt just if it should be.
spec fn is_as_issued(state: State, shown: ReportView) -> Bool {
  opaque

  stored = state.reports.row((shown.client, shown.sample, shown.edition)) else return false
  shown.is_in_doubt == is_doubtful(state, shown) and every reader: Reader {
    if stored.read(reader) is some(saved) {
      saved.label == shown.label
        and identical(saved.results, shown.results)
        and saved.issued == shown.issued
    }
  }
}

spec fn is_doubtful(state: State, shown: ReportView) -> Bool {
  opaque

  state.samples.row(shown.sample)?.client != shown.client or any told in shown.results {
    any id in told.readings { state.withdrawals.row((shown.sample, id)) is not none }
  }
}
