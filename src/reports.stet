// The routes with which clients and staff read the reports that have been issued.
import error
import json { Json }
import server/http { Request, SignedIn }
import server/private_rows { Private, Reader }
import server/verbs { Verbs }
import ./access
import ./paging { Listing, Wanted }
import ./roles
import ./state { database, Report, ReportKey, Signature, State, TestResult }

pub fn add_routes(edit router: http.Router<Text>) {
  router.read("GET /clients/:client/reports", list)
  router.read("GET /clients/:client/reports/:sample", list_editions)
}

pub data ReportView is Json {
  client: Text,
  sample: Text,
  edition: Int,
  is_superseded: Bool,
  is_in_doubt: Bool,
  label: Text,
  issued: Signature,
  results: List<TestResult>,
}

pub fn view(state: State, key: ReportKey, report: Report) -> ReportView {
  claim result.is_in_doubt == is_doubtful(state, result)

  (client, sample, edition) = key
  is_theirs = state.samples.read(sample, it => it.client) == client
  lists_withdrawn =
    report.results.any(told => told.readings.any(id => state.withdrawals.has((sample, id))))
  ReportView {
    client,
    sample,
    edition,
    is_superseded: is_superseded(state, key),
    is_in_doubt: lists_withdrawn or not is_theirs,
    label: report.label,
    issued: report.issued,
    results: report.results,
  }
}

fn is_superseded(state: State, key: ReportKey) -> Bool {
  (client, sample, edition) = key
  edition < state.latest_edition(client, sample)
}

fn list(
  caller: SignedIn<Text>,
  request: Request,
  client: Str,
  wanted: Wanted,
) -> Listing<ReportView> {
  database.read(request, state => latest_reports(state, caller, client, wanted))
}

fn list_editions(
  caller: SignedIn<Text>,
  request: Request,
  client: Str,
  sample: Str,
  wanted: Wanted,
) -> Listing<ReportView> {
  database.read(request, state => editions_of(state, caller, client, sample, wanted))
}

// Lists the latest edition for each sample, with the newest sample first.
fn latest_reports(
  state: State,
  caller: SignedIn<Text>,
  client: Str,
  wanted: Wanted,
) -> Listing<ReportView> {
  claim if is_outsider(state, caller, client) {
    fails refusal and identical(refusal, error.not_found())
  }

  claim if not is_outsider(state, caller, client) and state.clients.has(client) { succeeds }
  claim if succeeds {
    every shown in result.items { is_saved_for(state, client, shown) }
  }

  claim if succeeds {
    every shown in result.items { is_faithful(state, shown) }
  }

  viewer = access.viewer_for(state, caller, client)
  reports = state.reports.all().under(client).reversed()
  page = reports.page(wanted.from, wanted.limit, (key, stored) => {
    if is_superseded(state, key) { none } else { view_for(state, viewer, key, stored) }
  })

  prove every shown in page.items {
    any key: ReportKey {
      state.reports.row(key) is some(stored)
        and identical(view_for(state, viewer, key, stored), some(shown))
    }
  }

  paging.listing(page)
}

fn view_for(
  state: State,
  viewer: access.Viewer,
  key: ReportKey,
  stored: Private<Report>,
) -> ReportView? {
  claim if identical(state.reports.row(key), some(stored)) and result is some(shown) {
    is_saved_for(state, viewer.client(), shown) and is_faithful(state, shown)
  }

  view(state, key, try viewer.read(stored))
}

// Lists all of one sample's editions, with the latest first.
fn editions_of(
  state: State,
  caller: SignedIn<Text>,
  client: Str,
  sample: Str,
  wanted: Wanted,
) -> Listing<ReportView> {
  claim if is_outsider(state, caller, client) {
    fails refusal and identical(refusal, error.not_found())
  }

  claim if succeeds {
    every shown in result.items { is_saved_for(state, client, shown) }
  }

  claim if succeeds {
    every shown in result.items { is_faithful(state, shown) }
  }

  viewer = access.viewer_for(state, caller, client)
  if state.latest_edition(client, sample) == 0 { fail error.not_found() }
  editions = state.reports.all().under((client, sample)).reversed()
  page =
    editions.page(wanted.from, wanted.limit, (key, stored) => view_for(state, viewer, key, stored))
  prove every shown in page.items {
    any key: ReportKey {
      state.reports.row(key) is some(stored)
        and identical(view_for(state, viewer, key, stored), some(shown))
    }
  }

  prove every shown in page.items { is_faithful(state, shown) }
  prove every shown in page.items { is_saved_for(state, client, shown) }
  paging.listing(page)
}

// An outsider always gets the same refusal, so it tells them nothing about what's saved. This reads
// the table itself, so that a mistake in `client_of` can't change the rule along with the code.
spec fn is_outsider(state: State, caller: SignedIn<Text>, client: Str) -> Bool {
  caller.role < roles.analyst
    and not (state.invitees.row(caller.id) is some(person) and person.client == client)
}

spec fn is_saved_for(state: State, client: Str, shown: ReportView) -> Bool {
  opaque

  state.reports.row((shown.client, shown.sample, shown.edition))?.owner == client
}

// Whether a report is shown just as it was saved, and is marked as in doubt just if it should be.
spec fn is_faithful(state: State, shown: ReportView) -> Bool {
  opaque

  stored = state.reports.row((shown.client, shown.sample, shown.edition)) else return false
  shown.is_in_doubt == is_doubtful(state, shown) and every reader: Reader {
    if stored.read(reader) is some(saved) {
      saved.label == shown.label
        and identical(saved.results, shown.results)
        and saved.issued == shown.issued
    }
  }
}

spec fn is_doubtful(state: State, shown: ReportView) -> Bool {
  opaque

  state.samples.row(shown.sample)?.client != shown.client or any told in shown.results {
    any id in told.readings { state.withdrawals.row((shown.sample, id)) is not none }
  }
}
