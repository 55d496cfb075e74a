// The routes with which staff issue reports, and clients read them.
import error
import json { Json }
import server/http { Request, Response, SignedIn }
import server/private_rows { Private }
import server/verbs { Verbs }
import ./access
import ./paging { Listing, Wanted }
import ./results
import ./roles { Staff }
import ./state { database, Report, ReportKey, Signature, State, TestResult }

pub fn add_routes(edit router: http.Router<Text>) {
  router.with(results.allowance, group => group.write("POST /samples/:id/reports", issue))
  router.read("GET /clients/:client/reports", list)
  router.read("GET /clients/:client/reports/:sample", list_editions)
}

data ReportView is Json {
  client: Text,
  sample: Text,
  edition: Int,
  is_superseded: Bool,
  label: Text,
  issued: Signature,
  results: List<TestResult>,
}

fn view(state: State, key: ReportKey, report: Report) -> ReportView {
  (client, sample, edition) = key
  ReportView {
    client,
    sample,
    edition,
    is_superseded: edition < state.latest_edition(client, sample),
    label: report.label,
    issued: report.issued,
    results: report.results,
  }
}

// Saves the sample's label and results as a new edition, unless its client's latest says the same.
fn issue(staff: Staff, request: Request, id: Str) -> Response {
  database.write(request, staff.caller, (state, tx) => {
    roles.confirm(tx, :analyst)
    sample = error.found(state.samples.get(id))
    viewer = access.viewer_for(state, staff.caller, sample.client)
    report = Report {
      label: sample.label,
      results: results.of_sample(state, id, sample),
      issued: Signature(tx),
    }

    edition = state.latest_edition(sample.client, id)
    latest: ReportKey = (sample.client, id, edition)
    if state.reports.get(latest) is some(stored)
        and viewer.read(stored) is some(previous)
        and previous.label == report.label
        and previous.results == report.results {
      return http.json_of(200, view(state, latest, previous))
    }

    key: ReportKey = (sample.client, id, edition + 1)
    state.reports.insert(key, Private(sample.client, report))
    http.json_of(201, view(state, key, report))
  })
}

fn list(
  caller: SignedIn<Text>,
  request: Request,
  client: Str,
  wanted: Wanted,
) -> Listing<ReportView> {
  database.read(request, state => latest_reports(state, caller, client, wanted))
}

fn list_editions(
  caller: SignedIn<Text>,
  request: Request,
  client: Str,
  sample: Str,
  wanted: Wanted,
) -> Listing<ReportView> {
  database.read(request, state => editions_of(state, caller, client, sample, wanted))
}

// Lists the latest edition for each sample, with the newest sample first.
fn latest_reports(
  state: State,
  caller: SignedIn<Text>,
  client: Str,
  wanted: Wanted,
) -> Listing<ReportView> {
  claim if is_outsider(state, caller, client) {
    fails refusal and identical(refusal, error.not_found())
  }

  claim if not is_outsider(state, caller, client) and state.clients.has(client) { succeeds }
  claim if succeeds {
    every shown in result.items { is_saved_for(state, client, shown) }
  }

  viewer = access.viewer_for(state, caller, client)
  reports = state.reports.all().under(client).reversed()
  paging.listing(
    reports.page(
      wanted.from,
      wanted.limit,
      (key, stored) => view_if_latest(state, key, try viewer.read(stored)),
    )
  )
}

fn view_if_latest(state: State, key: ReportKey, report: Report) -> ReportView? {
  shown = view(state, key, report)
  if shown.is_superseded { none } else { shown }
}

// Lists all of one sample's editions, with the latest first.
fn editions_of(
  state: State,
  caller: SignedIn<Text>,
  client: Str,
  sample: Str,
  wanted: Wanted,
) -> Listing<ReportView> {
  claim if is_outsider(state, caller, client) {
    fails refusal and identical(refusal, error.not_found())
  }

  claim if succeeds {
    every shown in result.items { is_saved_for(state, client, shown) }
  }

  viewer = access.viewer_for(state, caller, client)
  if state.latest_edition(client, sample) == 0 { fail error.not_found() }
  editions = state.reports.all().under((client, sample)).reversed()
  paging.listing(
    editions.page(
      wanted.from,
      wanted.limit,
      (key, stored) => view(state, key, try viewer.read(stored)),
    )
  )
}

// An outsider always gets the same refusal, so it tells them nothing about what's saved. This reads
// the table itself, so that a mistake in `client_of` can't change the rule along with the code.
spec fn is_outsider(state: State, caller: SignedIn<Text>, client: Str) -> Bool {
  caller.role < roles.analyst
    and not (state.invitees.row(caller.id) is some(person) and person.client == client)
}

spec fn is_saved_for(state: State, client: Str, shown: ReportView) -> Bool {
  state.reports.row((shown.client, shown.sample, shown.edition))?.owner == client
}
