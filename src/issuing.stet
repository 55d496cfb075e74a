// The routes with which staff look at a sample's results as they stand, and issue them as a report.
import error
import json { Json }
import server/http { Request, Response }
import server/private_rows { Private }
import server/verbs { Verbs }
import ./access
import ./reports
import ./results
import ./roles { Staff }
import ./state { database, Report, ReportKey, Sample, Signature, State, TestResult }

// The largest samples take about 0.2 s, which is too near a request's usual 250 ms. One whose long
// fractions keep tying takes 2 s.
const allowance = http.Options { cpu: 10s }

pub fn add_routes(edit router: http.Router<Text>) {
  router.with(allowance, group => {
    group.read("GET /samples/:id/results", show_results)
    group.write("POST /samples/:id/reports", issue)
  })
}

// `is_issued` says that issuing now would make no new edition.
data ResultsView is Json { results: List<TestResult>, is_issued: Bool, revised_since: List<Text> }

fn show_results(staff: Staff, request: Request, id: Str) -> ResultsView {
  database.read(request, state => {
    sample = error.found(state.samples.get(id))
    current = results.of_sample(state, id, sample)
    latest = latest_edition(state, staff, id, sample)
    is_issued = latest is some(edition) and edition.says(sample.label, current)
    ResultsView { results: current, is_issued, revised_since: revised_since(state, sample) }
  })
}

// Returns the codes of the tests that the sample uses and that now have a later revision, in byte
// order.
fn revised_since(state: State, sample: Sample) -> List<Text> {
  sample.revisions.keys()
    .filter(code => sample.revisions[code] < state.latest_revision(code))
    .sorted()
}

// Saves the sample's label and results as a new edition, unless its client's latest says the same.
fn issue(staff: Staff, request: Request, id: Str) -> Response {
  database.write(request, staff.caller, (state, tx) => {
    roles.confirm(tx, :analyst)
    sample = error.found(state.samples.get(id))
    current = results.of_sample(state, id, sample)
    latest = latest_edition(state, staff, id, sample)
    if latest is some(edition) and edition.says(sample.label, current) {
      key: ReportKey = (sample.client, id, edition.number)
      return http.json_of(200, reports.view(state, key, edition.report))
    }

    key: ReportKey = (sample.client, id, (latest?.number else 0) + 1)
    report = Report { label: sample.label, results: current, issued: Signature(tx) }
    state.reports.insert(key, Private(sample.client, report))
    http.json_of(201, reports.view(state, key, report))
  })
}

data Edition { number: Int, report: Report }

// Returns none if nothing about the sample has been issued to the client that it has now.
fn latest_edition(state: State, staff: Staff, id: Str, sample: Sample) -> Edition? {
  viewer = access.viewer_for(state, staff.caller, sample.client)
  number = state.latest_edition(sample.client, id)
  stored = try state.reports.get((sample.client, id, number))
  report = viewer.read(stored) else panic("a report belongs to the client in its key")
  Edition { number, report }
}

fn Edition.says(self, label: Str, current: [TestResult]) -> Bool {
  @report.label == label and @report.results == current
}
