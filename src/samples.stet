// The routes with which staff register samples and look at them.
import error
import json { Json }
import server/http { Created, Reply, Request, Response }
import server/verbs { Verbs }
import ./catalog
import ./core/definition { Name }
import ./core/syntax { Code }
import ./paging { Listing, Wanted }
import ./roles { Staff }
import ./state { database, Sample, Signature, State }

// This keeps the work for one report well inside the time that a request may take.
const max_terms_per_sample = 2_000

pub fn add_routes(edit router: http.Router<Text>) {
  router.write("POST /samples", register)
  router.read("GET /samples", list)
  router.read("GET /samples/:id", show)
}

// `methods` are those that need readings, including the ones that only a total asks for.
pub data SampleView is Json {
  id: Text,
  client: Text,
  label: Text,
  tests: List<Text>,
  methods: List<Text>,
  registered: Signature,
}

pub fn view(state: State, id: Str, sample: Sample) -> SampleView {
  Sample { client, label, tests, revisions, registered } = sample
  methods = revisions.keys().filter(code => state.method_for(sample, code) is not none)
  SampleView { id, client, label, tests, methods, registered }
}

type TestList = List<Code>
  where it.size > 0 and Set.of(it).size == it.size, "must have at least one test, and none twice"

data NewSample is Json { client: Text, label: Name, tests: TestList }

fn register(staff: Staff, request: Request, new: NewSample) -> Response {
  database.write(request, staff.caller, (state, tx) => {
    roles.confirm(tx, :analyst)
    check_client(state, new.client)
    sample = Sample {
      client: new.client,
      label: new.label,
      tests: new.tests.map(code => Text(code)),
      revisions: revisions_needed(state, new.tests),
      registered: Signature(tx),
    }

    id = tx.new_id()
    state.samples.insert(id, sample)
    Created(view(state, id, sample)).respond()
  })
}

pub fn check_client(state: State, client: Str) {
  _ = error.check_field("client", state.clients.get(client), "isn't a client's id")
}

// Returns the latest revision of each of these tests, and of each one that they use.
fn revisions_needed(state: State, tests: [Code]) -> Map<Text, Int> {
  var revisions = Map<Text, Int>(), term_count = 0
  for code in tests {
    expanded = catalog.expand(state, code, "tests")
    term_count += expanded.term_count
    if term_count > max_terms_per_sample {
      fail error.bad_request(
        "A sample's tests may have {max_terms_per_sample} terms in all.",
        code: "too_many_tests",
      )
    }

    for used in expanded.codes { revisions[used] = state.latest_revision(used) }
  }

  revisions
}

data SampleSummary is Json { id: Text, client: Text, label: Text, registered: Signature }

// Lists the newest first.
fn list(_: Staff, request: Request, wanted: Wanted) -> Listing<SampleSummary> {
  database.read(request, state => {
    page = state.samples.all().reversed().page(wanted.from, wanted.limit, (id, sample) => {
      SampleSummary {
        id,
        client: sample.client,
        label: sample.label,
        registered: sample.registered,
      }
    })

    paging.listing(page)
  })
}

fn show(_: Staff, request: Request, id: Str) -> SampleView {
  database.read(request, state => view(state, id, error.found(state.samples.get(id))))
}
