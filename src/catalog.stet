// The routes with which the quality manager defines tests.
import error
import json { Json }
import server/http { Request, Response }
import server/verbs { Verbs }
import ./core/definition { Definition, Name, Unit }
import ./core/reading { MeasuringRange }
import ./core/rounding { Rounding }
import ./core/syntax { Code }
import ./paging { Listing, Wanted }
import ./roles { Manager, Staff }
import ./state { database, Revision, Signature }

pub fn add_routes(edit router: http.Router<Text>) {
  router.write("PUT /methods/:code", define_method)
  router.read("GET /tests", list)
  router.read("GET /tests/:code/revisions", list_revisions)
}

data TestView is Json {
  code: Text,
  revision: Int,
  name: Text,
  unit: Text,
  range: MeasuringRange?,
  formula: Text?,
  rounding: Rounding,
  defined: Signature,
}

fn view(code: Str, number: Int, revision: Revision) -> TestView {
  Definition { name, unit, source, rounding } = revision.definition
  TestView {
    code,
    revision: number,
    name,
    unit,
    range: if source is :method(range) { range } else { none },
    formula: if source is :total(formula) { formula } else { none },
    rounding,
    defined: revision.defined,
  }
}

// Lists the latest revision of each test.
fn list(_: Staff, request: Request, wanted: Wanted) -> Listing<TestView> {
  database.read(request, state => {
    page = state.tests.all().page(wanted.from, wanted.limit, ((code, number), revision) => {
      if number == state.latest_revision(code) { view(code, number, revision) } else { none }
    })

    paging.listing(page)
  })
}

fn list_revisions(_: Staff, request: Request, code: Str, wanted: Wanted) -> Listing<TestView> {
  database.read(request, state => {
    _ = error.found(state.definition(code))
    revisions = state.tests.all().under(code)
    paging.listing(
      revisions.page(
        wanted.from,
        wanted.limit,
        ((_, number), revision) => view(code, number, revision),
      )
    )
  })
}

data NewMethod is Json { name: Name, unit: Unit, range: MeasuringRange, rounding: Rounding }

fn define_method(manager: Manager, request: Request, code: Str, new: NewMethod) -> Response {
  NewMethod { name, unit, range, rounding } = new
  define(manager, request, code, Definition { name, unit, source: :method(range), rounding })
}

// Adds a revision, unless the latest one says the same.
fn define(manager: Manager, request: Request, code: Str, definition: Definition) -> Response {
  _ = error.check_field(
    "code",
    Code.of(code),
    "must be a letter and then up to 63 letters, digits or underscores",
  )
  database.write(request, manager.caller, (state, tx) => {
    latest = state.latest_revision(code)
    if state.tests.get((code, latest)) is some(previous) {
      if previous.definition == definition {
        return http.json_of(200, view(code, latest, previous))
      }

      if not definition.can_replace(previous.definition) {
        fail error.conflict(
          "A test keeps its unit, and stays a method or a total. Use a new code.",
          code: "different_test",
        )
      }
    }

    revision = Revision { definition, defined: Signature(tx) }
    state.tests.insert((code, latest + 1), revision)
    http.json_of(if latest == 0 { 201 } else { 200 }, view(code, latest + 1, revision))
  })
}
