// The routes with which the quality manager defines tests.
import error
import json { Json }
import server/http { Request, Response }
import server/verbs { Verbs }
import ./core/definition { Definition, FormulaText, Name, Unit }
import ./core/expansion { BadReference, Expansion }
import ./core/method { Method, Uncertainty }
import ./core/reading { MeasuringRange }
import ./core/rounding { Rounding }
import ./core/syntax { BadFormula, Code }
import ./core/units
import ./paging { Listing, Wanted }
import ./roles { Manager, Staff }
import ./state { database, Revision, Signature, State }

pub fn add_routes(edit router: http.Router<Text>) {
  router.write("PUT /methods/:code", define_method)
  router.write("PUT /totals/:code", define_total)
  router.read("GET /tests", list)
  router.read("GET /tests/:code/revisions", list_revisions)
}

data TestView is Json {
  code: Text,
  revision: Int,
  name: Text,
  unit: Text,
  range: MeasuringRange?,
  uncertainty: Uncertainty?,
  formula: Text?,
  rounding: Rounding,
  defined: Signature,
}

fn view(code: Str, number: Int, revision: Revision) -> TestView {
  Definition { name, unit, source, rounding } = revision.definition
  TestView {
    code,
    revision: number,
    name,
    unit,
    range: if source is :method(method) { method.range } else { none },
    uncertainty: if source is :method(method) { method.uncertainty } else { none },
    formula: if source is :total(formula) { formula } else { none },
    rounding,
    defined: revision.defined,
  }
}

fn view_latest(state: State, code: Str) -> TestView {
  latest = state.latest_revision(code)
  view(code, latest, state.tests.get((code, latest)) else panic("a revision is never removed"))
}

// Lists the latest revision of each test. It takes the place of the first revision, so that a new
// one can't move the test past a page's cursor.
fn list(_: Staff, request: Request, wanted: Wanted) -> Listing<TestView> {
  database.read(request, state => {
    page = state.tests.all().page(wanted.from, wanted.limit, ((code, number), _) => {
      if number == 1 { view_latest(state, code) } else { none }
    })

    paging.listing(page)
  })
}

fn list_revisions(_: Staff, request: Request, code: Str, wanted: Wanted) -> Listing<TestView> {
  database.read(request, state => {
    _ = error.found(state.definition(code))
    revisions = state.tests.all().under(code)
    paging.listing(
      revisions.page(
        wanted.from,
        wanted.limit,
        ((_, number), revision) => view(code, number, revision),
      )
    )
  })
}

data NewMethod is Json {
  name: Name,
  unit: Unit,
  range: MeasuringRange,
  uncertainty: Uncertainty?,
  rounding: Rounding,
}

fn define_method(manager: Manager, request: Request, code: Str, new: NewMethod) -> Response {
  NewMethod { name, unit, range, uncertainty, rounding } = new
  method = error.check_field(
    "uncertainty.absolute",
    Method.of(range, uncertainty),
    "must be under the detection limit",
  )
  define(manager, request, code, Definition { name, unit, source: :method(method), rounding })
}

data NewTotal is Json { name: Name, unit: Unit, formula: FormulaText, rounding: Rounding }

fn define_total(manager: Manager, request: Request, code: Str, new: NewTotal) -> Response {
  NewTotal { name, unit, formula, rounding } = new
  define(manager, request, code, Definition { name, unit, source: :total(formula), rounding })
}

// Adds a revision, unless the latest one says the same.
fn define(manager: Manager, request: Request, code: Str, definition: Definition) -> Response {
  _ = error.check_field(
    "code",
    Code.of(code),
    "must be a letter and then up to 63 letters, digits or underscores",
  )
  database.write(request, manager.caller, (state, tx) => {
    roles.confirm(tx, :manager)
    latest = state.latest_revision(code)
    if state.tests.get((code, latest)) is some(previous) {
      if definition.says_the_same_as(previous.definition) {
        check_units(state, definition)  // It may have been saved before units were checked.
        return http.json_of(200, view(code, latest, previous))
      }

      if not definition.can_replace(previous.definition) {
        fail error.conflict(
          "A test keeps its unit, and stays a method or a total. Use a new code.",
          code: "different_test",
        )
      }
    }

    revision = Revision { definition, defined: Signature(tx) }
    state.tests.insert((code, latest + 1), revision)
    _ = expand(state, code, "formula")  // If either of these fails, the revision isn't saved.
    check_units(state, definition)
    http.json_of(if latest == 0 { 201 } else { 200 }, view(code, latest + 1, revision))
  })
}

// Fails with a 400 if this is a total that mixes units. It's no part of `expand`, so that one
// that's already saved keeps working.
fn check_units(state: State, definition: Definition) {
  :total(text) = definition.source else return
  written = syntax.parse(text) catch _ { panic("this formula has been expanded") }
  units.check(written, definition.unit, code => {
    state.definition(code)?.unit else panic("this formula has been expanded")
  }) catch mixed {
    // A unit can be any text, which a LogLine quotes and escapes.
    reason: LogLine = match mixed {
      :inside(first, second) => "mixes the units {first} and {second}"
      :with_total(found, wanted) => "has the unit {found}, but the total has {wanted}"
    }

    fail error.with_field(error.bad_request(error.any_text(reason), code: "mixed_units"), "formula")
  }
}

// Writes out the latest revision of a test, or fails with a 400 about `field` that says why not.
pub fn expand(state: State, code: Str, field: Str) -> Expansion {
  expansion.expand(code, name => state.definition(name)?.source) catch e {
    refusal = match e {
      BadFormula(mistake) => formula_refusal(mistake)
      BadReference(mistake) => reference_refusal(mistake)
    }

    fail error.with_field(refusal, field)
  }
}

fn formula_refusal(mistake: BadFormula) -> error.Error {
  reason: error.Sentence = match mistake {
    :unexpected(position, wanted) => "needs {wanted.words} at position {position}"
    :too_long => "has over {syntax.max_terms} terms, with those of the totals that it uses"
    :too_deep => "is nested too deeply"
  }

  error.bad_request(reason, code: "bad_formula")
}

// A name here has only letters, digits and underscores, so it's safe to log and to send back.
fn reference_refusal(mistake: BadReference) -> error.Error {
  match mistake {
    :unknown(name) => error.bad_request(
      error.any_text("uses {name.first_bytes(64)}, which isn't a test"),
      code: "unknown_test",
    )
    :circular(name) =>
      error.bad_request(error.any_text("makes {name} depend on itself"), code: "circular_total")
  }
}
