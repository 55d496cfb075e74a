// The routes with which the quality manager defines tests.
import error
import json { Json }
import server/http { Request, Response }
import server/verbs { Verbs }
import ./core/definition { Definition, FormulaText, Name, Unit }
import ./core/expansion { BadReference, Expansion }
import ./core/method { Method, Uncertainty }
import ./core/reading { MeasuringRange }
import ./core/rounding { Rounding }
import ./core/syntax { BadFormula, Code }
import ./core/units { MixedUnits }
import ./paging { Listing, Wanted }
import ./roles { Manager, Staff }
import ./state { database, Revision, Signature, State }

pub fn add_routes(edit router: http.Router<Text>) {
  router.write("PUT /methods/:code", define_method)
  router.write("PUT /totals/:code", define_total)
  router.read("GET /tests", list)
  router.read("GET /tests/:code/revisions", list_revisions)
}

data TestView is Json {
  code: Text,
  revision: Int,
  name: Text,
  unit: Text,
  range: MeasuringRange?,
  uncertainty: Uncertainty?,
  formula: Text?,
  rounding: Rounding,
  defined: Signature,
}

fn view(code: Str, number: Int, revision: Revision) -> TestView {
  Definition { name, unit, source, rounding } = revision.definition
  TestView {
    code,
    revision: number,
    name,
    unit,
    range: if source is :method(method) { method.range } else { none },
    uncertainty: if source is :method(method) { method.uncertainty } else { none },
    formula: if source is :total(formula) { formula } else { none },
    rounding,
    defined: revision.defined,
  }
}

fn view_latest(state: State, code: Str) -> TestView {
  latest = state.latest_revision(code)
  view(code, latest, state.tests.get((code, latest)) else panic("a revision is never removed"))
}

// Lists the latest revision of each test. It takes the place of the first revision, so that a new
// one can't move the test past a page's cursor.
fn list(_: Staff, request: Request, wanted: Wanted) -> Listing<TestView> {
  database.read(request, state => {
    page = state.tests.all().page(wanted.from, wanted.limit, ((code, number), _) => {
      if number == 1 { view_latest(state, code) } else { none }
    })

    paging.listing(page)
  })
}

fn list_revisions(_: Staff, request: Request, code: Str, wanted: Wanted) -> Listing<TestView> {
  database.read(request, state => {
    _ = error.found(state.definition(code))
    revisions = state.tests.all().under(code)
    paging.listing(
      revisions.page(
        wanted.from,
        wanted.limit,
        ((_, number), revision) => view(code, number, revision),
      )
    )
  })
}

data NewMethod is Json {
  name: Name,
  unit: Unit,
  range: MeasuringRange,
  uncertainty: Uncertainty?,
  rounding: Rounding,
}

fn define_method(manager: Manager, request: Request, code: Str, new: NewMethod) -> Response {
  NewMethod { name, unit, range, uncertainty, rounding } = new
  method = error.check_field(
    "uncertainty.absolute",
    Method.of(range, uncertainty),
    "must be under the detection limit",
  )
  define(manager, request, code, Definition { name, unit, source: :method(method), rounding })
}

data NewTotal is Json { name: Name, unit: Unit, formula: FormulaText, rounding: Rounding }

fn define_total(manager: Manager, request: Request, code: Str, new: NewTotal) -> Response {
  NewTotal { name, unit, formula, rounding } = new
  define(manager, request, code, Definition { name, unit, source: :total(formula), rounding })
}

// Adds a revision, unless the latest one says the same. Every refusal comes before that is saved.
fn define(manager: Manager, request: Request, code: Str, definition: Definition) -> Response {
  _ = error.check_field(
    "code",
    Code.of(code),
    "must be a letter and then up to 63 letters, digits or underscores",
  )
  database.write(request, manager.caller, (state, tx) => {
    roles.confirm(tx, :manager)
    previous = state.definition(code)
    if previous is some(was) and not definition.can_replace(was) {
      fail error.conflict(
        "A test keeps its unit, and stays a method or a total. Use a new code.",
        code: "different_test",
      )
    }

    is_changed = not (previous is some(was) and definition.says_the_same_as(was))
    check_formula(state, code, definition, is_changed)
    if is_changed {
      revision = Revision { definition, defined: Signature(tx) }
      state.tests.insert((code, state.latest_revision(code) + 1), revision)
    }

    http.json_of(if previous is none { 201 } else { 200 }, view_latest(state, code))
  })
}

// Fails with a 400 for a total's text, then for the tests that it uses, and then for its units.
fn check_formula(state: State, code: Str, definition: Definition, is_changed: Bool) {
  :total(text) = definition.source else return

  {
    written = syntax.parse(text)

    // An unchanged total isn't refused just because another's revision has made it too long.
    if is_changed {
      expansion.check_total(code, written, name => {
        if name == code { definition.source } else { state.definition(name)?.source }
      })
    }

    // But it is for its units, since it may have been saved before those were checked.
    units.check(written, definition.unit, name => {
      state.definition(name)?.unit else panic("a total's tests exist, and none is ever removed")
    })
  } catch e {
    refusal = match e {
      BadFormula(mistake) => formula_refusal(mistake)
      BadReference(mistake) => reference_refusal(mistake)
      MixedUnits(mistake) => units_refusal(mistake)
    }

    fail error.with_field(refusal, "formula")
  }
}

// Writes out the latest revision of a test, or fails with a 400 about `field` that says why not.
// It doesn't check units, so a saved total that mixes them keeps working.
pub fn expand(state: State, code: Str, field: Str) -> Expansion {
  expansion.expand(code, name => state.definition(name)?.source) catch e {
    refusal = match e {
      BadFormula(mistake) => formula_refusal(mistake)
      BadReference(mistake) => reference_refusal(mistake)
    }

    fail error.with_field(refusal, field)
  }
}

fn formula_refusal(mistake: BadFormula) -> error.Error {
  reason: error.Sentence = match mistake {
    :unexpected(position, wanted) => "needs {wanted.words} at position {position}"
    :too_long => "has over {syntax.max_terms} terms, with those of the totals that it uses"
    :too_deep => "is nested too deeply"
  }

  error.bad_request(reason, code: "bad_formula")
}

// A name here has only letters, digits and underscores, so it's safe to log and to send back.
fn reference_refusal(mistake: BadReference) -> error.Error {
  match mistake {
    :unknown(name) => error.bad_request(
      error.any_text("uses {name.first_bytes(64)}, which isn't a test"),
      code: "unknown_test",
    )
    :circular(name) =>
      error.bad_request(error.any_text("makes {name} depend on itself"), code: "circular_total")
  }
}

// A unit can be any text, which a LogLine quotes and escapes.
fn units_refusal(mistake: MixedUnits) -> error.Error {
  reason: LogLine = match mistake {
    :inside(first, second) => "mixes the units {first} and {second}"
    :with_total(found, wanted) => "has the unit {found}, but the total has {wanted}"
  }

  error.bad_request(error.any_text(reason), code: "mixed_units")
}
