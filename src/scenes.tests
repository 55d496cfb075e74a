// The steps that scenes share. A scene runs the real server on a simulated network, disk and clock.
import json
import server/scenarios { Reply, TestClient, anonymous, as_user }
import ./core/examples { figures, places }
import ./core/rounding { Rounding }
import ./main

pub fn with_server(scene: fn()) {
  scenarios.run(
    main.main,
    settings: ["MANAGER_NAME=quinn", "MANAGER_PASSWORD=quinn password"],
    scene,
  )
}

pub fn log_in(name: Str) -> TestClient {
  as_user(name)
    .with_login(anonymous().post("/login", "name={name}&password={name}+password", :form))
}

pub fn invited_by(manager: TestClient, name: Str, role: Str, client: Str? = none) -> Reply {
  var body = json.object().put("name", name).put("role", role)
  if client is some(id) { body = body.put("client", id) }
  manager.post("/people", body.finish())
}

pub fn accept(invited: Reply) -> Reply {
  password = "{invited.text_at("name")} password"
  body = json.object().put("invitation", invited.text_at("invitation")).put("password", password)
  anonymous().post("/accept", body.finish())
}

pub fn joined(manager: TestClient, name: Str, role: Str, client: Str? = none) -> TestClient {
  expect accept(invited_by(manager, name, role, client)).status() == 204
  log_in(name)
}

// Has someone set their password again, and returns them with their new session.
pub fn renew_password(person: TestClient, name: Str) -> TestClient {
  body = json.object().put("password", "{name} password").put("new_password", "{name} password")
  as_user(name).with_login(person.post("/password", body.finish()))
}

pub fn add_client(manager: TestClient, name: Str) -> Text {
  manager.post("/clients", json.object().put("name", name).finish()).text_at("id")
}

// What a manager sends to define a method. `uncertainty` is JSON.
pub data MethodBody {
  low: Text = "0.5",
  high: Text = "100",
  rule: Rounding = figures(2),
  unit: Text = "ug/L",
  uncertainty: Text? = none,
}

pub const two_figures = MethodBody {}
pub const two_places = MethodBody { high: "50", rule: places(2) }

// The same as `two_places`, with an uncertainty.
pub fn uncertain(uncertainty: Str = `{"percent":"10","absolute":"0.2"}`) -> MethodBody {
  MethodBody { ..two_places, uncertainty }
}

pub fn put_method(manager: TestClient, code: Str, method: MethodBody = two_figures) -> Reply {
  var body = json.object()
    .put("name", code)
    .put("unit", method.unit)
    .object("range", json.object().put("low", method.low).put("high", method.high))
    .put("rounding", method.rule)
  if method.uncertainty is some(text) {
    body =
      body.put("uncertainty", json.try_decode<json.RawJson>(text) else panic("that isn't JSON"))
  }

  manager.put("/methods/{code}", body.finish())
}

pub fn put_total(
  manager: TestClient,
  code: Str,
  formula: Str,
  rule: Rounding = figures(3),
  unit: Str = "ug/L",
) -> Reply {
  body =
    json.object().put("name", code).put("unit", unit).put("formula", formula).put("rounding", rule)
  manager.put("/totals/{code}", body.finish())
}

pub fn put_limit(manager: TestClient, client: Str, code: Str, limit: Str) -> Reply {
  manager.put("/clients/{client}/limits/{code}", json.object().put("limit", limit).finish())
}

pub fn post_sample(
  staff: TestClient,
  client: Str,
  tests: [Text],
  label: Str = "Kitchen tap",
) -> Reply {
  staff.post(
    "/samples",
    json.object().put("client", client).put("label", label).put("tests", tests).finish(),
  )
}

// A laboratory with one client, Hill Farm, and the sample that its steps work on.
pub data Lab { manager: TestClient, analyst: TestClient, farm: Text, sample: Text }

// Hill Farm's limit for lead is 10, and the sample is to be tested for lead.
pub fn set_up_lab(lead: MethodBody, label: Str = "Kitchen tap") -> Lab {
  manager = log_in("quinn")
  (analyst, farm) = (joined(manager, "ann", "analyst"), add_client(manager, "Hill Farm"))
  expect put_method(manager, "lead", lead).status() == 201
  expect put_limit(manager, farm, "lead", "10").status() == 200
  Lab { manager, analyst, farm, sample: post_sample(analyst, farm, ["lead"], label).text_at("id") }
}

// This step and the next only add tests, so that neither can revise one unnoticed.
pub fn Lab.with_methods(self, codes: [Text], method: MethodBody) -> Lab {
  for code in codes { expect put_method(@manager, code, method).status() == 201 }
  self
}

// `limit` is Hill Farm's.
pub fn Lab.with_total(
  self,
  code: Str,
  formula: Str,
  rule: Rounding = figures(3),
  limit: Str? = none,
) -> Lab {
  expect put_total(@manager, code, formula, rule).status() == 201
  if limit is some(text) {
    expect put_limit(@manager, @farm, code, text).status() == 200
  }

  self
}

pub fn Lab.with_new_sample(self, tests: [Text]) -> Lab {
  Lab { ..self, sample: post_sample(@analyst, @farm, tests).text_at("id") }
}

// Enters readings such as "8 4x10", where the second was diluted ten times.
pub fn Lab.with_readings(self, method: Str, readings: Str) -> Lab {
  for reading in readings.words() {
    (value, dilution) = reading.cut('x')
    expect @enter(method, value, dilution else "1").status() == 201
  }

  self
}

// Adds another client, and returns their id.
pub fn Lab.add_client(self, name: Str, lead_limit: Str? = none) -> Text {
  id = add_client(@manager, name)
  if lead_limit is some(limit) {
    expect put_limit(@manager, id, "lead", limit).status() == 200
  }

  id
}

pub fn Lab.enter(self, method: Str, value: Str, dilution: Str = "1") -> Reply {
  body = json.object().put("method", method).put("value", value).put("dilution", dilution)
  @analyst.post("/samples/{@sample}/readings", body.finish())
}

pub fn Lab.withdraw(self, entered: Reply) -> Reply {
  path = "/samples/{@sample}/readings/{entered.text_at("id")}/withdrawal"
  @analyst.post(path, `{"reason":"Wrong vial"}`)
}

pub fn Lab.correct(self, label: Str? = none, client: Str? = none, reason: Str = "Typo") -> Reply {
  var body = json.object().put("reason", reason)
  if label is some(text) { body = body.put("label", text) }
  if client is some(id) { body = body.put("client", id) }
  @analyst.post("/samples/{@sample}/corrections", body.finish())
}

pub fn Lab.results(self) -> Reply { @analyst.get("/samples/{@sample}/results") }

pub fn Lab.issue(self) -> Reply { @analyst.post("/samples/{@sample}/reports", "") }

// Returns these fields of what's at `path` in a reply, without quotes and with spaces between.
pub fn fields_at(reply: Reply, path: Str, fields: [Str]) -> Text {
  fields.map(field => reply.json_at("{path}.{field}")).join(" ").replace(`"`, "")
}
