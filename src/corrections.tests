import tasks
import server/scenarios { anonymous, kill, start, wait }
import ./scenes {
  Lab, fields_at, joined, post_sample, put_method, set_up_lab, two_figures, two_places, uncertain,
  with_server,
}

with scenarios

fn get_sample(lab: Lab) -> scenarios.Reply { lab.analyst.get("/samples/{lab.sample}") }

fn get_corrections(lab: Lab, query: Str = "") -> scenarios.Reply {
  lab.analyst.get("/samples/{lab.sample}/corrections{query}")
}

fn value_limit_and_verdict(reply: scenarios.Reply) -> Text {
  fields_at(reply, "results.0", ["reported", "limit", "verdict"])
}

fn identity(label: Str, client: Str) -> Text {
  json.object().put("label", label).put("client", client).finish()
}

test "a corrected label is shown everywhere, and the rest of the sample stays" {
  with_server(() => {
    lab = set_up_lab(lead: two_places, label: "Kitchen tpa").with_readings("lead", "8")
    _ = post_sample(lab.analyst, lab.farm, ["lead"], label: "Barn")
    (sample, listed) = (get_sample(lab), lab.analyst.get("/samples"))
    expect get_corrections(lab).body == `{"items":[],"next":null}`

    wait(1m)
    reply = lab.correct(label: "Kitchen tap")
    expect reply.status() == 201 and reply.body == get_sample(lab).body
    expect reply.text_at("label") == "Kitchen tap" and reply.text_at("client") == lab.farm
    expect reply.body == sample.body.replace("Kitchen tpa", "Kitchen tap")
    expect lab.analyst.get("/samples").body == listed.body.replace("Kitchen tpa", "Kitchen tap")

    report = lab.issue()
    expect report.int_at("edition") == 1 and report.text_at("label") == "Kitchen tap"
    expect value_limit_and_verdict(report) == "8.00 10 within"
  })
}

test "a sample with a corrected client is judged for them, and reported to them" {
  with_server(() => {
    lab = set_up_lab(lead: two_places, label: "Kitchen tpa")
    mill = lab.add_client("Mill House", lead_limit: "5")
    reading = lab.enter("lead", "8").text_at("id")
    _ = lab.withdraw(lab.enter("lead", "80"))
    readings = lab.analyst.get("/samples/{lab.sample}/readings")
    reply = lab.correct(client: mill)
    expect reply.text_at("label") == "Kitchen tpa" and reply.text_at("client") == mill
    expect lab.analyst.get("/samples").text_at("items.0.client") == mill
    expect lab.analyst.get("/samples/{lab.sample}/readings").body == readings.body
    expect value_limit_and_verdict(lab.results()) == "8.00 5 over"
    expect lab.results().json_at("results.0.readings") == json.encode([reading])

    expect lab.issue().status() == 201
    (fay, max) =
      (joined(lab.manager, "fay", "client", lab.farm), joined(lab.manager, "max", "client", mill))
    expect max.get("/clients/{mill}/reports/{lab.sample}").int_at("items.0.edition") == 1
    expect fay.get("/clients/{lab.farm}/reports").int_at("items.size") == 0
  })
}

test "an auditor can follow each correction, even after a restart" {
  with_server(() => {
    lab = set_up_lab(lead: two_places, label: "Kitchen tpa").with_readings("lead", "8")
    town = lab.add_client("Town")
    _ = lab.correct(label: "Well", client: town, reason: "Wrong bottle")
    expect value_limit_and_verdict(lab.results()) == "8.00 null null"
    wait(1h)
    _ = Lab { ..lab, analyst: lab.manager }.correct(client: lab.farm, reason: "Right client")
    if each(false, true) {
      kill()
      start([])
    }

    expect value_limit_and_verdict(lab.results()) == "8.00 10 within"
    expect get_sample(lab).text_at("label") == "Well"
    all = get_corrections(lab)
    expect all.int_at("items.size") == 2
    expect all.json_at("items.0.before") == identity("Kitchen tpa", lab.farm)
    expect all.json_at("items.0.after") == identity("Well", town)
    expect all.text_at("items.0.reason") == "Wrong bottle"
    expect all.text_at("items.0.corrected.name") == "ann"
    expect all.text_at("items.0.corrected.person") == lab.analyst.get("/me").text_at("id")
    expect all.text_at("items.0.corrected.at").starts_with("2027-03-01T09:")
    expect all.json_at("items.1.before") == identity("Well", town)
    expect all.json_at("items.1.after") == identity("Well", lab.farm)
    expect all.text_at("items.1.reason") == "Right client"
    expect all.text_at("items.1.corrected.name") == "quinn"
    expect all.text_at("items.1.corrected.at").starts_with("2027-03-01T10:")

    first = get_corrections(lab, "?limit=1")
    second = get_corrections(lab, "?limit=1&from={first.text_at("next")}")
    expect first.json_at("items") == "[{all.json_at("items.0")}]"
    expect second.json_at("items") == "[{all.json_at("items.1")}]"
    expect second.json_at("next") == "null"
  })
}

test "a corrected sample keeps its revisions" {
  with_server(() => {
    var lab = set_up_lab(lead: two_figures)
    mill = lab.add_client("Mill House", lead_limit: "5")
    revision = put_method(lab.manager, "lead", two_places).int_at("revision")
    lab = lab.with_new_sample(["lead"]).with_readings("lead", "8")
    expect put_method(lab.manager, "lead", uncertain(`{"percent":"10"}`)).int_at("revision")
      == revision + 1
    _ = lab.correct(client: mill)
    results = lab.results()
    expect results.int_at("results.0.revision") == revision and not results.contains("measured")
    expect value_limit_and_verdict(results) == "8.00 5 over"

    _ = lab.enter("lead", "9")
    expect value_limit_and_verdict(lab.results()) == "8.00 to 9.00 5 over"
    expect lab.results().json_at("results.0.caveats") == `["conflicting_readings"]`
  })
}

test "a correction that's invalid or would change nothing is refused" {
  with_server(() => {
    lab = set_up_lab(lead: two_places, label: "Kitchen tpa").with_readings("lead", "8")
    sample = get_sample(lab)
    for body in [
      `{"reason": "Typo"}`,
      `{"label": "Well"}`,
      `{"label": "Well", "reason": " "}`,
      `{"label": " ", "reason": "Typo"}`,
      `{"label": "Kitchen tpa", "reason": "Typo"}`,
      `{"label": "Well", "client": null, "reason": "Typo"}`,
      `{"label": "Well", "client": "nobody", "reason": "Typo"}`,
      `{"label": "Well", "client": "", "reason": "Typo"}`,
      `{"label": "Well", "reason": null}`,
      `{"label": "Well", "tests": ["lead"], "reason": "Typo"}`,
    ] {
      expect lab.analyst.post("/samples/{lab.sample}/corrections", body).status() == 400
    }

    expect lab.correct(label: "Kitchen tpa", client: lab.farm).text_at("error")
      == "nothing_to_correct"
    expect lab.correct(label: "a".repeat(201)).text_at("field") == "label"
    expect lab.correct(client: "a".repeat(50_000)).text_at("field") == "client"
    expect lab.correct(label: "Well", reason: "a".repeat(1_001)).text_at("field") == "reason"
    null_label =
      `{"label": null, "client": "ID", "reason": "Typo"}`.replace("ID", lab.add_client("Dairy"))
    expect lab.analyst.post("/samples/{lab.sample}/corrections", null_label).status() == 400
    expect get_sample(lab).body == sample.body and get_corrections(lab).int_at("items.size") == 0

    expect lab.correct(label: "Well", client: lab.farm).status() == 201
  })
}

test "only staff make or see a correction, and only of a sample that exists" {
  with_server(() => {
    lab = set_up_lab(lead: two_places, label: "Kitchen tpa").with_readings("lead", "8")
    fay = joined(lab.manager, "fay", "client", lab.farm)
    for (attempt, status) in [
      (Lab { ..lab, analyst: fay }, 403),
      (Lab { ..lab, analyst: anonymous() }, 401),
      (Lab { ..lab, sample: "nothing" }, 404),
      (Lab { ..lab, sample: lab.farm }, 404),
    ] {
      expect attempt.correct(label: "Well").status() == status
      expect get_corrections(attempt).status() == status
    }
  })
}

// Checks that the corrections lead, with no gap, from the sample as it was registered to how it is
// now. Returns the label that each one left.
fn follow_corrections(lab: Lab) -> List<Text> {
  (all, sample) = (get_corrections(lab), get_sample(lab))
  var current = identity("Kitchen tpa", lab.farm), labels = List<Text>()
  for at in 0..all.int_at("items.size") {
    expect all.json_at("items.{at}.before") == current
    current = all.json_at("items.{at}.after")
    labels.push(all.text_at("items.{at}.after.label"))
  }

  expect current == identity(sample.text_at("label"), sample.text_at("client"))
  labels
}

test "corrections that are made at once don't undo each other, or get recorded twice" {
  with_server(() => {
    lab = set_up_lab(lead: two_places, label: "Kitchen tpa").with_readings("lead", "8")
    mill = lab.add_client("Mill House", lead_limit: "5")
    replies = simulate(only: [], () => tasks.map_index(4, i => match i {
      0 | 1 => lab.correct(label: "Well")
      2 => lab.correct(client: mill)
      else => lab.issue()
    }))

    expect replies[..2].map(reply => reply.status()).sorted() == [201, 400]
    expect follow_corrections(lab).size == 2
    expect get_sample(lab).text_at("label") == "Well" and get_sample(lab).text_at("client") == mill

    // Whichever client the report went to, it's judged by their limit.
    expect (replies[3].text_at("client"), replies[3].text_at("results.0.limit"))
      == if replies[3].text_at("client") == mill { (mill, "5") } else { (lab.farm, "10") }
  })
}

fn correct_once(lab: Lab, i: Int) -> scenarios.Reply {
  analyst = lab.analyst.with_header("idempotency-key", "key-{i}")
  Lab { ..lab, analyst }.correct(label: "Tap {i}")
}

test "whatever fails, a sample matches its corrections, and a retry doesn't make one twice" {
  set_time_limit(120s)
  with_server(() => {
    lab = set_up_lab(lead: two_places, label: "Kitchen tpa").with_readings("lead", "8")
    replies = simulate(() => tasks.map_index(3, i => correct_once(lab, i)))
    saved = follow_corrections(lab)
    for i, reply in replies {
      if reply.end is :status(201) { expect saved.has("Tap {i}") }
    }

    expect tasks.map_index(3, i => correct_once(lab, i)).all(reply => reply.status() == 201)
    expect follow_corrections(lab).sorted() == ["Tap 0", "Tap 1", "Tap 2"]
  })
}

test "a change of case or spacing in a label is a correction" {
  with_server(() => {
    lab = set_up_lab(lead: two_places, label: "Tap")
    for (label, status) in [("tap", 201), ("tap ", 201), ("tap ", 400)] {
      expect lab.correct(label: label).status() == status
    }
  })
}
