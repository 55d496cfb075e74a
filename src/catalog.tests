import tasks
import server/scenarios
import ./core/examples { places }
import ./scenes {
  MethodBody, joined, log_in, post_sample, put_method, put_total, set_up_lab, two_places, uncertain,
  with_server,
}

with scenarios

const lead = `{"name":"lead","unit":"ug/L","range":{"low":"0.5","high":"100"},"rounding":{"to":"significant_figures","digits":2}}`

test "each change to a method is a new revision" {
  with_server(() => {
    manager = log_in("quinn")
    expect put_method(manager, "lead").status() == 201
    expect manager.put("/methods/lead", lead).int_at("revision") == 1
    expect put_method(manager, "lead", MethodBody { low: "0.10" }).int_at("revision") == 2

    analyst = joined(manager, "ann", "analyst")
    expect put_method(analyst, "lead").status() == 403
    tests = analyst.get("/tests")
    expect tests.int_at("items.size") == 1 and tests.text_at("items.0.range.low") == "0.10"
    revisions = analyst.get("/tests/lead/revisions")
    expect revisions.text_at("items.0.range.low") == "0.5"
    expect revisions.text_at("items.1.defined.name") == "quinn"
    expect analyst.get("/tests/tin/revisions").status() == 404
  })
}

test "a test that's revised between two pages isn't listed again" {
  with_server(() => {
    manager = log_in("quinn")
    for code in ["lead", "tin"] { _ = put_method(manager, code) }
    first = manager.get("/tests?limit=1")
    _ = put_method(manager, "lead", MethodBody { low: "0.1" })
    second = manager.get("/tests?from={first.text_at("next")}")
    expect first.text_at("items.0.code") == "lead"
    expect second.text_at("items.0.code") == "tin"
  })
}

test "a method that makes no sense is refused" {
  with_server(() => {
    manager = log_in("quinn")
    for low in ["0", "-1", "100", "101", "1e-3"] {
      expect put_method(manager, "lead", MethodBody { low }).status() == 400
    }

    expect put_method(manager, "2-4-d").text_at("field") == "code"
    expect manager.put("/methods/lead", lead.replace(`"digits":2`, `"digits":0`)).status() == 400
    expect manager.get("/tests").int_at("items.size") == 0
  })
}

test "adding, changing or dropping an uncertainty is a new revision" {
  with_server(() => {
    manager = log_in("quinn")
    expect not put_method(manager, "lead", two_places).contains("uncertainty")
    expect put_method(manager, "lead", uncertain("null")).int_at("revision") == 1

    for same in [`{"percent":"10"}`, `{"percent":"10"}`, `{"percent":"10","absolute":"0"}`] {
      reply = put_method(manager, "lead", uncertain(same))
      expect reply.int_at("revision") == 2 and reply.json_at("uncertainty") == `{"percent":"10"}`
    }

    expect put_method(manager, "lead", uncertain(`{"absolute":"0.49"}`)).int_at("revision") == 3
    expect manager.get("/tests").json_at("items.0.uncertainty") == `{"absolute":"0.49"}`
    expect put_method(manager, "lead", two_places).int_at("revision") == 4
    expect not manager.get("/tests").contains("uncertainty")
    expect manager.get("/tests/lead/revisions").text_at("items.1.uncertainty.percent") == "10"
  })
}

test "an uncertainty that makes no sense is refused, and so is one on a total" {
  with_server(() => {
    manager = log_in("quinn")
    _ = put_method(manager, "lead", uncertain())
    refused = [
      (`{}`, "uncertainty"),
      (`{"percent":"0"}`, "uncertainty"),
      (`{"percent":"0.0","absolute":"0"}`, "uncertainty"),
      (`"10"`, "uncertainty"),
      (`{"percent":"100"}`, "uncertainty.percent"),
      (`{"percent":10}`, "uncertainty.percent"),
      (`{"percent":"-1","absolute":"0.2"}`, "uncertainty.percent"),
      (`{"percent":null,"absolute":"0.2"}`, "uncertainty.percent"),
      (`{"percent":"10","absolute":"-0.2"}`, "uncertainty.absolute"),
      (`{"absolute":"0.5"}`, "uncertainty.absolute"),
      (`{"percent":"10","absolut":"0.2"}`, "uncertainty.absolut"),
    ]
    for (uncertainty, field) in refused {
      reply = put_method(manager, "lead", uncertain(uncertainty))
      expect reply.status() == 400 and reply.text_at("field") == field
    }

    expect manager.get("/tests/lead/revisions").int_at("items.size") == 1

    total = lead.replace(`"range":{"low":"0.5","high":"100"}`, `"formula":"2 * lead"`)
    uncertain = total.replace(`"formula"`, `"uncertainty":{"percent":"10"},"formula"`)
    expect manager.put("/totals/twice", uncertain).status() == 400
    expect manager.put("/totals/twice", total).status() == 201
  })
}

test "a test can't change its unit" {
  with_server(() => {
    manager = log_in("quinn")
    _ = put_method(manager, "lead")
    expect manager.put("/methods/lead", lead.replace("ug/L", "mg/L")).text_at("error")
      == "different_test"
  })
}

test "a total is refused, with the reason, unless it can be worked out" {
  with_server(() => {
    manager = log_in("quinn")
    _ = put_method(manager, "lead")
    expect put_total(manager, "twice", "2 * lead").text_at("formula") == "2 * lead"
    expect put_total(manager, "more", "twice + lead").status() == 201

    expect put_total(manager, "bad", "(lead").contains("needs a closing bracket at position 6")
    expect put_total(manager, "bad", "lead + tin").contains("uses tin, which isn't a test")
    expect put_total(manager, "twice", "more - lead").contains("makes twice depend on itself")
    expect put_total(manager, "lead", "1").text_at("error") == "different_test"
    expect manager.get("/tests").int_at("items.size") == 3
    expect manager.get("/tests/twice/revisions").int_at("items.size") == 1
  })
}

test "a total that mixes units is refused, unless a factor converts them" {
  with_server(() => {
    var lab = set_up_lab(lead: two_places)
      .with_methods(["cu"], MethodBody { low: "0.01", high: "5", unit: "mg/L" })
    manager = lab.manager
    for at, formula in ["lead + 1000 * cu", "lead + 1", "lead / cu", "1 * cu"] {
      expect put_total(manager, "total{at}", formula, places(2)).status() == 201
    }

    tests = manager.get("/tests")
    var refusals: List<scenarios.Reply> = [
      put_total(manager, "new", "lead + 1000 * cu", unit: "mg/L"),
    ]
    for formula in ["lead + cu", "max(lead, cu)", "(lead - cu) / 2", "cu", "cu + 1"] {
      for code in ["new", "total0"] { refusals.push(put_total(manager, code, formula)) }
    }

    for reply in refusals {
      expect reply.status() == 400 and reply.text_at("field") == "formula"
      expect reply.text_at("message").contains("ug/L") and reply.text_at("message").contains("mg/L")
    }

    expect manager.get("/tests").body == tests.body

    lab = lab.with_new_sample(["total0"])
    _ = lab.enter("lead", "5")
    _ = lab.enter("cu", "2")
    expect lab.results().text_at("results.0.reported") == "2005.00"
  })
}

test "a total that's used in another has its own unit, and a refusal names any unit" {
  (unit, named) = each(("mg/L", "mg/L"), ("µg/L as N", `"µg/L as N"`), ("", `""`))
  with_server(() => {
    manager = log_in("quinn")
    _ = put_method(manager, "lead")
    _ = put_total(manager, "scaled", "lead / 1000", unit: unit)
    expect put_total(manager, "outer", "lead + scaled")
      .text_at("message")
      .ends_with("mixes the units ug/L and {named}")
    expect put_total(manager, "outer", "scaled")
      .text_at("message")
      .ends_with("has the unit {named}, but the total has ug/L")
    expect put_total(manager, "outer", "scaled + 1", unit: unit).status() == 201
    expect put_total(manager, "outer", "scaled + 1").text_at("error") == "different_test"
  })
}

test "two changes at once can't make a circle between them" {
  with_server(() => {
    manager = log_in("quinn")
    codes = ["a", "b"]
    for code in codes { _ = put_total(manager, code, "1") }
    statuses = simulate(
      only: [],
      () => tasks.map_index(2, i => put_total(manager, codes[i], codes[1 - i]).status()),
    )
    expect statuses.sorted() == [200, 400]
  })
}

test "a total that another's revision makes too long is only refused for new samples" {
  with_server(() => {
    outer = "inner" + " + inner".repeat(199)
    lab = set_up_lab(lead: two_places)
      .with_total("inner", "lead", places(2))
      .with_total("outer", outer, places(2))
      .with_new_sample(["outer"])
      .with_readings("lead", "1")
    expect lab.results().text_at("results.0.reported") == "200.00"

    expect put_total(lab.manager, "inner", "lead + lead", places(2)).status() == 200
    expect lab.results().text_at("results.0.reported") == "200.00"
    refused = post_sample(lab.analyst, lab.farm, ["outer"])
    expect refused.status() == 400 and refused.text_at("error") == "bad_formula"
    unchanged = put_total(lab.manager, "outer", outer, places(2))
    expect unchanged.status() == 200 and unchanged.int_at("revision") == 1
    expect put_total(lab.manager, "outer", outer, places(1)).text_at("error") == "bad_formula"

    _ = put_total(lab.manager, "inner", "lead", places(2))
    expect post_sample(lab.analyst, lab.farm, ["outer"]).status() == 201
  })
}

test "a formula may have 31 pairs of brackets inside each other, but not 32" {
  with_server(() => {
    manager = log_in("quinn")
    _ = put_method(manager, "a")
    expect put_total(manager, "deep", "(".repeat(31) + "a" + ")".repeat(31)).status() == 201
    refused = put_total(manager, "deeper", "(".repeat(32) + "a" + ")".repeat(32))
    expect refused.status() == 400 and refused.text_at("error") == "bad_formula"
  })
}

test "a total with several faults is refused for its kind, its text, its tests and then its units" {
  with_server(() => {
    manager = log_in("quinn")
    _ = put_method(manager, "lead")
    _ = put_method(manager, "cu", MethodBody { unit: "mg/L" })
    for (code, formula, refusal) in [
      ("lead", "lead + cu + tin + (", "different_test"),
      ("new", "lead + cu + tin + (", "bad_formula"),
      ("new", "lead + cu + tin + new", "unknown_test"),
      ("new", "lead + cu + new + tin", "circular_total"),
      ("new", "lead + cu", "mixed_units"),
    ] {
      expect put_total(manager, code, formula).text_at("error") == refusal
    }

    expect put_total(manager, "2new", "(").text_at("field") == "code"
  })
}
