import server/scenarios
import ./scenes { joined, log_in, put_method, with_server }

with scenarios

const lead = `{"name":"lead","unit":"ug/L","range":{"low":"0.5","high":"100"},"rounding":{"to":"significant_figures","digits":2}}`

test "each change to a method is a new revision" {
  with_server(() => {
    manager = log_in("quinn")
    expect put_method(manager, "lead").status() == 201
    expect manager.put("/methods/lead", lead).int_at("revision") == 1
    expect put_method(manager, "lead", low: "0.10").int_at("revision") == 2

    analyst = joined(manager, "ann", "analyst")
    expect put_method(analyst, "lead").status() == 403
    tests = analyst.get("/tests")
    expect tests.int_at("items.size") == 1 and tests.text_at("items.0.range.low") == "0.10"
    revisions = analyst.get("/tests/lead/revisions")
    expect revisions.text_at("items.0.range.low") == "0.5"
    expect revisions.text_at("items.1.defined.name") == "quinn"
    expect analyst.get("/tests/tin/revisions").status() == 404
  })
}

test "a method that makes no sense is refused" {
  with_server(() => {
    manager = log_in("quinn")
    for low in ["0", "-1", "100", "101", "1e-3"] {
      expect put_method(manager, "lead", low).status() == 400
    }

    expect put_method(manager, "2-4-d").text_at("field") == "code"
    expect manager.put("/methods/lead", lead.replace(`"digits":2`, `"digits":0`)).status() == 400
    expect manager.get("/tests").int_at("items.size") == 0
  })
}

test "a test can't change its unit" {
  with_server(() => {
    manager = log_in("quinn")
    _ = put_method(manager, "lead")
    expect manager.put("/methods/lead", lead.replace("ug/L", "mg/L")).text_at("error")
      == "different_test"
  })
}
