// reports.tests has the tests that go on to read what was issued.
import server/scenarios
import ./core/examples { places }
import ./scenes {
  MethodBody, put_method, put_total, set_up_lab, two_figures, two_places, with_server,
}

with scenarios

test "staff are told which of a sample's tests have been revised, and its report isn't touched" {
  with_server(() => {
    lab = set_up_lab(lead: two_places)
      .with_methods(["a", "b"], two_places)
      .with_total("ab", "a - b", places(2))
      .with_total("twice", "2 * ab", places(2))
    earlier = lab.with_new_sample(["twice"])
    for (code, value) in [("a", "8"), ("b", "7")] { _ = earlier.enter(code, value) }
    expect earlier.results().json_at("revised_since") == "[]"
    report = earlier.issue()
    expect report.text_at("results.0.reported") == "2.00"

    _ = put_total(lab.manager, "ab", "a + b", places(2))
    for code in ["b", "lead"] {
      _ = put_method(lab.manager, code, MethodBody { ..two_places, high: "60" })
    }

    waiting = earlier.results()
    expect waiting.json_at("revised_since") == `["ab","b"]`
    expect waiting.text_at("results.0.reported") == "2.00"
      and waiting.json_at("is_issued") == "true"
    listed = lab.analyst.get("/clients/{lab.farm}/reports")
    expect listed.json_at("items.0.is_in_doubt") == "false" and not listed.contains("revised_since")
    expect earlier.issue().body == report.body

    later = lab.with_new_sample(["twice"])
    for (code, value) in [("a", "8"), ("b", "7")] { _ = later.enter(code, value) }
    expect later.results().text_at("results.0.reported") == "30.00"
    expect later.results().json_at("revised_since") == "[]"
  })
}

test "each revised test is named once, in byte order, and doesn't stop a report" {
  with_server(() => {
    lab = set_up_lab(lead: two_figures)
      .with_methods(["a", "b", "Zn"], two_figures)
      .with_total("sum", "b + Zn + a + b")
      .with_new_sample(["sum", "b"])
    for low in ["0.1", "0.2"] {
      for code in ["b", "Zn", "a"] { _ = put_method(lab.manager, code, MethodBody { low }) }
    }

    expect lab.results().json_at("revised_since") == `["Zn","a","b"]`
    expect lab.issue().status() == 201
  })
}

test "a test that's written another way and then back again has still been revised" {
  with_server(() => {
    lab = set_up_lab(lead: two_places)
    for (high, revision) in [("50.0", 2), ("50", 3), ("50", 3)] {
      expect put_method(lab.manager, "lead", MethodBody { ..two_places, high }).int_at("revision")
        == revision
    }

    expect lab.results().int_at("results.0.revision") == 1
    expect lab.results().json_at("revised_since") == `["lead"]`
  })
}
