import server/scenarios
import ./scenes { add_client, joined, log_in, post_sample, put_method, put_total, with_server }

with scenarios

test "a sample needs the methods that its totals had when it was registered" {
  with_server(() => {
    manager = log_in("quinn")
    (farm, analyst) = (add_client(manager, "Hill Farm"), joined(manager, "ann", "analyst"))
    for code in ["lead", "tin", "zinc"] { _ = put_method(manager, code) }
    _ = put_total(manager, "metals", "lead + tin")
    first = post_sample(analyst, farm, ["metals", "lead"]).text_at("id")

    _ = put_total(manager, "metals", "lead + zinc")
    second = post_sample(analyst, farm, ["metals"])
    expect second.json_at("methods") == `["lead","zinc"]`
    expect analyst.get("/samples/{first}").json_at("methods") == `["lead","tin"]`
    expect analyst.get("/samples").text_at("items.1.id") == first
  })
}

test "a sample needs a client, and tests that exist" {
  with_server(() => {
    manager = log_in("quinn")
    farm = add_client(manager, "Hill Farm")
    _ = put_method(manager, "lead")
    for client in ["nobody", "", "a".repeat(50_000)] {
      expect post_sample(manager, client, ["lead"]).text_at("field") == "client"
    }

    expect post_sample(manager, farm, []).text_at("field") == "tests"
    expect post_sample(manager, farm, ["lead", "lead"]).text_at("field") == "tests"
    expect post_sample(manager, farm, ["tin"]).text_at("error") == "unknown_test"
  })
}

test "the size of a sample's tests is limited" {
  with_server(() => {
    manager = log_in("quinn")
    farm = add_client(manager, "Hill Farm")
    _ = put_method(manager, "lead")
    for code in ["a", "b", "c", "d"] { _ = put_total(manager, code, "lead" + "+1".repeat(499)) }
    expect post_sample(manager, farm, ["a", "b", "c", "d"]).status() == 201
    expect post_sample(manager, farm, ["a", "b", "c", "d", "lead"]).text_at("error")
      == "too_many_tests"
  })
}
