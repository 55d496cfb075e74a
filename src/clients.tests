import server/scenarios { anonymous }
import ./scenes { add_client, joined, log_in, put_limit, put_method, with_server }

with scenarios

test "the manager adds clients, and staff list them a page at a time" {
  with_server(() => {
    manager = log_in("quinn")
    analyst = joined(manager, "ann", "analyst")
    for name in ["Hill Farm", "Town Works"] { _ = add_client(manager, name) }
    expect manager.post("/clients", `{"name":" "}`).status() == 400
    expect analyst.post("/clients", `{"name":"Mill"}`).status() == 403
    expect anonymous().post("/clients", `{"name":"Mill"}`).status() == 401

    first = analyst.get("/clients?limit=1")
    second = analyst.get("/clients?from={first.text_at("next")}")
    expect first.text_at("items.0.name") == "Hill Farm"
    expect second.text_at("items.0.name") == "Town Works" and second.json_at("next") == "null"
  })
}

test "each client has its own limits, which only a manager sets" {
  with_server(() => {
    manager = log_in("quinn")
    (farm, town) = (add_client(manager, "Hill Farm"), add_client(manager, "Town Works"))
    expect put_limit(manager, farm, "lead", "10").status() == 404
    _ = put_method(manager, "lead")
    expect put_limit(manager, farm, "lead", "10.0").text_at("unit") == "ug/L"
    expect put_limit(manager, town, "lead", "<5").status() == 200
    expect put_limit(manager, farm, "lead", ">5").status() == 400
    expect put_limit(manager, "nobody", "lead", "5").status() == 404
    expect put_limit(joined(manager, "fay", "client", farm), farm, "lead", "99").status() == 403

    expect manager.delete("/clients/{town}/limits/lead").status() == 204
    expect manager.get("/clients/{town}/limits").int_at("items.size") == 0
    expect manager.get("/clients/{farm}/limits").text_at("items.0.limit") == "10.0"
  })
}
