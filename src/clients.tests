import server/scenarios { anonymous }
import ./scenes { add_client, joined, log_in, with_server }

with scenarios

test "the manager adds clients, and staff list them a page at a time" {
  with_server(() => {
    manager = log_in("quinn")
    analyst = joined(manager, "ann", "analyst")
    for name in ["Hill Farm", "Town Works"] { _ = add_client(manager, name) }
    expect manager.post("/clients", `{"name":" "}`).status() == 400
    expect analyst.post("/clients", `{"name":"Mill"}`).status() == 403
    expect anonymous().post("/clients", `{"name":"Mill"}`).status() == 401

    first = analyst.get("/clients?limit=1")
    second = analyst.get("/clients?from={first.text_at("next")}")
    expect first.text_at("items.0.name") == "Hill Farm"
    expect second.text_at("items.0.name") == "Town Works" and second.json_at("next") == "null"
  })
}
