// These tests run the real server on a simulated network, disk and clock.
import server/scenarios { TestClient, anonymous, as_user }

with scenarios

fn with_server(scene: fn()) {
  scenarios.run(main, settings: ["MANAGER_NAME=quinn", "MANAGER_PASSWORD=quinn password"], scene)
}

fn log_in(name: Str) -> TestClient {
  as_user(name)
    .with_login(anonymous().post("/login", "name={name}&password={name}+password", :form))
}

test "the manager adds a client, and a stranger can't" {
  with_server(() => {
    manager = log_in("quinn")
    expect manager.post("/clients", `{"name":"Hill Farm"}`).text_at("name") == "Hill Farm"
    expect manager.post("/clients", `{"name":" "}`).status() == 400
    expect anonymous().post("/clients", `{"name":"Hill Farm"}`).status() == 401
  })
}
