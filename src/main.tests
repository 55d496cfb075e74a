// Tests of the whole server. The first two find each route by themselves.
import tasks
import server/access_test { Customer }
import server/request_search
import server/scenarios { Reply }
import ./scenes {
  Lab, add_client, joined, log_in, post_sample, put_limit, put_method, put_total, renew_password,
  set_up_lab, two_figures, uncertain, with_server,
}

with scenarios

// Takes one client's sample all the way to a report.
fn set_up_customer(name: Str) -> Customer {
  manager = log_in("quinn")
  (analyst, client) = (joined(manager, "{name}-analyst", "analyst"), add_client(manager, name))
  _ = put_method(manager, "lead")
  _ = put_method(manager, "tin", uncertain())
  _ = put_total(manager, "twice", "2 * lead")
  _ = put_limit(manager, client, "lead", "10")
  sample = post_sample(analyst, client, ["lead", "tin", "twice"], label: "{name} tap").text_at("id")
  lab = Lab { manager, analyst, farm: client, sample }
  _ = lab.withdraw(lab.enter("lead", "12"))
  _ = lab.enter("lead", "<0.5", dilution: "10")
  _ = lab.enter("tin", "8")
  _ = lab.correct(label: "{name} well")
  _ = lab.issue()

  person = renew_password(joined(manager, name, "client", client), name)
  spare = joined(manager, "{name}-spare", "client", client)
  removal = manager.new_request("DELETE", "/people/{spare.get("/me").text_at("id")}", "")
  Customer {
    people: [person],
    staff: [manager, analyst],
    staff_only: [
      "/* except /clients/:client/reports/* /me /accept /login /logout /password /healthz",
    ],
    refused: [
      (analyst, "/people/*"),
      (analyst, "/methods/*"),
      (analyst, "/totals/*"),
      (analyst, "POST PUT DELETE /clients/*"),
    ],
    leavers: [(spare, removal)],
  }
}

test "each route keeps clients apart, and each role to its own work" {
  set_time_limit(5m)

  // An invitation is meant to work for whoever has been handed it.
  access_test.run(with_server, set_up_customer, [:shared_input("POST /accept", "invitation")])
}

test "no sequence of requests breaks a rule or panics" (seed: request_search.Seed) {
  set_time_limit(5m)
  request_search.run(with_server, seed, set_up_customer)
}

fn enter_once(lab: Lab, i: Int) -> Reply {
  Lab { ..lab, analyst: lab.analyst.with_header("idempotency-key", "key-{i}") }.enter(
    "lead",
    "{i + 1}",
  )
}

test "whatever fails, an acknowledged reading is kept and a retry doesn't enter it twice" {
  set_time_limit(120s)
  with_server(() => {
    lab = set_up_lab(lead: two_figures)
    path = "/samples/{lab.sample}/readings"
    replies = simulate(() => tasks.map_index(3, i => enter_once(lab, i)))
    saved = lab.analyst.get(path)
    for reply in replies {
      if reply.end is :status(201) { expect saved.contains(reply.text_at("id")) }
    }

    expect tasks.map_index(3, i => enter_once(lab, i)).all(reply => reply.status() == 201)
    expect lab.analyst.get(path).int_at("items.size") == 3
  })
}
