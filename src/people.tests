import tasks
import server/scenarios
import ./scenes {
  accept, add_client, invited_by, joined, log_in, set_up_lab, two_figures, with_server,
}

with scenarios

test "an invitation works once, and gives the role that the manager chose" {
  with_server(() => {
    manager = log_in("quinn")
    farm = add_client(manager, "Hill Farm")
    invited = invited_by(manager, "fay", "client", farm)
    expect accept(invited).status() == 204 and accept(invited).status() == 403

    fay = log_in("fay")
    expect fay.get("/me").text_at("role") == "client" and fay.get("/me").text_at("client") == farm
    expect invited_by(fay, "eve", "manager").status() == 403
    expect manager.get("/people").int_at("items.size") == 2
  })
}

test "an invitation lasts a week" {
  (delay, status) = each((167h, 204), (169h, 403))
  with_server(() => {
    invited = invited_by(log_in("quinn"), "ann", "analyst")
    scenarios.wait(delay)
    expect accept(invited).status() == status
  })
}

test "a client's person needs a client, and staff can't have one" {
  with_server(() => {
    manager = log_in("quinn")
    expect invited_by(manager, "fay", "client").status() == 400
    expect invited_by(manager, "fay", "client", "nobody").status() == 400
    expect invited_by(manager, "ann", "analyst", add_client(manager, "Hill Farm")).status() == 400
  })
}

test "a manager who is removed loses their sessions and their open invitations" {
  with_server(() => {
    manager = log_in("quinn")
    leaver = joined(manager, "max", "manager")
    (analyst, spare) = (joined(leaver, "ann", "analyst"), invited_by(leaver, "spare", "manager"))
    expect manager.delete("/people/{leaver.get("/me").text_at("id")}").status() == 204
    expect leaver.get("/me").status() == 401 and accept(spare).status() == 403
    expect analyst.get("/me").status() == 200
  })
}

test "a reading that races its analyst's removal is either refused, or kept with their name" {
  with_server(() => {
    lab = set_up_lab(lead: two_figures)
    path = "/people/{lab.analyst.get("/me").text_at("id")}"
    replies = simulate(only: [], () => tasks.map_index(2, i => if i == 0 {
      lab.manager.delete(path)
    } else {
      lab.enter("lead", "12")
    }))

    expect replies[0].status() == 204

    saved = lab.manager.get("/samples/{lab.sample}/readings")
    if replies[1].status() == 201 {
      expect saved.text_at("items.0.entered.name") == "ann"
    } else {
      expect replies[1].status() == 401 and saved.int_at("items.size") == 0
    }
  })
}

test "one manager is always left, even if two remove each other at once" {
  with_server(() => {
    managers = [log_in("quinn"), joined(log_in("quinn"), "max", "manager")]
    ids = managers.map(manager => manager.get("/me").text_at("id"))
    expect managers[0].delete("/people/{ids[0]}").status() == 409
    _ = simulate(
      only: [],
      () => tasks.map_index(2, i => managers[i].delete("/people/{ids[1 - i]}")),
    )
    expect managers.count(manager => manager.get("/me").status() == 200) == 1
  })
}

test "a new password needs the old one, and ends the other sessions" {
  with_server(() => {
    (manager, other) = (log_in("quinn"), log_in("quinn"))
    expect manager.post("/password", `{"password":"guess","new_password":"a better one"}`).status()
      == 403
    changed =
      manager.post("/password", `{"password":"quinn password","new_password":"a better one"}`)
    expect manager.with_login(changed).get("/me").status() == 200
    expect other.get("/me").status() == 401
  })
}

test "inviting someone again replaces their invitation, but can't take over an account" {
  with_server(() => {
    manager = log_in("quinn")
    first = invited_by(manager, "ann", "manager")
    second = invited_by(manager, "ann", "client", add_client(manager, "Hill Farm"))
    expect accept(first).status() == 403 and accept(second).status() == 204
    expect log_in("ann").get("/me").text_at("role") == "client"
    for name in ["ANN", "quinn"] {
      expect invited_by(manager, name, "manager").text_at("error") == "taken"
    }
  })
}
