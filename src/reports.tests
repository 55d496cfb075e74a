import tasks
import server/scenarios { anonymous, kill, start }
import server/two_worlds
import ./scenes {
  Lab, fields_at, joined, post_sample, put_limit, renew_password, set_up_lab, two_figures,
  two_places, with_server,
}

with scenarios

test "a client sees a result once it's issued, and no other client does" {
  with_server(() => {
    lab = set_up_lab(lead: two_figures)
    fay = joined(lab.manager, "fay", "client", lab.farm)
    _ = lab.enter("lead", "<0.5")
    path = "/clients/{lab.farm}/reports"
    expect fay.get(path).int_at("items.size") == 0
    expect fay.get("{path}/{lab.sample}").status() == 404

    expect lab.issue().status() == 201
    expect fay.get(path).text_at("items.0.results.0.reported") == "<0.50"
    expect fay.get(path).text_at("items.0.results.0.verdict") == "within"

    town = lab.add_client("Town Works")
    tom = joined(lab.manager, "tom", "client", town)
    expect tom.get(path).status() == 404 and tom.get("{path}/{lab.sample}").status() == 404
    expect tom.get("/clients/{town}/reports/{lab.sample}").status() == 404
  })
}

test "another client can't tell that a report was issued, even from its own later reports" {
  set_time_limit(120s)
  two_worlds.run(with_server, worlds => {
    lab = set_up_lab(lead: two_figures)
    town = lab.add_client("Town Works")
    fay = joined(lab.manager, "fay", "client", lab.farm)
    tom = renew_password(joined(lab.manager, "tom", "client", town), "tom")
    _ = lab.enter("lead", "12")
    _ = worlds.secretly(owner: fay, outsiders: [tom, anonymous()], () => lab.issue())

    for _ in 0..2 {
      sample = post_sample(lab.analyst, town, ["lead"]).text_at("id")
      expect Lab { ..lab, sample }.issue().status() == 201
    }

    worlds.also_get(["/clients/{town}/reports?limit=1", "/clients/{town}/reports/{lab.sample}"])
  })
}

test "a changed result is a new edition, and the first still says what it said" {
  with_server(() => {
    lab = set_up_lab(lead: two_figures)
    mistake = lab.enter("lead", "7.1")
    first = lab.issue()
    _ = lab.withdraw(mistake)
    _ = lab.enter("lead", "17.1")
    _ = put_limit(lab.manager, lab.farm, "lead", "5")
    expect lab.issue().int_at("edition") == 2

    kill()
    start([])
    latest = lab.analyst.get("/clients/{lab.farm}/reports")
    expect latest.int_at("items.size") == 1
      and latest.text_at("items.0.results.0.verdict") == "over"
    editions = lab.analyst.get("/clients/{lab.farm}/reports/{lab.sample}")
    expect editions.json_at("items.1.results") == first.json_at("results")
    expect editions.json_at("items.1.is_superseded") == "true"
  })
}

test "a corrected label is a new edition once it's issued, and the first keeps its own" {
  with_server(() => {
    lab = set_up_lab(lead: two_figures)
    path = "/clients/{lab.farm}/reports/{lab.sample}"
    first = lab.issue()
    expect lab.correct(label: "Well").status() == 201
    expect lab.analyst.get(path).json_at("items") == "[{first.body}]"

    second = lab.issue()
    expect second.status() == 201 and second.int_at("edition") == 2
    expect second.text_at("label") == "Well"
    expect lab.analyst.get(path).json_at("items.1")
      == first.body.replace(`"is_superseded":false`, `"is_superseded":true`)

    // A slip that was put right before anyone was told makes no edition.
    for label in ["Wall", "Well"] { expect lab.correct(label: label).status() == 201 }
    again = lab.issue()
    expect again.status() == 200 and again.body == second.body
  })
}

test "when a reported sample goes to another client, each has just its own editions" {
  with_server(() => {
    lab = set_up_lab(lead: two_figures)
    town = lab.add_client("Town Works", lead_limit: "10")
    fay = joined(lab.manager, "fay", "client", lab.farm)
    tom = joined(lab.manager, "tom", "client", town)
    (farms, towns) = ("/clients/{lab.farm}/reports", "/clients/{town}/reports")
    for_farm = lab.issue()

    expect lab.correct(client: town).status() == 201
    expect tom.get(towns).int_at("items.size") == 0
    expect tom.get("{towns}/{lab.sample}").status() == 404
    for_town = lab.issue()
    expect for_town.status() == 201 and for_town.int_at("edition") == 1
    expect for_town.json_at("results") == for_farm.json_at("results")
    for rest in ["", "/{lab.sample}"] {
      expect fay.get("{farms}{rest}").json_at("items") == "[{in_doubt(for_farm)}]"
      expect tom.get("{towns}{rest}").json_at("items") == "[{for_town.body}]"
      expect fay.get("{towns}{rest}").status() == 404 and tom.get("{farms}{rest}").status() == 404
    }

    expect lab.correct(client: lab.farm).status() == 201
    again = lab.issue()
    expect again.status() == 200 and again.body == for_farm.body
    _ = lab.enter("lead", "3")
    expect lab.issue().int_at("edition") == 2
    expect tom.get("{towns}/{lab.sample}").json_at("items") == "[{in_doubt(for_town)}]"
  })
}

test "a client can't tell a withdrawal from its sample being corrected and reported to someone else" {
  set_time_limit(120s)
  two_worlds.run(with_server, worlds => {
    lab = set_up_lab(lead: two_figures)
    town = lab.add_client("Town Works")
    fay = renew_password(joined(lab.manager, "fay", "client", lab.farm), "fay")
    tom = joined(lab.manager, "tom", "client", town)
    listed = lab.enter("lead", "8")
    _ = lab.issue()
    _ = worlds.secretly_either(
      owner: tom,
      outsiders: [fay],
      () => {
        expect lab.correct(label: "Well", client: town).status() == 201
        lab.issue()
      },
      () => lab.withdraw(listed),
    )

    worlds.also_get(["/clients/{lab.farm}/reports/{lab.sample}"])
  })
}

test "a client can't tell that its sample was corrected, so long as it's theirs again" {
  set_time_limit(120s)
  two_worlds.run(with_server, worlds => {
    lab = set_up_lab(lead: two_figures)
    town = lab.add_client("Town Works")
    fay = renew_password(joined(lab.manager, "fay", "client", lab.farm), "fay")
    tom = joined(lab.manager, "tom", "client", town)
    _ = lab.issue()
    _ = worlds.secretly(owner: tom, outsiders: [fay], () => {
      expect lab.correct(label: "Well", client: town).status() == 201
      expect lab.issue().status() == 201
      lab.correct(client: lab.farm)
    })

    worlds.also_get(["/clients/{lab.farm}/reports/{lab.sample}"])
  })
}

test "issuing the same results twice at once makes one edition" {
  with_server(() => {
    lab = set_up_lab(lead: two_figures)
    _ = lab.enter("lead", "3")
    replies = simulate(only: [], () => tasks.map_index(2, _ => lab.issue()))
    expect replies.map(reply => reply.status()).sorted() == [200, 201]
    expect replies.all(reply => reply.int_at("edition") == 1)
  })
}

fn is_issued(lab: Lab) -> Bool { json.decode<Bool>(lab.results().json_at("is_issued")) }

// Returns a reply's body as it would be if its reports were in doubt.
fn in_doubt(reply: scenarios.Reply) -> Text {
  reply.body.replace(`"is_in_doubt":false`, `"is_in_doubt":true`)
}

// Returns the number, first result and marks of one edition in a list.
fn summary(list: scenarios.Reply, at: Int = 0) -> Text {
  var words = fields_at(list, "items.{at}", ["edition", "results.0.reported", "results.0.verdict"])
  for mark in ["is_superseded", "is_in_doubt"] {
    if json.decode<Bool>(list.json_at("items.{at}.{mark}")) { words.add(" {mark}") }
  }

  words
}

test "a report is in doubt once its reading is withdrawn, and staff see that it needs issuing" {
  with_server(() => {
    lab = set_up_lab(lead: two_places)
    fay = joined(lab.manager, "fay", "client", lab.farm)
    (latest, editions) = ("/clients/{lab.farm}/reports", "/clients/{lab.farm}/reports/{lab.sample}")
    typo = lab.enter("lead", "4")
    expect not is_issued(lab)
    expect lab.issue().json_at("is_in_doubt") == "false" and is_issued(lab)

    _ = lab.withdraw(typo)
    for _ in 0..2 {
      for path in [latest, editions] {
        expect summary(fay.get(path)) == "1 4.00 within is_in_doubt"
      }

      expect not is_issued(lab)
      kill()
      start([])
    }

    _ = lab.enter("lead", "40")
    expect lab.issue().json_at("is_in_doubt") == "false"
    for _ in 0..2 {
      for path in [latest, editions] { expect summary(fay.get(path)) == "2 40.00 over" }
      expect summary(fay.get(editions), 1) == "1 4.00 within is_superseded is_in_doubt"
      expect is_issued(lab)
      kill()
      start([])
    }
  })
}

test "an unlisted reading, a limit and a label put no report in doubt" {
  with_server(() => {
    lab = set_up_lab(lead: two_places)
    path = "/clients/{lab.farm}/reports"
    _ = lab.enter("lead", "8")
    unlisted = lab.enter("lead", "0.8", dilution: "10")
    _ = lab.issue()
    _ = lab.withdraw(unlisted)
    expect summary(lab.analyst.get(path)) == "1 8.00 within" and is_issued(lab)
    _ = put_limit(lab.manager, lab.farm, "lead", "5")
    expect summary(lab.analyst.get(path)) == "1 8.00 within" and not is_issued(lab)
    _ = put_limit(lab.manager, lab.farm, "lead", "10")
    expect is_issued(lab)
    _ = lab.correct(label: "Well")
    expect summary(lab.analyst.get(path)) == "1 8.00 within" and not is_issued(lab)
  })
}

test "a report that races a withdrawal either leaves that reading out, or is in doubt" {
  with_server(() => {
    lab = set_up_lab(lead: two_places)
    typo = lab.enter("lead", "4")
    replies = simulate(only: [], () => tasks.map_index(2, i => if i == 0 {
      lab.issue()
    } else {
      lab.withdraw(typo)
    }))

    is_listed = replies[0].contains(typo.text_at("id"))
    expect summary(lab.analyst.get("/clients/{lab.farm}/reports"))
      == if is_listed { "1 4.00 within is_in_doubt" } else { "1 null undetermined" }
    expect is_issued(lab) == not is_listed
  })
}

test "a report is in doubt for as long as its sample is another client's" {
  with_server(() => {
    lab = set_up_lab(lead: two_places)
    mill = lab.add_client("Mill House")
    fay = joined(lab.manager, "fay", "client", lab.farm)
    max = joined(lab.manager, "max", "client", mill)
    rest = if each(false, true) { "/{lab.sample}" } else { "" }
    (farms, mills) = ("/clients/{lab.farm}/reports{rest}", "/clients/{mill}/reports{rest}")
    _ = lab.enter("lead", "8")
    _ = lab.issue()
    at_first = fay.get(farms)

    _ = lab.correct(client: mill)
    marked = fay.get(farms)
    expect summary(marked) == "1 8.00 within is_in_doubt" and not is_issued(lab)
    expect marked.body == in_doubt(at_first)
    _ = lab.issue()
    expect summary(max.get(mills)) == "1 8.00 null" and fay.get(farms).body == marked.body

    _ = lab.correct(client: lab.farm)
    expect fay.get(farms).body == at_first.body and is_issued(lab)
    expect summary(max.get(mills)) == "1 8.00 null is_in_doubt"
  })
}

test "a report stays in doubt for a withdrawn reading, even if the same value is entered again" {
  with_server(() => {
    lab = set_up_lab(lead: two_places)
    path = "/clients/{lab.farm}/reports/{lab.sample}"
    first = lab.enter("lead", "8")
    _ = lab.issue()
    _ = lab.correct(client: lab.add_client("Mill House"))
    _ = lab.withdraw(first)
    _ = lab.correct(client: lab.farm)
    _ = lab.enter("lead", "8")
    expect summary(lab.analyst.get(path)) == "1 8.00 within is_in_doubt" and not is_issued(lab)

    _ = lab.issue()
    expect summary(lab.analyst.get(path)) == "2 8.00 within"
    expect summary(lab.analyst.get(path), 1) == "1 8.00 within is_superseded is_in_doubt"
  })
}

test "issuing again under the same idempotency key gets the first reply, with its old marks" {
  with_server(() => {
    lab = set_up_lab(lead: two_places)
    keyed = Lab { ..lab, analyst: lab.analyst.with_header("idempotency-key", "once") }
    typo = lab.enter("lead", "4")
    first = keyed.issue()
    _ = lab.withdraw(typo)
    again = keyed.issue()
    expect again.status() == 201 and again.body == first.body
    expect again.json_at("is_in_doubt") == "false"

    editions = lab.analyst.get("/clients/{lab.farm}/reports/{lab.sample}")
    expect editions.int_at("items.size") == 1 and summary(editions) == "1 4.00 within is_in_doubt"
  })
}
