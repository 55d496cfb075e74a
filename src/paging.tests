import server/scenarios
import ./scenes {
  Lab, MethodBody, invited_by, put_limit, put_method, set_up_lab, two_figures, with_server,
}

with scenarios

// Adds an item to every list, and revises each earlier test, limit, sample and report.
fn work_for_a_day(lab: Lab, edit samples: List<Text>) {
  day = samples.size
  _ = lab.add_client("Client {day}")
  expect invited_by(lab.manager, "person{day}", "analyst").status() == 201
  expect put_method(lab.manager, "lead", MethodBody { low: "0.{day}" }).status() == 200
  for number in 1..=day {
    expect put_method(lab.manager, "metal{number}", MethodBody { low: "0.{day}" })
        .int_at("revision")
      == day - number + 1
    expect put_limit(lab.manager, lab.farm, "metal{number}", "{day}").status() == 200
  }

  samples.push(lab.with_new_sample(["lead"]).sample)
  for sample in samples {
    expect Lab { ..lab, sample }.enter("lead", "{day}").status() == 201
    expect Lab { ..lab, sample }.correct(label: "Tap {day}").status() == 201
    expect Lab { ..lab, sample }.issue().status() == 201
  }
}

// Returns a page that has just one field of each item.
fn page_of(lab: Lab, address: Str, field: Str) -> Listing<Text> {
  reply = lab.manager.get(address)
  Listing {
    items: List.filled_by(reply.int_at("items.size"), at => reply.json_at("items.{at}.{field}")),
    next: if reply.json_at("next") == "null" { none } else { reply.text_at("next") },
  }
}

test "no list repeats or loses an item, whatever is saved between its pages" {
  set_time_limit(120s)
  (route, field) = each(
    ("/people", "id"),
    ("/clients", "id"),
    ("/clients/:client/limits", "test"),
    ("/clients/:client/reports", "sample"),
    ("/clients/:client/reports/:sample", "edition"),
    ("/tests", "code"),
    ("/tests/lead/revisions", "revision"),
    ("/samples", "id"),
    ("/samples/:sample/corrections", "after"),
    ("/samples/:sample/readings", "id"),
  )
  first_size = each(1, 2)
  with_server(() => {
    lab = set_up_lab(lead: two_figures)
    path = route.replace(":client", lab.farm).replace(":sample", lab.sample)
    var samples: List<Text> = [lab.sample]
    for _ in 0..3 { work_for_a_day(lab, edit samples) }
    before = page_of(lab, path, field).items

    first = page_of(lab, "{path}?limit={first_size}", field)
    work_for_a_day(lab, edit samples)
    cursor = first.next else panic("each list has at least three items")
    seen = first.items + page_of(lab, "{path}?from={cursor}", field).items
    expect seen.filter(item => before.has(item)) == before
  })
}
