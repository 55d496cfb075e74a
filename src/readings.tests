import tasks
import server/scenarios
import ./scenes { put_method, set_up_lab, two_figures, with_server }

with scenarios

test "a reading is shown as it was entered, unless it's below detection" {
  with_server(() => {
    lab = set_up_lab(lead: two_figures)
    for value in ["2.50", "<2", ">100", "140"] {
      expect lab.enter("lead", value).text_at("value") == value
    }

    for value in ["0", "0.000", "-0.1", "0.2", "<0"] {
      expect lab.enter("lead", value).text_at("value") == "<0.5"
    }

    plain = lab.analyst.post("/samples/{lab.sample}/readings", `{"method":"lead","value":"3"}`)
    expect plain.text_at("dilution") == "1" and plain.text_at("entered.name") == "ann"
  })
}

test "a reading that makes no sense is refused" {
  with_server(() => {
    lab = set_up_lab(lead: two_figures)
    _ = put_method(lab.manager, "tin")
    expect lab.enter("tin", "1").text_at("field") == "method"
    for value in ["", "ND", "<", "<<1", ">0.1", "<500"] {
      expect lab.enter("lead", value).text_at("field") == "value"
    }

    for dilution in ["0", "-2", "0.5"] {
      expect lab.enter("lead", "1", dilution).text_at("field") == "dilution"
    }

    expect lab.analyst.get("/samples/{lab.sample}/readings").int_at("items.size") == 0
  })
}

test "a reading is withdrawn once, and stays on record with the reason" {
  with_server(() => {
    lab = set_up_lab(lead: two_figures)
    entered = lab.enter("lead", "12")
    statuses = simulate(only: [], () => tasks.map_index(2, _ => lab.withdraw(entered).status()))
    expect statuses.sorted() == [201, 409]

    listed = lab.analyst.get("/samples/{lab.sample}/readings")
    expect listed.text_at("items.0.value") == "12"
    expect listed.text_at("items.0.withdrawal.reason") == "Wrong vial"
  })
}

test "a method has at most twenty standing readings" {
  with_server(() => {
    lab = set_up_lab(lead: two_figures)
    replies = tasks.map_index(21, _ => lab.enter("lead", "12"))
    entered = replies.filter(reply => reply.status() == 201)
    expect entered.size == 20 and replies.any(reply => reply.status() == 409)
    _ = lab.withdraw(entered[0])
    expect lab.enter("lead", "12").status() == 201
  })
}
