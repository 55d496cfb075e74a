import server/scenarios { kill, start }
import ./core/examples { figures, places }
import ./scenes {
  Lab, MethodBody, fields_at, put_limit, put_method, set_up_lab, two_figures, two_places, uncertain,
  with_server,
}

with scenarios

// These two return some fields of the first result as it stands.
fn outcome(lab: Lab) -> Text {
  fields_at(lab.results(), "results.0", ["reported", "verdict"])
}

fn measured_and_outcome(lab: Lab) -> Text {
  reply = lab.results()
  rest = fields_at(reply, "results.0", ["reported", "verdict", "caveats"])
  "{fields_at(reply, "results.0", ["measured"])}, {rest}"
}

// Issues a report, and checks that it has just the results that staff were shown.
fn issue_and_compare(lab: Lab) {
  shown = lab.results()
  expect lab.issue().json_at("results") == shown.json_at("results")
}

test "a result follows its readings" {
  with_server(() => {
    lab = set_up_lab(lead: two_figures)
    expect outcome(lab) == "null undetermined"
    expect lab.results().json_at("results.0.caveats") == `["missing_reading"]`
    undiluted = lab.enter("lead", ">100")
    expect outcome(lab) == ">100 over"
    repeat = lab.enter("lead", "25.4", dilution: "10")
    expect outcome(lab) == "250 over"
    expect lab.results().json_at("results.0.readings") == "[{repeat.json_at("id")}]"

    for entered in [undiluted, repeat] { _ = lab.withdraw(entered) }
    _ = lab.enter("lead", "0", dilution: "50")
    expect outcome(lab) == "<25 undetermined"
    _ = lab.enter("lead", "0")
    expect outcome(lab) == "<0.50 within"
  })
}

test "a repeat that passes doesn't hide a reading that failed" {
  with_server(() => {
    lab = set_up_lab(lead: two_figures)
    failed = lab.enter("lead", "11")
    _ = lab.enter("lead", "9")
    expect outcome(lab) == "9.0 to 11 undetermined"
    expect lab.results().json_at("results.0.caveats") == `["conflicting_readings"]`
    _ = lab.withdraw(failed)
    expect outcome(lab) == "9.0 within"
  })
}

test "a diluted repeat conflicts if it's more than 20% from the usable number" {
  (value, expected, counts) = each(
    ("50", "9.00 to 500.00 undetermined", true),
    ("1.09", "9.00 to 10.90 undetermined", true),
    ("1.08", "9.00 within", false),
    ("0.72", "9.00 within", false),
    ("0.71", "7.10 to 9.00 within", true),
  )
  with_server(() => {
    lab = set_up_lab(lead: two_places)
    first = lab.enter("lead", "9").json_at("id")
    second = lab.enter("lead", value, dilution: "10").json_at("id")
    expect outcome(lab) == expected
    expect lab.results().json_at("results.0.caveats")
      == if counts { `["conflicting_readings"]` } else { "[]" }
    expect lab.results().json_at("results.0.readings")
      == if counts { "[{first},{second}]" } else { "[{first}]" }
  })
}

test "a far repeat reaches a total, until it's withdrawn" {
  with_server(() => {
    lab = set_up_lab(lead: two_places)
      .with_methods(["b"], two_places)
      .with_total("total", "lead + b", places(2))
      .with_new_sample(["total"])
    _ = lab.enter("lead", "9")
    repeat = lab.enter("lead", "50", dilution: "10")
    _ = lab.enter("b", "1")
    expect outcome(lab) == "10.00 to 501.00 null"
    expect lab.results().json_at("results.0.caveats") == `["conflicting_readings"]`
    _ = lab.withdraw(repeat)
    expect outcome(lab) == "10.00 null" and lab.results().json_at("results.0.caveats") == "[]"
  })
}

test "each diluted repeat is judged by itself" {
  with_server(() => {
    lab = set_up_lab(lead: two_places)
    usable = lab.enter("lead", "9").json_at("id")
    _ = lab.enter("lead", "1.08", dilution: "10")
    far = lab.enter("lead", "0.6", dilution: "10").json_at("id")
    expect outcome(lab) == "6.00 to 9.00 within"
    expect lab.results().json_at("results.0.caveats") == `["conflicting_readings"]`
    expect lab.results().json_at("results.0.readings") == "[{usable},{far}]"
  })
}

test "the verdict is on the unrounded value, and needs a limit" {
  with_server(() => {
    lab = set_up_lab(lead: two_figures)
    _ = lab.enter("lead", "10.04")
    expect outcome(lab) == "10 over"
    _ = lab.manager.delete("/clients/{lab.farm}/limits/lead")
    expect outcome(lab) == "10 null"
  })
}

test "a total doesn't count what's missing or below detection as zero" {
  with_server(() => {
    lab = set_up_lab(lead: two_figures)
      .with_methods(["tin"], two_figures)
      .with_total("total", "lead + tin", limit: "10")
      .with_new_sample(["total"])
    _ = lab.enter("lead", "9.8")
    expect outcome(lab) == ">=9.80 undetermined"
    _ = lab.enter("tin", "0")
    expect outcome(lab) == "9.80 to 10.3 undetermined"
  })
}

test "a total uses the unrounded values of methods and of other totals" {
  with_server(() => {
    // Rounding the methods would give 0, and rounding their sum would give 90.
    lab = set_up_lab(lead: two_figures)
      .with_methods(["tin"], two_figures)
      .with_total("metals", "lead + tin")
      .with_total("total", "(metals - 2) * 1000", limit: "88")
      .with_new_sample(["total"])
    for method in ["lead", "tin"] { _ = lab.enter(method, "1.044") }
    expect outcome(lab) == "88.0 within"
  })
}

test "a ratio to something that wasn't detected has no value" {
  with_server(() => {
    lab = set_up_lab(lead: two_figures)
      .with_methods(["tin"], two_figures)
      .with_total("total", "lead / tin", limit: "1")
      .with_new_sample(["total"])
    _ = lab.enter("lead", "5")
    _ = lab.enter("tin", "<0.5")
    expect outcome(lab) == "null undetermined"
    expect lab.results().json_at("results.0.caveats") == `["may_divide_by_zero"]`
  })
}

test "a lower detection limit doesn't turn an earlier reading into a number" {
  with_server(() => {
    lab = set_up_lab(lead: two_figures)
    _ = lab.enter("lead", "0.3")
    _ = put_method(lab.manager, "lead", MethodBody { low: "0.1" })
    expect outcome(lab) == "<0.50 within" and lab.results().int_at("results.0.revision") == 1
  })
}

const nitrate_method = MethodBody { rule: places(1) }
const nitrite_method = MethodBody { low: "0.05", high: "2" }

test "a total that stops just short of a tie is one number" {
  (formula, rule, nitrate, expected) = each(
    ("nitrate + nitrite", places(1), "4.3", "4.3 within"),
    ("nitrate + nitrite", places(1), "4.301", "4.3 to 4.4 within"),
    ("nitrate + nitrite", places(1, :half_up), "4.2", "4.2 within"),
    ("nitrate - nitrite", places(1), "4.3", "4.3 within"),
    ("nitrite - nitrate", places(1), "4.3", "-4.3 within"),
    ("nitrate + nitrite", figures(2), "9.9", "9.9 within"),
    ("nitrate + nitrite", places(1, :half_up), "10", "10.0 undetermined"),
    ("nitrite", places(1, :half_up), "4.3", "<0.1 within"),
  )
  with_server(() => {
    lab = set_up_lab(lead: two_figures)
      .with_methods(["nitrate"], nitrate_method)
      .with_methods(["nitrite"], nitrite_method)
      .with_total("total", formula, rule, limit: "10")
      .with_new_sample(["total", "nitrate"])
    _ = lab.enter("nitrate", nitrate)
    _ = lab.enter("nitrite", "<0.05")
    expect outcome(lab) == expected
    issue_and_compare(lab)
  })
}

test "a method between two ties is one number, unless it could be one of them" {
  (first, second, expected, caveats) = each(
    (">4.25", "<4.35", "4.3 null", "[]"),
    ("4.3", "4.35", "4.3 to 4.4 null", `["conflicting_readings"]`),
  )
  with_server(() => {
    lab = set_up_lab(lead: two_figures)
      .with_methods(["nitrate"], nitrate_method)
      .with_new_sample(["nitrate"])
    for value in [first, second] { _ = lab.enter("nitrate", value) }
    expect outcome(lab) == expected
    expect lab.results().json_at("results.0.caveats") == caveats
    issue_and_compare(lab)
  })
}

// The laboratory measures oxidized nitrogen, and takes nitrite from it to get nitrate. Total
// nitrogen adds nitrite back, so it's the same whatever nitrite is.
test "a method that a total takes away and adds back leaves no doubt" {
  (oxidized, expected) = each(("8.98", "9.98 within"), ("9.02", "10.02 over"))
  with_server(() => {
    lab = set_up_lab(lead: two_figures)
      .with_methods(["nitrite"], nitrite_method)
      .with_methods(["oxidized", "kjeldahl"], two_figures)
      .with_total("nitrate_n", "oxidized - nitrite")
      .with_total("total", "kjeldahl + nitrate_n + nitrite", places(2), limit: "10")
      .with_new_sample(["total"])
    _ = lab.enter("oxidized", oxidized)
    _ = lab.enter("kjeldahl", "1")
    _ = lab.enter("nitrite", "<0.05")
    expect outcome(lab) == expected
  })
}

test "a verdict has to hold across the whole margin, ends included" {
  with_server(() => {
    lab = set_up_lab(lead: uncertain()).with_readings("lead", "8")
    verdicts = [
      ("8.8", "within"),
      ("<8.8", "undetermined"),
      ("7.2", "undetermined"),
      ("<7.2", "over"),
    ]
    for (limit, verdict) in verdicts {
      _ = put_limit(lab.manager, lab.farm, "lead", limit)
      expect outcome(lab) == "7.20 to 8.80 {verdict}"
    }
  })
}

test "a sample keeps the uncertainty that it was registered with" {
  with_server(() => {
    earlier = set_up_lab(lead: uncertain()).with_readings("lead", "0.5")
    _ = put_method(earlier.manager, "lead", uncertain(`{"absolute":"0.49"}`))
    later = earlier.with_new_sample(["lead"]).with_readings("lead", "0.5")
    expect outcome(earlier) == "0.30 to 0.70 within" and outcome(later) == "0.01 to 0.99 within"
  })
}

test "a method with an uncertainty is measured as its mean, and reported with its margins" {
  (readings, expected, used) = each(
    ("8", "8.00, 7.20 to 8.80 within []", 1),
    ("9.5", "9.50, 8.55 to 10.45 undetermined []", 1),
    ("50", "50.00, 45.00 to 55.00 over []", 1),
    ("0.9x10", "9.00, 7.00 to 11.00 undetermined []", 1),
    ("0.5", "0.50, 0.30 to 0.70 within []", 1),
    ("0.4", "<0.50, <0.50 within []", 1),
    ("", "null, null undetermined [missing_reading]", 0),
    ("4.11 4.12", "4.12, 3.69 to 4.54 within []", 2),
    ("9 11", "10.00, 8.10 to 12.10 undetermined []", 2),
    (">50 4.9x10", "49.00, 44.10 to 53.90 over []", 1),
    ("8 1.05x10", "8.00, 7.20 to 8.80 within []", 1),
    ("9 11.01", "8.10 to 12.12, 8.10 to 12.12 undetermined [conflicting_readings]", 2),
    ("8 4x10", "7.20 to 44.00, 7.20 to 44.00 undetermined [conflicting_readings]", 2),
  )
  with_server(() => {
    lab = set_up_lab(lead: uncertain()).with_readings("lead", readings)
    expect measured_and_outcome(lab) == expected
    issue_and_compare(lab)
    expect lab.results().int_at("results.0.readings.size") == used
  })
}

test "a withdrawn reading is in no conflict and no mean" {
  with_server(() => {
    lab = set_up_lab(lead: uncertain()).with_readings("lead", "8")
    _ = lab.withdraw(lab.enter("lead", "4", dilution: "10"))
    _ = lab.withdraw(lab.enter("lead", "8.5"))
    expect measured_and_outcome(lab) == "8.00, 7.20 to 8.80 within []"
    issue_and_compare(lab)
  })
}

test "margins add in full in a total, and no mean or margin is rounded on the way" {
  (formula, readings, expected) = each(
    ("lead + zinc", "8", "8.00 to 8.50, 7.20 to 9.30 undetermined []"),
    ("metals - zinc", "8", "8.00, 7.20 to 8.80 within []"),
    ("metals - lead", "8", "<0.50, <0.50 within []"),
    ("3 * lead - 2 * lead", "8", "8.00, 7.20 to 8.80 within []"),
    ("1 / (lead - 7.5)", "8", "2.00, null undetermined [may_divide_by_zero]"),
    ("1 / (lead - 8)", "8", "null, null undetermined [may_divide_by_zero]"),
    ("3 * lead", "4.11 4.12 4.12", "12.35, 11.09 to 13.60 over []"),
  )
  with_server(() => {
    lab = set_up_lab(lead: uncertain())
      .with_methods(["zinc"], two_places)
      .with_total("metals", "lead + zinc", places(2))
      .with_total("total", formula, places(2), limit: "9")
      .with_new_sample(["total", "zinc"])
      .with_readings("lead", readings)
      .with_readings("zinc", "<0.5")
    expect measured_and_outcome(lab) == expected
    issue_and_compare(lab)
    expect lab.results().text_at("results.1.reported") == "<0.50"
    expect not lab.results().json_at("results.1").contains("measured")
  })
}

test "an uncertainty changes no earlier sample or report, even after a restart" {
  with_server(() => {
    earlier =
      set_up_lab(lead: uncertain()).with_methods(["zinc"], two_places).with_new_sample(["zinc"])
    _ = put_limit(earlier.manager, earlier.farm, "zinc", "10")
    _ = earlier.enter("zinc", "9.5")
    report = earlier.issue()
    expect put_method(earlier.manager, "zinc", uncertain(`{"percent":"10"}`)).int_at("revision")
      == 2

    // Lead has no reading, so this report saves a `measured` that's null.
    later = earlier.with_new_sample(["zinc", "lead"]).with_readings("zinc", "9.5")
    for _ in 0..2 {
      expect put_method(earlier.manager, "zinc", uncertain(`{"percent":"10"}`)).int_at("revision")
        == 2
      expect outcome(earlier) == "9.50 within" and not earlier.results().contains("measured")
      expect earlier.issue().body == report.body
      expect measured_and_outcome(later) == "9.50, 8.55 to 10.45 undetermined []"
      issue_and_compare(later)
      expect later.issue().int_at("edition") == 1
      kill()
      start([])
    }
  })
}

test "a share has no needless doubt if it's written as README.md shows, with each method once" {
  (formula, expected) = each(
    ("100 * lead / (lead + tin)", ">0 undetermined"),
    ("100 / (1 + tin / lead)", "99.0 to 100 over"),
    ("100 - 100 / (1 + lead / tin)", "99.0 to 100 over"),
  )
  with_server(() => {
    lab = set_up_lab(lead: two_figures)
      .with_methods(["tin"], two_figures)
      .with_total("total", formula, limit: "50")
      .with_new_sample(["total"])
    _ = lab.enter("lead", ">100")
    _ = lab.enter("tin", "1")
    expect outcome(lab) == expected
  })
}

test "a method in two quotients, or inside and outside min, is in doubt unless it's written once" {
  (formula, r, limit, expected) = each(
    ("a / r - b / r", "1", "10", "-2.53 to 12.63 undetermined"),
    ("(a - b) / r", "1", "10", "4.54 to 5.56 within"),
    ("r - min(r, a)", "20", "1", "-4.00 to 4.00 undetermined"),
    ("max(0, r - a)", "20", "1", "0.00 within"),
  )
  with_server(() => {
    lab = set_up_lab(lead: two_places)
      .with_methods(["a", "b"], two_places)
      .with_methods(["r"], uncertain(`{"percent":"10"}`))
      .with_total("total", formula, places(2), limit)
      .with_new_sample(["total"])
    _ = lab.enter("a", "40")
    _ = lab.enter("r", r)
    if formula.contains("b") { _ = lab.enter("b", "35") }
    expect outcome(lab) == expected
  })
}
