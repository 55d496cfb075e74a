import ./syntax

// Checks a total in ug/L.
fn check_text(text: Str) {
  check(syntax.parse(text), "ug/L", code => match code {
    "lead" => "ug/L"
    "cu" => "mg/L"
    "tin" => "ug/l"
    else => ""
  })
}

test "a number, a product and a quotient fit any unit" {
  expect check_text(
    each("1", "-lead", "max(0, lead - 1)", "cu * cu", "lead + (cu + cu) / 2")
  ) succeeds
}

test "different units can't meet anywhere" {
  text = each("lead + 1 - cu", "min(lead, 1, cu)", "lead + -(cu)", "0 * (1 / (lead + cu))")
  expect check_text(text) fails MixedUnits.inside("ug/L", "mg/L")
}

test "the whole has to have just the total's unit" {
  (text, unit) = each(("1 - cu", "mg/L"), ("tin", "ug/l"), ("ratio + 2 * lead", ""))
  expect check_text(text) fails :with_total(found, "ug/L") and found == unit
}
