import ./examples { half_to_hundred }
import ./method { Method }

// Expands "top". There are methods called a and b, and these totals.
fn expanded(totals: [(Text, Text)]) -> Expansion {
  expand("top", code => {
    if code == "a" or code == "b" { return :method(Method { range: half_to_hundred() }) }
    :total((try totals.first_where(((name, _)) => name == code)).1)
  })
}

test "a total inside another is replaced by its formula" {
  found = expanded([("top", "both * both"), ("both", "a + 1")])
  expect found.formula == syntax.parse("(a + 1) * (a + 1)")
  expect found.codes == Set.of<Text>(["top", "both", "a"]) and found.term_count == 6
}

test "a total can't use an unknown test, or itself" {
  expect expanded([("top", "a + c")]) fails BadReference.unknown("c")
  expect expanded([("top", "top")]) fails BadReference.circular("top")
  expect expanded([("top", "a + next"), ("next", "2 * top")]) fails BadReference.circular("top")
}

test "totals that square each other can't grow without limit" {
  var totals: List<(Text, Text)> = [("top", "t60"), ("t0", "a")]
  for i in 0..60 { totals.push(("t{i + 1}", "t{i} * t{i}")) }
  expect expanded(totals) fails syntax.BadFormula.too_long
}
