test "a mistake is reported where it is" {
  (text, position, wanted) = each(
    ("", 1, Expected.term),
    ("a + ", 5, Expected.term),
    ("a + é", 5, Expected.term),
    ("a b", 3, Expected.operator),
    ("1e3", 2, Expected.operator),
    ("sqrt(a)", 5, Expected.operator),
    ("(a + b", 7, Expected.closing_bracket),
    ("max(a)", 6, Expected.comma),
    ("a * 1.2.3", 5, Expected.decimal),
  )
  expect parse(text) fails :unexpected(at, what) and at == position and what == wanted
}

test "a formula's size and depth are limited" {
  expect parse("a" + "+a".repeat(499)).term_count() == 500
  expect parse("a" + "+a".repeat(500)) fails :too_long
  expect parse("(".repeat(30) + "a" + ")".repeat(30)) == :name("a")
  expect parse(each("(", "-", "max(").repeat(100)) fails :too_deep
}

test "no text makes the parser panic" (text: Text) {
  _ = parse(text) catch _ { return }
}

test "a code can be written in a formula" {
  expect is_code(each("Pb", "no3_n", "max"))
  expect not is_code(each("", "2_4_d", "_a", "a-b", "blé", "a".repeat(65)))
}
