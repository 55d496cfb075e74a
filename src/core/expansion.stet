// Writes a test out in terms of methods alone. A total that uses another gets its formula, and not
// its result, so there's no rounded value for it to pick up.
import ./definition { Source }
import ./formula { Formula, true_value }
import ./fraction { Fraction }
import ./syntax

// `codes` has the test itself, and each one that it uses, directly or not.
pub data Expansion { formula: Formula, codes: Set<Text>, term_count: Int }

pub type BadReference = unknown(Text) | circular(Text)

type Progress { codes: Set<Text> = Set(), path: List<Text> = [], term_count: Int = 0 }

// Whether `truth` gives a total the value of its formula, just as that was written, with other
// totals still in it by name. A total that divides by zero has no entry.
pub spec fn obeys(truth: Map<Text, Fraction>, code: Str, text: Str) -> Bool {
  opaque

  parsed = try_parse(text) else return true
  true_value(:name(code), truth) == true_value(parsed, truth)
}

// A spec function can only call the parser through an ordinary function with an optional result.
fn try_parse(text: Str) -> Formula? {
  syntax.parse(text) catch _ { return none }
}

spec fn obeys_all(truth: Map<Text, Fraction>, source_of: fn(Str) -> Source?) -> Bool {
  every code: Text {
    if source_of(code) is some(:total(text)) { obeys(truth, code, text) }
  }
}

// Fails with a BadReference or a BadFormula. A total's terms count each time that it's used.
pub fn expand(code: Str, source_of: fn(Str) -> Source?) -> Expansion {
  claim every truth: Map<Text, Fraction> {
    if succeeds and obeys_all(truth, source_of) {
      true_value(result.formula, truth) == true_value(:name(code), truth)
    }
  }

  var progress = Progress {}
  expanded = progress.expand_name(code, source_of)
  Expansion { formula: expanded, codes: progress.codes, term_count: max(progress.term_count, 1) }
}

// Fails just as `expand` would, for a total whose formula has already been parsed.
pub fn check_total(code: Str, written: Formula, source_of: fn(Str) -> Source?) {
  var progress = Progress {}
  _ = progress.expand_total(code, written, source_of)
}

fn Progress.expand_name(edit self, code: Str, source_of: fn(Str) -> Source?) -> Formula {
  claim every truth: Map<Text, Fraction> {
    if succeeds and obeys_all(truth, source_of) {
      true_value(result, truth) == true_value(:name(code), truth)
    }
  }

  source = source_of(code) else fail BadReference.unknown(code)
  @codes.add(code)
  :total(text) = source else return :name(code)
  if @path.has(code) { fail BadReference.circular(code) }
  @expand_total(code, syntax.parse(text), source_of)
}

fn Progress.expand_total(
  edit self,
  code: Str,
  parsed: Formula,
  source_of: fn(Str) -> Source?,
) -> Formula {
  claim every truth: Map<Text, Fraction> {
    if succeeds and obeys_all(truth, source_of) {
      true_value(result, truth) == true_value(parsed, truth)
    }
  }

  @term_count += parsed.term_count()
  if @term_count > syntax.max_terms { fail syntax.BadFormula.too_long }

  @path.push(code)

  // allow(may-not-terminate): each total is counted before it's entered, and the count is limited.
  expanded = @expand_formula(parsed, source_of)
  _ = @path.pop()
  expanded
}

fn Progress.expand_formula(edit self, parsed: Formula, source_of: fn(Str) -> Source?) -> Formula {
  claim every truth: Map<Text, Fraction> {
    if succeeds and obeys_all(truth, source_of) {
      true_value(result, truth) == true_value(parsed, truth)
    }
  }

  match parsed {
    :number(_) => parsed
    :name(code) => @expand_name(code, source_of)
    :apply(operator, left, right) =>
      :apply(operator, @expand_formula(left, source_of), @expand_formula(right, source_of))
  }
}
