// A client's limit for one test, and the verdict on a result.
import ./amount { Amount }
import ./bounds { Bounds, End }
import ./rational { Rational }
import ./writing

// "10" allows 10 itself. "<10" is strict, and doesn't.
pub data Limit { amount: Amount, is_strict: Bool }

pub type Verdict = within | over | undetermined

pub spec fn Limit.allows(self, x: Rational) -> Bool {
  if @is_strict { x.is_below(@amount.value()) } else { x.is_at_most(@amount.value()) }
}

pub fn Limit.judge(self, known: Bounds) -> Verdict {
  claim every x: Rational {
    if result is :within and known.could_be(x) { @allows(x) }
  }

  claim every x: Rational {
    if result is :over and known.could_be(x) { not @allows(x) }
  }

  // The client isn't left in doubt unless the result really could be on either side.
  claim if result is :undetermined and known.has_a_value() {
    (any x: Rational { known.could_be(x) and @allows(x) })
      and any x: Rational { known.could_be(x) and not @allows(x) }
  }

  last_within = End { at: @amount.fraction(), is_included: not @is_strict }
  first_over = End { at: @amount.fraction(), is_included: @is_strict }
  proof bounds.has_value_over(known, last_within)
  proof bounds.has_value_under(known, first_over)
  if bounds.ends_by(known.high, last_within) { return :within }
  if bounds.starts_from(known.low, first_over) { return :over }
  :undetermined
}

spec fn Limit.is_written_as(self, text: [u8]) -> Bool {
  writing.read_after(if @is_strict { "<" } else { "" }, text) == @amount.numeral()
}

pub Limit is Shown, FromText {
  misfit = "must be a decimal in quotes, such as \"10\" or \"<1\""

  fn text(self) -> Text {
    claim @is_written_as(result)

    if @is_strict { "<{@amount}" } else { "{@amount}" }
  }

  fn read(text: Str) -> Limit? {
    claim if result is some(limit) { limit.is_written_as(text) }

    amount = try Amount.read(text.strip_prefix("<") else text)
    Limit { amount, is_strict: text.starts_with("<") }
  }
}
