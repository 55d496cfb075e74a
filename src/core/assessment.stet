// The last step for one test, from what's known of its methods to what the client is told.
import ./bounds { Bounds }
import ./formula { Formula, are_exact, is_possible, true_value }
import ./fraction { Fraction }
import ./limit { Limit, Verdict }
import ./rational { Rational }
import ./reported { Reported }
import ./rounding { Rounding }

pub data Assessment { reported: Reported, verdict: Verdict?, may_divide_by_zero: Bool }

// The reported value and the verdict are both worked out from the unrounded range.
pub fn assess(
  formula: Formula,
  inputs: Map<Text, Bounds>,
  rounding: Rounding,
  client_limit: Limit?,
) -> Assessment {
  claim (result.verdict is none) == (client_limit is none)

  // Whatever is really in the water, the client isn't told anything false.
  claim every truth: Map<Text, Fraction> {
    if is_possible(truth, inputs) and client_limit is some(limit) {
      match result.verdict {
        some(:within) => true_value(formula, truth) is some(x) and limit.allows(x)
        some(:over) => true_value(formula, truth) is some(x) and not limit.allows(x)
        some(:undetermined) | none => true
      }
    }
  }

  claim every truth: Map<Text, Fraction> {
    if is_possible(truth, inputs) and result.reported is not :unknown {
      true_value(formula, truth) is some(x) and result.reported.is_true_of(x, rounding)
    }
  }

  // If there could be some of a substance, the client isn't told that there's none.
  claim every truth: Map<Text, Fraction> {
    if is_possible(truth, inputs) and true_value(formula, truth) is some(x) and x.top > 0 {
      not result.reported.says_none_is_there()
    }
  }

  // If every input is an exact number, so is the result, and the client gets a firm verdict.
  claim every truth: Map<Text, Fraction> {
    if is_possible(truth, inputs) and are_exact(inputs) and true_value(formula, truth) is not none {
      result.verdict != :undetermined
        and result.reported is not :unknown
        and not result.may_divide_by_zero
    }
  }

  // So all that `report` and `judge` claim holds of the range that was worked out.
  claim result.may_divide_by_zero == (formula.evaluate(inputs) is none)
  claim if formula.evaluate(inputs) is some(range) {
    result.reported == reported.report(range, rounding)
      and if client_limit is some(limit) { result.verdict == limit.judge(range) }
  }

  known = formula.evaluate(inputs) else return Assessment {
    reported: :unknown,
    verdict: client_limit.map(_ => Verdict.undetermined),
    may_divide_by_zero: true,
  }

  // One value can't be on both sides of the limit. Without this step, the proof is slow.
  prove every x: Rational {
    if known.is_exact()
        and known.could_be(x)
        and client_limit is some(limit)
        and known.low is some(only) {
      limit.allows(x) == limit.allows(only.at.value())
    }
  }

  Assessment {
    reported: reported.report(known, rounding),
    verdict: client_limit.map(limit => limit.judge(known)),
    may_divide_by_zero: false,
  }
}

// So a result reads the same whichever client it's for.
pub proof fn limit_is_only_for_the_verdict(
  formula: Formula,
  inputs: Map<Text, Bounds>,
  rounding: Rounding,
  one: Limit?,
  other: Limit?,
) {
  claim if assess(formula, inputs, rounding, one) returns first {
    if assess(formula, inputs, rounding, other) returns second {
      first.reported == second.reported and first.may_divide_by_zero == second.may_divide_by_zero
    }
  }
}
