// Returns `top` over `bottom`, plus `nudge` in the 800th decimal place of `top`.
fn long(top: Int, bottom: u32, nudge: i8) -> Fraction {
  scale = Integer.from_int(10).pow(800)
  Fraction { top: scale.mul_int(top).add_int(nudge), bottom: scale.mul_int(Int(bottom) + 1) }
}

test "long fractions are compared exactly, however close they are" (
  a: Int,
  b: Int,
  bottom: u32,
  nudge: i8,
) {
  for top in [a, b] {
    (first, second) = (long(a, bottom, 0), long(top, bottom, nudge))
    expect first.is_below(second) == ((a, 0) < (top, Int(nudge)))
    expect first.equals(second) == (a == top and nudge == 0)
  }
}
