// Short ways to write values in tests.
import ./amount { Amount }
import ./fraction { Fraction }

pub fn amount(text: Str) -> Amount { Amount.read(text) else panic("that isn't an amount") }
pub fn number(text: Str) -> Fraction { amount(text).fraction() }
