// The exact mean of some numbers, each times its dilution.
import big { Integer }
import ./amount
import ./fraction { Fraction }
import ./rational { Rational }
import ./reading { Reading }

// A number times its dilution has no more decimal places than this.
const places = 2 * (amount.max_digits - 1)

spec fn total(readings: [Reading]) -> Rational {
  last = readings.last() else return Rational { top: 0, bottom: 1 }
  total(readings[..readings.size - 1]).plus(last.value())
}

pub spec fn is_of(mean: Rational, readings: [Reading]) -> Bool {
  readings.size > 0
    and mean.times(Rational { top: readings.size, bottom: 1 }).equals(total(readings))
}

// Fractions aren't reduced, so adding twenty would give one that's twenty times as long. This adds
// whole numbers of the last decimal place instead.
pub fn of(readings: [Reading]) -> Fraction {
  require readings.size > 0
  claim is_of(result.value(), readings)

  var units = Integer.from_int(0)
  for reading in readings { units = units.add(units_of(reading)) }
  fraction.decimal(units, -places).times(fraction.whole(readings.size).inverse())
}

fn units_of(reading: Reading) -> Integer {
  (shown, dilution) = (reading.observed.amount, reading.dilution)
  padding = Integer.from_int(10).pow(places - shown.places - dilution.places)
  padding.mul_int(shown.units).mul_int(dilution.units)
}
