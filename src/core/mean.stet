// The exact mean of some numbers, each times its dilution.
import big { Integer }
import ./amount
import ./fraction { Fraction }
import ./rational { Rational }
import ./reading { Reading }

// A number times its dilution has no more decimal places than this.
const places = 2 * (amount.max_digits - 1)

spec fn total(readings: [Reading]) -> Rational {
  last = readings.last() else return Rational { top: 0, bottom: 1 }
  total(readings[..readings.size - 1]).plus(last.value())
}

pub spec fn is_of(mean: Rational, readings: [Reading]) -> Bool {
  readings.size > 0
    and mean.times(Rational { top: readings.size, bottom: 1 }).equals(total(readings))
}

// Fractions aren't reduced, so adding twenty would give one that's twenty times as long. This adds
// whole numbers of the last decimal place instead.
pub fn of(readings: [Reading]) -> Fraction {
  require readings.size > 0
  claim is_of(result.value(), readings)

  var units = Integer.from_int(0)
  for at, reading in readings {
    invariant in_units(units).equals(total(readings[..at]))

    units = units.add(units_of(reading))
  }

  fraction.decimal(units, -places).times(fraction.whole(readings.size).inverse())
}

spec fn in_units(units: Integer) -> Rational {
  Rational { top: units.value(), bottom: big.power(10, places) }
}

fn units_of(reading: Reading) -> Integer {
  claim in_units(result).equals(reading.value())

  (shown, dilution) = (reading.observed.amount, reading.dilution)
  proof big.exponents_add(10, shown.places, dilution.places)
  proof big.exponents_add(
    10,
    places - shown.places - dilution.places,
    shown.places + dilution.places,
  )
  padding = Integer.from_int(10).pow(places - shown.places - dilution.places)
  padding.mul_int(shown.units).mul_int(dilution.units)
}
