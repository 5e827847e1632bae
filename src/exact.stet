// Exact arithmetic on a study's numbers, going by the decimals as they're written. In floats, a sum
// or a ratio that's just on a boundary often lands to one side of it.
import big { Integer }
import ./quantity { NonNegative }

// No float is written with more decimal places than this. So each is a whole number of units of
// the last of them.
const places = 400

// The number in those units.
pub spec fn exactly(number: F64) -> Int {
  (digits, exponent) = number.decimal_digits() else return 0
  big.power(10, places + exponent) * digits
}

pub fn as_written(number: NonNegative) -> Integer {
  claim result.value() == exactly(number) >= 0

  (digits, exponent) = number.decimal_digits() else panic("it's finite")
  if digits < 0 { panic("it's 0 or more") }
  Integer.from_int(10).pow(places + exponent).mul_int(digits)
}

// The float that a study would hold if it gave this many units, or infinity if none is so large.
pub fn as_read(units: Integer) -> F64 {
  require units.sign() >= 0

  units.divide_to_float(as_written(1.0)) else F64.infinity()
}
