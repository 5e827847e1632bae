// Exact arithmetic on a study's numbers, going by the decimals as they're written. In floats, a sum
// or a ratio that's just on a boundary often lands to one side of it.
import big { Integer }
import ./quantity { NonNegative }

// No float is written with more decimal places than this. So each is a whole number of units of
// the last of them.
const places = 400

// The number in those units.
pub spec fn exactly(number: F64) -> Int {
  (digits, exponent) = number.decimal_digits() else return 0
  big.power(10, places + exponent) * digits
}

pub fn as_written(number: NonNegative) -> Integer {
  claim result.value() == exactly(number) >= 0

  (digits, exponent) = digits_of(number)
  Integer.from_int(10).pow(places + exponent).mul_int(digits)
}

// This is `as_written` of one times that of the other, but works out one power of ten and not two.
pub fn product(a: NonNegative, b: NonNegative) -> Integer {
  (a_digits, a_exponent) = digits_of(a)
  (b_digits, b_exponent) = digits_of(b)
  Integer.from_int(10).pow(2 * places + a_exponent + b_exponent).mul_int(a_digits).mul_int(b_digits)
}

fn digits_of(number: NonNegative) -> (Int, Int) {
  (digits, exponent) = number.decimal_digits() else panic("it's finite")
  if digits < 0 { panic("it's 0 or more") }
  (digits, exponent)
}

// The float that a study would hold if it gave this many units, or infinity if none is so large.
pub fn as_read(units: Integer) -> F64 {
  require units.sign() >= 0

  units.divide_to_float(as_written(1.0)) else F64.infinity()
}
