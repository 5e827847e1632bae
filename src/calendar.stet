// Whether the tides, each as often as it comes, make up a year.
import big { Integer }
import ./lookup
import ./quantity { Finite }
import ./tide { Tide }

const leap_year_hours = 8784

// The first thing that's wrong with the tides' `per_year`. It's fine for none of them to have it.
pub fn first_mistake(tides: [Tide]) -> Text? {
  if tides.all(tide => tide.per_year is none) { return none }
  var seconds = Integer.from_int(0)
  for tide in tides {
    per_year = tide.per_year else return "tide \"{tide.name}\" needs per_year"
    seconds = seconds.add(exact_product(lookup.end(tide.current), per_year))
  }

  if seconds.is_zero() { return "some tide needs a per_year above 0" }
  if seconds.compare(exact_product(F64(leap_year_hours), 3600.0)) > 0 {
    return "the tides fill more than {leap_year_hours} hours a year"
  }

  none
}

// No float is written with more than 400 decimal places, so no product has more than this.
const places = 800

// The product of two numbers as they're written, in units of the last of those places. In floats,
// tides that fill a year exactly can add up to just over it.
fn exact_product(a: Finite, b: Finite) -> Integer {
  (a_digits, a_exponent) = a.decimal_digits() else panic("it's finite")
  (b_digits, b_exponent) = b.decimal_digits() else panic("it's finite")
  Integer.from_int(10).pow(places + a_exponent + b_exponent).mul_int(a_digits).mul_int(b_digits)
}
