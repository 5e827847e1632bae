// Whether the tides, each as often as it comes, make up a year.
import big { Integer }
import ./exact
import ./lookup
import ./tide { Tide }

const leap_year_hours = 8784

// The first thing that's wrong with the tides' `per_year`. It's fine for none of them to have it.
pub fn first_mistake(tides: [Tide]) -> Text? {
  if tides.all(tide => tide.per_year is none) { return none }
  var seconds = Integer.from_int(0)
  for tide in tides {
    per_year = tide.per_year else return "tide \"{tide.name}\" needs per_year"
    seconds = seconds.add(exact.product(lookup.end(tide.current), per_year))
  }

  if seconds.is_zero() { return "some tide needs a per_year above 0" }
  if seconds.compare(exact.product(F64(leap_year_hours), 3600.0)) > 0 {
    return "the tides fill more than {leap_year_hours} hours a year"
  }

  none
}
