import ./quantity { Finite, NonNegative }

const too_full = "the tides fill more than 8784 hours a year"

// The mistake in tides of these lengths in seconds, which come this often and are named by place.
fn mistake_in(tides: [(Finite, NonNegative?)]) -> Text? {
  first_mistake(List.filled_by(tides.size, at => Tide {
    name: "{at}",
    seed: 1,
    per_year: tides[at].1,
    current: [(0.0, 1.0), (tides[at].0, 1.0)],
  }))
}

test "either every tide has per_year or none does, and the first without it is named" {
  expect mistake_in([(60.0, none), (60.0, none)]) is none
  expect mistake_in([(60.0, 0.0), (60.0, 0.5)]) is none
  expect mistake_in([(60.0, none), (60.0, 1.0)]) == `tide "0" needs per_year`

  // This comes ahead of the other two mistakes.
  expect mistake_in([(60.0, each(0.0, 1.0, 1e9)), (60.0, none), (60.0, none)])
    == `tide "1" needs per_year`
}

test "some tide has to come, however seldom" {
  expect mistake_in([(60.0, 0.0), (60.0, -0.0)]) == "some tide needs a per_year above 0"
  expect mistake_in([(60.0, 0.0), (5e-324, 5e-324)]) is none
}

test "exactly a leap year is accepted, even where floats make it more" {
  expect 22320.0 * 1024.4 + 3600.0 * 2432.72 > 8784.0 * 3600.0
  expect mistake_in([(22320.0, 1024.4), (3600.0, 2432.72)]) is none
}

test "any more than a leap year is refused, even where floats lose it or overflow" {
  expect mistake_in([(3600.0, 8784.0), (1.0, each(1e-12, 5e-324))]) == too_full
  expect mistake_in([(F64.max_value(), F64.max_value())]) == too_full
}

type Tenths = Int where 1 <= it <= 250_000
type Hundredths = Int where 0 <= it <= 120_000

test "tides are accepted just when they fit in a leap year" (length: Tenths, often: Hundredths) {
  // A second tide, which lasts for 1 s, fills the rest of the year, to within a millisecond.
  over_ms = each(-1, 0, 1)
  rest_ms = 8784 * 3_600_000 - length * often + over_ms
  mistake = mistake_in([
    (F64.from_decimal(length, -1), F64.from_decimal(often, -2)),
    (1.0, F64.from_decimal(rest_ms, -3)),
  ])
  expect mistake == if over_ms > 0 { some(too_full) } else { none }
}
