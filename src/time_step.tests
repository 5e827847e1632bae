test "a time that ends on a step takes just that many, even where floats make it more" {
  expect 0.07 / 0.01 > 7.0
  expect steps_to_cover(0.07, 0.01) == 7
  expect steps_to_cover(90.5, 0.01) == 9050
}

test "any part of a step takes a whole one" {
  expect steps_to_cover(each(5e-324, 0.004, 0.01), 0.01) == 1
  expect steps_to_cover(0.010000000000000002, 0.01) == 2
  expect steps_to_cover(100.0, 0.015) == 6667
}

test "a time of more steps than can be counted outlasts every run" {
  expect steps_to_cover(each(1e17, F64.max_value()), each(0.01, 5e-324)) == Int.max_value()
}

type Micros = Int where 1 <= it <= 20_000
type Steps = Int where 2 <= it <= 1_000_000_000

test "the steps cover the time, and one fewer wouldn't" (step_us: Micros, steps: Steps) {
  length_us = steps * step_us + each(-1, 0, 1)
  found = steps_to_cover(F64.from_decimal(length_us, -6), F64.from_decimal(step_us, -6))
  expect (found - 1) * step_us < length_us <= found * step_us
}
