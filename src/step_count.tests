test "a time that ends on a step takes just that many, even where floats make it more" {
  expect 0.07 / 0.01 > 7.0
  expect steps_to_cover(0.07, 0.01) == 7
  expect steps_to_cover(90.5, 0.01) == 9050
}

test "no time takes no steps" { expect steps_to_cover(0.0, 0.01) == 0 }

test "any part of a step takes a whole one" {
  expect steps_to_cover(each(5e-324, 0.004, 0.01), 0.01) == 1
  expect steps_to_cover(0.010000000000000002, 0.01) == 2
  expect steps_to_cover(100.0, 0.015) == 6667
}

test "a time of more steps than can be counted outlasts every run" {
  expect steps_to_cover(each(1e17, F64.max_value()), each(0.01, 5e-324)) == Int.max_value()
}

type Micros = Int where 1 <= it <= 20_000
type Steps = Int where 2 <= it <= 1_000_000_000

test "the steps cover the time, and one fewer wouldn't" (step_us: Micros, steps: Steps) {
  length_us = steps * step_us + each(-1, 0, 1)
  found = steps_to_cover(F64.from_decimal(length_us, -6), F64.from_decimal(step_us, -6))
  expect (found - 1) * step_us < length_us <= found * step_us
}

test "a time on a boundary is in the later step, even where floats make it the earlier" {
  expect 0.29 / 0.01 < 29.0 and 0.7 + 0.1 < 0.8
  expect [0.0, 0.009, 0.289, 0.29].map(seconds => step_at(seconds, 0.01)) == [0, 0, 28, 29]
  expect step_at_end(0.7, 0.1, 0.01) == 80
  expect step_at_end(1.0, 5e-324, 0.01) == 100
  expect step_at_end(F64.max_value(), F64.max_value(), 0.01) == Int.max_value()
}
