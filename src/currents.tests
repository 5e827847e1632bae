test "the currents run from the cut-in to the top of the range, and include its bottom" {
  range = Range { lowest_m_s: 1.7, highest_m_s: 2.2, step_m_s: 0.5 }
  expect range.currents(0.8, each(0.0, 2.1, 2.2)) == [0.8, 1.0, 1.5, 1.7, 2.0, 2.2]
}

test "above the range, the currents go on in steps until they reach the fastest tide" {
  range = Range { lowest_m_s: 2.0, highest_m_s: 2.2, step_m_s: 0.5 }
  expect range.currents(1.5, each(2.201, 2.5)) == [1.5, 2.0, 2.2, 2.5]
  expect range.currents(1.5, 2.501) == [1.5, 2.0, 2.2, 2.5, 3.0]
  expect range.currents(1.5, 1e300).last() == 100
}

test "a tide that's a multiple of the step isn't rounded up to the next" {
  range = Range { lowest_m_s: 0.02, highest_m_s: 0.02, step_m_s: 0.01 }
  for units in 2..600 {
    current = Current.units(units)
    expect range.currents(0.01, try "{current}".to_float()).last() == current
  }
}
