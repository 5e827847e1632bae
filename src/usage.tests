const tripped = Mode.emergency_stop(:overspeed)
const locked = Mode.locked_out(:overspeed)

fn usage_of(modes: [Mode]) -> Usage {
  var usage = Usage {}
  for mode in modes { usage.record(mode) }

  usage
}

test "a stop is idle time, and counts once however long it takes" {
  expect usage_of([:generating, :stopping, :stopping, :parked, :generating, :stopping, :parked])
    == Usage { generating_steps: 2, idle_steps: 5, stops: 2 }
}

test "an overspeed during a stop is both a stop and a trip" {
  expect usage_of([:generating, :stopping, tripped, tripped, locked, :parked])
    == Usage { generating_steps: 1, idle_steps: 2, faulted_steps: 3, stops: 1, trips: 1 }
}

test "a locked-out brake that slips is no new trip, but a fault after a reset is" {
  expect usage_of([:generating, tripped, locked, tripped, locked, :parked])
    == Usage { generating_steps: 1, idle_steps: 1, faulted_steps: 4, trips: 1 }
  expect usage_of([tripped, locked, :parked, tripped, locked, :parked]).trips == 2
}
