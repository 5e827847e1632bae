fn design(cooling_kw_per_k: NonNegative) -> Design {
  Design {
    torque_knm: 1000.0,
    delay_s: 0.5,
    heat_capacity_kj_per_k: 50.0,
    cooling_kw_per_k,
    fade: [(100.0, 1.0), (300.0, 0.5)],
  }
}

const timing = Timing { step_s: 0.5, delay_s: 0.5, delay_steps: 1, ramp_s: 2.0 }

test "the brake waits out its delay, ramps up, and starts over once it's released" {
  var brake = Brake.released(10.0)
  for (step, is_called, applied) in [
    (2, true, 0.0),
    (3, true, 0.0),
    (4, true, 0.25),
    (7, true, 1.0),
    (18, true, 1.0),
    (20, false, 0.0),
    (22, true, 0.0),
    (25, true, 0.5),
  ] {
    expect brake.command(timing, is_called, step) == applied
  }
}

test "a brake with no ramp bites all at once, and a parked one is already on" {
  var brake = Brake.released(10.0), parked = Brake.applied(10.0)
  sudden = Timing { ..timing, ramp_s: 0.0 }
  expect brake.command(sudden, true, 0) == 0.0
  expect brake.command(sudden, true, 1) == 1.0
  expect parked.command(timing, true, 0) == 1.0
}

test "a ramp runs from the end of the delay, even if that's inside a step" {
  var brake = Brake.released(10.0)
  expect [0, 1].map(step => brake.command(Timing { ..timing, delay_s: 0.25 }, true, step))
    == [0.0, 0.125]
}

test "heat raises the temperature, and the grip fades" {
  var brake = Brake.released(10.0)
  expect brake.grip(design(0.0)) == 1000.0
  brake.warm(design(0.0), 9500.0, 10.0, 1.0)
  expect brake.temperature == 200.0
  expect brake.grip(design(0.0)) == 750.0
}

test "the brake cools toward the water exponentially" {
  var brake = Brake.released(110.0)
  for _ in 0..10_000 { brake.warm(design(0.5), 0.0, 10.0, 0.01) }
  expect brake.temperature.is_near(10.0 + 100.0 * (-1.0).exp(), 0.01)
}
