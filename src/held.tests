import ./fixtures { example, with_stall }
import ./quantity { Positive }

// The water's torque less the generator's.
fn surplus(study: Study, current: Current, rpm: F64) -> F64 {
  study.build_rotor().steady(to_float(current), from_rpm(rpm)).loads.torque
    - study.settings[0].generator_torque(study.generator, rpm)
}

// The speeds that are held, to a hundredth of an rpm.
fn held_rpm(study: Study, current: Current) -> Speeds {
  match speeds(study, study.settings[0], current) {
    :one(only) => :one(rounded_rpm(only))
    :several(fastest, slowest) => :several(rounded_rpm(fastest), rounded_rpm(slowest))
    :none_below(top) => :none_below(rounded_rpm(top))
  }
}

fn rounded_rpm(speed: F64) -> F64 { to_rpm(speed).round_to(2) }

test "a setting may have one held speed or two, and one above the trip speed doesn't count" {
  var study = with_stall(example(), 8.0)
  expect held_rpm(study, 2.8) == :one(8.65)
  expect held_rpm(study, 3.0) == :several(15.27, 8.67)
  if each(true, false) { study.settings[0].trip_rpm = 14.0 } else { study.limits.speed_rpm = 14.0 }
  expect held_rpm(study, 3.0) == :one(8.67)
}

test "the rotor speeds up from just below each start, and slows from just above" {
  study = with_stall(example(), each(7.0, 10.0))
  current: Current = each(3.0, 3.4)
  :several(fastest, slowest) = speeds(study, study.settings[0], current) else panic("two are held")
  for speed in [fastest, slowest] {
    expect surplus(study, current, to_rpm(speed) - 0.001) > 0.0
    expect surplus(study, current, to_rpm(speed) + 0.001) < 0.0
  }
}

test "a hold of about a quarter of an rpm is found, however high the trip and the limit are" {
  var study = with_stall(example(), 10.52)
  top_rpm: Positive = each(32.0, 64.0, 150.0)
  study.settings[0].trip_rpm = top_rpm
  study.limits.speed_rpm = top_rpm
  expect surplus(study, 3.1, 11.65) > 0.0 and surplus(study, 3.1, 12.0) > 0.0
  expect held_rpm(study, 3.1) is :several(_, slowest) and 11.65 < slowest < 12.0
}

test "a rotor that the water can't turn is held at rest" {
  var study = example()
  for _, edit polar in study.rotor.foils { polar = [(-180.0, 0.0, 0.1), (180.0, 0.0, 0.1)] }
  expect held_rpm(study, 2.0) == :one(0.0)
}

test "a rotor that's still speeding up at its trip speed or the limit has no held speed" {
  var study = example()
  if each(true, false) { study.settings[0].trip_rpm = 16.0 } else { study.limits.speed_rpm = 16.0 }
  expect held_rpm(study, 3.4) == :none_below(16.0)
}
