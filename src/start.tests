test "a start is at its own held speed, and may trip only if there's a slower one" {
  several = Speeds.several(fastest: 2.0, slowest: 1.0)
  for (start, speed, may_trip) in [
    (Start { seed: 1, speed: :fast, held: several }, 2.0, true),
    (Start { seed: 1, speed: :slow, held: several }, 1.0, false),
    (Start { seed: 1, speed: :fast, held: :one(1.5) }, 1.5, false),
    (Start { seed: 1, speed: :slow, held: :one(1.5) }, 1.5, false),
  ] {
    expect start.rotor_speed() == speed and start.may_trip() == may_trip
  }
}

test "with no held speed, a start is just past the top, and may not trip" {
  start = Start { seed: 1, speed: each(SpeedStart.all), held: :none_below(2.0) }
  expect 2.0 < start.rotor_speed() < 2.000001 and not start.may_trip()
}
