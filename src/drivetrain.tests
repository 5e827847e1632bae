fn design(damping: NonNegative) -> Design {
  Design {
    rotor_inertia_t_m2: 400.0,
    generator_inertia_t_m2: 100.0,
    shaft_stiffness_knm_per_rad: 20_000.0,
    shaft_damping_knm_s_per_rad: damping,
  }
}

test "with no load, the water's torque speeds up both masses" {
  var motion = Motion {}
  for _ in 0..1000 {
    _ = motion.step(design(300.0), Torques { water: 500.0, generator: 0.0, grip: 0.0 }, 0.01)
  }

  expect motion.rotor_speed.is_near(10.0, 1e-6)
  expect motion.shaft_torque(design(300.0)).is_near(100.0, 1e-3)
}

test "a sudden torque on a held shaft doubles at its peak, even at the longest step" {
  shaft = design(0.0)
  var motion = Motion {}, peak = 0.0
  for _ in 0..5000 {
    work = motion.step(
      shaft,
      Torques { water: 500.0, generator: 0.0, grip: 2000.0 },
      shaft.longest_step(),
    )
    expect motion.generator_speed == 0.0 and work.brake_heat == 0.0
    peak = max(peak, motion.shaft_torque(shaft))
  }

  expect peak.is_near(1000.0, 5.0)
}

test "a brake stops the shaft when it should, and its heat is the spin plus the water's work" {
  direction = each(1.0, -1.0)
  var motion = Motion { rotor_speed: 2.0 * direction, generator_speed: 2.0 * direction }
  var heat = 0.0
  var turning_for = 0.0
  for _ in 0..20_000 {
    heat += motion.step(
      design(300.0),
      Torques { water: 900.0 * direction, generator: 0.0, grip: 1000.0 },
      0.001,
    ).brake_heat
    if motion.generator_speed != 0.0 { turning_for += 0.001 }
  }

  // It slows at 0.2 rad/s², so it stops in 10 s and 10 rad.
  expect turning_for.is_near(10.0, 0.2)
  expect heat.is_near(1000.0 + 900.0 * 10.0, 100.0)
}

test "a brake that's weaker than the water slips" {
  var motion = Motion {}
  for _ in 0..1000 {
    _ = motion.step(design(300.0), Torques { water: 500.0, generator: 0.0, grip: 400.0 }, 0.01)
  }

  expect motion.generator_speed.is_near(2.0, 0.1)
}
