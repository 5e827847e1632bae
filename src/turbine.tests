import ./fixtures { calm_example, example, fast_start }
import ./quantity { Current, from_rpm, to_float }

fn up_to_speed(study: Study, setting: Setting, current: Current) -> Turbine {
  Turbine.generating(study, setting, to_float(current), fast_start(study, setting, current))
}

test "in calm water, a generating turbine stays at the power curve's operating point" {
  study = calm_example()
  var turbine = up_to_speed(study, study.settings[0], 2.0)
  for _ in 0..1000 {
    sample = turbine.step(2.0, true)

    // A gain of 2.17 holds a tip speed ratio of 5, where the power coefficient is 0.469.
    expect sample.rotor_rpm.is_near(to_rpm(5.0 * 2.0 / 8.0), 0.02)
    expect sample.power_kw.is_near(0.469 * 0.5 * 1.025 * 201.06 * 8.0 * 0.94, 1.0)
  }
}

test "a parked turbine starts by itself, and reaches the same speed" {
  study = calm_example()
  var turbine = Turbine.parked(study, study.settings[0], controller.any_current, 2.0, 1)
  for _ in 0..6000 { _ = turbine.step(2.0, true) }
  expect turbine.step(2.0, true).rotor_rpm.is_near(to_rpm(1.25), 0.02)
}

test "with no grid and next to no brake, the rotor reaches its runaway speed" {
  study = calm_example()
  setting = Setting { ..study.settings[0], brake_pressure: 1e-9 }
  var turbine = up_to_speed(study, setting, 2.0)
  for _ in 0..4000 { expect turbine.step(2.0, false).power_kw == 0.0 }

  // The power curve crosses zero at a tip speed ratio of 12.13.
  expect turbine.step(2.0, false).rotor_rpm.is_near(to_rpm(12.13 * 2.0 / 8.0), 0.1)
}

test "through a grid loss, the water's work is all accounted for" {
  mean: Current = each(1.5, 3.0)
  current = to_float(mean)
  base = example()
  study = Study {
    ..base,
    time_step_s: 0.002,
    brake: brake.Design { ..base.brake, cooling_kw_per_k: 0.0 },
  }

  var turbine = up_to_speed(study, study.settings[each(0, 1)], mean)
  start = stored_energy(study, turbine.step(current, true))
  var work = 0.0, delivered = 0.0, damped = 0.0
  while turbine.now() < 20.0 {
    sample = turbine.step(current, turbine.now() < 3.0)
    work += sample.water_knm * from_rpm(sample.rotor_rpm) * 0.002
    delivered += sample.power_kw / study.generator.efficiency * 0.002
    damped += study.drivetrain.shaft_damping_knm_s_per_rad
      * from_rpm(sample.rotor_rpm - sample.generator_rpm).powi(2) * 0.002
  }

  last = turbine.step(current, false)
  expect last.mode == :locked_out(:grid_loss)
  expect (stored_energy(study, last) - start + delivered + damped).is_near(work, 0.003 * work)
}

// The spin, the shaft's twist and the brake's heat, in kJ.
fn stored_energy(study: Study, sample: Sample) -> F64 {
  0.5 * study.drivetrain.rotor_inertia_t_m2 * from_rpm(sample.rotor_rpm).powi(2)
    + 0.5 * study.drivetrain.generator_inertia_t_m2 * from_rpm(sample.generator_rpm).powi(2)
    + 0.5 * study.drivetrain.shaft_stiffness_knm_per_rad * sample.twist_deg.to_radians().powi(2)
    + study.brake.heat_capacity_kj_per_k * sample.brake_c
}

test "a trip speed that's out of reach doesn't change where a trial starts" {
  study = calm_example()
  untripped = Setting { ..study.settings[0], trip_rpm: 1e9 }
  var turbine = up_to_speed(study, untripped, 2.0)
  expect turbine.step(2.0, true).rotor_rpm.is_near(to_rpm(1.25), 0.02)
}

test "through a start and a stop, normal or for overspeed, the water's work is all accounted for" {
  (trip_rpm, stop) = each((32.0, Mode.stopping), (15.0, Mode.emergency_stop(:overspeed)))
  var study = example()
  study.time_step_s = 0.002
  study.brake.cooling_kw_per_k = 0.0
  study.controller.averaging_s = 1.0
  setting = Setting { ..study.settings[1], trip_rpm }
  window = Window { cut_in: 1.0, cut_out: 2.8, margin: 0.15 }
  var turbine = Turbine.parked(study, setting, window, 2.0, 1)
  var samples = List<Sample>()
  while turbine.now() < 35.0 {
    samples.push(turbine.step(if turbine.now() < 20.0 { 2.0 } else { 3.4 }, true))
  }

  work = samples.sum(sample => sample.water_knm * from_rpm(sample.rotor_rpm) * 0.002)
  delivered = samples.sum(sample => sample.power_kw / study.generator.efficiency * 0.002)
  damped = study.drivetrain.shaft_damping_knm_s_per_rad
    * samples.sum(sample => from_rpm(sample.rotor_rpm - sample.generator_rpm).powi(2) * 0.002)
  stored = stored_energy(study, turbine.step(3.4, true)) - stored_energy(study, samples[0])
  expect samples.any(sample => sample.mode == stop) and delivered > 0.0
  expect (stored + delivered + damped).is_near(work, 0.003 * work)
}

test "in a normal stop the generator hands its load to the brake, and in a fault it drops it" {
  is_grid_up = each(true, false)
  var study = calm_example()
  study.controller.averaging_s = 0.0
  setting = study.settings[1]
  var turbine =
    Turbine.parked(study, setting, Window { cut_in: 1.0, cut_out: 2.3, margin: 0.0 }, 2.0, 1)
  for _ in 0..3000 { _ = turbine.step(2.0, true) }

  // The pads touch after 0.3 s, and reach 60% of 2400 kNm in 3 s more.
  for step in 0..150 {
    sample = turbine.step(2.4, is_grid_up)
    applied = max(F64(step) * 0.01 - 0.3, 0.0) / 3.0
    load = (1.0 - applied) * 2.17 * sample.generator_rpm.powi(2)
    expect sample.brake_knm.is_near(applied * 0.6 * 2400.0, 1e-6)
    expect sample.generator_knm.is_near(if is_grid_up { load } else { 0.0 }, 1e-6)
  }
}

test "the current meter lags by its time constant" {
  study = calm_example()
  cut_out = 3.0 - (-1.0).exp()
  var turbine =
    Turbine.parked(study, study.settings[0], Window { cut_in: 1.0, cut_out, margin: 0.0 }, 2.0, 1)
  while turbine.now() < 70.0 and turbine.step(3.0, true).mode is :generating {}
  expect turbine.now().is_near(60.0, 0.05)
}

// A sample's text has all of its fields, so this also covers one that's added later.
test "a sample is finite unless one of its numbers isn't" (sample: Sample) {
  expect sample.is_finite() == not ("{sample}".contains("NaN") or "{sample}".contains("Infinity"))
}
