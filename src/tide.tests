import ./controller { Mode }
import ./fixtures { Instant, StepMicros, calm_example, seconds }
import ./quantity { Positive }

fn tide(current: Table) -> Tide { Tide { name: "test", seed: 1, current } }

test "the turbine cuts in, cuts out over the peak, and comes back as the tide falls" {
  var study = calm_example()
  study.controller.averaging_s = 0.0
  var modes = List<Mode>(), currents = List<F64>()
  outcome = tide([(0.0, 0.0), (150.0, 3.0), (300.0, 0.0)])
    .run(study, study.settings[0], 2.5, 1, sample => {
      if modes.last() != sample.mode {
        modes.push(sample.mode)
        if sample.mode is not :parked { currents.push(sample.current_m_s.round_to(2)) }
      }
    })

  expect modes == [:parked, :generating, :stopping, :parked, :generating, :stopping, :parked]
  expect currents == [1.15, 2.5, 2.35, 1.0]
  expect outcome.usage.stops == 2 and outcome.usage.trips == 0
  expect outcome.usage.generating_steps + outcome.usage.idle_steps == 30_001
  expect outcome.survived(study.limits)
}

test "the energy is the steady power times the time, less the start" {
  study = calm_example()
  outcome = tide([(0.0, 2.0), (360.0, 2.0)]).run(study, study.settings[0], 3.0, 1, _ => {})
  steady_kwh = 0.469 * 0.5 * 1.025 * 201.06 * 8.0 * 0.94 / 10.0
  expect 0.97 * steady_kwh < outcome.energy_kwh < steady_kwh
}

test "nothing is captured in slack water, or above the cut-out" {
  study = calm_example()
  current = each(0.0, 0.5, 3.5)
  outcome = tide([(0.0, current), (20.0, current)]).run(study, study.settings[0], 3.0, 1, _ => {})
  expect outcome.energy_kwh == 0.0 and outcome.survived(study.limits)
}

test "a run ends at the step that breaks a limit" {
  var study = calm_example()
  study.limits.speed_rpm = 10.0
  outcome = tide([(0.0, 2.0), (100.0, 2.0)]).run(study, study.settings[0], 3.0, 1, _ => {})
  expect outcome.problems(study.limits) == [:too_fast] and outcome.peaks.speed_rpm < 10.2
  expect outcome.is_cut_short
}

// The last step's forces move nothing that's recorded, so only they can show that it broke down.
test "a run whose forces overflow at its last step has diverged" {
  var study = calm_example()
  (lift, drag) = each((1.7e308, 1.0), (1.0, 1.7e308))
  study.rotor.foils["thin"] = [(-180.0, lift, drag), (180.0, lift, drag)]
  outcome = tide([(0.0, 0.0), (0.01, 3.0)]).run(study, study.settings[0], 3.0, 1, _ => {})
  expect outcome.problems(study.limits) == [:diverged] and outcome.is_cut_short
}

test "every step is shown once, in the tide's current at its start" {
  study = Study { ..calm_example(), time_step_s: 1.0 / 128.0 }
  var currents = List<F64>()
  outcome = tide([(0.0, 2.0), (1.0, 2.5)])
    .run(study, study.settings[0], 3.0, 1, sample => currents.push(sample.current_m_s))
  expect currents == List.filled_by(129, step => 2.0 + F64(step) / 256.0)
  expect outcome.steps == 129 and outcome.generated_up_to == 2.5
}

test "a tide starts with the brake already on" {
  study = calm_example()
  _ = tide([(0.0, 3.5), (5.0, 3.5)]).run(study, study.settings[1], 3.0, 1, sample => {
    expect sample.mode is :parked and sample.generator_rpm == 0.0
  })
}

// The current leaps at 8 s, and the turbine stops for its cut-out or else for overspeed.
test "a tide within the limits is survived just when it doesn't end during a stop" {
  (cut_out, trip_rpm): (Current, Positive) = each((2.5, 32.0), (4.0, 16.0))
  var study = calm_example()
  study.controller.averaging_s = 0.0
  setting = Setting { ..study.settings[1], trip_rpm }
  rows: Table = [(0.0, 2.2), (8.0, 2.2), (9.0, 2.8), (20.0, 2.8)]
  var verdicts = List<Bool>()
  for halves in 14..30 {
    end_s = F64(halves) / 2.0
    var last = Mode.parked
    outcome = tide(rows.filter(row => row.0 < end_s) + [(end_s, lookup.value_at(rows, end_s))])
      .run(study, setting, cut_out, 1, sample => { last = sample.mode })
    expect outcome.peaks.are_within(study.limits) and not outcome.is_cut_short
    expect outcome.survived(study.limits) == (last is :parked | :generating | :locked_out(_))
    verdicts.push(outcome.survived(study.limits))
  }

  verdicts.dedup()
  expect verdicts == [true, false, true]  // Before the stop, during it and after it.
}

test "a limit that's broken during a stop is the only problem, even at the tide's last step" {
  var study = calm_example()
  study.controller.averaging_s = 0.0
  rows: Table = [(0.0, 2.2), (8.0, 2.2), (8.5, 2.8), (10.0, 2.8)]
  braking = tide(rows).run(study, study.settings[1], 2.5, 1, _ => {})
  expect braking.problems(study.limits) == [:still_braking]

  // The brake is heating, so only the last step is this hot.
  study.controller.reset.brake_at_most_c = 9.0
  study.limits.brake_c = braking.peaks.brake_c - 1e-6
  broken = tide(rows).run(study, study.settings[1], 2.5, 1, _ => {})
  expect broken.steps == braking.steps and broken.problems(study.limits) == [:too_hot]
  expect broken.is_cut_short and not braking.is_cut_short
}

test "a tide's mean counts once without per_year, and not at all if it never comes" {
  once = tide([(0.0, 2.0), (1.0, 2.0)])
  expect once.weighted_mean(6.0, 4) == 1.5
  expect Tide { ..once, per_year: 0.5 }.weighted_mean(6.0, 4) == 0.75
  expect Tide { ..once, per_year: 0.0 }.weighted_mean(each(6.0, F64.infinity()), 4) == 0.0
}

// It trips each time that it gets up to speed. Timed in floats, some trips would take a step more.
test "every trip in a tide is down for the same number of steps, and the last may be cut short" {
  (downtime_s, steps): (Positive, Int) = each((12.3, 1230), (12.301, 1231))
  var study = calm_example()
  study.controller.reset.at_rest_s = 1.0
  study.controller.reset.grid_up_s = 1.0
  study.controller.overspeed_downtime_s = downtime_s
  setting = Setting { ..study.settings[0], trip_rpm: 4.0 }
  var faulted = List<Bool>()
  outcome = tide([(0.0, 2.0), (200.0, 2.0)])
    .run(study, setting, 3.0, 1, sample => faulted.push(sample.mode.is_faulted()))
  var lengths = List<Int>()
  for stretch in faulted.chunks_by(is_faulted => is_faulted) {
    if stretch[0] { lengths.push(stretch.size) }
  }

  expect outcome.usage.faulted_steps == lengths.sum() and outcome.usage.trips == lengths.size
  expect faulted.last() == true and (try lengths.pop()) < steps
  expect lengths.size >= 10 and lengths.all(length => length == steps)
  expect outcome.survived(study.limits)
}

test "a downtime of any length just leaves the turbine locked out" {
  var study = calm_example()
  study.controller.overspeed_downtime_s = each(600.0, F64.max_value())
  setting = Setting { ..study.settings[0], trip_rpm: 4.0 }
  outcome = tide([(0.0, 2.0), (60.0, 2.0)]).run(study, setting, 3.0, 1, _ => {})
  expect outcome.usage.last_mode == :locked_out(:overspeed) and outcome.usage.trips == 1
  expect outcome.survived(study.limits)
}

test "a tide has every step that starts at or before its end" (step_us: StepMicros, end: Instant) {
  study = Study { ..calm_example(), time_step_s: seconds(step_us) }
  end_us = end.micros(step_us)
  outcome =
    tide([(0.0, 0.5), (seconds(end_us), 0.5)]).run(study, study.settings[0], 3.0, 1, _ => {})
  expect (outcome.steps - 1) * step_us <= end_us < outcome.steps * step_us
}
