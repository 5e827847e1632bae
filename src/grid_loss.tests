import ./controller { Mode }
import ./fixtures { Instant, StepMicros, calm_example, example, fast_start, seconds, with_stall }
import ./held
import ./outcome { Problem }
import ./quantity { from_rpm, to_rpm }
import ./start { SpeedStart }

fn script(duration_s: Positive, outages: [(NonNegative, Positive)]) -> GridLoss {
  GridLoss {
    name: "test",
    duration_s,
    outages: outages.map(((at_s, lasts_s)) => Outage { at_s, lasts_s }),
    gust: none,
  }
}

// A run from a warm brake and the fastest held speed.
fn GridLoss.run_fast(
  self,
  study: Study,
  setting: Setting,
  current: Current,
  seed: Int,
  watch: fn(Sample),
) -> Outcome {
  @run(study, setting, current, fast_start(study, setting, current, seed), watch)
}

fn trial(study: Study, loss: GridLoss, current: Current) -> Outcome {
  loss.run_fast(study, study.settings[0], current, 1, _ => {})
}

test "a lost grid speeds the rotor up, the brake stops it, and it restarts after the reset" {
  study = example()
  var changes = List<(Mode, F64)>(), speed_at_loss = 0.0
  outcome = script(70.0, [(2.0, 5.0)]).run_fast(study, study.settings[0], 2.0, 1, sample => {
    if changes.last()?.0 != sample.mode { changes.push((sample.mode, sample.time_s)) }
    if sample.time_s < 2.0 { speed_at_loss = sample.rotor_rpm }
    if sample.mode is not :generating { expect sample.power_kw == 0.0 }
  })

  expect changes.map(change => change.0)
    == [:generating, :emergency_stop(:grid_loss), :locked_out(:grid_loss), :parked, :generating]
  expect changes[1].1.is_near(2.0, 0.011)
  expect changes[3].1 >= 27.0  // The grid is back at 7 s, and has to stay up for 20 s.
  expect outcome.peaks.speed_rpm > speed_at_loss + 1.0
  expect outcome.survived(study.limits)
}

test "the peaks are those of the steps" {
  study = example()
  var speed = 0.0, torque = 0.0, heat = 0.0
  outcome = script(10.0, [(2.0, 20.0)]).run_fast(study, study.settings[2], 3.0, 1, sample => {
    speed = max(speed, max(sample.rotor_rpm, sample.generator_rpm))
    torque = max(torque, sample.shaft_knm.abs())
    heat = max(heat, sample.brake_c)
  })

  expect (outcome.peaks.speed_rpm, outcome.peaks.shaft_knm, outcome.peaks.brake_c)
    == (speed, torque, heat)
}

test "an outage shorter than a step still trips the turbine" {
  study = example()
  at_s = each(0.0, 1.0, 1.004)
  expect trial(study, script(at_s + 0.5, [(at_s, 1e-20)]), 2.0).is_still_braking
}

test "a trial that didn't test the loss to its end isn't survived" {
  study = example()
  expect trial(study, script(2.5, [(2.0, 5.0)]), 2.0).problems(study.limits) == [:still_braking]

  nervous = Setting { ..study.settings[0], trip_rpm: 10.0 }
  outcome = script(10.0, [(2.0, 5.0)]).run_fast(study, nervous, 2.0, 1, _ => {})
  expect outcome.problems(study.limits) == [:tripped_early]
}

type TooSlow = Int where 1000 <= it <= 2400  // In hundredths of an rpm.
type FirstSteps = Int where 0 <= it <= 30    // In thousandths of a second.

// In 3.7 m/s the generator can't hold the rotor at any of those speeds, and this brake could stop
// it at once.
fn expect_failure(speed: TooSlow, outage_at: FirstSteps, seed: Int) {
  var study = example()
  study.brake.delay_s = 0.0
  study.settings[0].brake_ramp_s = 0.0
  loss = script(0.1, [(F64(outage_at) / 1000.0, 1.0)])
  rpm = F64(speed) / 100.0

  nervous = Setting { ..study.settings[0], trip_rpm: rpm }
  expect loss.run_fast(study, nervous, 3.7, seed, _ => {}).tripped_early

  study.limits.speed_rpm = rpm
  expect loss
    .run_fast(study, study.settings[0], 3.7, seed, _ => {})
    .problems(study.limits)
    .has(:too_fast)
}

test "a rotor that can't be held below its trip or its limit fails, however soon the grid drops" (
  speed: TooSlow,
  outage_at: FirstSteps,
  seed: i32,
) {
  expect_failure(speed, outage_at, seed)
}

test "it fails too at a speed that rounds down on its way to rad/s and back" {
  expect to_rpm(from_rpm(20.28)) < 20.28
  expect_failure(2028, each(0, 10, 30), each(1..6))
}

test "a current that the brake can't hold runs the rotor away, and cooks the brake" {
  study = example()
  expect trial(study, script(30.0, [(0.0, 30.0)]), 5.5).problems(study.limits)
    == [:too_fast, :too_hot, :tripped_early, :still_braking]
}

test "a gust at the moment of the loss raises the peaks" {
  study = example()
  plain = script(12.0, [(4.0, 20.0)])
  gusty = GridLoss { ..plain, gust: Gust { at_s: 1.0, lasts_s: 8.0, rise: 0.2 } }
  expect [1.0, 5.0, 9.0].map(now => gusty.swell(now)) == [1.0, 1.2, 1.0]
  expect trial(study, gusty, 2.5).peaks.speed_rpm > 1.1 * trial(study, plain, 2.5).peaks.speed_rpm
}

test "a step ten times finer moves the peaks by under 2%" {
  study = example()
  setting = study.settings[each(0..4)]
  loss = script(12.0, [(2.0, 20.0)])
  coarse = loss.run_fast(study, setting, 3.0, 1, _ => {}).peaks
  fine = loss.run_fast(Study { ..study, time_step_s: 0.001 }, setting, 3.0, 1, _ => {}).peaks
  expect coarse.speed_rpm.is_near(fine.speed_rpm, 0.02 * fine.speed_rpm)
  expect coarse.shaft_knm.is_near(fine.shaft_knm, 0.02 * fine.shaft_knm)
  expect coarse.brake_c.is_near(fine.brake_c, 0.02 * fine.brake_c)
}

fn water(study: Study, setting: Setting, seed: Int) -> List<F64> {
  var currents = List<F64>()
  start = Start { seed, held: :one(from_rpm(setting.hold_rpm)) }
  _ = script(3.0, [(1.0, 5.0)])
    .run(study, setting, 2.5, start, sample => currents.push(sample.current_m_s))
  currents
}

test "every setting meets the same water, and another seed gives other water" (seed: i32) {
  study = example()
  first = water(study, study.settings[0], seed)
  for setting in study.settings { expect water(study, setting, seed) == first }
  expect water(study, study.settings[0], Int(seed) + 1) != first
}

test "every step is shown once, up to the one that starts as the script ends" {
  study = Study { ..example(), time_step_s: 1.0 / 128.0 }
  var times = List<F64>()
  outcome = script(1.0, [(0.5, 1.0)])
    .run_fast(study, study.settings[0], 2.0, 1, sample => times.push(sample.time_s))
  expect times == List.filled_by(129, step => F64(step) / 128.0) and outcome.steps == 129
}

test "a gust swells and falls back along a cosine" {
  gusty = GridLoss {
    ..script(12.0, [(4.0, 20.0)]),
    gust: Gust { at_s: 2.0, lasts_s: 6.0, rise: 0.2 },
  }

  for (now, swell) in [(0.0, 1.0), (3.0, 1.05), (3.5, 1.1), (4.0, 1.15), (7.0, 1.05), (11.0, 1.0)] {
    expect gusty.swell(now).is_near(swell, 1e-12)
  }
}

// What's wrong with a run in which a gust trips the turbine before the outage. In this current it's
// held at 8.66 rpm in stall, and at 13.43 rpm out of it.
fn after_early_trip(
  trip_rpm: Positive,
  speed: SpeedStart,
  rise: Positive,
  duration_s: Positive,
) -> List<Problem> {
  study = with_stall(example(), 8.0)
  setting = Setting { ..study.settings[0], trip_rpm }
  gust = Gust { at_s: 0.0, lasts_s: 8.0, rise }
  start = Start { seed: 1, speed, held: held.speeds(study, setting, 2.9) }
  var has_tripped = false
  outcome = GridLoss { ..script(duration_s, [(duration_s - 0.1, 20.0)]), gust }.run(
    study,
    setting,
    2.9,
    start,
    sample => {
      if sample.is_grid_up and sample.mode is :emergency_stop(:overspeed) { has_tripped = true }
    },
  )

  expect has_tripped
  outcome.problems(study.limits)
}

test "a fast start may trip before the outage, but has to keep the limits and finish its stop" {
  expect after_early_trip(14.0, :fast, 0.1, 12.0) == []
  expect after_early_trip(14.0, :fast, 0.1, 2.0) == [:still_braking]
  expect after_early_trip(35.0, :fast, 0.8, 30.0).first() == :too_fast
}

test "a slow start may not trip before the outage, and nor may a start from the only held speed" {
  expect after_early_trip(14.0, :slow, 1.5, 30.0).has(:tripped_early)
  expect after_early_trip(8.67, each(SpeedStart.fast, SpeedStart.slow), 0.1, 12.0)
    == [:tripped_early]
}

// The steps of a script with one outage, from a cold brake that has no ramp.
fn timed_steps(study: Study, duration_us: Int, at_us: Int, lasts_us: Int) -> List<Sample> {
  setting = Setting { ..study.settings[0], brake_ramp_s: 0.0 }
  start = Start { seed: 1, brake: :cold, held: :one(1.25) }
  var steps = List<Sample>()
  _ = script(seconds(duration_us), [(seconds(at_us), seconds(lasts_us))])
    .run(study, setting, 2.0, start, sample => steps.push(sample))
  steps
}

test "a script runs to its end, and an outage from the step it starts in through the one it ends in" (
  step_us: StepMicros,
  at: Instant,
  lasts: Instant,
  rest: Instant,
) {
  study = Study { ..calm_example(), time_step_s: seconds(step_us) }
  (at_us, lasts_us) = (at.micros(step_us), lasts.micros(step_us))
  duration_us = at_us + rest.micros(step_us)
  steps = timed_steps(study, duration_us, at_us, lasts_us)
  expect (steps.size - 1) * step_us <= duration_us < steps.size * step_us
  for number, step in steps {
    is_touched = at_us < (number + 1) * step_us and number * step_us <= at_us + lasts_us
    expect step.is_grid_up == not is_touched
  }
}

test "the brake grips at the first step that starts at least its delay after the fault" (
  step_us: StepMicros,
  at: Instant,
  delay: Instant,
) {
  var study = Study { ..calm_example(), time_step_s: seconds(step_us) }
  delay_us = delay.micros(step_us)
  study.brake.delay_s = seconds(delay_us)
  steps = timed_steps(study, at.micros(step_us) + delay_us + 2 * step_us, at.micros(step_us), 1)
  fault = try steps.find_where(step => step.mode.is_faulted())
  waited = (try steps.find_where(step => step.brake_knm != 0.0)) - fault
  expect (waited - 1) * step_us < delay_us <= waited * step_us
}

test "a fault clears at the first step that starts long enough after the grid and the rest began" (
  step_us: StepMicros,
  lasts: Instant,
  grid_up: Instant,
  at_rest: Instant,
) {
  var study = Study { ..calm_example(), time_step_s: seconds(step_us) }
  study.controller.standstill_rpm = 6.0  // The shaft's ringing stays below this.
  study.controller.reset.grid_up_s = seconds(grid_up.micros(step_us))
  study.controller.reset.at_rest_s = seconds(at_rest.micros(step_us))
  steps = timed_steps(study, 700 * step_us, 1, lasts.micros(step_us))
  cleared = try steps.find_where(step => step.mode is :parked)
  back = try steps.find_where(step => step.is_grid_up)
  still = 1 + try steps[..cleared].find_last_where(
    step => max(step.rotor_rpm.abs(), step.generator_rpm.abs()) > 6.0
  )
  expect cleared == max(
    back + grid_up.micros(step_us).ceil_div(step_us),
    still + at_rest.micros(step_us).ceil_div(step_us),
  )
}
