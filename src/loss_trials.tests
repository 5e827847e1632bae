import ./controller
import ./fixtures { Grip, calm_example, fade_from, quick_example, with_stall }
import ./grid_loss { Outage }
import ./quantity { to_float }
import ./start { BrakeStart, SpeedStart }
import ./trial { Run, first_failure, highest_peaks }
import ./turbine { Turbine }

// Every grid loss at one current, in the order that failures are named. Both starts are always run.
pub fn plain_losses(study: Study, setting: Setting, current: Current) -> List<(Run, Outcome)> {
  speeds = held.speeds(study, setting, current)
  var runs = List<(Run, Outcome)>()
  for loss, script in study.grid_losses {
    for seed in study.seeds {
      for brake in [BrakeStart.warm, BrakeStart.cold] {
        for speed in [SpeedStart.fast, SpeedStart.slow] {
          start = Start { seed, brake, speed, held: speeds }
          runs.push((:grid_loss(loss, start), script.run(study, setting, current, start, _ => {})))
        }
      }
    }
  }

  runs
}

type SpeedLimit = Int where 24 <= it <= 33

test "of the runs that fail at a current, the first by script, seed and brake is named" (
  seeds: (u8, u8),
  cold_grip: Grip,
  speed_rpm: SpeedLimit,
) {
  var study = quick_example()
  study.seeds = [Int(seeds.0), Int(seeds.1)]
  study.brake.fade = fade_from(cold_grip)
  study.limits.speed_rpm = F64(speed_rpm)
  expect_first_named(study, study.settings[1])
}

fn expect_first_named(study: Study, setting: Setting) {
  first = plain_losses(study, setting, 3.0).first_where(run => not run.1.survived(study.limits))?.0
  expect first_failure(study, try_grid_losses(study, setting, 3.0))?.run == first
}

type TorqueLimit = Int where 1200 <= it <= 1700

test "a slow start's failure is named after the fast one's, and before a cold brake's" (
  cold_grip: Grip,
  shaft_knm: TorqueLimit,
) {
  var study = with_stall(quick_example(), 7.0)
  study.seeds = [1]
  study.brake.fade = fade_from(cold_grip)
  study.limits.shaft_torque_knm = F64(shaft_knm)
  expect_first_named(study, Setting { ..study.settings[0], brake_pressure: 0.59 })
}

type HoldSpeed = Int where 6 <= it <= 12
type TripSpeed = Int where 12 <= it <= 32
type StallCurrent = Current where 2.6 <= it <= 3.5

// The turbine finds its own speed here, as it does in a tide, and no search has a say in it.
test "the grid losses cover one from the speed that the turbine settles at" (
  hold_rpm: HoldSpeed,
  trip_rpm: TripSpeed,
  current: StallCurrent,
) {
  set_time_limit(120s)
  var study = with_stall(calm_example(), F64(hold_rpm))
  study.seeds = [1]
  outages: List<Outage> = [Outage { at_s: 0.5, lasts_s: 60.0 }]
  study.grid_losses = [GridLoss { name: "blackout", duration_s: 6.0, outages, gust: none }]
  setting = Setting { ..study.settings[0], trip_rpm: F64(trip_rpm), brake_pressure: 0.59 }

  mean = to_float(current)
  var turbine = Turbine.parked(study, setting, controller.any_current, mean, 1)
  for _ in 0..3500 { _ = turbine.step(mean, true) }

  running = List.filled_by(500, _ => turbine.step(mean, true))
  is_settled = running.all(
    step => step.mode is :generating and step.rotor_rpm.is_near(running[0].rotor_rpm, 0.01)
  )
  if not is_settled { return }
  var met = Peaks {}
  for _ in 0..550 { met.record(turbine.step(mean, false)) }

  trials = try_grid_losses(study, setting, current)
  tried = highest_peaks(Peaks {}, trials)
  expect not trials.any(trial => trial.outcome.tripped_early)
  expect met.shaft_knm <= 1.01 * tried.shaft_knm and met.speed_rpm <= 1.01 * tried.speed_rpm
}
