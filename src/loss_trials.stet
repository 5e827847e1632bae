// Runs a setting through every grid loss at one current, from each start.
import parallel
import ./grid_loss { GridLoss }
import ./held { SpeedStart, Speeds }
import ./outcome { Outcome, Peaks, is_survival }
import ./quantity { Current }
import ./safety { loss_does_no_harm, losses_do_no_harm, losses_under, survives_grid_losses }
import ./setting { Setting }
import ./study { Study }
import ./trial { Trial, all_survived, all_under }
import ./turbine { BrakeStart }

// The turbulence that a grid loss is tried in, and how its brake and its rotor begin.
pub data Start { seed: Int, brake: BrakeStart, speed: SpeedStart }

// Every grid loss is tried from each of these. If several fail, the first is the one that's named.
// With one held speed, a slow start would be the same run as a fast one.
pub fn starts(study: Study, speeds: Speeds) -> List<Start> {
  claim every start: Start {
    result.has(start)
      == (study.seeds.has(start.seed) and (start.speed is :fast or speeds.slowest is not none))
  }

  var all = List<Start>()
  for seed in study.seeds {
    for brake in [BrakeStart.warm, BrakeStart.cold] {
      all.push(Start { seed, brake, speed: :fast })
      if speeds.slowest is not none { all.push(Start { seed, brake, speed: :slow }) }
    }
  }

  all
}

// A slow start that isn't run is the same as a fast one that is.
proof fn starts_suffice(
  study: Study,
  setting: Setting,
  current: Current,
  speeds: Speeds,
  loss: GridLoss,
) {
  claim if every start in starts(study, speeds) {
    loss.does_no_harm(study, setting, current, start.seed, start.brake, speeds.spin(start.speed))
  } {
    loss_does_no_harm(study, setting, current, speeds, loss)
  }

  prove every seed in study.seeds {
    starts(study, speeds).has(Start { seed, brake: :warm, speed: :fast })
      and starts(study, speeds).has(Start { seed, brake: :cold, speed: :fast })
      and if speeds.slowest is not none {
        starts(study, speeds).has(Start { seed, brake: :warm, speed: :slow })
          and starts(study, speeds).has(Start { seed, brake: :cold, speed: :slow })
      }
  }
}

pub fn run_loss(
  study: Study,
  setting: Setting,
  loss: Int,
  current: Current,
  speeds: Speeds,
  start: Start,
) -> Outcome {
  claim if is_survival(result, study.limits) {
    study.grid_losses[loss].does_no_harm(
      study,
      setting,
      current,
      start.seed,
      start.brake,
      speeds.spin(start.speed),
    )
  }

  spin = speeds.spin(start.speed)
  study.grid_losses[loss].run(study, setting, current, start.seed, start.brake, spin, _ => {})
}

pub fn try_grid_losses(study: Study, setting: Setting, current: Current) -> List<Trial> {
  claim all_survived(study, result) == survives_grid_losses(study, setting, current)
  claim if all_survived(study, result) { losses_do_no_harm(study, setting, current) }
  claim every ceiling: Peaks {
    all_under(result, ceiling) == losses_under(study, setting, current, ceiling)
  }

  speeds = held.speeds(study, setting, current)
  var trials = List<Trial>()
  for loss in 0..study.grid_losses.size {
    invariant if survives_grid_losses(study, setting, current) { all_survived(study, trials) }
    invariant if all_survived(study, trials) {
      every done in 0..loss {
        every start in starts(study, speeds) {
          is_survival(run_loss(study, setting, done, current, speeds, start), study.limits)
        }
      }
    }

    invariant if all_survived(study, trials) {
      every done in 0..loss {
        loss_does_no_harm(study, setting, current, speeds, study.grid_losses[done])
      }
    }

    invariant every ceiling: Peaks {
      all_under(trials, ceiling) == every done in 0..loss {
        every start in starts(study, speeds) {
          run_loss(study, setting, done, current, speeds, start).peaks.are_under(ceiling)
        }
      }
    }

    runs = parallel.map(starts(study, speeds), start => Trial {
      run: :grid_loss(loss, start),
      current,
      outcome: run_loss(study, setting, loss, current, speeds, start),
    })

    prove every at, start in starts(study, speeds) {
      if is_survival(runs[at].outcome, study.limits) {
        study.grid_losses[loss].does_no_harm(
          study,
          setting,
          current,
          start.seed,
          start.brake,
          speeds.spin(start.speed),
        )
      }
    }

    proof starts_suffice(study, setting, current, speeds, study.grid_losses[loss])
    trials.append(runs)
  }

  trials
}
