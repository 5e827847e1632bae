// Runs a setting through every grid loss at one current, from each start.
import parallel
import ./grid_loss { GridLoss }
import ./held { Speeds }
import ./outcome { Outcome, Peaks, is_survival }
import ./quantity { Current }
import ./safety { loss_does_no_harm, losses_do_no_harm, losses_under, survives_grid_losses }
import ./setting { Setting }
import ./start { Start, starts }
import ./study { Study }
import ./trial { Trial, all_survived, all_under }

// A slow start that isn't run is the same as a fast one that is.
proof fn starts_suffice(
  study: Study,
  setting: Setting,
  current: Current,
  speeds: Speeds,
  loss: GridLoss,
) {
  claim if every start in starts(study, speeds) {
    loss.does_no_harm(study, setting, current, start)
  } {
    loss_does_no_harm(study, setting, current, speeds, loss)
  }

  prove every start: Start {
    if start.held is not :several(_, _)
        and loss.does_no_harm(study, setting, current, Start { ..start, speed: :fast }) {
      loss.does_no_harm(study, setting, current, start)
    }
  } by {
    loss.is_same_run(study, setting, current, Start { ..start, speed: :fast }, start)
  }
}

pub fn run_loss(
  study: Study,
  setting: Setting,
  loss: Int,
  current: Current,
  start: Start,
) -> Outcome {
  claim if is_survival(result, study.limits) {
    study.grid_losses[loss].does_no_harm(study, setting, current, start)
  }

  study.grid_losses[loss].run(study, setting, current, start, _ => {})
}

pub fn try_grid_losses(study: Study, setting: Setting, current: Current) -> List<Trial> {
  claim all_survived(study, result) == survives_grid_losses(study, setting, current)
  claim if all_survived(study, result) { losses_do_no_harm(study, setting, current) }
  claim every ceiling: Peaks {
    all_under(result, ceiling) == losses_under(study, setting, current, ceiling)
  }

  speeds = held.speeds(study, setting, current)
  var trials = List<Trial>()
  for loss in 0..study.grid_losses.size {
    invariant if survives_grid_losses(study, setting, current) { all_survived(study, trials) }
    invariant if all_survived(study, trials) {
      every done in 0..loss {
        every start in starts(study, speeds) {
          is_survival(run_loss(study, setting, done, current, start), study.limits)
        }
      }
    }

    invariant if all_survived(study, trials) {
      every done in 0..loss {
        loss_does_no_harm(study, setting, current, speeds, study.grid_losses[done])
      }
    }

    invariant every ceiling: Peaks {
      all_under(trials, ceiling) == every done in 0..loss {
        every start in starts(study, speeds) {
          run_loss(study, setting, done, current, start).peaks.are_under(ceiling)
        }
      }
    }

    runs = parallel.map(starts(study, speeds), start => Trial {
      run: :grid_loss(loss, start),
      current,
      outcome: run_loss(study, setting, loss, current, start),
    })

    prove every at, start in starts(study, speeds) {
      if is_survival(runs[at].outcome, study.limits) {
        study.grid_losses[loss].does_no_harm(study, setting, current, start)
      }
    }

    proof starts_suffice(study, setting, current, speeds, study.grid_losses[loss])
    trials.append(runs)
  }

  trials
}
