// One run of a setting, through a grid loss or a tide, and what a list of runs comes to.
import ./outcome { Outcome, Peaks, is_survival }
import ./quantity { Current, to_float }
import ./start { Start }
import ./study { Study }

// A run, by its script's or its tide's position in the study.
pub type Run = grid_loss(loss: Int, start: Start) | tide(tide: Int, seed: Int)

// For a tide, `current` is the cut-out that it ran with.
pub data Trial { run: Run, current: Current, outcome: Outcome }

pub fn first_failure(study: Study, trials: [Trial]) -> Trial? {
  claim (result is none) == all_survived(study, trials)

  trials.first_where(trial => not trial.outcome.survived(study.limits))
}

pub spec fn all_survived(study: Study, trials: [Trial]) -> Bool {
  every trial in trials { is_survival(trial.outcome, study.limits) }
}

pub fn highest_peaks(so_far: Peaks, trials: [Trial]) -> Peaks {
  claim every ceiling: Peaks {
    result.are_under(ceiling) == (so_far.are_under(ceiling) and all_under(trials, ceiling))
  }

  var peaks = so_far
  for trial in trials { peaks = peaks.merged(trial.outcome.peaks) }

  peaks
}

pub spec fn all_under(trials: [Trial], ceiling: Peaks) -> Bool {
  every trial in trials { trial.outcome.peaks.are_under(ceiling) }
}

pub fn generates_within(tide: Trial, current: Current) -> Bool {
  tide.outcome.generated_up_to <= to_float(current)
}

pub spec fn all_generate_within(trials: [Trial], top: Current) -> Bool {
  every trial in trials { generates_within(trial, top) }
}
