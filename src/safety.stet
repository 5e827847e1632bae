// What makes a cut-out safe, and which peaks it's given. Only claims use this.
//
// A cut-out rests on two sets of runs: every tide with that cut-out, and every grid loss at each of
// the study's currents up to a `top`, which covers both the cut-out and all of the tides'
// generating. Three families of specs each say one thing about those same runs.
//
//                           Survival              No harm                  Peaks
//   The tides               survives_tides        tides_do_no_harm         tides_under
//   Losses at one current   survives_grid_losses  losses_do_no_harm        losses_under
//   Losses up to `top`      survives_up_to        losses_do_no_harm_up_to  losses_under_up_to
//   The whole cut-out       is_safe_cut_out       does_no_harm             has_right_peaks
//
// `assess` claims one of each. They're kept apart so that a slip in one doesn't change the others.
import ./grid_loss { GridLoss }
import ./held { Speeds }
import ./loss_trials { run_loss }
import ./outcome { Peaks, is_survival }
import ./quantity { Current, to_float }
import ./search { Rating }
import ./setting { Setting }
import ./start { Start, starts }
import ./study { Study }
import ./tide_trials { run_tide }

// Survival is the rule that the search follows, and goes by each run's Outcome. It's claimed both
// ways, so it also says that no higher cut-out would pass.

pub spec fn survives_tides(study: Study, setting: Setting, cut_out: Current) -> Bool {
  opaque
  every tide in 0..study.tides.size {
    every seed in study.tides[tide].all_seeds() {
      is_survival(run_tide(study, setting, tide, seed, cut_out), study.limits)
    }
  }
}

pub spec fn survives_grid_losses(study: Study, setting: Setting, current: Current) -> Bool {
  opaque
  speeds = held.speeds(study, setting, current)
  every loss in 0..study.grid_losses.size {
    every start in starts(study, speeds) {
      is_survival(run_loss(study, setting, loss, current, start), study.limits)
    }
  }
}

// Every grid loss is survived at `top`, and at each of the study's currents below it.
pub spec fn survives_up_to(study: Study, setting: Setting, top: Current) -> Bool {
  every current in study.currents() {
    if current <= top { survives_grid_losses(study, setting, current) }
  }
}

pub spec fn generates_up_to(
  study: Study,
  setting: Setting,
  cut_out: Current,
  top: Current,
) -> Bool {
  opaque
  every tide in 0..study.tides.size {
    every seed in study.tides[tide].all_seeds() {
      run_tide(study, setting, tide, seed, cut_out).generated_up_to <= to_float(top)
    }
  }
}

spec fn is_safe_cut_out(study: Study, setting: Setting, cut_out: Current) -> Bool {
  study.cut_out.lowest_m_s <= cut_out <= study.cut_out.highest_m_s
    and study.currents().has(cut_out)
    and survives_tides(study, setting, cut_out)
    and any top in study.currents() {
      cut_out <= top
        and generates_up_to(study, setting, cut_out, top)
        and survives_up_to(study, setting, top)
    }
}

// The rating's cut-out is safe, and no safe one is passed over.
pub spec fn is_highest_safe(study: Study, setting: Setting, rating: Rating?) -> Bool {
  (if rating is some(given) { is_safe_cut_out(study, setting, given.cut_out) })
    and every safe in study.currents() {
      if is_safe_cut_out(study, setting, safe) { rating is some(given) and safe <= given.cut_out }
    }
}

// No harm is what survival is for. It goes by the turbine's own steps, and covers every kind of
// start, so it would catch an Outcome that missed something, or a start that was never run. It's
// only claimed of the cut-out that's given.

pub spec fn tides_do_no_harm(
  study: Study,
  setting: Setting,
  cut_out: Current,
  top: Current,
) -> Bool {
  opaque
  every tide in study.tides {
    every seed in tide.all_seeds() {
      tide.does_no_harm(study, setting, cut_out, seed, to_float(top))
    }
  }
}

// That's from a warm brake and a cold one, and from a fast start and a slow one, in every seed.
pub spec fn loss_does_no_harm(
  study: Study,
  setting: Setting,
  current: Current,
  speeds: Speeds,
  loss: GridLoss,
) -> Bool {
  opaque
  every start: Start {
    if study.seeds.has(start.seed) and identical(start.held, speeds) {
      loss.does_no_harm(study, setting, current, start)
    }
  }
}

pub spec fn losses_do_no_harm(study: Study, setting: Setting, current: Current) -> Bool {
  opaque
  speeds = held.speeds(study, setting, current)
  every loss in study.grid_losses { loss_does_no_harm(study, setting, current, speeds, loss) }
}

pub spec fn losses_do_no_harm_up_to(study: Study, setting: Setting, top: Current) -> Bool {
  opaque
  every current in study.currents() {
    if current <= top { losses_do_no_harm(study, setting, current) }
  }
}

// It rides out every tide in every one of its seeds, and every grid loss, warm and cold and from
// both starts, in all the currents up to the fastest that it generates in.
pub spec fn does_no_harm(study: Study, setting: Setting, cut_out: Current) -> Bool {
  opaque
  any top in study.currents() {
    cut_out <= top
      and tides_do_no_harm(study, setting, cut_out, top)
      and losses_do_no_harm_up_to(study, setting, top)
  }
}

// Peaks have no say in the verdict. A setting's are under just the ceilings that all of its runs
// are under, which is to say that they're exactly the highest of those runs.

pub spec fn tides_under(study: Study, setting: Setting, cut_out: Current, ceiling: Peaks) -> Bool {
  opaque
  every tide in 0..study.tides.size {
    every seed in study.tides[tide].all_seeds() {
      run_tide(study, setting, tide, seed, cut_out).peaks.are_under(ceiling)
    }
  }
}

pub spec fn losses_under(study: Study, setting: Setting, current: Current, ceiling: Peaks) -> Bool {
  opaque
  speeds = held.speeds(study, setting, current)
  every loss in 0..study.grid_losses.size {
    every start in starts(study, speeds) {
      run_loss(study, setting, loss, current, start).peaks.are_under(ceiling)
    }
  }
}

pub spec fn losses_under_up_to(
  study: Study,
  setting: Setting,
  top: Current,
  ceiling: Peaks,
) -> Bool {
  opaque
  Peaks {}.are_under(ceiling) and every current in study.currents() {
    if current <= top { losses_under(study, setting, current, ceiling) }
  }
}

// These are the peaks of all the grid losses at `top`, and at the study's currents below it.
pub spec fn are_peaks_up_to(study: Study, setting: Setting, top: Current, peaks: Peaks) -> Bool {
  opaque
  every ceiling: Peaks {
    peaks.are_under(ceiling) == losses_under_up_to(study, setting, top, ceiling)
  }
}

// The lowest of the study's currents that's at or above the cut-out and all of the generating.
pub spec fn is_top(study: Study, setting: Setting, cut_out: Current, top: Current) -> Bool {
  opaque
  cut_out <= top
    and generates_up_to(study, setting, cut_out, top)
    and every lower in study.currents() {
      if cut_out <= lower < top { not generates_up_to(study, setting, cut_out, lower) }
    }
}

// The peaks are just those of the tides at its cut-out, and of the grid losses up to `top`.
pub spec fn are_rated_peaks(study: Study, setting: Setting, rating: Rating, top: Current) -> Bool {
  opaque
  every ceiling: Peaks {
    rating.peaks.are_under(ceiling)
      == (losses_under_up_to(study, setting, top, ceiling)
        and tides_under(study, setting, rating.cut_out, ceiling))
  }
}

pub spec fn has_right_peaks(study: Study, setting: Setting, rating: Rating) -> Bool {
  any top in study.currents() {
    is_top(study, setting, rating.cut_out, top) and are_rated_peaks(study, setting, rating, top)
  }
}
