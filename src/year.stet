// Where one setting's year goes, tide by tide.
import ./quantity { Current }
import ./ranking
import ./safety
import ./setting { Setting }
import ./study { Study }
import ./tide { Tide }
import ./tide_trials
import ./trial { Trial, first_failure }

// What some tides come to in a year.
pub data Figures {
  energy_kwh: F64,
  generating_h: F64,
  idle_h: F64,
  faulted_h: F64,
  stops: F64,
  trips: F64,
}

// One tide's year, and the least and the most energy of one of its runs.
pub data Row { figures: Figures, lowest_kwh: F64, highest_kwh: F64 }

pub data Year {
  rows: List<Row>,
  total: Figures,
  downtime_tide: Int?,  // The first tide with a run that ended in a downtime.
}

// If a run fails there are no figures, since it may have been cut short.
pub type Verdict = survived(Year) | failed(Trial)

// Runs every tide in each of its seeds, and no grid loss.
pub fn run(study: Study, setting: Setting, cut_out: Current) -> Verdict uses nothing {
  claim (result is :survived(_)) == safety.survives_tides(study, setting, cut_out)
  claim if result is :survived(year) {
    identical(year.total.energy_kwh, tide_trials.energy_at(study, setting, cut_out))
      and tide_trials.is_downtime_tide(study, setting, cut_out, year.downtime_tide)
  }

  tried = tide_trials.try_tides(study, setting, cut_out)
  if first_failure(study, tried.all()) is some(broken) { return :failed(broken) }
  rows = List.filled_by(
    study.tides.size,
    at => row_for(study.tides[at], tried.by_tide[at], study.time_step_s),
  )
  total = Figures {
    energy_kwh: tried.energy_kwh,
    generating_h: rows.sum(row => row.figures.generating_h),
    idle_h: rows.sum(row => row.figures.idle_h),
    faulted_h: rows.sum(row => row.figures.faulted_h),
    stops: rows.sum(row => row.figures.stops),
    trips: rows.sum(row => row.figures.trips),
  }

  :survived(Year { rows, total, downtime_tide: tried.downtime_tide })
}

fn row_for(tide: Tide, trials: [Trial], time_step_s: F64) -> Row {
  step_h = time_step_s / 3600.0
  usages = trials.map(trial => trial.outcome.usage)
  energies = trials.map(trial => trial.outcome.energy_kwh)
  runs = trials.size
  Row {
    figures: Figures {
      energy_kwh: tide_trials.weighted_energy(tide, trials),
      generating_h: tide.weighted_mean(
        F64(usages.sum(usage => usage.generating_steps)) * step_h,
        runs,
      ),
      idle_h: tide.weighted_mean(F64(usages.sum(usage => usage.idle_steps)) * step_h, runs),
      faulted_h: tide.weighted_mean(F64(usages.sum(usage => usage.faulted_steps)) * step_h, runs),
      stops: tide.weighted_mean(F64(usages.sum(usage => usage.stops)), runs),
      trips: tide.weighted_mean(F64(usages.sum(usage => usage.trips)), runs),
    },
    lowest_kwh: energies.min() else panic("a tide has a seed"),
    highest_kwh: energies.max() else panic("a tide has a seed"),
  }
}

// At any cut-out that `compare` gives a setting, its year is survived, and has the same energy.
pub proof fn agrees_with_compare(study: Study, at: Int) {
  require 0 <= at < study.settings.size

  claim if ranking.compare(study) returns compared {
    if compared.assessments[at].rating is some(rating) {
      if run(study, study.settings[at], rating.cut_out) returns verdict {
        verdict is :survived(year) and year.total.energy_kwh == rating.energy_kwh
      }
    }
  }
}
