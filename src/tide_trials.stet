// Runs a setting through every tide with one cut-out, and adds up the energy.
import parallel
import ./outcome { Outcome, Peaks, is_survival }
import ./quantity { Current, to_float }
import ./safety { generates_up_to, survives_tides, tides_do_no_harm, tides_under }
import ./setting { Setting }
import ./study { Study }
import ./tide { Tide }
import ./trial { Trial, all_generate_within, all_survived, all_under }

// Every tide's runs, in the study's order, the energy that they come to, and the first tide with a
// run that ended in a downtime.
pub data TideTrials { by_tide: List<List<Trial>>, energy_kwh: F64, downtime_tide: Int? }

// If several fail, the first of these is the one that's named.
pub fn TideTrials.all(self) -> List<Trial> {
  claim every study: Study {
    all_survived(study, result) == every trials in @by_tide { all_survived(study, trials) }
  }

  claim every top: Current {
    all_generate_within(result, top)
      == every trials in @by_tide { all_generate_within(trials, top) }
  }

  claim every ceiling: Peaks {
    all_under(result, ceiling) == every trials in @by_tide { all_under(trials, ceiling) }
  }

  @by_tide.flat_map(trials => trials)
}

pub fn try_tides(study: Study, setting: Setting, cut_out: Current) -> TideTrials {
  claim all_survived(study, result.all()) == survives_tides(study, setting, cut_out)
  claim every top: Current {
    all_generate_within(result.all(), top) == generates_up_to(study, setting, cut_out, top)
  }

  claim every ceiling: Peaks {
    all_under(result.all(), ceiling) == tides_under(study, setting, cut_out, ceiling)
  }

  claim every top: Current {
    if all_survived(study, result.all()) and all_generate_within(result.all(), top) {
      tides_do_no_harm(study, setting, cut_out, top)
    }
  }

  claim identical(result.energy_kwh, energy_at(study, setting, cut_out))
  claim is_downtime_tide(study, setting, cut_out, result.downtime_tide)

  // The total may overflow, but it's a number if what each tide adds to it is finite.
  claim if every tide in 0..study.tides.size {
    tide_energy(study, setting, tide, cut_out).is_finite()
  } {
    not result.energy_kwh.is_nan()
  }

  by_tide = parallel.filled_by(study.tides.size, tide => try_tide(study, setting, tide, cut_out))

  // Each claim is first shown a tide at a time, which keeps the search short.
  prove (every tide in 0..by_tide.size { all_survived(study, by_tide[tide]) })
    == survives_tides(study, setting, cut_out)
  prove every ceiling: Peaks {
    (every tide in 0..by_tide.size { all_under(by_tide[tide], ceiling) })
      == tides_under(study, setting, cut_out, ceiling)
  }

  prove every top: Current {
    (every tide in 0..by_tide.size { all_generate_within(by_tide[tide], top) })
      == generates_up_to(study, setting, cut_out, top)
  }

  var energy_kwh = 0.0
  for at, tide in study.tides {
    invariant identical(
      energy_kwh,
      range_list(0, at).sum(done => tide_energy(study, setting, done, cut_out)),
    )

    energy_kwh += weighted_energy(tide, by_tide[at])
  }

  TideTrials {
    by_tide,
    energy_kwh,
    downtime_tide: by_tide.find_where(trials => any_in_downtime(trials)),
  }
}

// The tide's run in each of its seeds, in order.
fn try_tide(study: Study, setting: Setting, tide: Int, cut_out: Current) -> List<Trial> {
  spec seeds = study.tides[tide].all_seeds()

  claim all_survived(study, result) == every seed in seeds {
    is_survival(run_tide(study, setting, tide, seed, cut_out), study.limits)
  }

  claim every top: Current {
    all_generate_within(result, top) == every seed in seeds {
      run_tide(study, setting, tide, seed, cut_out).generated_up_to <= to_float(top)
    }
  }

  claim every ceiling: Peaks {
    all_under(result, ceiling) == every seed in seeds {
      run_tide(study, setting, tide, seed, cut_out).peaks.are_under(ceiling)
    }
  }

  claim every top: Current {
    if all_survived(study, result) and all_generate_within(result, top) {
      every seed in seeds {
        study.tides[tide].does_no_harm(study, setting, cut_out, seed, to_float(top))
      }
    }
  }

  claim any_in_downtime(result) == ends_in_downtime(study, setting, tide, cut_out)
  claim identical(
    weighted_energy(study.tides[tide], result),
    tide_energy(study, setting, tide, cut_out),
  )

  trials = parallel.map(study.tides[tide].all_seeds(), seed => Trial {
    run: :tide(tide, seed),
    current: cut_out,
    outcome: run_tide(study, setting, tide, seed, cut_out),
  })

  // Floats are added in order, so the two sums are compared a seed at a time.
  prove every done in 0..=trials.size {
    identical(
      trials[..done].sum(trial => trial.outcome.energy_kwh),
      seeds[..done].sum(seed => run_tide(study, setting, tide, seed, cut_out).energy_kwh),
    )
  }

  prove identical(
    trials.sum(trial => trial.outcome.energy_kwh),
    seeds.sum(seed => run_tide(study, setting, tide, seed, cut_out).energy_kwh),
  )

  trials
}

pub fn run_tide(study: Study, setting: Setting, tide: Int, seed: Int, cut_out: Current) -> Outcome {
  study.tides[tide].run(study, setting, cut_out, seed, _ => {})
}

pub fn weighted_energy(tide: Tide, trials: [Trial]) -> F64 {
  tide.weighted_mean(trials.sum(trial => trial.outcome.energy_kwh), trials.size)
}

// The mean of what a tide captures in its seeds, for each time that it comes.
spec fn tide_energy(study: Study, setting: Setting, tide: Int, cut_out: Current) -> F64 {
  seeds = study.tides[tide].all_seeds()
  mean =
    seeds.sum(seed => run_tide(study, setting, tide, seed, cut_out).energy_kwh) / F64(seeds.size)
  per_year = study.tides[tide].per_year else return mean
  if per_year == 0.0 { 0.0 } else { mean * per_year }
}

// What the tides capture with this cut-out, added up in the study's order.
pub spec fn energy_at(study: Study, setting: Setting, cut_out: Current) -> F64 {
  opaque
  range_list(0, study.tides.size).sum(tide => tide_energy(study, setting, tide, cut_out))
}

fn any_in_downtime(trials: [Trial]) -> Bool { trials.any(trial => trial.outcome.ends_in_downtime) }

spec fn ends_in_downtime(study: Study, setting: Setting, tide: Int, cut_out: Current) -> Bool {
  opaque
  any seed in study.tides[tide].all_seeds() {
    run_tide(study, setting, tide, seed, cut_out).ends_in_downtime
  }
}

// `found` is the first tide that ends in a downtime in any of its seeds, or none if none does.
pub spec fn is_downtime_tide(
  study: Study,
  setting: Setting,
  cut_out: Current,
  found: Int?,
) -> Bool {
  opaque
  (if found is some(tide) {
    0 <= tide < study.tides.size and ends_in_downtime(study, setting, tide, cut_out)
  })
    and every tide in 0..study.tides.size {
      if ends_in_downtime(study, setting, tide, cut_out) { found is some(first) and first <= tide }
    }
}
