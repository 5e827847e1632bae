// Finds the current at which a setting has to stop generating.
import parallel
import ./outcome { Outcome }
import ./quantity { Current, to_float }
import ./setting { Setting }
import ./study { Study }

// The cut-outs that the developer would accept, and the spacing of the currents to try.
pub data Range { lowest_m_s: Current, highest_m_s: Current, step_m_s: Current }
  where lowest_m_s <= highest_m_s, "has lowest_m_s above highest_m_s"

// The currents to try, rising: the cut-in, each multiple of the step, and both ends of the range.
pub fn Range.currents(self, cut_in: Current) -> List<Current> {
  var currents = List<Current>()
  for units in cut_in.units..=@highest_m_s.units {
    current = Current.units(units)
    if current == cut_in
        or current == @lowest_m_s
        or current == @highest_m_s
        or units % @step_m_s.units == 0 {
      currents.push(current)
    }
  }

  currents
}

// A run, by its script's or its tide's position in the study.
pub type Run = grid_loss(loss: Int, seed: Int) | tide(Int)

// For a tide, `current` is the cut-out that it ran with.
pub data Trial { run: Run, current: Current, outcome: Outcome }

// A cut-out that a setting has passed everything at.
pub data Rating { cut_out: Current, energy_kwh: F64, peaks: outcome.Peaks }

pub type Obstacle =
  | failed(Trial)
  // It generated where a grid loss might not be survived.
  | overran(Trial, survived_up_to: Current)

// `obstacle` is what ruled out the next cut-out up, or else the lowest one. There's
// none if the setting passed at the top of the range.
pub data Assessment { rating: Rating?, obstacle: Obstacle? }

fn try_grid_losses(study: Study, setting: Setting, current: Current) -> List<Trial> {
  var trials = List<Trial>()
  for at, loss in study.grid_losses {
    trials.append(parallel.map(study.seeds, seed => Trial {
      run: :grid_loss(at, seed),
      current,
      outcome: loss.run(study, setting, current, seed, _ => {}),
    }))
  }

  trials
}

fn try_tides(study: Study, setting: Setting, cut_out: Current) -> List<Trial> {
  parallel.filled_by(study.tides.size, at => Trial {
    run: :tide(at),
    current: cut_out,
    outcome: study.tides[at].run(study, setting, cut_out, _ => {}),
  })
}

fn first_failure(study: Study, trials: [Trial]) -> Trial? {
  trials.first_where(trial => not trial.outcome.survived(study.limits))
}

fn highest_peaks(so_far: outcome.Peaks, trials: [Trial]) -> outcome.Peaks {
  var peaks = so_far
  for trial in trials { peaks = peaks.merged(trial.outcome.peaks) }
  peaks
}

// A current at which every grid loss was survived, and the peaks at it and all the currents below.
type Rung { current: Current, peaks: outcome.Peaks }

// Climbs until a grid loss isn't survived. It doesn't bisect, since stall and turbulence can let a
// setting pass at one current and fail at a slower one, which every tide goes through.
fn climb(study: Study, setting: Setting) -> (List<Rung>, Trial?) {
  var rungs = List<Rung>(), peaks = outcome.Peaks {}
  for current in study.currents() {
    trials = try_grid_losses(study, setting, current)
    if first_failure(study, trials) is some(failure) { return (rungs, failure) }
    peaks = highest_peaks(peaks, trials)
    rungs.push(Rung { current, peaks })
  }

  (rungs, none)
}

// The controller cuts out on a lagging average of a turbulent current. So in a tide it may break a
// limit, or go on generating in faster water than its cut-out. Then the next one down is tried.
pub fn assess(study: Study, setting: Setting) -> Assessment {
  (rungs, failure) = climb(study, setting)
  var obstacle = failure.map(trial => Obstacle.failed(trial))
  for rung in reverse rungs {
    if rung.current < study.cut_out.lowest_m_s { break }
    tides = try_tides(study, setting, rung.current)
    if tide_obstacle(study, tides, rungs[rungs.size - 1].current) is some(found) {
      obstacle = found
      continue
    }

    return Assessment { rating: rate(rung.current, rungs, tides), obstacle }
  }

  Assessment { rating: none, obstacle }
}

fn tide_obstacle(study: Study, tides: [Trial], survived_up_to: Current) -> Obstacle? {
  if first_failure(study, tides) is some(broken) { return :failed(broken) }
  :overran(
    try tides.first_where(tide => not generates_within(tide, survived_up_to)),
    survived_up_to,
  )
}

fn generates_within(tide: Trial, current: Current) -> Bool {
  tide.outcome.generated_up_to <= to_float(current)
}

// The peaks include the grid losses at every current that the tides found it generating in.
fn rate(cut_out: Current, rungs: [Rung], tides: [Trial]) -> Rating {
  top = rungs.first_where(
    rung => rung.current >= cut_out and tides.all(tide => generates_within(tide, rung.current))
  ) else panic("the tides stayed within the rungs")
  Rating {
    cut_out,
    energy_kwh: tides.sum(tide => tide.outcome.energy_kwh),
    peaks: highest_peaks(top.peaks, tides),
  }
}

// The position of the rated setting with the most energy. A tie goes to the one that's listed
// first.
pub fn recommend(assessments: [Assessment]) -> Int? {
  var best: Int? = none, most = 0.0
  for at, assessment in assessments {
    rating = assessment.rating else continue
    if best is none or rating.energy_kwh > most {
      best = at
      most = rating.energy_kwh
    }
  }

  best
}

pub data Comparison { assessments: List<Assessment>, recommended: Int? }

pub fn compare(study: Study) -> Comparison {
  assessments = parallel.map(study.settings, setting => assess(study, setting))
  Comparison { recommended: recommend(assessments), assessments }
}
