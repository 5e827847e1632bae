// Finds the current at which a setting has to stop generating.
import parallel
import ./grid_loss { GridLoss }
import ./held { SpeedStart, Speeds }
import ./outcome { Outcome, Peaks, is_survival }
import ./quantity { Current, max_current, to_float }
import ./safety {
  are_peaks_up_to, are_rated_peaks, does_no_harm, generates_up_to, has_right_peaks, is_highest_safe,
  is_safe_cut_out, is_top, loss_does_no_harm, losses_do_no_harm, losses_do_no_harm_up_to,
  losses_under, losses_under_up_to, survives_grid_losses, survives_tides, survives_up_to,
  tides_do_no_harm, tides_under,
}
import ./setting { Setting }
import ./study { Study }
import ./tide { Tide }
import ./turbine { BrakeStart }

// The turbulence that a grid loss is tried in, and how its brake and its rotor begin.
pub data Start { seed: Int, brake: BrakeStart, speed: SpeedStart }

// Every grid loss is tried from each of these. If several fail, the first is the one that's named.
// With one held speed, a slow start would be the same run as a fast one.
pub fn starts(study: Study, speeds: Speeds) -> List<Start> {
  claim every start: Start {
    result.has(start)
      == (study.seeds.has(start.seed) and (start.speed is :fast or speeds.slowest is not none))
  }

  var all = List<Start>()
  for seed in study.seeds {
    for brake in [BrakeStart.warm, BrakeStart.cold] {
      all.push(Start { seed, brake, speed: :fast })
      if speeds.slowest is not none { all.push(Start { seed, brake, speed: :slow }) }
    }
  }

  all
}

// A run, by its script's or its tide's position in the study.
pub type Run = grid_loss(loss: Int, start: Start) | tide(tide: Int, seed: Int)

// For a tide, `current` is the cut-out that it ran with.
pub data Trial { run: Run, current: Current, outcome: Outcome }

// A cut-out that a setting has passed everything at. If the tides have `per_year`, the energy is a
// year's.
pub data Rating {
  cut_out: Current,
  energy_kwh: F64,
  peaks: Peaks,
  downtime_tide: Int? = none,  // The first tide with a run that ended in a downtime.
}

pub type Obstacle =
  | failed(Trial)
  // It generated where a grid loss might not be survived.
  | overran(Trial, survived_up_to: Current)

// `obstacle` is what ruled out the next cut-out up, or else the lowest one. There's
// none if the setting passed at the top of the range.
pub data Assessment { rating: Rating?, obstacle: Obstacle? }

pub fn run_loss(
  study: Study,
  setting: Setting,
  loss: Int,
  current: Current,
  speeds: Speeds,
  start: Start,
) -> Outcome {
  claim if is_survival(result, study.limits) {
    study.grid_losses[loss].does_no_harm(
      study,
      setting,
      current,
      start.seed,
      start.brake,
      speeds.spin(start.speed),
    )
  }

  spin = speeds.spin(start.speed)
  study.grid_losses[loss].run(study, setting, current, start.seed, start.brake, spin, _ => {})
}

pub fn run_tide(study: Study, setting: Setting, tide: Int, seed: Int, cut_out: Current) -> Outcome {
  study.tides[tide].run(study, setting, cut_out, seed, _ => {})
}

spec fn all_survived(study: Study, trials: [Trial]) -> Bool {
  every trial in trials { is_survival(trial.outcome, study.limits) }
}

// A slow start that isn't run is the same as a fast one that is.
proof fn starts_suffice(
  study: Study,
  setting: Setting,
  current: Current,
  speeds: Speeds,
  loss: GridLoss,
) {
  claim if every start in starts(study, speeds) {
    loss.does_no_harm(study, setting, current, start.seed, start.brake, speeds.spin(start.speed))
  } {
    loss_does_no_harm(study, setting, current, speeds, loss)
  }

  prove every seed in study.seeds {
    starts(study, speeds).has(Start { seed, brake: :warm, speed: :fast })
      and starts(study, speeds).has(Start { seed, brake: :cold, speed: :fast })
      and if speeds.slowest is not none {
        starts(study, speeds).has(Start { seed, brake: :warm, speed: :slow })
          and starts(study, speeds).has(Start { seed, brake: :cold, speed: :slow })
      }
  }
}

// The mean of what a tide captures in its seeds, for each time that it comes.
spec fn tide_energy(study: Study, setting: Setting, tide: Int, cut_out: Current) -> F64 {
  seeds = study.tides[tide].all_seeds()
  mean =
    seeds.sum(seed => run_tide(study, setting, tide, seed, cut_out).energy_kwh) / F64(seeds.size)
  per_year = study.tides[tide].per_year else return mean
  if per_year == 0.0 { 0.0 } else { mean * per_year }
}

// What the tides capture with this cut-out, added up in the study's order.
pub spec fn energy_at(study: Study, setting: Setting, cut_out: Current) -> F64 {
  opaque
  range_list(0, study.tides.size).sum(tide => tide_energy(study, setting, tide, cut_out))
}

spec fn ends_in_downtime(study: Study, setting: Setting, tide: Int, cut_out: Current) -> Bool {
  opaque
  any seed in study.tides[tide].all_seeds() {
    run_tide(study, setting, tide, seed, cut_out).ends_in_downtime
  }
}

// `found` is the first tide that ends in a downtime in any of its seeds, or none if none does.
pub spec fn is_downtime_tide(
  study: Study,
  setting: Setting,
  cut_out: Current,
  found: Int?,
) -> Bool {
  opaque
  (if found is some(tide) {
    0 <= tide < study.tides.size and ends_in_downtime(study, setting, tide, cut_out)
  })
    and every tide in 0..study.tides.size {
      if ends_in_downtime(study, setting, tide, cut_out) { found is some(first) and first <= tide }
    }
}

fn any_in_downtime(trials: [Trial]) -> Bool { trials.any(trial => trial.outcome.ends_in_downtime) }

spec fn all_under(trials: [Trial], ceiling: Peaks) -> Bool {
  every trial in trials { trial.outcome.peaks.are_under(ceiling) }
}

spec fn all_generate_within(trials: [Trial], top: Current) -> Bool {
  every trial in trials { generates_within(trial, top) }
}

fn try_grid_losses(study: Study, setting: Setting, current: Current) -> List<Trial> {
  claim all_survived(study, result) == survives_grid_losses(study, setting, current)
  claim if all_survived(study, result) { losses_do_no_harm(study, setting, current) }
  claim every ceiling: Peaks {
    all_under(result, ceiling) == losses_under(study, setting, current, ceiling)
  }

  speeds = held.speeds(study, setting, current)
  var trials = List<Trial>()
  for loss in 0..study.grid_losses.size {
    invariant if survives_grid_losses(study, setting, current) { all_survived(study, trials) }
    invariant if all_survived(study, trials) {
      every done in 0..loss {
        every start in starts(study, speeds) {
          is_survival(run_loss(study, setting, done, current, speeds, start), study.limits)
        }
      }
    }

    invariant if all_survived(study, trials) {
      every done in 0..loss {
        loss_does_no_harm(study, setting, current, speeds, study.grid_losses[done])
      }
    }

    invariant every ceiling: Peaks {
      all_under(trials, ceiling) == every done in 0..loss {
        every start in starts(study, speeds) {
          run_loss(study, setting, done, current, speeds, start).peaks.are_under(ceiling)
        }
      }
    }

    runs = parallel.map(starts(study, speeds), start => Trial {
      run: :grid_loss(loss, start),
      current,
      outcome: run_loss(study, setting, loss, current, speeds, start),
    })

    prove every at, start in starts(study, speeds) {
      if is_survival(runs[at].outcome, study.limits) {
        study.grid_losses[loss].does_no_harm(
          study,
          setting,
          current,
          start.seed,
          start.brake,
          speeds.spin(start.speed),
        )
      }
    }

    proof starts_suffice(study, setting, current, speeds, study.grid_losses[loss])
    trials.append(runs)
  }

  trials
}

// The tide's run in each of its seeds, in order.
fn try_tide(study: Study, setting: Setting, tide: Int, cut_out: Current) -> List<Trial> {
  spec seeds = study.tides[tide].all_seeds()

  claim all_survived(study, result) == every seed in seeds {
    is_survival(run_tide(study, setting, tide, seed, cut_out), study.limits)
  }

  claim every top: Current {
    all_generate_within(result, top) == every seed in seeds {
      run_tide(study, setting, tide, seed, cut_out).generated_up_to <= to_float(top)
    }
  }

  claim every ceiling: Peaks {
    all_under(result, ceiling) == every seed in seeds {
      run_tide(study, setting, tide, seed, cut_out).peaks.are_under(ceiling)
    }
  }

  claim every top: Current {
    if all_survived(study, result) and all_generate_within(result, top) {
      every seed in seeds {
        study.tides[tide].does_no_harm(study, setting, cut_out, seed, to_float(top))
      }
    }
  }

  claim any_in_downtime(result) == ends_in_downtime(study, setting, tide, cut_out)
  claim identical(
    weighted_energy(study.tides[tide], result),
    tide_energy(study, setting, tide, cut_out),
  )

  trials = parallel.map(study.tides[tide].all_seeds(), seed => Trial {
    run: :tide(tide, seed),
    current: cut_out,
    outcome: run_tide(study, setting, tide, seed, cut_out),
  })

  // Floats are added in order, so the two sums are compared a seed at a time.
  prove every done in 0..=trials.size {
    identical(
      trials[..done].sum(trial => trial.outcome.energy_kwh),
      seeds[..done].sum(seed => run_tide(study, setting, tide, seed, cut_out).energy_kwh),
    )
  }

  prove identical(
    trials.sum(trial => trial.outcome.energy_kwh),
    seeds.sum(seed => run_tide(study, setting, tide, seed, cut_out).energy_kwh),
  )

  trials
}

// Every tide's runs, in the study's order, the energy that they come to, and the first tide with a
// run that ended in a downtime.
pub data TideTrials { by_tide: List<List<Trial>>, energy_kwh: F64, downtime_tide: Int? }

// If several fail, the first of these is the one that's named.
pub fn TideTrials.all(self) -> List<Trial> {
  claim every study: Study {
    all_survived(study, result) == every trials in @by_tide { all_survived(study, trials) }
  }

  claim every top: Current {
    all_generate_within(result, top)
      == every trials in @by_tide { all_generate_within(trials, top) }
  }

  claim every ceiling: Peaks {
    all_under(result, ceiling) == every trials in @by_tide { all_under(trials, ceiling) }
  }

  @by_tide.flat_map(trials => trials)
}

pub fn weighted_energy(tide: Tide, trials: [Trial]) -> F64 {
  tide.weighted_mean(trials.sum(trial => trial.outcome.energy_kwh), trials.size)
}

pub fn try_tides(study: Study, setting: Setting, cut_out: Current) -> TideTrials {
  claim all_survived(study, result.all()) == survives_tides(study, setting, cut_out)
  claim every top: Current {
    all_generate_within(result.all(), top) == generates_up_to(study, setting, cut_out, top)
  }

  claim every ceiling: Peaks {
    all_under(result.all(), ceiling) == tides_under(study, setting, cut_out, ceiling)
  }

  claim every top: Current {
    if all_survived(study, result.all()) and all_generate_within(result.all(), top) {
      tides_do_no_harm(study, setting, cut_out, top)
    }
  }

  claim identical(result.energy_kwh, energy_at(study, setting, cut_out))
  claim is_downtime_tide(study, setting, cut_out, result.downtime_tide)

  // The total may overflow, but it's a number if what each tide adds to it is finite.
  claim if every tide in 0..study.tides.size {
    tide_energy(study, setting, tide, cut_out).is_finite()
  } {
    not result.energy_kwh.is_nan()
  }

  by_tide = parallel.filled_by(study.tides.size, tide => try_tide(study, setting, tide, cut_out))

  // Each claim is first shown a tide at a time, which keeps the search short.
  prove (every tide in 0..by_tide.size { all_survived(study, by_tide[tide]) })
    == survives_tides(study, setting, cut_out)
  prove every ceiling: Peaks {
    (every tide in 0..by_tide.size { all_under(by_tide[tide], ceiling) })
      == tides_under(study, setting, cut_out, ceiling)
  }

  prove every top: Current {
    (every tide in 0..by_tide.size { all_generate_within(by_tide[tide], top) })
      == generates_up_to(study, setting, cut_out, top)
  }

  var energy_kwh = 0.0
  for at, tide in study.tides {
    invariant identical(
      energy_kwh,
      range_list(0, at).sum(done => tide_energy(study, setting, done, cut_out)),
    )

    energy_kwh += weighted_energy(tide, by_tide[at])
  }

  TideTrials {
    by_tide,
    energy_kwh,
    downtime_tide: by_tide.find_where(trials => any_in_downtime(trials)),
  }
}

pub fn first_failure(study: Study, trials: [Trial]) -> Trial? {
  claim (result is none) == all_survived(study, trials)

  trials.first_where(trial => not trial.outcome.survived(study.limits))
}

fn highest_peaks(so_far: Peaks, trials: [Trial]) -> Peaks {
  claim every ceiling: Peaks {
    result.are_under(ceiling) == (so_far.are_under(ceiling) and all_under(trials, ceiling))
  }

  var peaks = so_far
  for trial in trials { peaks = peaks.merged(trial.outcome.peaks) }

  peaks
}

// A current at which every grid loss was survived, and the peaks at it and all the currents below.
type Rung { current: Current, peaks: Peaks }

// The rungs are the study's currents from the bottom, with none skipped.
spec fn are_survived(study: Study, setting: Setting, rungs: [Rung]) -> Bool {
  rungs.size <= study.currents().size and every at in 0..rungs.size {
    rungs[at].current == study.currents()[at]
      and survives_grid_losses(study, setting, rungs[at].current)
      and losses_do_no_harm(study, setting, rungs[at].current)
      and are_peaks_up_to(study, setting, rungs[at].current, rungs[at].peaks)
  }
}

// A rung's peaks are those of the rung below, and of the grid losses at its own current.
proof fn one_rung_up(study: Study, setting: Setting, at: Int, ceiling: Peaks) {
  require 0 <= at < study.currents().size

  claim losses_under_up_to(study, setting, study.currents()[at], ceiling)
    == (losses_under(study, setting, study.currents()[at], ceiling)
      and if at == 0 {
        Peaks {}.are_under(ceiling)
      } else {
        losses_under_up_to(study, setting, study.currents()[at - 1], ceiling)
      })
}

// How far up the study's currents a setting has been tried, and the grid loss that stopped it.
type Ladder { rungs: List<Rung> = [], failure: Trial? = none }

// Its rungs were survived, and a failure is at the next current up.
spec fn Ladder.is_right(self, study: Study, setting: Setting) -> Bool {
  are_survived(study, setting, @rungs)
    and if @failure is not none {
      @rungs.size < study.currents().size
        and not survives_grid_losses(study, setting, study.currents()[@rungs.size])
    }
}

// Returns the lowest rung that's at or above both the cut-out and every current that the tides
// found it generating in. It climbs no further than that, and returns none if a grid loss isn't
// survived on the way. It doesn't bisect, since stall and turbulence can let a setting pass at one
// current and fail at a slower one, which every tide goes through.
fn Ladder.climb(
  edit self,
  study: Study,
  setting: Setting,
  cut_out: Current,
  tides: [Trial],
) -> Rung? {
  proved require @is_right(study, setting)
  claim @is_right(study, setting)
  claim if result is some(top) {
    study.currents().has(top.current)
      and cut_out <= top.current
      and survives_up_to(study, setting, top.current)
      and every tide in tides { generates_within(tide, top.current) }
  }

  claim if result is some(top) { losses_do_no_harm_up_to(study, setting, top.current) }
  claim if result is some(top) { are_peaks_up_to(study, setting, top.current, top.peaks) }
  claim if result is some(top) {
    every lower in study.currents() {
      if cut_out <= lower < top.current {
        not every tide in tides { generates_within(tide, lower) }
      }
    }
  }

  // It has reached every current up to the cut-out that could be reached, and only gives up if no
  // current will do.
  claim every at, current in study.currents() {
    if current <= cut_out and survives_up_to(study, setting, current) { at < @rungs.size }
  }

  claim if result is none {
    every top in study.currents() {
      if cut_out <= top and every tide in tides { generates_within(tide, top) } {
        not survives_up_to(study, setting, top)
      }
    }
  }

  // With no tide to follow, it stays within the range.
  claim if (old @rungs).is_empty() and tides.is_empty() and cut_out == study.cut_out.highest_m_s {
    every rung in @rungs { rung.current <= cut_out }
  }

  for at, current in study.currents() {
    invariant @is_right(study, setting) and at <= @rungs.size

    if at == @rungs.size {
      if @failure is not none { return none }
      trials = try_grid_losses(study, setting, current)
      @failure = first_failure(study, trials)
      if @failure is not none { return none }
      below = @rungs.last()?.peaks else Peaks {}
      peaks = highest_peaks(below, trials)
      prove every ceiling: Peaks {
        peaks.are_under(ceiling) == losses_under_up_to(study, setting, current, ceiling)
      } by {
        one_rung_up(study, setting, at, ceiling)
      }

      @rungs.push(Rung { current, peaks })
    }

    if current >= cut_out and tides.all(tide => generates_within(tide, current)) {
      return @rungs[at]
    }
  }

  none
}

// The controller cuts out on a lagging average of a turbulent current. So in a tide it may break a
// limit, or go on generating in faster water than its cut-out, even above the top of the range.
// The grid losses have to be survived there too, or the next cut-out down is tried.
pub fn assess(study: Study, setting: Setting) -> Assessment {
  claim is_highest_safe(study, setting, result.rating)
  claim if result.rating is some(rating) {
    rating.energy_kwh == energy_at(study, setting, rating.cut_out)
  }

  claim if result.rating is some(rating) { does_no_harm(study, setting, rating.cut_out) }
  claim if result.rating is some(rating) { has_right_peaks(study, setting, rating) }
  claim if result.rating is some(rating) {
    is_downtime_tide(study, setting, rating.cut_out, rating.downtime_tide)
  }

  var ladder = Ladder {}
  _ = ladder.climb(study, setting, study.cut_out.highest_m_s, [])
  cut_outs = ladder.rungs.map(rung => rung.current)
  var obstacle = ladder.failure.map(trial => Obstacle.failed(trial))
  for cut_out in reverse cut_outs {
    if cut_out < study.cut_out.lowest_m_s { break }
    tried = try_tides(study, setting, cut_out)
    tides = tried.all()
    if first_failure(study, tides) is some(broken) {
      obstacle = :failed(broken)
    } else if ladder.climb(study, setting, cut_out, tides) is some(top) {
      rating = rate(cut_out, top, tides, tried.energy_kwh, tried.downtime_tide)
      prove are_rated_peaks(study, setting, rating, top.current)
      prove is_top(study, setting, cut_out, top.current)
      return Assessment { rating, obstacle }
    } else {
      obstacle = overrun(tides, ladder.rungs[ladder.rungs.size - 1].current)
    }
  }

  Assessment { rating: none, obstacle }
}

fn overrun(tides: [Trial], survived_up_to: Current) -> Obstacle {
  tide = tides.first_where(tide => not generates_within(tide, survived_up_to))
    else panic("a tide went above the rungs")
  :overran(tide, survived_up_to)
}

fn generates_within(tide: Trial, current: Current) -> Bool {
  tide.outcome.generated_up_to <= to_float(current)
}

// The peaks include the grid losses up to `top`.
fn rate(
  cut_out: Current,
  top: Rung,
  tides: [Trial],
  energy_kwh: F64,
  downtime_tide: Int?,
) -> Rating {
  // Each run's energy is finite, so it would take one tide's overflowing up and another's down.
  if energy_kwh.is_nan() { panic("the tides' energies don't add up to a number") }
  Rating { cut_out, energy_kwh, peaks: highest_peaks(top.peaks, tides), downtime_tide }
}

// No rated setting has more energy, and none that's listed earlier has as much.
spec fn is_best(assessments: [Assessment], choice: Int?) -> Bool {
  at = choice else return every other in assessments { other.rating is none }
  0 <= at < assessments.size
    and assessments[at].rating is some(chosen)
    and every place, other in assessments {
      if other.rating is some(rival) {
        rival.energy_kwh <= chosen.energy_kwh
          and if place < at { rival.energy_kwh < chosen.energy_kwh }
      }
    }
}

// The position of the rated setting with the most energy. A tie goes to the one that's listed
// first.
pub fn recommend(assessments: [Assessment]) -> Int? {
  // A NaN that came first would never be beaten.
  proved require every assessment in assessments {
    if assessment.rating is some(rating) { not rating.energy_kwh.is_nan() }
  }

  claim is_best(assessments, result)

  var best: Int? = none, most = 0.0
  for at, assessment in assessments {
    invariant if best is some(chosen) {
      assessments[chosen].rating is some(its) and identical(its.energy_kwh, most)
    }

    rating = assessment.rating else continue
    if best is none or rating.energy_kwh > most {
      best = at
      most = rating.energy_kwh
    }
  }

  best
}

pub data Comparison { assessments: List<Assessment>, recommended: Int? }

// With no clock, file or random numbers to use, it always gives the same answer for a study.
pub fn compare(study: Study) -> Comparison uses nothing {
  claim is_best(result.assessments, result.recommended)
  claim if result.recommended is some(at) {
    at < study.settings.size
      and result.assessments[at].rating is some(rating)
      and is_safe_cut_out(study, study.settings[at], rating.cut_out)
  }

  claim every at, assessment in result.assessments {
    if assessment.rating is some(rating) { does_no_harm(study, study.settings[at], rating.cut_out) }
  }

  claim result.assessments.size == study.settings.size
  claim every at, assessment in result.assessments {
    is_highest_safe(study, study.settings[at], assessment.rating)
  }

  claim every at, assessment in result.assessments {
    if assessment.rating is some(rating) {
      rating.energy_kwh == energy_at(study, study.settings[at], rating.cut_out)
        and has_right_peaks(study, study.settings[at], rating)
        and is_downtime_tide(study, study.settings[at], rating.cut_out, rating.downtime_tide)
    }
  }

  assessments = parallel.map(study.settings, setting => assess(study, setting))
  Comparison { recommended: recommend(assessments), assessments }
}
