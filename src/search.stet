// Finds the current at which a setting has to stop generating.
import parallel
import ./loss_trials { try_grid_losses }
import ./outcome { Peaks }
import ./quantity { Current }
import ./safety {
  are_peaks_up_to, are_rated_peaks, does_no_harm, has_right_peaks, is_highest_safe, is_safe_cut_out,
  is_top, losses_do_no_harm, losses_do_no_harm_up_to, losses_under, losses_under_up_to,
  survives_grid_losses, survives_up_to,
}
import ./setting { Setting }
import ./study { Study }
import ./tide_trials { energy_at, is_downtime_tide, try_tides }
import ./trial { Trial, first_failure, generates_within, highest_peaks }

// A cut-out that a setting has passed everything at. If the tides have `per_year`, the energy is a
// year's.
pub data Rating {
  cut_out: Current,
  energy_kwh: F64,
  peaks: Peaks,
  downtime_tide: Int? = none,  // The first tide with a run that ended in a downtime.
}

pub type Obstacle =
  | failed(Trial)
  // It generated where a grid loss might not be survived.
  | overran(Trial, survived_up_to: Current)

// `obstacle` is what ruled out the next cut-out up, or else the lowest one. There's
// none if the setting passed at the top of the range.
pub data Assessment { rating: Rating?, obstacle: Obstacle? }

// A current at which every grid loss was survived, and the peaks at it and all the currents below.
type Rung { current: Current, peaks: Peaks }

// The rungs are the study's currents from the bottom, with none skipped.
spec fn are_survived(study: Study, setting: Setting, rungs: [Rung]) -> Bool {
  rungs.size <= study.currents().size and every at in 0..rungs.size {
    rungs[at].current == study.currents()[at]
      and survives_grid_losses(study, setting, rungs[at].current)
      and losses_do_no_harm(study, setting, rungs[at].current)
      and are_peaks_up_to(study, setting, rungs[at].current, rungs[at].peaks)
  }
}

// A rung's peaks are those of the rung below, and of the grid losses at its own current.
proof fn one_rung_up(study: Study, setting: Setting, at: Int, ceiling: Peaks) {
  require 0 <= at < study.currents().size

  claim losses_under_up_to(study, setting, study.currents()[at], ceiling)
    == (losses_under(study, setting, study.currents()[at], ceiling)
      and if at == 0 {
        Peaks {}.are_under(ceiling)
      } else {
        losses_under_up_to(study, setting, study.currents()[at - 1], ceiling)
      })
}

// How far up the study's currents a setting has been tried, and the grid loss that stopped it.
type Ladder { rungs: List<Rung> = [], failure: Trial? = none }

// Its rungs were survived, and a failure is at the next current up.
spec fn Ladder.is_right(self, study: Study, setting: Setting) -> Bool {
  are_survived(study, setting, @rungs)
    and if @failure is not none {
      @rungs.size < study.currents().size
        and not survives_grid_losses(study, setting, study.currents()[@rungs.size])
    }
}

// Returns the lowest rung that's at or above both the cut-out and every current that the tides
// found it generating in. It climbs no further than that, and returns none if a grid loss isn't
// survived on the way. It doesn't bisect, since stall and turbulence can let a setting pass at one
// current and fail at a slower one, which every tide goes through.
fn Ladder.climb(
  edit self,
  study: Study,
  setting: Setting,
  cut_out: Current,
  tides: [Trial],
) -> Rung? {
  proved require @is_right(study, setting)
  claim @is_right(study, setting)
  claim if result is some(top) {
    study.currents().has(top.current)
      and cut_out <= top.current
      and survives_up_to(study, setting, top.current)
      and every tide in tides { generates_within(tide, top.current) }
  }

  claim if result is some(top) { losses_do_no_harm_up_to(study, setting, top.current) }
  claim if result is some(top) { are_peaks_up_to(study, setting, top.current, top.peaks) }
  claim if result is some(top) {
    every lower in study.currents() {
      if cut_out <= lower < top.current {
        not every tide in tides { generates_within(tide, lower) }
      }
    }
  }

  // It has reached every current up to the cut-out that could be reached, and only gives up if no
  // current will do.
  claim every at, current in study.currents() {
    if current <= cut_out and survives_up_to(study, setting, current) { at < @rungs.size }
  }

  claim if result is none {
    every top in study.currents() {
      if cut_out <= top and every tide in tides { generates_within(tide, top) } {
        not survives_up_to(study, setting, top)
      }
    }
  }

  // With no tide to follow, it stays within the range.
  claim if (old @rungs).is_empty() and tides.is_empty() and cut_out == study.cut_out.highest_m_s {
    every rung in @rungs { rung.current <= cut_out }
  }

  for at, current in study.currents() {
    invariant @is_right(study, setting) and at <= @rungs.size

    if at == @rungs.size {
      if @failure is not none { return none }
      trials = try_grid_losses(study, setting, current)
      @failure = first_failure(study, trials)
      if @failure is not none { return none }
      below = @rungs.last()?.peaks else Peaks {}
      peaks = highest_peaks(below, trials)
      prove every ceiling: Peaks {
        peaks.are_under(ceiling) == losses_under_up_to(study, setting, current, ceiling)
      } by {
        one_rung_up(study, setting, at, ceiling)
      }

      @rungs.push(Rung { current, peaks })
    }

    if current >= cut_out and tides.all(tide => generates_within(tide, current)) {
      return @rungs[at]
    }
  }

  none
}

// The controller cuts out on a lagging average of a turbulent current. So in a tide it may break a
// limit, or go on generating in faster water than its cut-out, even above the top of the range.
// The grid losses have to be survived there too, or the next cut-out down is tried.
pub fn assess(study: Study, setting: Setting) -> Assessment {
  claim is_highest_safe(study, setting, result.rating)
  claim if result.rating is some(rating) {
    rating.energy_kwh == energy_at(study, setting, rating.cut_out)
  }

  claim if result.rating is some(rating) { does_no_harm(study, setting, rating.cut_out) }
  claim if result.rating is some(rating) { has_right_peaks(study, setting, rating) }
  claim if result.rating is some(rating) {
    is_downtime_tide(study, setting, rating.cut_out, rating.downtime_tide)
  }

  var ladder = Ladder {}
  _ = ladder.climb(study, setting, study.cut_out.highest_m_s, [])
  cut_outs = ladder.rungs.map(rung => rung.current)
  var obstacle = ladder.failure.map(trial => Obstacle.failed(trial))
  for cut_out in reverse cut_outs {
    if cut_out < study.cut_out.lowest_m_s { break }
    tried = try_tides(study, setting, cut_out)
    tides = tried.all()
    if first_failure(study, tides) is some(broken) {
      obstacle = :failed(broken)
    } else if ladder.climb(study, setting, cut_out, tides) is some(top) {
      rating = rate(cut_out, top, tides, tried.energy_kwh, tried.downtime_tide)
      prove are_rated_peaks(study, setting, rating, top.current)
      prove is_top(study, setting, cut_out, top.current)
      return Assessment { rating, obstacle }
    } else {
      obstacle = overrun(tides, ladder.rungs[ladder.rungs.size - 1].current)
    }
  }

  Assessment { rating: none, obstacle }
}

fn overrun(tides: [Trial], survived_up_to: Current) -> Obstacle {
  tide = tides.first_where(tide => not generates_within(tide, survived_up_to))
    else panic("a tide went above the rungs")
  :overran(tide, survived_up_to)
}

// The peaks include the grid losses up to `top`.
fn rate(
  cut_out: Current,
  top: Rung,
  tides: [Trial],
  energy_kwh: F64,
  downtime_tide: Int?,
) -> Rating {
  // Each run's energy is finite, so it would take one tide's overflowing up and another's down.
  if energy_kwh.is_nan() { panic("the tides' energies don't add up to a number") }
  Rating { cut_out, energy_kwh, peaks: highest_peaks(top.peaks, tides), downtime_tide }
}

// No rated setting has more energy, and none that's listed earlier has as much.
spec fn is_best(assessments: [Assessment], choice: Int?) -> Bool {
  at = choice else return every other in assessments { other.rating is none }
  0 <= at < assessments.size
    and assessments[at].rating is some(chosen)
    and every place, other in assessments {
      if other.rating is some(rival) {
        rival.energy_kwh <= chosen.energy_kwh
          and if place < at { rival.energy_kwh < chosen.energy_kwh }
      }
    }
}

// The position of the rated setting with the most energy. A tie goes to the one that's listed
// first.
pub fn recommend(assessments: [Assessment]) -> Int? {
  // A NaN that came first would never be beaten.
  proved require every assessment in assessments {
    if assessment.rating is some(rating) { not rating.energy_kwh.is_nan() }
  }

  claim is_best(assessments, result)

  var best: Int? = none, most = 0.0
  for at, assessment in assessments {
    invariant if best is some(chosen) {
      assessments[chosen].rating is some(its) and identical(its.energy_kwh, most)
    }

    rating = assessment.rating else continue
    if best is none or rating.energy_kwh > most {
      best = at
      most = rating.energy_kwh
    }
  }

  best
}

pub data Comparison { assessments: List<Assessment>, recommended: Int? }

// With no clock, file or random numbers to use, it always gives the same answer for a study.
pub fn compare(study: Study) -> Comparison uses nothing {
  claim is_best(result.assessments, result.recommended)
  claim if result.recommended is some(at) {
    at < study.settings.size
      and result.assessments[at].rating is some(rating)
      and is_safe_cut_out(study, study.settings[at], rating.cut_out)
  }

  claim every at, assessment in result.assessments {
    if assessment.rating is some(rating) { does_no_harm(study, study.settings[at], rating.cut_out) }
  }

  claim result.assessments.size == study.settings.size
  claim every at, assessment in result.assessments {
    is_highest_safe(study, study.settings[at], assessment.rating)
  }

  claim every at, assessment in result.assessments {
    if assessment.rating is some(rating) {
      rating.energy_kwh == energy_at(study, study.settings[at], rating.cut_out)
        and has_right_peaks(study, study.settings[at], rating)
        and is_downtime_tide(study, study.settings[at], rating.cut_out, rating.downtime_tide)
    }
  }

  assessments = parallel.map(study.settings, setting => assess(study, setting))
  Comparison { recommended: recommend(assessments), assessments }
}
