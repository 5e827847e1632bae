// Finds the current at which a setting has to stop generating.
import ./ladder { Ladder, Rung }
import ./outcome { Peaks }
import ./quantity { Current }
import ./safety { are_rated_peaks, does_no_harm, has_right_peaks, is_highest_safe, is_top }
import ./setting { Setting }
import ./study { Study }
import ./tide_trials { energy_at, is_downtime_tide, try_tides }
import ./trial { Trial, first_failure, generates_within, highest_peaks }

// A cut-out that a setting has passed everything at. If the tides have `per_year`, the energy is a
// year's.
pub data Rating {
  cut_out: Current,
  energy_kwh: F64,
  peaks: Peaks,
  downtime_tide: Int? = none,  // The first tide with a run that ended in a downtime.
}

pub type Obstacle =
  | failed(Trial)
  // It generated where a grid loss might not be survived.
  | overran(Trial, survived_up_to: Current)

// `obstacle` is what ruled out the next cut-out up, or else the lowest one. There's
// none if the setting passed at the top of the range.
pub data Assessment { rating: Rating?, obstacle: Obstacle? }

// The controller cuts out on a lagging average of a turbulent current. So in a tide it may break a
// limit, or go on generating in faster water than its cut-out, even above the top of the range.
// The grid losses have to be survived there too, or the next cut-out down is tried.
pub fn assess(study: Study, setting: Setting) -> Assessment {
  claim is_highest_safe(study, setting, result.rating)
  claim if result.rating is some(rating) {
    rating.energy_kwh == energy_at(study, setting, rating.cut_out)
  }

  claim if result.rating is some(rating) { does_no_harm(study, setting, rating.cut_out) }
  claim if result.rating is some(rating) { has_right_peaks(study, setting, rating) }
  claim if result.rating is some(rating) {
    is_downtime_tide(study, setting, rating.cut_out, rating.downtime_tide)
  }

  var ladder = Ladder()
  _ = ladder.climb(study, setting, study.cut_out.highest_m_s, [])
  cut_outs = ladder.rungs.map(rung => rung.current)
  var obstacle = ladder.failure.map(trial => Obstacle.failed(trial))
  for cut_out in reverse cut_outs {
    if cut_out < study.cut_out.lowest_m_s { break }
    tried = try_tides(study, setting, cut_out)
    tides = tried.all()
    if first_failure(study, tides) is some(broken) {
      obstacle = :failed(broken)
    } else if ladder.climb(study, setting, cut_out, tides) is some(top) {
      rating = rate(cut_out, top, tides, tried.energy_kwh, tried.downtime_tide)
      prove are_rated_peaks(study, setting, rating, top.current)
      prove is_top(study, setting, cut_out, top.current)
      return Assessment { rating, obstacle }
    } else {
      obstacle = overrun(tides, ladder.rungs[ladder.rungs.size - 1].current)
    }
  }

  Assessment { rating: none, obstacle }
}

fn overrun(tides: [Trial], survived_up_to: Current) -> Obstacle {
  tide = tides.first_where(tide => not generates_within(tide, survived_up_to))
    else panic("a tide went above the rungs")
  :overran(tide, survived_up_to)
}

// The peaks include the grid losses up to `top`.
fn rate(
  cut_out: Current,
  top: Rung,
  tides: [Trial],
  energy_kwh: F64,
  downtime_tide: Int?,
) -> Rating {
  // Each run's energy is finite, so it would take one tide's overflowing up and another's down.
  if energy_kwh.is_nan() { panic("the tides' energies don't add up to a number") }
  Rating { cut_out, energy_kwh, peaks: highest_peaks(top.peaks, tides), downtime_tide }
}
