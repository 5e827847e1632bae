// Tries a setting's grid losses up through the study's currents, and runs each current only once.
import ./loss_trials { try_grid_losses }
import ./outcome { Peaks }
import ./quantity { Current }
import ./safety {
  are_peaks_up_to, losses_do_no_harm, losses_do_no_harm_up_to, losses_under, losses_under_up_to,
  survives_grid_losses, survives_up_to,
}
import ./setting { Setting }
import ./study { Study }
import ./trial { Trial, first_failure, generates_within, highest_peaks }

// A current at which every grid loss was survived, and the peaks at it and all the currents below.
pub data Rung { current: Current, peaks: Peaks }

// How far up the study's currents a setting has been tried, and the grid loss that stopped it.
pub type Ladder { pub readonly rungs: List<Rung> = [], pub readonly failure: Trial? = none }

pub fn Ladder.new() -> Ladder { Ladder {} }

// Its rungs were survived, and a failure is at the next current up.
pub spec fn Ladder.is_right(self, study: Study, setting: Setting) -> Bool {
  are_survived(study, setting, @rungs)
    and if @failure is not none {
      @rungs.size < study.currents().size
        and not survives_grid_losses(study, setting, study.currents()[@rungs.size])
    }
}

// The rungs are the study's currents from the bottom, with none skipped.
spec fn are_survived(study: Study, setting: Setting, rungs: [Rung]) -> Bool {
  rungs.size <= study.currents().size and every at in 0..rungs.size {
    rungs[at].current == study.currents()[at]
      and survives_grid_losses(study, setting, rungs[at].current)
      and losses_do_no_harm(study, setting, rungs[at].current)
      and are_peaks_up_to(study, setting, rungs[at].current, rungs[at].peaks)
  }
}

// Returns the lowest rung that's at or above both the cut-out and every current that the tides
// found it generating in. It climbs no further than that, and returns none if a grid loss isn't
// survived on the way. It doesn't bisect, since stall and turbulence can let a setting pass at one
// current and fail at a slower one, which every tide goes through.
pub fn Ladder.climb(
  edit self,
  study: Study,
  setting: Setting,
  cut_out: Current,
  tides: [Trial],
) -> Rung? {
  proved require @is_right(study, setting)
  claim @is_right(study, setting)
  claim if result is some(top) {
    study.currents().has(top.current)
      and cut_out <= top.current
      and survives_up_to(study, setting, top.current)
      and every tide in tides { generates_within(tide, top.current) }
  }

  claim if result is some(top) { losses_do_no_harm_up_to(study, setting, top.current) }
  claim if result is some(top) { are_peaks_up_to(study, setting, top.current, top.peaks) }
  claim if result is some(top) {
    every lower in study.currents() {
      if cut_out <= lower < top.current {
        not every tide in tides { generates_within(tide, lower) }
      }
    }
  }

  // It has reached every current up to the cut-out that could be reached, and only gives up if no
  // current will do.
  claim every at, current in study.currents() {
    if current <= cut_out and survives_up_to(study, setting, current) { at < @rungs.size }
  }

  claim if result is none {
    every top in study.currents() {
      if cut_out <= top and every tide in tides { generates_within(tide, top) } {
        not survives_up_to(study, setting, top)
      }
    }
  }

  // With no tide to follow, it stays within the range.
  claim if (old @rungs).is_empty() and tides.is_empty() and cut_out == study.cut_out.highest_m_s {
    every rung in @rungs { rung.current <= cut_out }
  }

  for at, current in study.currents() {
    invariant @is_right(study, setting) and at <= @rungs.size

    if at == @rungs.size {
      if @failure is not none { return none }
      trials = try_grid_losses(study, setting, current)
      @failure = first_failure(study, trials)
      if @failure is not none { return none }
      below = @rungs.last()?.peaks else Peaks {}
      peaks = highest_peaks(below, trials)
      prove every ceiling: Peaks {
        peaks.are_under(ceiling) == losses_under_up_to(study, setting, current, ceiling)
      } by {
        one_rung_up(study, setting, at, ceiling)
      }

      @rungs.push(Rung { current, peaks })
    }

    if current >= cut_out and tides.all(tide => generates_within(tide, current)) {
      return @rungs[at]
    }
  }

  none
}

// A rung's peaks are those of the rung below, and of the grid losses at its own current.
proof fn one_rung_up(study: Study, setting: Setting, at: Int, ceiling: Peaks) {
  require 0 <= at < study.currents().size

  claim losses_under_up_to(study, setting, study.currents()[at], ceiling)
    == (losses_under(study, setting, study.currents()[at], ceiling)
      and if at == 0 {
        Peaks {}.are_under(ceiling)
      } else {
        losses_under_up_to(study, setting, study.currents()[at - 1], ceiling)
      })
}
