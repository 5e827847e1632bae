// Scripted losses of the grid, and trials of a setting against them.
import math { tau }
import ./lookup
import ./outcome { Outcome }
import ./quantity { Current, Name, NonNegative, Positive, to_float }
import ./setting { Setting }
import ./study { Study }
import ./turbine { Sample, Turbine }

pub data Outage { at_s: NonNegative, lasts_s: Positive }

// The mean current swells smoothly by `rise`, a share of itself, and falls back.
pub data Gust { at_s: NonNegative, lasts_s: Positive, rise: Positive }

pub data GridLoss { name: Name, duration_s: Positive, outages: List<Outage>, gust: Gust? }
  where not outages.is_empty() and lookup.is_rising(outages, outage => outage.at_s),
    "needs one outage or more, in order of time",
    outages.all(outage => outage.at_s < duration_s),
    "has an outage that starts after the script ends"

// An outage counts for every step that it touches, so a short one can't fall between two.
fn GridLoss.is_grid_up(self, from: F64, to: F64) -> Bool {
  not @outages.any(outage => outage.at_s < to and from <= outage.at_s + outage.lasts_s)
}

fn GridLoss.swell(self, now: F64) -> F64 {
  gust = @gust else return 1.0
  phase = (now - gust.at_s) / gust.lasts_s
  if 0.0 < phase < 1.0 { 1.0 + gust.rise * (1.0 - (tau * phase).cos()) / 2.0 } else { 1.0 }
}

// Runs the script in a mean current of `current`, and shows each step to `watch`.
pub fn GridLoss.run<E>(
  self,
  study: Study,
  setting: Setting,
  current: Current,
  seed: Int,
  watch: fn(Sample) fails E,
) -> Outcome {
  mean = to_float(current)
  var turbine = Turbine.generating(study, setting, mean, seed)
  var outcome = Outcome {}, has_lost_grid = false
  while turbine.now() <= @duration_s {
    is_grid_up = @is_grid_up(turbine.now(), turbine.step_end())
    sample = turbine.step(mean * @swell(turbine.now()), is_grid_up)
    if not is_grid_up { has_lost_grid = true }
    if not has_lost_grid and sample.mode is not :generating { outcome.tripped_early = true }
    outcome.is_still_braking = sample.mode is :emergency_stop(_)
    outcome.record(sample, study.time_step_s)
    watch(sample)
  }

  outcome
}
