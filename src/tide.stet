// A tide's current profile, and a run of the turbine through it with the grid up.
import ./controller { Window }
import ./lookup { Table }
import ./outcome { Outcome }
import ./quantity { Current, Name, to_float }
import ./setting { Setting }
import ./study { Study }
import ./turbine { Sample, Turbine }

// `current` has rows of the time in seconds and the mean current at the hub in m/s.
pub data Tide { name: Name, seed: Int, current: Table }
  where lookup.start(current) == 0.0, "needs a current that starts at time 0"

// Runs from a parked start, and shows each step to `watch`. The run ends as soon as a limit is
// broken, since the turbine wouldn't be running after that.
pub fn Tide.run<E>(
  self,
  study: Study,
  setting: Setting,
  cut_out: Current,
  watch: fn(Sample) fails E,
) -> Outcome {
  window = Window {
    cut_in: to_float(study.controller.cut_in_m_s),
    cut_out: to_float(cut_out),
    margin: study.controller.restart_margin_m_s,
  }

  var turbine = Turbine.parked(study, setting, window, lookup.value_at(@current, 0.0), @seed)
  var outcome = Outcome {}
  while turbine.now() <= lookup.end(@current) {
    mean = lookup.value_at(@current, turbine.now())
    sample = turbine.step(mean, true)
    if sample.mode is :generating { outcome.generated_up_to = max(outcome.generated_up_to, mean) }
    outcome.record(sample, study.time_step_s)
    watch(sample)
    if not outcome.peaks.are_within(study.limits) { break }
  }

  outcome
}
