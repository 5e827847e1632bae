// A tide's current profile, and a run of the turbine through it with the grid up.
import ./controller { Window }
import ./history { ends_braking, ends_in_downtime }
import ./lookup { Table }
import ./outcome { Outcome, is_survival, is_within }
import ./quantity { Current, Name, NonNegative, to_float }
import ./replay { Course }
import ./setting { Setting }
import ./step_count
import ./study { Study }
import ./turbine { Sample, Turbine }

pub type DistinctSeeds = List<Int>
  where not it.is_empty() and Set.of(it).size == it.size, "needs one or more, all different"

// `current` has rows of the time in seconds and the mean current at the hub in m/s.
pub data Tide {
  name: Name,
  seed: Int? = none,
  seeds: DistinctSeeds? = none,
  per_year: NonNegative? = none,  // How many times a year it comes.
  current: Table,
}
  where lookup.start(current) == 0.0, "needs a current that starts at time 0",
    (seed is none) != (seeds is none), "needs either seed or seeds, and not both"

// The seeds that the tide is run in, as they're listed.
pub fn Tide.all_seeds(self) -> List<Int> {
  claim not result.is_empty()
  claim if @seed is some(only) { result == [only] }
  claim if @seeds is some(listed) { result == listed }

  if @seed is some(only) { return [only] }
  @seeds else panic("a tide has seed or seeds")
}

// The mean of a figure over the tide's runs, times `per_year` if it has that.
pub fn Tide.weighted_mean(self, total: F64, runs: Int) -> F64 {
  mean = total / F64(runs)
  times = @per_year else return mean

  // A tide that never comes adds nothing, even if its total has overflowed.
  if times == 0.0 { 0.0 } else { mean * times }
}

// The first `count` steps of a run.
pub spec fn Tide.samples(
  self,
  study: Study,
  setting: Setting,
  cut_out: Current,
  seed: Int,
  count: Int,
) -> [Sample] {
  opaque
  window = Window {
    cut_in: to_float(study.controller.cut_in_m_s),
    cut_out: to_float(cut_out),
    margin: study.controller.restart_margin_m_s,
  }

  initial =
    replay.parked(study, setting, window, lookup.value_at(@current, 0.0), seed) else return []
  Course.tide(self).follow(initial, count).samples
}

// `fastest` is the fastest mean current at a step that was generating, or 0 if none was.
spec fn is_fastest_generating(fastest: F64, samples: [Sample]) -> Bool {
  opaque
  every ceiling: F64 {
    (fastest <= ceiling)
      == (0.0 <= ceiling and every sample in samples {
        if sample.mode is :generating { sample.mean_m_s <= ceiling }
      })
  }
}

// These steps are the whole tide. It came to no harm, left no stop unfinished, and never generated
// above `top`.
spec fn Tide.is_ridden_out(self, study: Study, top: F64, samples: [Sample]) -> Bool {
  opaque
  Course.tide(self).is_met_by(samples, study.time_step_s)
    and Course.tide(self).is_over(samples, study.time_step_s)
    and not ends_braking(samples)
    and every sample in samples {
      sample.is_finite()
        and is_within(sample, study.limits)
        and if sample.mode is :generating { sample.mean_m_s <= top }
    }
}

// What surviving means for the turbine itself, with no Outcome to vouch for it.
pub spec fn Tide.does_no_harm(
  self,
  study: Study,
  setting: Setting,
  cut_out: Current,
  seed: Int,
  top: F64,
) -> Bool {
  opaque
  any count: Size {
    @is_ridden_out(study, top, @samples(study, setting, cut_out, seed, count))
  }
}

// Runs from a parked start, and shows each step to `watch`. The run ends as soon as a limit is
// broken, since the turbine wouldn't be running after that. A stop that's cut short in that way
// doesn't count as still braking.
pub fn Tide.run<E>(
  self,
  study: Study,
  setting: Setting,
  cut_out: Current,
  seed: Int,
  watch: fn(Sample) fails E,
) -> Outcome {
  // The outcome is that of every step of the whole tide, or else up to the first that broke a
  // limit.
  claim if succeeds {
    samples = @samples(study, setting, cut_out, seed, result.steps)
    Course.tide(self).is_met_by(samples, study.time_step_s)
      and (Course.tide(self).is_over(samples, study.time_step_s)
        or samples.last() is some(latest) and not is_within(latest, study.limits))
      and (every at in 0..samples.size - 1 { is_within(samples[at], study.limits) })
      and result.sums_up(samples, study.time_step_s)
      and is_fastest_generating(result.generated_up_to, samples)
      and not result.tripped_early
      and result.is_still_braking
        == (ends_braking(samples) and result.peaks.are_within(study.limits))
  }

  claim if succeeds {
    samples = @samples(study, setting, cut_out, seed, result.steps)
    any downtime: Int {
      study.is_downtime(downtime) and result.ends_in_downtime == ends_in_downtime(samples, downtime)
    }
  }

  claim if succeeds and is_survival(result, study.limits) {
    every top: F64 {
      if result.generated_up_to <= top { @does_no_harm(study, setting, cut_out, seed, top) }
    }
  }

  window = Window {
    cut_in: to_float(study.controller.cut_in_m_s),
    cut_out: to_float(cut_out),
    margin: study.controller.restart_margin_m_s,
  }

  var turbine = Turbine.parked(study, setting, window, lookup.value_at(@current, 0.0), seed)
  var outcome = Outcome {}
  spec course = Course.tide(self)
  spec initial = turbine
  prove identical(
    replay.parked(study, setting, window, lookup.value_at(@current, 0.0), seed),
    some(initial),
  )
  last_step = step_count.step_at(lookup.end(@current), study.time_step_s)
  while turbine.steps <= last_step {
    invariant course.has_led(initial, turbine) and identical(turbine.study, study)
    invariant outcome.sums_up(turbine.samples, study.time_step_s)
    invariant is_fastest_generating(outcome.generated_up_to, turbine.samples)
    invariant not outcome.tripped_early
    invariant outcome.is_still_braking == ends_braking(turbine.samples)
    invariant outcome.peaks.are_within(study.limits)
    invariant every sample in turbine.samples { is_within(sample, study.limits) }

    spec before = turbine
    mean = lookup.value_at(@current, turbine.now())
    sample = turbine.step(mean, true)
    prove identical(replay.stepped(before, mean, true), some(turbine))
    proof course.goes_on(initial, before, turbine)
    if sample.mode is :generating { outcome.generated_up_to = max(outcome.generated_up_to, mean) }
    prove is_fastest_generating(outcome.generated_up_to, turbine.samples)
    spec so_far = outcome
    outcome.record(sample, study.time_step_s)
    proof outcome.goes_on(so_far, before.samples, sample, study.time_step_s)
    watch(sample)
    prove outcome.peaks.are_within(study.limits) == is_within(sample, study.limits)
    is_intact = outcome.peaks.are_within(study.limits)
    outcome.is_still_braking = is_intact and sample.mode.is_braking()
    if not is_intact { break }
  }

  outcome.is_cut_short = not outcome.peaks.are_within(study.limits) or outcome.has_broken_down()
  outcome.ends_in_downtime = turbine.is_in_downtime()
  prove course.has_led(initial, turbine) and identical(turbine.study, study)
  prove identical(turbine.samples, @samples(study, setting, cut_out, seed, outcome.steps))
  prove every at in 0..turbine.samples.size - 1 { is_within(turbine.samples[at], study.limits) }
  prove course.is_over(turbine.samples, study.time_step_s)
    or turbine.samples.last() is some(latest) and not is_within(latest, study.limits)

  prove if is_survival(outcome, study.limits) {
    every sample in turbine.samples { is_within(sample, study.limits) }
  }

  prove every top: F64 {
    if is_survival(outcome, study.limits) and outcome.generated_up_to <= top {
      @is_ridden_out(study, top, turbine.samples)
    }
  }

  outcome
}
