// Scripted losses of the grid, and trials of a setting against them.
import math { tau }
import ./exact { exactly }
import ./history { ends_braking, is_fault }
import ./lookup
import ./outcome { Outcome, is_survival, is_within }
import ./quantity { Current, Name, NonNegative, Positive, to_float }
import ./replay { Course }
import ./setting { Setting }
import ./start { Start }
import ./step_count { step_of }
import ./study { Study }
import ./turbine { Sample, Turbine }

pub data Outage { at_s: NonNegative, lasts_s: Positive }

// The mean current swells smoothly by `rise`, a share of itself, and falls back.
pub data Gust { at_s: NonNegative, lasts_s: Positive, rise: Positive }

pub data GridLoss { name: Name, duration_s: Positive, outages: List<Outage>, gust: Gust? }
  where not outages.is_empty() and lookup.is_rising(outages, outage => outage.at_s),
    "needs one outage or more, in order of time",
    outages.all(outage => outage.at_s < duration_s),
    "has an outage that starts after the script ends",
    (gust?.at_s else 0.0) < duration_s, "has a gust that starts after the script ends"

// The first and the last step that an outage covers. A short one can't fall between two.
data Span { first: Int, last: Int }

fn Outage.span(self, seconds: Positive) -> Span {
  Span {
    first: step_count.step_at(@at_s, seconds),
    last: step_count.step_at_end(@at_s, @lasts_s, seconds),
  }
}

pub fn GridLoss.swell(self, now: F64) -> F64 {
  gust = @gust else return 1.0
  phase = (now - gust.at_s) / gust.lasts_s
  if 0.0 < phase < 1.0 { 1.0 + gust.rise * (1.0 - (tau * phase).cos()) / 2.0 } else { 1.0 }
}

// The first `count` steps of a trial.
pub spec fn GridLoss.samples(
  self,
  study: Study,
  setting: Setting,
  current: Current,
  start: Start,
  count: Int,
) -> [Sample] {
  opaque
  initial = replay.generating(study, setting, to_float(current), start) else return []
  Course.script(self, to_float(current)).follow(initial, count).samples
}

// It had stopped generating, or had reached its trip speed, by the time that the grid first
// dropped. A step's speed is that at its start, so the outage's own step counts too.
spec fn trips_early(setting: Setting, samples: [Sample]) -> Bool {
  any at, sample in samples {
    (sample.is_grid_up and sample.mode is not :generating
        or sample.rotor_rpm.abs() >= setting.trip_rpm)
      and every earlier in 0..at { samples[earlier].is_grid_up }
  }
}

// The step that the outage starts in is a fault.
spec fn is_felt(outage: Outage, samples: [Sample], seconds: Positive) -> Bool {
  opaque
  samples.get(step_of(exactly(outage.at_s), seconds)) is some(sample) and is_fault(sample)
}

// These steps are the whole script, every outage tested the turbine, and it came to no harm. Only a
// start that may trip is let off generating until the grid drops.
spec fn GridLoss.is_ridden_out(
  self,
  study: Study,
  setting: Setting,
  current: Current,
  start: Start,
  samples: [Sample],
) -> Bool {
  opaque
  course = Course.script(self, to_float(current))
  course.is_met_by(samples, study.time_step_s)
    and course.is_over(samples, study.time_step_s)
    and (every outage in @outages { is_felt(outage, samples, study.time_step_s) })
    and (every sample in samples { sample.is_finite() and is_within(sample, study.limits) })
    and (start.may_trip() or not trips_early(setting, samples))
    and not ends_braking(samples)
}

// What surviving means for the turbine itself, with no Outcome to vouch for it.
pub spec fn GridLoss.does_no_harm(
  self,
  study: Study,
  setting: Setting,
  current: Current,
  start: Start,
) -> Bool {
  opaque
  any count: Size {
    @is_ridden_out(study, setting, current, start, @samples(study, setting, current, start, count))
  }
}

// Two starts that give the same turbine, and are let off the same trips, come to the same harm.
pub proof fn GridLoss.is_same_run(
  self,
  study: Study,
  setting: Setting,
  current: Current,
  one: Start,
  other: Start,
) {
  spec are_alike = one.seed == other.seed
    and one.brake == other.brake
    and identical(one.rotor_speed(), other.rotor_speed())
    and one.may_trip() == other.may_trip()

  claim if are_alike and @does_no_harm(study, setting, current, one) {
    @does_no_harm(study, setting, current, other)
  }

  prove if are_alike {
    identical(
      replay.generating(study, setting, to_float(current), one),
      replay.generating(study, setting, to_float(current), other),
    )
  }
}

proof fn GridLoss.is_all_felt(self, mean: F64, samples: [Sample], seconds: Positive) {
  require Course.script(self, mean).is_met_by(samples, seconds)
  require every outage in @outages {
    first = step_of(exactly(outage.at_s), seconds)
    0 <= first < samples.size
      and first <= step_of(exactly(outage.at_s) + exactly(outage.lasts_s), seconds)
  }

  require every sample in samples {
    if not sample.is_grid_up { is_fault(sample) }
  }

  claim every outage in @outages { is_felt(outage, samples, seconds) }
}

// Runs the script in a mean current of `current`, and shows each step to `watch`.
pub fn GridLoss.run<E>(
  self,
  study: Study,
  setting: Setting,
  current: Current,
  start: Start,
  watch: fn(Sample) fails E,
) -> Outcome {
  // The outcome is that of every step of the whole script.
  claim if succeeds {
    course = Course.script(self, to_float(current))
    samples = @samples(study, setting, current, start, result.steps)
    course.is_met_by(samples, study.time_step_s)
      and course.is_over(samples, study.time_step_s)
      and result.sums_up(samples, study.time_step_s)
      and result.tripped_early == (not start.may_trip() and trips_early(setting, samples))
      and result.is_still_braking == ends_braking(samples)
  }

  claim if succeeds and is_survival(result, study.limits) {
    @does_no_harm(study, setting, current, start)
  }

  last_step = step_count.step_at(@duration_s, study.time_step_s)
  spans = @outages.map(outage => outage.span(study.time_step_s))
  if spans.any(span => span.first > last_step) { panic("an outage starts before its script ends") }

  mean = to_float(current)
  var turbine = Turbine.generating(study, setting, mean, start)
  var outcome = Outcome {}, has_lost_grid = false
  spec course = Course.script(self, mean)
  spec initial = turbine
  prove identical(replay.generating(study, setting, mean, start), some(initial))
  while turbine.steps <= last_step {
    invariant course.has_led(initial, turbine) and identical(turbine.study, study)
    invariant outcome.sums_up(turbine.samples, study.time_step_s)
    invariant if outcome.peaks.are_within(study.limits) {
      every sample in turbine.samples { is_within(sample, study.limits) }
    }

    invariant has_lost_grid == any sample in turbine.samples { not sample.is_grid_up }
    invariant outcome.tripped_early
      == (not start.may_trip() and trips_early(setting, turbine.samples))
    invariant outcome.is_still_braking == ends_braking(turbine.samples)

    spec before = turbine
    is_grid_up = not spans.any(span => span.first <= turbine.steps <= span.last)
    sample = turbine.step(mean * @swell(turbine.now()), is_grid_up)
    prove is_grid_up == course.is_grid_up(before.steps, study.time_step_s)
    prove identical(replay.stepped(before, mean * @swell(before.now()), is_grid_up), some(turbine))
    proof course.goes_on(initial, before, turbine)

    // In the outage's own step it's in a fault either way, and only its speed shows a trip.
    has_tripped =
      is_grid_up and sample.mode is not :generating or sample.rotor_rpm.abs() >= setting.trip_rpm
    if has_tripped and not has_lost_grid and not start.may_trip() { outcome.tripped_early = true }
    if not is_grid_up { has_lost_grid = true }
    outcome.is_still_braking = sample.mode.is_braking()
    spec so_far = outcome
    outcome.record(sample, study.time_step_s)
    proof outcome.goes_on(so_far, before.samples, sample, study.time_step_s)
    watch(sample)
  }

  prove course.is_over(turbine.samples, study.time_step_s)
  proof @is_all_felt(mean, turbine.samples, study.time_step_s)
  prove if is_survival(outcome, study.limits) {
    @is_ridden_out(study, setting, current, start, turbine.samples)
  }

  outcome
}
