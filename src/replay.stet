// Says what the steps of a run are, with no Outcome in between. Only claims use this.
import ./controller { Window }
import ./exact { exactly }
import ./grid_loss { GridLoss }
import ./lookup
import ./quantity { Positive }
import ./setting { Setting }
import ./start { Start }
import ./step_count { step_of }
import ./study { Study }
import ./tide { Tide }
import ./turbine { Sample, Turbine }

// What a run puts the turbine through.
pub spec type Course = script(GridLoss, mean: F64) | tide(Tide)

pub spec fn Course.end(self) -> F64 {
  match self {
    :script(loss, _) => loss.duration_s
    :tide(tide) => tide.current[tide.current.size - 1].0
  }
}

pub spec fn Course.last_step(self, seconds: Positive) -> Int { step_of(exactly(@end()), seconds) }

pub spec fn Course.mean(self, now: F64) -> F64 {
  match self {
    :script(loss, mean) => mean * loss.swell(now)
    :tide(tide) => lookup.value_at(tide.current, now)
  }
}

// An outage covers the steps from the one that it starts in through the one that it ends in.
pub spec fn Course.is_grid_up(self, step: Int, seconds: Positive) -> Bool {
  :script(loss, _) = self else return true
  every outage in loss.outages {
    not (step_of(exactly(outage.at_s), seconds)
      <= step
      <= step_of(exactly(outage.at_s) + exactly(outage.lasts_s), seconds))
  }
}

// The turbines that runs start with. To a proof, each is none if making it would panic or never
// end.
pub fn parked(study: Study, setting: Setting, window: Window, current: F64, seed: Int) -> Turbine? {
  Turbine.parked(study, setting, window, current, seed)
}

pub fn generating(study: Study, setting: Setting, current: F64, start: Start) -> Turbine? {
  Turbine.generating(study, setting, current, start)
}

// The turbine after one more step. To a proof, it's none if that step would panic or never end.
pub fn stepped(turbine: Turbine, mean: F64, is_grid_up: Bool) -> Turbine? {
  claim if result is some(next) {
    identical(next.study, turbine.study)
      and next.samples.size == turbine.samples.size + 1
      and identical(next.samples[..turbine.samples.size], turbine.samples)
      and identical(next.samples[turbine.samples.size].time_s, turbine.now())
      and identical(next.samples[turbine.samples.size].mean_m_s, mean)
      and next.samples[turbine.samples.size].is_grid_up == is_grid_up
  }

  var next = copy turbine
  _ = next.step(mean, is_grid_up)
  next
}

// The turbine after `count` steps of this course.
pub spec fn Course.follow(self, initial: Turbine, count: Int) -> Turbine {
  if count <= 0 { return initial }
  before = @follow(initial, count - 1)
  stepped(before, @mean(before.now()), @is_grid_up(before.steps, before.study.time_step_s))
    else before
}

// When a step starts. One that's too late to be counted never does.
spec fn start_of(step: Int, seconds: Positive) -> F64 {
  if 0 <= step <= Int.max_value() { F64(step) * seconds } else { F64.infinity() }
}

// The sample is that of step number `at`, by the end of the course, in its water and on its grid.
pub spec fn Course.is_step(self, at: Int, sample: Sample, seconds: Positive) -> Bool {
  opaque
  identical(sample.time_s, start_of(at, seconds))
    and at <= @last_step(seconds)
    and identical(sample.mean_m_s, @mean(sample.time_s))
    and sample.is_grid_up == @is_grid_up(at, seconds)
}

pub spec fn Course.is_met_by(self, samples: [Sample], seconds: Positive) -> Bool {
  opaque
  every at, sample in samples { @is_step(at, sample, seconds) }
}

// The step after these would start past the end.
pub spec fn Course.is_over(self, samples: [Sample], seconds: Positive) -> Bool {
  samples.size > @last_step(seconds)
}

pub spec fn Course.has_led(self, initial: Turbine, turbine: Turbine) -> Bool {
  identical(turbine, @follow(initial, turbine.samples.size))
    and @is_met_by(turbine.samples, turbine.study.time_step_s)
}

pub proof fn Course.goes_on(self, initial: Turbine, before: Turbine, after: Turbine) {
  require @has_led(initial, before), before.steps <= @last_step(before.study.time_step_s)
  require identical(
    stepped(before, @mean(before.now()), @is_grid_up(before.steps, before.study.time_step_s)),
    some(after),
  )

  claim @has_led(initial, after)

  prove @is_step(before.samples.size, after.samples[before.samples.size], before.study.time_step_s)
}
