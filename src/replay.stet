// Says what the steps of a run are, with no Outcome in between. Only claims use this.
import ./controller { Window }
import ./grid_loss { GridLoss }
import ./lookup
import ./setting { Setting }
import ./study { Study }
import ./tide { Tide }
import ./turbine { BrakeStart, Sample, Turbine }

// What a run puts the turbine through.
pub spec type Course = script(GridLoss, mean: F64) | tide(Tide)

pub spec fn Course.end(self) -> F64 {
  match self {
    :script(loss, _) => loss.duration_s
    :tide(tide) => tide.current[tide.current.size - 1].0
  }
}

pub spec fn Course.mean(self, now: F64) -> F64 {
  match self {
    :script(loss, mean) => mean * loss.swell(now)
    :tide(tide) => lookup.value_at(tide.current, now)
  }
}

pub spec fn Course.is_grid_up(self, from: F64, to: F64) -> Bool {
  :script(loss, _) = self else return true
  every outage in loss.outages {
    not (outage.at_s < to and from <= outage.at_s + outage.lasts_s)
  }
}

// The turbines that runs start with. To a proof, each is none if making it would panic or never
// end.
pub fn parked(study: Study, setting: Setting, window: Window, current: F64, seed: Int) -> Turbine? {
  Turbine.parked(study, setting, window, current, seed)
}

pub fn generating(
  study: Study,
  setting: Setting,
  current: F64,
  seed: Int,
  brake_start: BrakeStart,
  speed: F64,
) -> Turbine? {
  Turbine.generating(study, setting, current, seed, brake_start, speed)
}

// The turbine after one more step. To a proof, it's none if that step would panic or never end.
pub fn stepped(turbine: Turbine, mean: F64, is_grid_up: Bool) -> Turbine? {
  claim if result is some(next) {
    identical(next.study, turbine.study)
      and next.samples.size == turbine.samples.size + 1
      and identical(next.samples[..turbine.samples.size], turbine.samples)
      and identical(next.samples[turbine.samples.size].time_s, turbine.now())
      and identical(next.samples[turbine.samples.size].mean_m_s, mean)
      and next.samples[turbine.samples.size].is_grid_up == is_grid_up
  }

  var next = copy turbine
  _ = next.step(mean, is_grid_up)
  next
}

// The turbine after `count` steps of this course.
pub spec fn Course.follow(self, start: Turbine, count: Int) -> Turbine {
  if count <= 0 { return start }
  before = @follow(start, count - 1)
  stepped(before, @mean(before.now()), @is_grid_up(before.now(), before.step_end())) else before
}

// When a step starts. One that's too late to be counted never does.
pub spec fn start_of(step: Int, seconds: F64) -> F64 {
  if 0 <= step <= Int.max_value() { F64(step) * seconds } else { F64.infinity() }
}

// The sample is that of step number `at`, by the end of the course, in its water and on its grid.
pub spec fn Course.is_step(self, at: Int, sample: Sample, seconds: F64) -> Bool {
  opaque
  identical(sample.time_s, start_of(at, seconds))
    and sample.time_s <= @end()
    and identical(sample.mean_m_s, @mean(sample.time_s))
    and sample.is_grid_up == @is_grid_up(sample.time_s, start_of(at + 1, seconds))
}

pub spec fn Course.is_met_by(self, samples: [Sample], seconds: F64) -> Bool {
  opaque
  every at, sample in samples { @is_step(at, sample, seconds) }
}

// The step after these would start past the end.
pub spec fn Course.is_over(self, samples: [Sample], seconds: F64) -> Bool {
  not (start_of(samples.size, seconds) <= @end())
}

pub spec fn Course.has_led(self, start: Turbine, turbine: Turbine) -> Bool {
  identical(turbine, @follow(start, turbine.samples.size))
    and @is_met_by(turbine.samples, turbine.study.time_step_s)
}

pub proof fn Course.goes_on(self, start: Turbine, before: Turbine, after: Turbine) {
  require @has_led(start, before), before.now() <= @end()
  require identical(
    stepped(before, @mean(before.now()), @is_grid_up(before.now(), before.step_end())),
    some(after),
  )

  claim @has_led(start, after)

  prove identical(before.step_end(), start_of(before.samples.size + 1, before.study.time_step_s))
  prove @is_step(before.samples.size, after.samples[before.samples.size], before.study.time_step_s)
}
