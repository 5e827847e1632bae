// What a run of the turbine came to, and whether that's acceptable.
import ./quantity { Finite, Positive }
import ./turbine { Sample }
import ./usage { Usage }

pub data Limits { speed_rpm: Positive, shaft_torque_knm: Positive, brake_c: Finite }

// Each peak is a size, whatever the direction. `max` keeps a NaN, so a step that broke down can't
// be hidden by the steps after it.
pub data Peaks {
  speed_rpm: F64 = 0.0,  // Of either end of the shaft.
  shaft_knm: F64 = 0.0,
  brake_c: F64 = -F64.infinity(),
  thrust_kn: F64 = 0.0,
  root_bending_knm: F64 = 0.0,
}

// False for a NaN.
pub spec fn is_within(sample: Sample, limits: Limits) -> Bool {
  opaque
  sample.rotor_rpm.abs() <= limits.speed_rpm
    and sample.generator_rpm.abs() <= limits.speed_rpm
    and sample.shaft_knm.abs() <= limits.shaft_torque_knm
    and sample.brake_c <= limits.brake_c
}

pub fn Peaks.record(edit self, sample: Sample) {
  // A step that's over a limit, or is NaN, is never missed and never forgotten.
  claim every limits: Limits {
    @are_within(limits) == ((old self).are_within(limits) and is_within(sample, limits))
  }

  claim every ceiling: Peaks {
    @are_under(ceiling) == ((old self).are_under(ceiling) and is_under(sample, ceiling))
  }

  self = @merged(Peaks {
    speed_rpm: max(sample.rotor_rpm.abs(), sample.generator_rpm.abs()),
    shaft_knm: sample.shaft_knm.abs(),
    brake_c: sample.brake_c,
    thrust_kn: sample.thrust_kn.abs(),
    root_bending_knm: sample.root_bending_knm.abs(),
  })
}

// Two sets of peaks that are under just the same ceilings are equal. So a claim about every ceiling
// says that peaks are neither understated nor overstated. A NaN is under none.
pub spec fn Peaks.are_under(self, ceiling: Peaks) -> Bool {
  @speed_rpm <= ceiling.speed_rpm
    and @shaft_knm <= ceiling.shaft_knm
    and @brake_c <= ceiling.brake_c
    and @thrust_kn <= ceiling.thrust_kn
    and @root_bending_knm <= ceiling.root_bending_knm
}

pub fn Peaks.merged(self, other: Peaks) -> Peaks {
  claim every ceiling: Peaks {
    result.are_under(ceiling) == (@are_under(ceiling) and other.are_under(ceiling))
  }

  Peaks {
    speed_rpm: max(@speed_rpm, other.speed_rpm),
    shaft_knm: max(@shaft_knm, other.shaft_knm),
    brake_c: max(@brake_c, other.brake_c),
    thrust_kn: max(@thrust_kn, other.thrust_kn),
    root_bending_knm: max(@root_bending_knm, other.root_bending_knm),
  }
}

pub fn Peaks.are_within(self, limits: Limits) -> Bool {
  @speed_rpm <= limits.speed_rpm
    and @shaft_knm <= limits.shaft_torque_knm
    and @brake_c <= limits.brake_c
}

pub data Outcome {
  steps: Size = 0,
  peaks: Peaks = Peaks {},
  energy_kwh: F64 = 0.0,
  usage: Usage = Usage {},
  generated_up_to: F64 = 0.0,      // The fastest mean current that a tide found it generating in.
  tripped_early: Bool = false,     // It stopped generating before a scripted loss could test it.
  is_still_braking: Bool = false,  // The script or the tide ended in the middle of a stop.
  is_cut_short: Bool = false,      // A tide broke a limit or broke down, even at its last step.
  ends_in_downtime: Bool = false,  // A tide ended before an overspeed's downtime was up.
  has_diverged: Bool = false,      // Some number at some step was infinite or NaN.
}

pub fn Outcome.record(edit self, sample: Sample, seconds: F64) {
  claim @is_next(old self, sample, seconds)
  claim every limits: Limits {
    @peaks.are_within(limits) == ((old @peaks).are_within(limits) and is_within(sample, limits))
  }

  @steps += 1
  @peaks.record(sample)
  @usage.record(sample.mode)
  @energy_kwh += sample.power_kw * seconds / 3600.0
  if not sample.is_finite() { @has_diverged = true }
}

pub spec fn is_under(sample: Sample, ceiling: Peaks) -> Bool {
  sample.rotor_rpm.abs() <= ceiling.speed_rpm
    and sample.generator_rpm.abs() <= ceiling.speed_rpm
    and sample.shaft_knm.abs() <= ceiling.shaft_knm
    and sample.brake_c <= ceiling.brake_c
    and sample.thrust_kn.abs() <= ceiling.thrust_kn
    and sample.root_bending_knm.abs() <= ceiling.root_bending_knm
}

pub spec fn Peaks.are_those_of(self, samples: [Sample]) -> Bool {
  opaque
  every ceiling: Peaks {
    @are_under(ceiling)
      == (Peaks {}.are_under(ceiling) and every sample in samples { is_under(sample, ceiling) })
  }
}

// The outcome has counted each of these steps once, and nothing else.
pub spec fn Outcome.sums_up(self, samples: [Sample], seconds: F64) -> Bool {
  @steps == samples.size
    and @peaks.are_those_of(samples)
    and @usage.is_that_of(samples)
    and identical(@energy_kwh, samples.sum(sample => sample.power_kw * seconds / 3600.0))
    and @has_diverged == any sample in samples { not sample.is_finite() }
}

// What `record` makes of an outcome.
pub spec fn Outcome.is_next(self, before: Outcome, sample: Sample, seconds: F64) -> Bool {
  opaque
  @steps == before.steps + 1
    and @usage.is_next(before.usage, sample.mode)
    and identical(@energy_kwh, before.energy_kwh + sample.power_kw * seconds / 3600.0)
    and @has_diverged == (before.has_diverged or not sample.is_finite())
    and every ceiling: Peaks {
      @peaks.are_under(ceiling) == (before.peaks.are_under(ceiling) and is_under(sample, ceiling))
    }
}

pub proof fn Outcome.goes_on(self, before: Outcome, samples: [Sample], next: Sample, seconds: F64) {
  require before.sums_up(samples, seconds), @is_next(before, next, seconds)

  claim @sums_up(samples + [next], seconds)

  @usage.goes_on(before.usage, samples, next)
}

pub type Problem = diverged | too_fast | too_much_torque | too_hot | tripped_early | still_braking

// A step's numbers weren't all finite, or the totals that the verdict goes by aren't.
pub fn Outcome.has_broken_down(self) -> Bool {
  @has_diverged
    or not (@peaks.speed_rpm.is_finite()
      and @peaks.shaft_knm.is_finite()
      and @peaks.brake_c.is_finite()
      and @energy_kwh.is_finite())
}

// The turbine survived if this is empty.
pub fn Outcome.problems(self, limits: Limits) -> List<Problem> {
  if @has_broken_down() { return [:diverged] }

  peaks = @peaks
  var problems = List<Problem>()
  if peaks.speed_rpm > limits.speed_rpm { problems.push(:too_fast) }
  if peaks.shaft_knm > limits.shaft_torque_knm { problems.push(:too_much_torque) }
  if peaks.brake_c > limits.brake_c { problems.push(:too_hot) }
  if @tripped_early { problems.push(:tripped_early) }
  if @is_still_braking { problems.push(:still_braking) }
  problems
}

pub fn Outcome.survived(self, limits: Limits) -> Bool {
  claim result == is_survival(self, limits)

  @problems(limits).is_empty()
}

pub spec fn is_survival(outcome: Outcome, limits: Limits) -> Bool {
  -F64.infinity() < outcome.peaks.speed_rpm <= limits.speed_rpm
    and -F64.infinity() < outcome.peaks.shaft_knm <= limits.shaft_torque_knm
    and -F64.infinity() < outcome.peaks.brake_c <= limits.brake_c
    and outcome.energy_kwh.is_finite()
    and not outcome.has_diverged
    and not outcome.tripped_early
    and not outcome.is_still_braking
}
