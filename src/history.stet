// What has to be true of the steps that a turbine has taken, in any water and on any grid. Only
// claims use these rules, and they look at nothing but the samples, the study and the setting.
import ./controller { Reset }
import ./setting { Setting }
import ./study { Study }
import ./turbine { Sample }

pub spec fn is_fault(sample: Sample) -> Bool { sample.mode is :emergency_stop(_) | :locked_out(_) }

pub spec fn is_at_rest(study: Study, sample: Sample) -> Bool {
  sample.rotor_rpm.abs() <= study.controller.standstill_rpm
    and sample.generator_rpm.abs() <= study.controller.standstill_rpm
}

// A stop of either kind is under way at the last step, so the rest of its loads haven't been seen.
pub spec fn ends_braking(steps: [Sample]) -> Bool {
  steps.last() is some(latest) and latest.mode is :stopping | :emergency_stop(_)
}

// Losing the grid or reaching the trip speed is a fault at that very step, and drops the load.
pub spec fn trips(study: Study, setting: Setting, sample: Sample) -> Bool {
  (if not sample.is_grid_up
      or sample.rotor_rpm.abs() >= setting.trip_rpm > study.controller.standstill_rpm {
    is_fault(sample)
  }) and if is_fault(sample) { sample.generator_knm == 0.0 }
}

// The grid has been up at every step from number `since` on.
pub spec fn has_had_grid(steps: [Sample], since: Int) -> Bool {
  opaque
  0 <= since < steps.size and every at in since..steps.size { steps[at].is_grid_up }
}

// Both ends of the shaft have been at rest at every step from number `since` on.
pub spec fn has_rested(study: Study, steps: [Sample], since: Int) -> Bool {
  opaque
  0 <= since < steps.size and every at in since..steps.size { is_at_rest(study, steps[at]) }
}

// All three reset conditions hold at the last of these steps.
pub spec fn may_reset(study: Study, reset: Reset, steps: [Sample]) -> Bool {
  opaque
  latest = steps.last() else return false
  latest.brake_c <= study.controller.reset.brake_at_most_c
    and (any since: Int {
      has_had_grid(steps, since) and steps.size - 1 - since >= reset.grid_up_steps
    })
    and any since: Int {
      has_rested(study, steps, since) and steps.size - 1 - since >= reset.at_rest_steps
    }
}

// A fault ends only when the reset conditions are met, and a start needs a parked, cool turbine.
pub spec fn restarts_safely(study: Study, reset: Reset, steps: [Sample]) -> Bool {
  opaque
  every at in 1..steps.size {
    (if is_fault(steps[at - 1]) and not is_fault(steps[at]) {
      may_reset(study, reset, steps[..=at])
    })
      and if steps[at].mode is :generating and steps[at - 1].mode is not :generating {
        steps[at - 1].mode is :parked
          and steps[at].brake_c <= study.controller.reset.brake_at_most_c
      }
  }
}

// How the rules carry over from some steps to those steps and one more.
pub proof fn one_more(study: Study, reset: Reset, steps: [Sample], next: Sample) {
  spec all = steps + [next]

  claim every since: Int {
    if next.is_grid_up and (has_had_grid(steps, since) or since == steps.size) {
      has_had_grid(all, since)
    }
  }

  claim every since: Int {
    if is_at_rest(study, next) and (has_rested(study, steps, since) or since == steps.size) {
      has_rested(study, all, since)
    }
  }

  claim if restarts_safely(study, reset, steps)
      and (if steps.last() is some(latest) {
        (if is_fault(latest) and not is_fault(next) { may_reset(study, reset, all) })
          and if next.mode is :generating and latest.mode is not :generating {
            latest.mode is :parked and next.brake_c <= study.controller.reset.brake_at_most_c
          }
      }) {
    restarts_safely(study, reset, all)
  }
}

pub spec fn is_overspeed(sample: Sample) -> Bool {
  sample.mode is :emergency_stop(:overspeed) | :locked_out(:overspeed)
}

// The last `count` steps are a fault, and the step before them isn't.
pub spec fn has_been_faulted(steps: [Sample], count: Int) -> Bool {
  opaque
  first = steps.size - count
  0 <= first <= steps.size
    and (every at in first..steps.size { is_fault(steps[at]) })
    and if first > 0 { not is_fault(steps[first - 1]) }
}

// The last step is an overspeed fault, and is less than its downtime after that fault's first.
pub spec fn ends_in_downtime(steps: [Sample], downtime: Int) -> Bool {
  opaque
  steps.last() is some(latest)
    and is_overspeed(latest)
    and any count: Int { has_been_faulted(steps, count) and count - 1 < downtime }
}

// Every overspeed fault is still there at each step that's less than `downtime` after its first.
pub spec fn stays_down(steps: [Sample], downtime: Int) -> Bool {
  opaque
  every began in 0..steps.size {
    if is_overspeed(steps[began]) and (began == 0 or not is_fault(steps[began - 1])) {
      every at in began..steps.size {
        if at - began < downtime { is_overspeed(steps[at]) }
      }
    }
  }
}

// How a fault's length and its downtime carry over to one more step.
pub proof fn one_more_down(steps: [Sample], next: Sample, count: Int, downtime: Int) {
  require has_been_faulted(steps, count), stays_down(steps, downtime)
  require if steps.last() is some(latest) and is_overspeed(latest) and count < downtime {
    is_overspeed(next)
  }

  claim has_been_faulted(steps + [next], if is_fault(next) { count + 1 } else { 0 })
  claim stays_down(steps + [next], downtime)
}
