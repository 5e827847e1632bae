// A friction brake on the generator's end of the shaft, which fades as it heats.
import ./lookup { Table }
import ./quantity { NonNegative, Positive }
import ./setting { Setting }
import ./step_count { are_fewest_steps, steps_to_cover }
import ./study { Study }

pub data Design {
  torque_knm: Positive,
  delay_s: NonNegative,  // From the trip until the pads touch, including the time to detect it.
  heat_capacity_kj_per_k: Positive,
  cooling_kw_per_k: NonNegative,
  fade: Table,  // The share of torque_knm that's left at each temperature.
}

// How a setting's brake comes on.
pub data Timing { step_s: F64, delay_s: F64, delay_steps: Int, ramp_s: F64 }

pub fn Timing.new(study: Study, setting: Setting) -> Timing {
  claim result.is_that_of(study, setting)

  Timing {
    step_s: study.time_step_s,
    delay_s: study.brake.delay_s,
    delay_steps: steps_to_cover(study.brake.delay_s, study.time_step_s),
    ramp_s: setting.brake_ramp_s,
  }
}

// The times are the study's and the setting's, and the delay is the fewest steps that cover it.
pub spec fn Timing.is_that_of(self, study: Study, setting: Setting) -> Bool {
  are_fewest_steps(@delay_steps, study.brake.delay_s, study.time_step_s)
    and identical(@step_s, study.time_step_s)
    and identical(@delay_s, study.brake.delay_s)
    and identical(@ramp_s, setting.brake_ramp_s)
}

pub type Call = released | since(step: Size) | since_before_the_run

pub type Brake { pub readonly temperature: F64, pub readonly call: Call }

pub fn Brake.released(temperature: F64) -> Brake { Brake { temperature, call: :released } }

pub fn Brake.applied(temperature: F64) -> Brake {
  Brake { temperature, call: :since_before_the_run }
}

// None of it until the delay is over, and then more and more until the ramp is.
pub spec fn Brake.share_applied(self, timing: Timing, step: Size) -> F64 {
  :since(first) = @call else return if @call is :released { 0.0 } else { 1.0 }
  if step - first < timing.delay_steps { return 0.0 }
  pressing = max(F64(step) * timing.step_s - F64(first) * timing.step_s - timing.delay_s, 0.0)
  if pressing >= timing.ramp_s { 1.0 } else { pressing / timing.ramp_s }
}

// Calls for the brake or releases it, and returns how far it's applied, from 0 to 1. A second call,
// as when the grid drops during a stop, doesn't start the delay again.
pub fn Brake.command(edit self, timing: Timing, is_called: Bool, step: Size) -> F64 {
  claim @call
    == if not is_called {
      Call.released
    } else if (old @call) is :released {
      Call.since(step)
    } else {
      old @call
    }

  claim identical(result, @share_applied(timing, step))
  claim identical(@temperature, old @temperature)

  if not is_called {
    @call = :released
    return 0.0
  }

  if @call is :released { @call = :since(step) }
  :since(first) = @call else return 1.0
  if step - first < timing.delay_steps { return 0.0 }

  // The delay is up, even if rounding makes it seem a hair short.
  pressing = max(F64(step) * timing.step_s - F64(first) * timing.step_s - timing.delay_s, 0.0)
  if pressing >= timing.ramp_s { 1.0 } else { pressing / timing.ramp_s }
}

// The most torque that the brake can give, at full pressure and its present temperature.
pub fn Brake.grip(self, design: Design) -> F64 {
  design.torque_knm * lookup.value_at(design.fade, @temperature)
}

// Adds the friction's heat, and loses some to the water, over one step.
pub fn Brake.warm(edit self, design: Design, heat: F64, water_temperature: F64, seconds: F64) {
  above_water = @temperature - water_temperature + heat / design.heat_capacity_kj_per_k
  cooling = design.cooling_kw_per_k * seconds / design.heat_capacity_kj_per_k
  @temperature = water_temperature + above_water / (1.0 + cooling)
}
