// A friction brake on the generator's end of the shaft, which fades as it heats.
import ./lookup { Table }
import ./quantity { NonNegative, Positive }

pub data Design {
  torque_knm: Positive,
  delay_s: NonNegative,  // From the trip until the pads touch, including the time to detect it.
  heat_capacity_kj_per_k: Positive,
  cooling_kw_per_k: NonNegative,
  fade: Table,  // The share of torque_knm that's left at each temperature.
}

pub type Brake {
  pub readonly temperature: F64,

  // When the brake was called for, or none while it's released.
  pub readonly called_at: F64? = none,
}

pub fn Brake.released(temperature: F64) -> Brake { Brake { temperature } }

pub fn Brake.applied(temperature: F64) -> Brake {
  Brake { temperature, called_at: -F64.infinity() }
}

// None of it until the delay is over, and then more and more until the ramp is.
pub spec fn Brake.share_applied(self, design: Design, now: F64, ramp: F64) -> F64 {
  called_at = @called_at else return 0.0
  pressing = now - called_at - design.delay_s
  if pressing < 0.0 { return 0.0 }
  if pressing >= ramp { 1.0 } else { pressing / ramp }
}

// Calls for the brake or releases it, and returns how far it's applied, from 0 to 1. A second call,
// as when the grid drops during a stop, doesn't start the delay again.
pub fn Brake.command(edit self, design: Design, is_called: Bool, now: F64, ramp: F64) -> F64 {
  claim identical(@called_at, if is_called { some((old @called_at) else now) } else { none })
  claim identical(result, @share_applied(design, now, ramp))
  claim identical(@temperature, old @temperature)

  if not is_called {
    @called_at = none
    return 0.0
  }

  called_at = @called_at else now
  @called_at = called_at
  pressing = now - called_at - design.delay_s
  if pressing < 0.0 { 0.0 } else if pressing >= ramp { 1.0 } else { pressing / ramp }
}

// The most torque that the brake can give, at full pressure and its present temperature.
pub fn Brake.grip(self, design: Design) -> F64 {
  design.torque_knm * lookup.value_at(design.fade, @temperature)
}

// Adds the friction's heat, and loses some to the water, over one step.
pub fn Brake.warm(edit self, design: Design, heat: F64, water_temperature: F64, seconds: F64) {
  above_water = @temperature - water_temperature + heat / design.heat_capacity_kj_per_k
  cooling = design.cooling_kw_per_k * seconds / design.heat_capacity_kj_per_k
  @temperature = water_temperature + above_water / (1.0 + cooling)
}
