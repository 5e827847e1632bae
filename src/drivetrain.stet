// The rotor and the generator as two masses, on a shaft that twists. If there's a gearbox, every
// value is as it's seen from the rotor's side.
import math { tau }
import ./quantity { NonNegative, Positive }

pub data Design {
  rotor_inertia_t_m2: Positive,  // Including the water that moves with the blades.
  generator_inertia_t_m2: Positive,
  shaft_stiffness_knm_per_rad: Positive,
  shaft_damping_knm_s_per_rad: NonNegative,
}

// Speeds are in rad/s, and angles in radians.
pub data Motion {
  rotor_speed: F64 = 0.0,
  generator_speed: F64 = 0.0,
  twist: F64 = 0.0,
  azimuth: F64 = 0.0,
}

// `grip` is the most torque that the brake can give. It gives less if less will hold the shaft.
pub data Torques { water: F64, generator: F64, grip: F64 }

// What happened over one step. The energies are in kJ.
pub data Work { brake_torque: F64, brake_heat: F64, generator_input: F64 }

pub fn Motion.shaft_torque(self, design: Design) -> F64 {
  design.shaft_stiffness_knm_per_rad * @twist
    + design.shaft_damping_knm_s_per_rad * (@rotor_speed - @generator_speed)
}

// Friction takes up to `loss` from a speed. It can hold the shaft, but never drives it.
fn after_friction(speed: F64, loss: F64) -> F64 {
  claim if loss >= 0.0 and speed.is_finite() { min(speed, 0.0) <= result <= max(speed, 0.0) }

  if speed.abs() <= loss { 0.0 } else if speed > 0.0 { speed - loss } else { speed + loss }
}

// Steps the speeds first and the angles from the new speeds, so that ringing in the shaft neither
// grows nor dies away through the method's own error.
pub fn Motion.step(edit self, design: Design, torques: Torques, seconds: F64) -> Work {
  // The brake takes all that its grip can from the generator's speed, or else stops it.
  spec per_torque = seconds / design.generator_inertia_t_m2
  spec free =
    old @generator_speed + ((old self).shaft_torque(design) - torques.generator) * per_torque
  spec loss = torques.grip * per_torque
  claim if free > loss >= 0.0 { @generator_speed == free - loss }
  claim if -free > loss >= 0.0 { @generator_speed == free + loss }
  claim if free.abs() <= loss { @generator_speed == 0.0 }

  shaft = @shaft_torque(design)
  speed_per_torque = seconds / design.generator_inertia_t_m2
  unbraked = @generator_speed + (shaft - torques.generator) * speed_per_torque
  braked = after_friction(unbraked, torques.grip * speed_per_torque)
  brake_torque = (unbraked - braked) / speed_per_torque
  turned = (@generator_speed + braked) / 2.0 * seconds

  @generator_speed = braked
  @rotor_speed += (torques.water - shaft) * seconds / design.rotor_inertia_t_m2
  @twist += (@rotor_speed - @generator_speed) * seconds
  @azimuth = (@azimuth + @rotor_speed * seconds).floor_mod(tau)
  Work {
    brake_torque,
    brake_heat: (brake_torque * turned).abs(),
    generator_input: torques.generator * turned,
  }
}

// What `step` makes of this motion.
pub spec fn Motion.after(self, design: Design, torques: Torques, seconds: F64) -> Motion {
  var next = self
  _ = next.step(design, torques, seconds)
  next
}

// The longest step that follows the shaft's ringing and its damping closely.
pub fn Design.longest_step(self) -> F64 {
  inertia = 1.0 / (1.0 / @rotor_inertia_t_m2 + 1.0 / @generator_inertia_t_m2)
  period = tau * (inertia / @shaft_stiffness_knm_per_rad).sqrt()
  min(period / 25.0, 0.25 * inertia / @shaft_damping_knm_s_per_rad.abs())
}
