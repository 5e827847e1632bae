// The kinds of number that a study holds. None of them can be infinite or NaN.
//
// The physics is done in tonnes, metres and seconds, so that forces come out in kN, torques in
// kN·m, power in kW and energy in kJ, as a study gives them.
import math { tau }

pub type Finite = F64 where it.is_finite(), "must be a finite number"
pub type Positive = F64 where it.is_finite() and it > 0.0, "must be above 0"
pub type NonNegative = F64 where it.is_finite() and it >= 0.0, "must be 0 or more"
pub type Share = F64 where 0.0 < it <= 1.0, "must be above 0 and at most 1"

pub fn to_rpm(radians_per_second: F64) -> F64 { radians_per_second * (60.0 / tau) }
pub fn from_rpm(rpm: F64) -> F64 { rpm * (tau / 60.0) }

expect to_rpm(tau).is_near(60.0, 1e-12)
expect from_rpm(30.0).is_near(tau / 2.0, 1e-12)
