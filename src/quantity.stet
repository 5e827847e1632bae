// The kinds of value that a study holds. None of its numbers can be infinite or NaN.
//
// The physics is done in tonnes, metres and seconds, so that forces come out in kN, torques in
// kN·m, power in kW and energy in kJ, as a study gives them.
import math { tau }

pub type Finite = F64 where it.is_finite(), "must be a finite number"
pub type Positive = F64 where it.is_finite() and it > 0.0, "must be above 0"
pub type NonNegative = F64 where it.is_finite() and it >= 0.0, "must be 0 or more"
pub type Share = F64 where 0.0 < it <= 1.0, "must be above 0 and at most 1"

// A current that's printed as a result is a whole number of cm/s, so rounding can't overstate it.
pub type WaterSpeed = Decimal(2)
pub const max_current: WaterSpeed = 100
pub type Current = WaterSpeed where 0 < it <= max_current, "must be from 0.01 to 100"

pub type Name = Text
  where not it.is_blank() and not it.chars.any(c => c.is_unsafe_to_print()),
    "must be printable, and not blank"

pub fn to_float(current: Current) -> F64 { F64(current.units) / 100.0 }
pub fn to_mwh(kwh: F64) -> F64 { kwh / 1000.0 }
pub fn to_rpm(radians_per_second: F64) -> F64 { radians_per_second * (60.0 / tau) }
pub fn from_rpm(rpm: F64) -> F64 { rpm * (tau / 60.0) }

expect to_rpm(tau).is_near(60.0, 1e-12)
expect from_rpm(30.0).is_near(tau / 2.0, 1e-12)

// Four significant figures or more, so that a tank model's numbers read as well as a full-size
// one's.
pub fn significant(value: F64) -> Text {
  if value == 0.0 or not value.is_finite() { return "{value}" }
  value.to_fixed((3.0 - value.abs().log10().floor()).to_int_clamped(0, 12))
}

expect [0.0, 0.012345, -2.5, 19.996, 123456.7].map(significant)
  == ["0", "0.01235", "-2.500", "20.00", "123457"]
