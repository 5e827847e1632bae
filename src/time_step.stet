// How long a time step may be. With a longer one, a run would miss peaks or invent them.
import math { tau }
import ./quantity { from_rpm, to_float }
import ./study { Study }

pub data Bound { seconds: F64, reason: Text }

// However slowly the turbine's parts move, no step may be longer than this.
const max_step_s = 0.01

// A step that's within the bound. One that's worked out is shaved by 1%, so that the rounded figure
// is still short enough.
pub fn Bound.advice(self) -> F64 {
  if @seconds == max_step_s { @seconds } else { 0.99 * @seconds }
}

// The strictest of that limit and the bounds from each part of the turbine.
pub fn longest(study: Study) -> Bound {
  rotor = study.build_rotor()
  current = fastest_current(study)
  speed = from_rpm(study.limits.speed_rpm)
  masses = study.drivetrain
  var bounds: List<Bound> = [
    Bound { seconds: max_step_s, reason: "a brief peak" },
    Bound { seconds: masses.longest_step(), reason: "the shaft's ringing" },
    Bound { seconds: tau / 36.0 / speed, reason: "a blade's turn at the speed limit" },
    Bound { seconds: 0.5 * rotor.wake_response_time(current, speed), reason: "the wake" },
    Bound {
      seconds: 0.5 * masses.rotor_inertia_t_m2 / rotor.steepest_slope(current),
      reason: "the water's pull on the rotor",
    },
    Bound { seconds: 0.1 * study.site.eddy_length_m / current, reason: "a passing eddy" },
  ]

  for setting in study.settings {
    bounds.push(Bound {
      seconds: 0.5 * masses.generator_inertia_t_m2 / setting.steepest_slope(study.generator),
      reason: "the generator's gains in {setting.name}",
    })
  }

  bounds.min_by(bound => bound.seconds) else panic("there are always bounds")
}

// The fastest mean current that any run meets.
fn fastest_current(study: Study) -> F64 {
  trial = to_float(study.fastest_trial())
  var fastest = study.fastest_tide()
  for loss in study.grid_losses {
    fastest = max(fastest, trial * (1.0 + (loss.gust?.rise else 0.0)))
  }

  fastest
}
