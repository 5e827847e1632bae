// How long a time step may be. With a longer one, a run would miss peaks or invent them.
import math { tau }
import ./quantity { from_rpm, to_float }
import ./study { Study }

// `advised_s` is a step to suggest, which is still within the bound once it's rounded for printing.
pub data Bound { seconds: F64, advised_s: F64, reason: Text }

// However slowly the turbine's parts move, no step may be longer than this.
const fixed_limit = Bound { seconds: 0.01, advised_s: 0.01, reason: "a brief peak" }

// A bound that's worked out isn't a round figure, so its advice is shaved by 1%.
fn worked_out(seconds: F64, reason: Str) -> Bound {
  Bound { seconds, advised_s: 0.99 * seconds, reason }
}

// The strictest of that limit and the bounds from each part of the turbine.
pub fn longest(study: Study) -> Bound {
  rotor = study.build_rotor()
  current = fastest_current(study)
  speed = from_rpm(study.limits.speed_rpm)
  masses = study.drivetrain
  var bounds: List<Bound> = [
    fixed_limit,
    worked_out(masses.longest_step(), "the shaft's ringing"),
    worked_out(tau / 36.0 / speed, "a blade's turn at the speed limit"),
    worked_out(0.5 * rotor.wake_response_time(current, speed), "the wake"),
    worked_out(
      0.5 * masses.rotor_inertia_t_m2 / rotor.steepest_slope(current),
      "the water's pull on the rotor",
    ),
    worked_out(0.1 * study.site.eddy_length_m / current, "a passing eddy"),
  ]

  for setting in study.settings {
    bounds.push(
      worked_out(
        0.5 * masses.generator_inertia_t_m2 / setting.steepest_slope(study.generator),
        "the generator's gains in {setting.name}",
      )
    )
  }

  bounds.min_by(bound => bound.seconds) else panic("there are always bounds")
}

// The fastest mean current that any run meets.
fn fastest_current(study: Study) -> F64 {
  trial = to_float(study.fastest_trial())
  var fastest = study.fastest_tide()
  for loss in study.grid_losses {
    fastest = max(fastest, trial * (1.0 + (loss.gust?.rise else 0.0)))
  }

  fastest
}
