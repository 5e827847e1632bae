// How long a time step may be, and which step a time is in. With a longer one, a run would miss
// peaks or invent them, and with too many, it would never finish.
import big { Integer }
import math { tau }
import ./lookup
import ./quantity { NonNegative, Positive, from_rpm, to_float }
import ./study { Study }

pub data Bound { seconds: F64, reason: Text }

// However slowly the turbine's parts move, no step may be longer than this.
const max_step_s = 0.01

// A step that's within the bound. One that's worked out is shaved by 1%, so that the rounded figure
// is still short enough.
pub fn Bound.advice(self) -> F64 {
  if @seconds == max_step_s { @seconds } else { 0.99 * @seconds }
}

// The strictest of that limit and the bounds from each part of the turbine.
pub fn longest(study: Study) -> Bound {
  rotor = study.build_rotor()
  current = fastest_current(study)
  speed = from_rpm(study.limits.speed_rpm)
  masses = study.drivetrain
  var bounds: List<Bound> = [
    Bound { seconds: max_step_s, reason: "a brief peak" },
    Bound { seconds: masses.longest_step(), reason: "the shaft's ringing" },
    Bound { seconds: tau / 36.0 / speed, reason: "a blade's turn at the speed limit" },
    Bound { seconds: 0.5 * rotor.wake_response_time(current, speed), reason: "the wake" },
    Bound {
      seconds: 0.5 * masses.rotor_inertia_t_m2 / rotor.steepest_slope(current),
      reason: "the water's pull on the rotor",
    },
    Bound { seconds: 0.1 * study.site.eddy_length_m / current, reason: "a passing eddy" },
  ]

  for setting in study.settings {
    bounds.push(Bound {
      seconds: 0.5 * masses.generator_inertia_t_m2 / setting.steepest_slope(study.generator),
      reason: "the generator's gains in {setting.name}",
    })
  }

  bounds.min_by(bound => bound.seconds) else panic("there are always bounds")
}

// The fastest mean current that any run meets.
fn fastest_current(study: Study) -> F64 {
  trial = to_float(study.fastest_trial())
  var fastest = study.fastest_tide()
  for loss in study.grid_losses {
    fastest = max(fastest, trial * (1.0 + (loss.gust?.rise else 0.0)))
  }

  fastest
}

const max_steps_exponent = 9
pub const max_steps = 10.pow(max_steps_exponent)

// Names the first script that needs more than `max_steps`, or else the first such tide.
pub fn first_overlong_run(study: Study) -> Text? {
  // The step's decimal point is moved, since in floats 9e6 / 0.009 is over a billion.
  (digits, exponent) = study.time_step_s.decimal_digits() else panic("a time step is finite")
  longest_s = F64.from_decimal(digits, exponent + max_steps_exponent)
  for loss in study.grid_losses {
    if loss.duration_s > longest_s { return "grid loss \"{loss.name}\"" }
  }

  for tide in study.tides {
    if lookup.end(tide.current) > longest_s { return "tide \"{tide.name}\"" }
  }

  none
}

// The fewest steps that last for `seconds`, going by the decimals as they're written. In floats,
// two steps that are just that far apart often seem closer. If an Int can't hold the answer, this
// is the largest Int, which no run reaches either.
pub fn steps_to_cover(seconds: NonNegative, step_s: Positive) -> Int {
  claim are_fewest_steps(result, seconds, step_s)

  steps = as_written(seconds).div_rounded(as_written(step_s), :ceiling)
    else panic("a time step is above 0")
  steps.to_int() else Int.max_value()
}

// One step fewer wouldn't last for `seconds`, and these do, unless no more can be counted.
pub spec fn are_fewest_steps(steps: Int, seconds: NonNegative, step_s: Positive) -> Bool {
  opaque
  (steps - 1) * exactly(step_s) < exactly(seconds)
    and (steps * exactly(step_s) >= exactly(seconds) or steps == Int.max_value())
}

// The step that a time is in, going by the decimals as they're written. A time on a boundary is in
// the later step. As above, one that's too late to count is in the largest Int.
pub fn step_at(seconds: NonNegative, step_s: Positive) -> Int {
  claim result == min(step_of(exactly(seconds), step_s), Int.max_value())

  whole_steps(as_written(seconds), step_s)
}

// The step in which something ends. The two times are added exactly.
pub fn step_at_end(start_s: NonNegative, lasts_s: NonNegative, step_s: Positive) -> Int {
  claim result == min(step_of(exactly(start_s) + exactly(lasts_s), step_s), Int.max_value())
  claim step_of(exactly(start_s), step_s) <= step_of(exactly(start_s) + exactly(lasts_s), step_s)

  whole_steps(as_written(start_s).add(as_written(lasts_s)), step_s)
}

fn whole_steps(time: Integer, step_s: Positive) -> Int {
  proved require time.value() >= 0
  claim result == min(step_of(time.value(), step_s), Int.max_value())
  claim result >= 0 and exactly(step_s) > 0

  steps = time.div_rounded(as_written(step_s), :floor) else panic("a time step is above 0")
  steps.to_int() else Int.max_value()
}

// The last step that starts at or before `time`, which is in the units of `exactly`.
pub spec fn step_of(time: Int, step_s: Positive) -> Int {
  opaque
  if exactly(step_s) > 0 { time.floor_div(exactly(step_s)) } else { 0 }
}

// The time in units of 10^-400 s, since no float is written with more decimal places than that.
pub spec fn exactly(seconds: F64) -> Int {
  (digits, exponent) = seconds.decimal_digits() else return 0
  big.power(10, 400 + exponent) * digits
}

fn as_written(seconds: NonNegative) -> Integer {
  claim result.value() == exactly(seconds) >= 0

  (digits, exponent) = seconds.decimal_digits() else panic("it's finite")
  if digits < 0 { panic("it's 0 or more") }
  Integer.from_int(10).pow(400 + exponent).mul_int(digits)
}
