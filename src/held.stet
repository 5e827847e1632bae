// The speeds at which a setting holds the rotor in steady water, which grid losses are tried from.
// A speed is held if the rotor speeds up from just below it, and slows from just above.
import parallel
import ./quantity { Current, from_rpm, to_float, to_rpm }
import ./rotor { Rotor }
import ./setting { Generator, Setting }
import ./study { Study }

// What's held below the trip speed and the speed limit, in rad/s.
pub type Speeds =
  | one(F64)
  | several(fastest: F64, slowest: F64)
  | none_below(top: F64)  // The rotor is still speeding up at the lower of those two.

// The search goes in strides, and may miss a hold that's narrower than one. It then halves a stride
// until the speed is known to one part in `resolution` of the range.
const fewest_strides = 256
const widest_stride_rpm = 0.25
const resolution = 131_072

pub fn speeds(study: Study, setting: Setting, current: Current) -> Speeds {
  top_rpm = min(setting.trip_rpm, study.limits.speed_rpm)
  var strides = fewest_strides
  while strides < resolution and top_rpm / F64(strides) > widest_stride_rpm { strides *= 2 }

  balance = Balance { rotor: study.build_rotor(), generator: study.generator, setting, current }
  top = from_rpm(top_rpm)
  marks = List.filled_by(strides + 1, at => top * F64(at) / F64(strides))
  gains = parallel.map(marks, speed => balance.gains_speed(speed))
  var held = List<F64>()
  for at in 0..strides {
    if gains[at] and not gains[at + 1] {
      held.push(balance.speed_between(marks[at], marks[at + 1], resolution / strides))
    }
  }

  match held {
    [] if gains[strides] => :none_below(top)
    [] => :one(0.0)  // A rotor that the water can't turn is held at rest.
    [only] => :one(only)
    else => :several(fastest: held[held.size - 1], slowest: held[0])
  }
}

// The water's torque against the generator's, in one steady current.
type Balance { rotor: Rotor, generator: Generator, setting: read Setting, current: Current }

fn Balance.gains_speed(self, speed: F64) -> Bool {
  @rotor.steady(to_float(@current), speed).loads.torque
    > @setting.generator_torque(@generator, to_rpm(speed))
}

// The rotor gains speed at `low`, and doesn't at `high`. This finds where that changes, to one of
// `parts` equal parts.
fn Balance.speed_between(self, low: F64, high: F64, parts: Int) -> F64 {
  if parts <= 1 { return high }
  middle = (low + high) / 2.0
  if @gains_speed(middle) {
    @speed_between(middle, high, parts / 2)
  } else {
    @speed_between(low, middle, parts / 2)
  }
}
