// The speeds at which a setting holds the rotor in steady water, which grid losses are tried from.
// A speed is held if the rotor speeds up from just below it, and slows from just above.
import parallel
import ./quantity { Current, from_rpm, to_float, to_rpm }
import ./rotor { Rotor }
import ./setting { Generator, Setting }
import ./study { Study }

// In rad/s. `slowest` is none unless there's more than one.
pub data Speeds { fastest: F64, slowest: F64? = none }

pub type SpeedStart = fast | slow

// The speed that a trial starts at, and whether it may trip on overspeed before the grid is lost.
pub data Spin { speed: F64, may_trip: Bool = false }

// A turbine that can run at a slower speed isn't failed just for tripping from its fastest.
pub fn Speeds.spin(self, start: SpeedStart) -> Spin {
  claim identical(result.speed, if start is :slow { @slowest else @fastest } else { @fastest })
  claim result.may_trip == (start is :fast and @slowest is not none)

  slowest = @slowest else return Spin { speed: @fastest }
  match start {
    :fast => Spin { speed: @fastest, may_trip: true }
    :slow => Spin { speed: slowest }
  }
}

// The search goes in strides, and may miss a hold that's narrower than one. It then halves a stride
// until the speed is known to one part in `resolution` of the range.
const fewest_strides = 256
const widest_stride_rpm = 0.25
const resolution = 131_072

// If none is held below the trip speed and the speed limit, the one speed is just past the lower of
// those, so that the trial fails at once. But a rotor that the water can't turn is held at rest.
pub fn speeds(study: Study, setting: Setting, current: Current) -> Speeds {
  top_rpm = min(setting.trip_rpm, study.limits.speed_rpm)
  var strides = fewest_strides
  while strides < resolution and top_rpm / F64(strides) > widest_stride_rpm { strides *= 2 }

  balance = Balance { rotor: study.build_rotor(), generator: study.generator, setting, current }
  top = from_rpm(top_rpm)
  marks = List.filled_by(strides + 1, at => top * F64(at) / F64(strides))
  gains = parallel.map(marks, speed => balance.gains_speed(speed))
  var held = List<F64>()
  for at in 0..strides {
    if gains[at] and not gains[at + 1] {
      held.push(balance.speed_between(marks[at], marks[at + 1], resolution / strides))
    }
  }

  // The margin is more than the conversion to rad/s and back can lose.
  fastest = held.pop() else return Speeds {
    fastest: if gains[strides] { top * (1.0 + 8.0 * F64.epsilon()) } else { 0.0 },
  }

  Speeds { fastest, slowest: held.first() }
}

// The water's torque against the generator's, in one steady current.
type Balance { rotor: Rotor, generator: Generator, setting: read Setting, current: Current }

fn Balance.gains_speed(self, speed: F64) -> Bool {
  @rotor.steady(to_float(@current), speed).loads.torque
    > @setting.generator_torque(@generator, to_rpm(speed))
}

// The rotor gains speed at `low`, and doesn't at `high`. This finds where that changes, to one of
// `parts` equal parts.
fn Balance.speed_between(self, low: F64, high: F64, parts: Int) -> F64 {
  if parts <= 1 { return high }
  middle = (low + high) / 2.0
  if @gains_speed(middle) {
    @speed_between(middle, high, parts / 2)
  } else {
    @speed_between(low, middle, parts / 2)
  }
}
