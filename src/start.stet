// How a grid loss trial begins.
import ./held { Speeds }
import ./study { Study }

// A warm brake is as hot as a start permits, which is the worst case for heat. A cold one is at the
// water's temperature, as after hours of generating, and may grip harder or less.
pub type BrakeStart = warm | cold

pub type SpeedStart = fast | slow

pub data Start {
  seed: Int,  // The turbulence that it's tried in.
  brake: BrakeStart = :warm,
  speed: SpeedStart = :fast,  // Which of the held speeds the rotor is at.
  held: Speeds,
}

// In rad/s. If no speed is held, the turbine would reach its trip speed or the speed limit with no
// grid loss at all. So it starts just past the lower of those, and fails at once.
pub fn Start.rotor_speed(self) -> F64 {
  claim if @held is :one(only) { identical(result, only) }
  claim if @held is :several(fastest, slowest) {
    identical(result, if @speed is :slow { slowest } else { fastest })
  }

  match @held {
    :one(only) => only
    :several(fastest, slowest) => if @speed is :fast { fastest } else { slowest }
    // The margin is more than the conversion to rad/s and back can lose.
    :none_below(top) => top * (1.0 + 8.0 * F64.epsilon())
  }
}

// Whether it may trip on overspeed before the grid is lost. A turbine that can run at a slower
// speed isn't failed just for tripping from its fastest.
pub fn Start.may_trip(self) -> Bool {
  claim result == (@speed is :fast and @held is :several(_, _))

  match @held {
    :several(_, _) => @speed is :fast
    :one(_) | :none_below(_) => false
  }
}

// Every grid loss is tried from each of these. If several fail, the first is the one that's named.
// Unless several speeds are held, a slow start would be the same run as a fast one.
pub fn starts(study: Study, held: Speeds) -> List<Start> {
  claim every start: Start {
    (any listed in result { identical(listed, start) })
      == (study.seeds.has(start.seed)
        and identical(start.held, held)
        and (start.speed is :fast or held is :several(_, _)))
  }

  var all = List<Start>()
  for seed in study.seeds {
    for brake in [BrakeStart.warm, BrakeStart.cold] {
      all.push(Start { seed, brake, speed: :fast, held })
      if held is :several(_, _) { all.push(Start { seed, brake, speed: :slow, held }) }
    }
  }

  all
}
