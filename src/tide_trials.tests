import ./fixtures { quick_example, short_tide }
import ./tide { DistinctSeeds }
import ./trial { Run, first_failure }

// A tide's run in each seed that it gives.
pub fn plain_runs(study: Study, setting: Setting, tide: Tide, cut_out: Current) -> List<Outcome> {
  var runs = List<Outcome>()
  if tide.seed is some(seed) {
    runs.push(tide.run(study, setting, cut_out, seed, _ => {}))
  }

  if tide.seeds is some(seeds) {
    for seed in seeds {
      runs.push(tide.run(study, setting, cut_out, seed, _ => {}))
    }
  }

  runs
}

type TideSpeedLimit = Int where 14 <= it <= 22

test "of the tides' runs that fail, the first by tide and then by seed as listed is named" (
  first: u8,
  speed_rpm: TideSpeedLimit,
) {
  var study = quick_example()
  study.limits.speed_rpm = F64(speed_rpm)
  seeds: List<Int> = [Int(first), 300, -1]
  study.tides = [
    Tide { ..short_tide("flood", 2.8), seed: none, seeds: try DistinctSeeds.of(seeds) },
    Tide { ..short_tide("ebb", 3.2), seed: none, seeds: try DistinctSeeds.of(seeds.reversed()) },
  ]
  setting = study.settings[0]
  var failures = List<Run>()
  for at, tide in study.tides {
    for seed in try tide.seeds {
      if not tide.run(study, setting, 4.0, seed, _ => {}).survived(study.limits) {
        failures.push(:tide(at, seed))
      }
    }
  }

  expect first_failure(study, try_tides(study, setting, 4.0).all())?.run == failures.first()
}
