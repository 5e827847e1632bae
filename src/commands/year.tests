// Tests of `year`, through the real main.
import json
import server/scenarios { CommandResult, run_command, write_file }
import ../fixtures { quick_example }
import ../lookup { Table }
import ../main { downtime_warning, with_study }
import ../study { Study, Tides }
import ../tide { Tide }
import ./studies {
  cut_outs, downtime_study, leap_year_study, short_neap, short_spring, small_study, surges,
}

// The table, and the options.

test "year prints a row for each tide, and adds them up" with scenarios {
  with_study(json.encode(leap_year_study()), () => {
    expect run_command("year study.json --setting early-trip --cut-out 3") == CommandResult {
      stdout: """
        Tide    Energy  Generating   Idle  Faulted  Stops  Trips  Lowest  Highest
                MWh/yr        h/yr   h/yr     h/yr    /yr    /yr     kWh      kWh
        spring    1047        1824  897.7    79.52  24012  12006   47.62    65.34
        neap      1191        5222  760.5        0  59826      0   19.91    19.91
        surge        0           0      0        0      0      0   25.79    32.74
        (year)    2238        7047   1658    79.52  83838  12006

        Survived every tide. Grid losses weren't tried.

        """,
    }
  })
}

test "year needs per_year and a setting, and takes the cut-outs that tide does" with scenarios {
  var study = quick_example()
  with_study(json.encode(study), () => {
    expect run_command("year study.json --setting balanced --cut-out 3") == CommandResult {
      exit_code: 2,
      stderr: "rotor-trials: year needs per_year for each of the study's tides\n",
    }

    study.tides[0].per_year = 1.0
    write_file("study.json", json.encode(study))
    for (options, exit_code) in [
      ("--setting x --cut-out 3", 2),
      ("--setting balanced --cut-out 0", 2),
      ("--setting balanced --cut-out 0.01", 0),
      ("--setting balanced --cut-out 100", 0),
      ("--setting balanced --cut-out 100.01", 2),
      ("--setting hard-brake --cut-out 3", 0),  // No grid loss is tried.
    ] {
      expect run_command("year study.json {options}").exit_code == exit_code
      expect run_command("tide study.json --tide flood {options}").exit_code == exit_code
    }
  })
}

// Runs that fail.

test "year prints only the first run that failed, however seldom its tide comes" with scenarios {
  tides: Tides = [
    Tide { name: "neap", seeds: [1, 2], per_year: 40000.0, current: short_neap },
    Tide { name: "spring", seeds: [4, 5, 6], per_year: each(0.5, 0.0), current: short_spring },
  ]
  study = small_study(["fast-rotor"], "gust", tides, cut_outs(2.5, 3.0, 0.25), script_s: 25.0)
  with_study(json.encode(study), () => {
    expect run_command("year study.json --setting fast-rotor --cut-out 3") == CommandResult {
      exit_code: 1,
      stdout: "Failed: tide \"spring\" (seed 5) with a cut-out of 3.00 m/s was cut short: speed 36.02 > 36 rpm.\n",
    }
  })
}

test "year fails a tide that ends during a stop" with scenarios {
  tide = Tide { name: "short", seed: 1, per_year: 1.0, current: [(0.0, 1.5), (256.0, 2.95)] }
  rising = small_study(["balanced"], "gust", [tide], cut_outs(2.5, 2.6))
  with_study(json.encode(rising), () => {
    expect run_command("year study.json --setting balanced --cut-out 2.6") == CommandResult {
      exit_code: 1,
      stdout: "Failed: tide \"short\" with a cut-out of 2.60 m/s: still braking when the tide ended.\n",
    }
  })
}

// Downtimes.

test "year counts a downtime as faulted, as far as its tide goes" with scenarios {
  var study = downtime_study(300.0, 1)
  study.tides = [
    Tide { name: "surges", seeds: [3, 5, 1], per_year: 1000.0, current: surges },
    Tide { name: "neap", seed: 6, per_year: 20000.0, current: short_neap },
  ]
  with_study(json.encode(study), () => {
    expect run_command("year study.json --setting early-trip --cut-out 3") == CommandResult {
      stdout: """
        Tide    Energy  Generating   Idle  Faulted  Stops  Trips  Lowest  Highest
                MWh/yr        h/yr   h/yr     h/yr    /yr    /yr     kWh      kWh
        surges   43.21       81.00  8.881    54.57  666.7  666.7   16.05    73.30
        neap     398.3        1746  254.2        0  20000      0   19.91    19.91
        (year)   441.5        1827  263.1    54.57  20667  666.7

        Survived every tide. Grid losses weren't tried.

        """,
      stderr: downtime_warning("early-trip", "surges"),
    }
  })
}

test "year warns of a downtime in a tide that never comes, if that's the first" with scenarios {
  neap: Table = [(0.0, 1.2), (60.0, 2.2), (100.0, 0.0), (120.0, 0.0)]
  surge: Table = [
    (0.0, 1.5),
    (40.0, 2.4),
    (50.0, 2.4),
    (55.0, 3.3),
    (65.0, 3.3),
    (70.0, 2.4),
    (100.0, 0.0),
    (120.0, 0.0),
  ]
  var study = downtime_study(3600.0, 1)
  study.tides = [
    Tide { name: "neap", seed: 6, per_year: 20000.0, current: neap },
    Tide { name: "storm", seeds: [3, 7], per_year: 0.0, current: surge },
    Tide { name: "spring", seed: 7, per_year: 500.0, current: surge },
  ]
  with_study(json.encode(study), () => {
    expect run_command("year study.json --setting early-trip --cut-out 3") == CommandResult {
      stdout: """
        Tide    Energy  Generating   Idle  Faulted  Stops  Trips  Lowest  Highest
                MWh/yr        h/yr   h/yr     h/yr    /yr    /yr     kWh      kWh
        neap     113.6       639.3  27.44        0  20000      0   5.678    5.678
        storm        0           0      0        0      0      0   7.323    8.042
        spring   4.021       7.696      0    8.972      0  500.0   8.042    8.042
        (year)   117.6       647.0  27.44    8.972  20000  500.0

        Survived every tide. Grid losses weren't tried.

        """,
      stderr: downtime_warning("early-trip", "storm"),
    }
  })
}

type TideLength = Int where 20 <= it <= 40
type Slack = Int where -2 <= it <= 2

// The number of each step at which an overspeed fault begins, and of the run's last step.
fn trips_and_end(study: Study, tide: Tide, seed: Int) -> (List<Int>, Int) {
  var trips = List<Int>(), steps = 0, was_faulted = false
  _ = tide.run(study, study.settings[0], 3.0, seed, sample => {
    if sample.mode.is_faulted() and not was_faulted { trips.push(steps) }
    was_faulted = sample.mode.is_faulted()
    steps += 1
  })

  (trips, steps - 1)
}

// The downtime is made to run out within two steps of one run's end, on either side.
test "year names the first tide that has a run which ends before its downtime is up" (
  lengths: (TideLength, TideLength),
  seed: u8,
  slack: Slack,
  is_close_in_ebb: Bool,
) with scenarios {
  var study = quick_example()
  study.settings[0].trip_rpm = 4.0
  study.controller.reset.at_rest_s = 60.0  // So it stays locked out, downtime or not.
  flood: Table = [(0.0, 2.4), (F64(lengths.0), 2.4)]
  ebb: Table = [(0.0, 2.4), (F64(lengths.1), 2.4)]
  study.tides = [
    Tide { name: "slack", seed: 1, per_year: 1.0, current: [(0.0, 0.5), (1.0, 0.5)] },
    Tide { name: "flood", seeds: [-1, Int(seed)], per_year: 0.0, current: flood },
    Tide { name: "ebb", seed: Int(seed), per_year: 1.0, current: ebb },
  ]
  (close_trips, close_end) =
    trips_and_end(study, study.tides[if is_close_in_ebb { 2 } else { 1 }], Int(seed))
  downtime = close_end - (close_trips.first() else return) + slack
  study.controller.overspeed_downtime_s = F64.from_decimal(downtime, -2)

  first = study.tides.first_where(tide => tide.all_seeds().any(its_seed => {
    (trips, end) = trips_and_end(study, tide, its_seed)
    trips.any(trip => end < trip + downtime)
  }))

  with_study(json.encode(study), () => {
    result = run_command("year study.json --setting balanced --cut-out 3")
    expect result.exit_code == 0
    expect result.stderr
      == if first is some(tide) { downtime_warning("balanced", tide.name) } else { "" }
  })
}
