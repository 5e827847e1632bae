// Tests of `tide`, through the real main.
import json
import server/scenarios { CommandResult, run_command, write_file }
import ../fixtures { example, quick_example }
import ../lookup { Table }
import ../main { with_study }
import ../setting { Setting }
import ../tide { Tide }
import ./studies { downtime_study, only_tide, short_spring, small_study, surges }

// The options.

test "tide runs with the cut-out that it's given" with scenarios {
  with_study(json.encode(quick_example()), () => {
    running = run_command("tide study.json --setting balanced --tide flood --cut-out 3")
    expect running.exit_code == 0 and running.stdout.contains("6.064  kWh")
    expect not run_command("tide study.json --setting balanced --tide flood --cut-out 2.1").stdout
      .contains("generating")
  })
}

test "tide runs in any seed that it's given, and otherwise in the tide's first" with scenarios {
  var study = example()
  study.tides = [
    each(
      Tide { name: "spring", seed: 4, current: short_spring },
      Tide { name: "spring", seeds: [4, 5, 3], current: short_spring },
    ),
  ]
  with_study(json.encode(study), () => {
    command = "tide study.json --setting fast-rotor --tide spring --cut-out 3"
    expect run_command("{command} --seed 7") == CommandResult {
      stdout: """
        Time s  Mode        Current m/s  Speed rpm  Brake °C
          0.00  generating         1.59       0.00       8.0
        298.93  stopping           3.35      24.25       8.0
        300.70  parked             3.32       0.29      52.4
        384.57  generating         2.62       0.01      39.3
        535.92  stopping           0.19       1.51      24.7
        536.49  parked             0.19       0.42      24.7

        Peak speed               24.90  rpm  limit 36
        Peak shaft torque         1778  kNm  limit 2400
        Peak brake temperature   52.42  °C   limit 350
        Peak thrust               1103  kN
        Peak blade root bending   1719  kNm
        Energy                   83.70  kWh

        Survived.

        """,
    }

    steps = run_command("{command} --csv 1000")
    expect steps.exit_code == 0 and steps == run_command("{command} --csv 1000 --seed 4")
    expect run_command("{command} --csv 1000 --seed 5").exit_code == 1
    expect run_command("{command} --csv 1000 --seed -1").stdout.starts_with("time_s,")
  })
}

// How a tide ends.

test "a tide that ends during a stop fails" with scenarios {
  var rising = small_study(["balanced"], "gust", only_tide([(0.0, 1.5), (256.0, 2.95)]))
  rising.limits.shaft_torque_knm = 1500.0
  with_study(json.encode(rising), () => {
    command = "tide study.json --setting balanced --tide short --cut-out 2.6"
    expect run_command(command) == CommandResult {
      exit_code: 1,
      stdout: """
        Time s  Mode        Current m/s  Speed rpm  Brake °C
          0.00  generating         1.55       0.00       8.0
        255.96  stopping           2.82      16.76       8.0

        Peak speed               18.15  rpm  limit 36
        Peak shaft torque        734.4  kNm  limit 1500
        Peak brake temperature   8.000  °C   limit 350
        Peak thrust              793.1  kN
        Peak blade root bending   1186  kNm
        Energy                   39.73  kWh

        Failed: still braking when the tide ended.

        """,
    }

    expect run_command("{command} --csv 1000").exit_code == 1

    // With time to go on, that stop breaks a limit, which is then the only reason.
    rising.tides[0].current.push((260.0, 2.95))
    write_file("study.json", json.encode(rising))
    expect run_command(command).stdout.ends_with("Failed: shaft torque 1505 > 1500 kNm.\n")
  })
}

test "a tide has the step that starts as it ends, and fails if that one is braking" with scenarios {
  tide = Tide { name: "t", seed: 308, current: [(0.0, 2.7), (425.9, 2.7)] }
  study = small_study(["balanced"], "blackout", [tide])
  with_study(json.encode(study), () => {
    expect run_command("tide study.json --setting balanced --tide t --cut-out 2.85")
      == CommandResult {
        exit_code: 1,
        stdout: """
          Time s  Mode        Current m/s  Speed rpm  Brake °C
            0.00  parked             2.82       0.00       8.0
          111.11  generating         2.59      -0.00       8.0
          425.90  stopping           2.88      17.13       8.0

          Peak speed               18.81  rpm  limit 36
          Peak shaft torque        852.2  kNm  limit 2400
          Peak brake temperature   8.000  °C   limit 350
          Peak thrust              886.6  kN
          Peak blade root bending   1327  kNm
          Energy                   78.42  kWh

          Failed: still braking when the tide ended.

          """,
      }
  })
}

// Downtimes.

test "an overspeed in a tide is locked out until its downtime is up" with scenarios {
  study = downtime_study(120.0, 7)
  with_study(json.encode(study), () => {
    expect run_command("tide study.json --setting early-trip --tide surges --cut-out 3")
      == CommandResult {
        stdout: """
          Time s  Mode                        Current m/s  Speed rpm  Brake °C
            0.00  generating                         1.59       0.00       8.0
           56.16  emergency stop (overspeed)         3.61      21.03       8.0
           58.38  locked out (overspeed)             3.48       0.21      95.6
          176.16  parked                             2.34       0.00      61.6
          176.17  generating                         2.34       0.00      61.6
          471.37  stopping                           0.00       0.56      23.7
          471.79  parked                             0.00       0.48      23.6

          Peak speed               29.52  rpm  limit 36
          Peak shaft torque         1810  kNm  limit 2400
          Peak brake temperature   95.56  °C   limit 350
          Peak thrust               1261  kN
          Peak blade root bending   2186  kNm
          Energy                   49.08  kWh

          Survived.

          """,
      }
  })
}

test "a second trip has its own downtime" with scenarios {
  study = downtime_study(90.5, 3)
  with_study(json.encode(study), () => {
    expect run_command("tide study.json --setting early-trip --tide surges --cut-out 3")
      == CommandResult {
        stdout: """
          Time s  Mode                        Current m/s  Speed rpm  Brake °C
            0.00  generating                         1.55       0.00       8.0
           54.90  emergency stop (overspeed)         3.67      21.03       8.0
           57.17  locked out (overspeed)             3.34       0.11     101.6
          145.40  parked                             2.43      -0.02      72.8
          145.41  generating                         2.42      -0.02      72.8
          227.56  emergency stop (overspeed)         3.63      21.02      54.0
          229.90  locked out (overspeed)             3.59       0.40     151.7
          318.06  parked                             2.27       0.01     107.5
          318.07  generating                         2.27       0.01     107.5
          473.60  stopping                           0.00       0.54      60.1
          474.00  parked                             0.00       0.49      60.0

          Peak speed               30.84  rpm  limit 36
          Peak shaft torque         1848  kNm  limit 2400
          Peak brake temperature   151.7  °C   limit 350
          Peak thrust               1379  kN
          Peak blade root bending   2306  kNm
          Energy                   38.61  kWh

          Survived.

          """,
      }
  })
}

test "a brake that slips doesn't start the downtime again" with scenarios {
  var study = downtime_study(100.0, 1)
  study.site.turbulence_intensity = 0.0
  study.brake.heat_capacity_kj_per_k = 600.0
  study.controller.reset.at_rest_s = 30.0
  study.settings = [
    Setting {
      ..study.settings[0],
      name: "weak-brake",
      trip_rpm: 4.0,
      brake_pressure: 0.07,
      brake_ramp_s: 0.0,
    },
  ]
  burst: Table = [(0.0, 1.5), (20.0, 1.5), (25.0, 4.4), (30.0, 4.4), (34.0, 0.5), (150.0, 0.0)]
  study.tides = [Tide { name: "burst", seed: 1, current: burst }]
  with_study(json.encode(study), () => {
    expect run_command("tide study.json --setting weak-brake --tide burst --cut-out 3")
      == CommandResult {
        stdout: """
          Time s  Mode                        Current m/s  Speed rpm  Brake °C
            0.00  generating                         1.50       0.00       8.0
            6.71  emergency stop (overspeed)         1.50       4.01       8.0
            9.25  locked out (overspeed)             1.50       0.48       8.2
           27.14  emergency stop (overspeed)         4.40       0.50       8.2
           37.37  locked out (overspeed)             0.49       0.49       9.9
          106.71  parked                             0.19      -0.00       9.8

          Peak speed                  12.89  rpm  limit 36
          Peak shaft torque           291.2  kNm  limit 2400
          Peak brake temperature      9.888  °C   limit 350
          Peak thrust                 417.9  kN
          Peak blade root bending     617.0  kNm
          Energy                   0.005002  kWh

          Survived.

          """,
      }
  })
}
