// Tests of `trial`, through the real main.
import csv
import json
import server/scenarios { CommandResult, run_command }
import ../fixtures { example, example_text, quick_example, with_stall }
import ../grid_loss { Gust, Outage }
import ../main { with_study }
import ../setting { Setting }
import ../tide { Tide }
import ./studies {
  cut_outs, dip_study, hot_reset_study, only_tide, short_crest, short_flood, small_study,
  stall_study,
}

// The summary, the CSV and the options.

test "trial lists the modes and peaks, and exits with 1 for a failure" with scenarios {
  with_study(example_text(), () => {
    expect run_command("trial study.json --setting soft-brake --loss gust --current 3 --seed 3")
      == CommandResult {
        exit_code: 1,
        stdout: """
          Time s  Mode                        Current m/s  Speed rpm  Brake °C
            0.00  generating                         3.10      17.91     120.0
           14.00  emergency stop (grid loss)         3.46      22.15     113.7
           19.09  locked out (grid loss)             3.25       0.36     292.0

          Peak speed               37.77  rpm  limit 36
          Peak shaft torque         1194  kNm  limit 2400
          Peak brake temperature   292.0  °C   limit 350
          Peak thrust               1630  kN
          Peak blade root bending   2661  kNm
          Energy                   5.329  kWh

          Failed: speed 37.77 > 36 rpm.

          """,
      }
  })
}

test "trial exits with 1 if it stays within the limits, but isn't tested to the end"
    with scenarios {
  (duration_s, trip_rpm, verdict) = each(
    (2.5, 32.0, "Failed: still braking when the script ended.\n"),
    (12.0, 10.0, "Failed: tripped on overspeed before the grid was lost.\n"),
  )
  var cut_short = quick_example()
  cut_short.grid_losses[0].duration_s = duration_s
  cut_short.settings[0].trip_rpm = trip_rpm
  with_study(json.encode(cut_short), () => {
    command = "trial study.json --setting balanced --loss blackout --current 2"
    result = run_command(command)
    expect result.exit_code == 1 and result.stdout.ends_with(verdict)
    expect run_command("{command} --csv 100").exit_code == 1
  })
}

test "--csv prints every Nth step, with a cell for each column" with scenarios {
  with_study(example_text(), () => {
    result = run_command("trial study.json --setting balanced --loss gust --current 3 --csv 50")
    rows = csv.rows(result.stdout, ',')
    expect result.exit_code == 0 and rows.size == 82 and rows.all(row => row.size == 14)
    expect rows[32].join(",")
      == "15.5,emergency stop (grid loss),3.472,18.09,18.45,3.437,904.5,1788,0,2040,172.6,877.8,1238,0"
  })
}

test "a trial that fails with --csv says so by its exit code alone" with scenarios {
  var study = example()
  study.grid_losses[1].duration_s = 20.0
  with_study(json.encode(study), () => {
    command = "trial study.json --setting soft-brake --loss gust --current 3 --seed 3 --csv 125"
    expect run_command(command) == CommandResult {
      exit_code: 1,
      stdout: """
        time_s,mode,current_m_s,rotor_rpm,generator_rpm,twist_deg,water_knm,shaft_knm,generator_knm,brake_knm,brake_c,thrust_kn,root_bending_knm,power_kw
        0,generating,3.100,17.91,17.91,1.329,759.7,696.1,696.1,0,120.0,786.5,1193,1227
        1.25,generating,3.098,18.13,18.12,1.391,751.0,728.8,724.3,0,119.4,789.7,1199,1292
        2.5,generating,3.032,18.11,18.15,1.378,693.0,720.3,729.9,0,118.8,753.9,1165,1304
        3.75,generating,3.099,18.30,18.32,1.446,744.2,756.3,760.9,0,118.3,788.0,1236,1372
        5,generating,3.023,17.91,17.94,1.343,699.9,702.1,698.5,0,117.7,746.7,1208,1234
        6.25,generating,3.116,18.17,18.12,1.405,768.5,737.4,725.2,0,117.1,798.3,1284,1294
        7.5,generating,3.065,18.18,18.20,1.391,713.7,727.8,738.4,0,116.6,769.1,1249,1322
        8.75,generating,2.964,17.69,17.68,1.289,664.5,674.8,678.6,0,116.0,718.2,1213,1181
        10,generating,2.934,17.42,17.44,1.264,658.8,661.4,660.1,0,115.4,705.4,1162,1133
        11.25,generating,3.265,18.71,18.62,1.588,893.9,834.1,814.5,0,114.9,886.9,1384,1493
        12.5,generating,3.428,19.32,19.27,1.795,988.3,941.5,932.2,0,114.3,967.9,1448,1768
        13.75,generating,3.491,21.73,21.65,1.670,953.7,876.9,844.8,0,113.8,1059,1701,1801
        15,emergency stop (grid loss),3.778,35.01,34.28,0.7194,787.5,399.8,0,336.0,119.8,1541,2465,0
        16.25,emergency stop (grid loss),3.766,35.83,35.71,1.609,583.1,846.2,0,936.0,170.1,1386,2240,0
        17.5,emergency stop (grid loss),3.382,22.61,22.76,2.214,582.4,1155,0,1373,246.7,856.0,1299,0
        18.75,emergency stop (grid loss),3.214,7.091,7.215,1.977,305.4,1031,0,1311,289.4,209.7,276.4,0
        20,locked out (grid loss),3.244,-2.069,0,0.2857,58.14,84.57,0,84.57,291.0,103.4,101.3,0

        """,
    }
  })
}

test "trial accepts currents up to the tides' fastest, above the range" with scenarios {
  study =
    small_study(["balanced", "soft-brake"], "gust", only_tide(short_crest), cut_outs(2.5, 2.5))
  with_study(json.encode(study), () => {
    expect run_command("trial study.json --setting balanced --loss gust --current 3.2")
      == CommandResult {
        stdout: """
          Time s  Mode                        Current m/s  Speed rpm  Brake °C
            0.00  generating                         3.31      18.61     120.0
           14.00  emergency stop (grid loss)         3.70      27.94     113.7
           16.46  locked out (grid loss)             3.30       0.31     230.1

          Peak speed               35.31  rpm  limit 36
          Peak shaft torque         1804  kNm  limit 2400
          Peak brake temperature   230.1  °C   limit 350
          Peak thrust               1517  kN
          Peak blade root bending   2375  kNm
          Energy                   6.230  kWh

          Survived.

          """,
      }

    above = run_command("trial study.json --setting balanced --loss gust --current 3.21")
    expect above.exit_code == 2 and above.stdout == "" and above.stderr.contains("--current")
  })
}

// A warm brake and a cold one.

test "trial starts with a warm brake, unless it's asked for a cold one" with scenarios {
  with_study(json.encode(hot_reset_study()), () => {
    command = "trial study.json --setting balanced --loss gust --current 2.8"
    expect run_command("{command} --brake cold") == CommandResult {
      exit_code: 1,
      stdout: """
        Time s  Mode                        Current m/s  Speed rpm  Brake °C
          0.00  generating                         2.90      16.72       8.0
         14.00  emergency stop (grid loss)         3.28      19.06       8.0
         16.01  locked out (grid loss)             3.24       0.49      74.7

        Peak speed               26.15  rpm  limit 36
        Peak shaft torque         1821  kNm  limit 1800
        Peak brake temperature   74.71  °C   limit 500
        Peak thrust               1120  kN
        Peak blade root bending   1817  kNm
        Energy                   4.322  kWh

        Failed: shaft torque 1821 > 1800 kNm.

        """,
    }

    warm = run_command("{command} --brake warm")
    expect warm.exit_code == 0 and warm == run_command(command)

    for (option, exit_code, brake_c) in [("", 0, "250.0"), ("--brake cold", 1, "8.000")] {
      result = run_command("{command} --csv 100 {option}")
      expect result.exit_code == exit_code and csv.rows(result.stdout, ',')[1][10] == brake_c
    }
  })
}

test "a cold trial restarts by the study's own reset conditions" with scenarios {
  var calm = example()
  calm.site.turbulence_intensity = 0.0
  calm.tides = [Tide { name: "short", seed: 1, current: [(0.0, 1.5), (300.0, 3.2), (1e7, 1.5)] }]
  with_study(json.encode(calm), () => {
    expect run_command(
      "trial study.json --setting balanced --loss reclose --current 2.5 --brake cold"
    )
      == CommandResult {
        stdout: """
          Time s  Mode                        Current m/s  Speed rpm  Brake °C
            0.00  generating                         2.50      14.93       8.0
            5.00  emergency stop (grid loss)         2.50      14.84       8.0
            6.53  locked out (grid loss)             2.50      -0.16      34.6
           28.01  parked                             2.50       0.03      32.3
           28.02  generating                         2.50       0.03      32.3
           35.00  emergency stop (grid loss)         2.50      16.94      31.6
           36.63  locked out (grid loss)             2.50       0.41      66.9
           56.01  parked                             2.50       0.06      62.3
           56.02  generating                         2.50       0.06      62.3

          Peak speed               21.06  rpm  limit 36
          Peak shaft torque         1698  kNm  limit 2400
          Peak brake temperature   66.87  °C   limit 350
          Peak thrust              732.5  kN
          Peak blade root bending   1134  kNm
          Energy                   1.530  kWh

          Survived.

          """,
      }
  })
}

// The speed that it starts at.

test "trial starts fast unless it's asked for a slow start, even from a narrow hold"
    with scenarios {
  with_study(json.encode(stall_study(10.0, short_flood)), () => {
    command = "trial study.json --setting balanced --loss blackout --current 3.1"
    expect run_command("{command} --start slow") == CommandResult {
      stdout: """
        Time s  Mode                        Current m/s  Speed rpm  Brake °C
          0.00  generating                         3.21      11.04     120.0
         15.00  emergency stop (grid loss)         3.17      11.04     113.2
         16.93  locked out (grid loss)             2.98       0.09     167.3

        Peak speed               21.36  rpm  limit 36
        Peak shaft torque         1843  kNm  limit 2400
        Peak brake temperature   167.3  °C   limit 350
        Peak thrust               1081  kN
        Peak blade root bending   1627  kNm
        Energy                   3.066  kWh

        Survived.

        """,
    }

    fast = run_command("{command} --start fast")
    expect fast == run_command(command) and not fast.stdout.contains("11.04")
  })
}

test "with one held speed or none, the two starts are the same run" with scenarios {
  with_study(example_text(), () => {
    (current, exit_code) = each((2.0, 0), (4.5, 1))
    command = "trial study.json --setting balanced --loss blackout --current {current}"
    slow = run_command("{command} --start slow")
    expect slow.exit_code == exit_code and slow == run_command(command)
  })
}

test "a fast start that has a slower one may trip before the grid drops" with scenarios {
  var study = with_stall(example(), 8.0)
  study.settings[0].trip_rpm = 14.0
  study.grid_losses[1].duration_s = 20.0
  study.grid_losses[1].gust = Gust { at_s: 0.0, lasts_s: 8.0, rise: 0.1 }
  with_study(json.encode(study), () => {
    command = "trial study.json --setting balanced --loss gust --current 2.9"
    expect run_command(command) == CommandResult {
      stdout: """
        Time s  Mode                        Current m/s  Speed rpm  Brake °C
          0.00  generating                         3.00      13.43     120.0
          0.80  emergency stop (overspeed)         3.06      14.02     119.6
          2.61  locked out (overspeed)             3.06       0.23     165.8

        Peak speed                21.69  rpm  limit 36
        Peak shaft torque          1788  kNm  limit 2400
        Peak brake temperature    165.8  °C   limit 350
        Peak thrust               947.0  kN
        Peak blade root bending    1491  kNm
        Energy                   0.2396  kWh

        Survived.

        """,
    }
  })
}

test "with no held speed, a trial starts at the trip speed, and fails at once" with scenarios {
  var study = example()
  study.settings[0].trip_rpm = 16.0
  study.grid_losses[0].outages[0].at_s = 0.0
  study.grid_losses[0].duration_s = 12.0
  with_study(json.encode(study), () => {
    command = "trial study.json --setting balanced --loss blackout --current 3.4 --start slow"
    expect run_command(command) == CommandResult {
      exit_code: 1,
      stdout: """
        Time s  Mode                        Current m/s  Speed rpm  Brake °C
          0.00  emergency stop (overspeed)         3.52      16.00     120.0
          2.16  locked out (overspeed)             3.33       0.24     196.7

        Peak speed               26.19  rpm  limit 36
        Peak shaft torque         1859  kNm  limit 2400
        Peak brake temperature   196.7  °C   limit 350
        Peak thrust               1278  kN
        Peak blade root bending   1982  kNm
        Energy                       0  kWh

        Failed: tripped on overspeed before the grid was lost.

        """,
    }
  })
}

test "a grid loss at time 0 isn't survived in a current that trips the turbine" with scenarios {
  var nervous = quick_example()
  nervous.settings = [Setting { ..nervous.settings[0], trip_rpm: 16.0 }]
  nervous.grid_losses = [nervous.grid_losses[0]]
  nervous.grid_losses[0].outages[0].at_s = 0.0
  with_study(json.encode(nervous), () => {
    result = run_command("trial study.json --setting balanced --loss blackout --current 3.4")
    expect result.stdout.ends_with("Failed: tripped on overspeed before the grid was lost.\n")
    expect result.exit_code == 1 and result.stdout.contains("0.00  emergency stop (overspeed)")

    compared = run_command("compare study.json")
    expect compared.exit_code == 1 and compared.stdout.contains("balanced  rejected")
  })
}

// Outages, resets and downtimes.

test "an outage starts on time, and so does the reset after it" with scenarios {
  var study = small_study(["balanced"], "blackout", only_tide(short_flood))
  study.controller.reset.brake_at_most_c = 300.0
  study.grid_losses[0].duration_s = 80.0
  study.grid_losses[0].outages = [Outage { at_s: 14.2, lasts_s: 10.805 }]
  with_study(json.encode(study), () => {
    expect run_command("trial study.json --setting balanced --loss blackout --current 2")
      == CommandResult {
        stdout: """
          Time s  Mode                        Current m/s  Speed rpm  Brake °C
            0.00  generating                         2.07      11.94     300.0
           14.20  emergency stop (grid loss)         2.04      12.10     283.2
           15.58  locked out (grid loss)             2.01       0.25     296.3
           45.01  parked                             2.01      -0.00     263.1
           45.02  generating                         2.01      -0.00     263.1

          Peak speed               14.27  rpm  limit 36
          Peak shaft torque         1389  kNm  limit 2400
          Peak brake temperature   300.0  °C   limit 350
          Peak thrust              402.2  kN
          Peak blade root bending  644.5  kNm
          Energy                   4.543  kWh

          Survived.

          """,
      }
  })
}

test "a grid loss has no downtime, though the rotor passes its trip speed" with scenarios {
  study = dip_study(600.0, 60.0, none)
  with_study(json.encode(study), () => {
    expect run_command("trial study.json --setting early-trip --loss dip --current 2.8")
      == CommandResult {
        stdout: """
          Time s  Mode                        Current m/s  Speed rpm  Brake °C
            0.00  generating                         2.90      16.72     200.0
            5.00  emergency stop (grid loss)         2.96      17.64     184.6
            6.77  locked out (grid loss)             2.86       0.34     224.2
           26.78  parked                             2.62       0.02     162.9
           26.79  generating                         2.62       0.02     162.8

          Peak speed               22.86  rpm  limit 36
          Peak shaft torque         1717  kNm  limit 2400
          Peak brake temperature   224.2  °C   limit 350
          Peak thrust              948.9  kN
          Peak blade root bending   1435  kNm
          Energy                   9.711  kWh

          Survived.

          """,
      }
  })
}

test "an overspeed in a script has its downtime" with scenarios {
  study = dip_study(62.0, 160.0, Gust { at_s: 60.0, lasts_s: 20.0, rise: 0.35 })
  with_study(json.encode(study), () => {
    expect run_command("trial study.json --setting early-trip --loss dip --current 2.8")
      == CommandResult {
        stdout: """
          Time s  Mode                        Current m/s  Speed rpm  Brake °C
            0.00  generating                         2.90      16.72     200.0
            5.00  emergency stop (grid loss)         2.96      17.64     184.6
            6.77  locked out (grid loss)             2.86       0.34     224.2
           26.78  parked                             2.62       0.02     162.9
           26.79  generating                         2.62       0.02     162.8
           66.49  emergency stop (overspeed)         3.65      21.00      87.9
           68.99  locked out (overspeed)             3.95       0.44     194.7
          128.49  parked                             3.13       0.02      77.2
          128.50  generating                         3.12       0.02      77.2

          Peak speed               31.11  rpm  limit 36
          Peak shaft torque         1896  kNm  limit 2400
          Peak brake temperature   224.2  °C   limit 350
          Peak thrust               1466  kN
          Peak blade root bending   2435  kNm
          Energy                   20.93  kWh

          Survived.

          """,
      }
  })
}
