// Tests of `compare`, through the real main.
import json
import server/scenarios { CommandResult, run_command, write_file }
import ../fixtures { example, fade_from, quick_example }
import ../lookup { Table }
import ../main { downtime_warning, with_study }
import ../setting { Setting }
import ../study { Tides }
import ../tide { Tide }
import ./studies {
  cut_outs, downtime_study, hot_reset_study, only_tide, short_crest, short_ebb, short_flood,
  short_neap, short_spring, short_surge, small_study, stall_study, surges,
}

// The table, and the recommendation.

test "compare rates each setting, and recommends one" with scenarios {
  with_study(json.encode(quick_example()), () => {
    expect run_command("compare study.json") == CommandResult {
      stdout: """
        Setting      Cut-out  Energy  Speed  Shaft  Brake  Thrust  Blade root
                         m/s     kWh    rpm    kNm     °C      kN         kNm
        balanced        3.00   6.064  25.40   1874  187.3    1097        1893
        soft-brake      3.00   6.064  31.67   1281  244.2    1298        2173
        hard-brake  rejected
        fast-rotor      3.00   6.052  28.09   1844  195.0    1110        1942
        (limit)                       36.00   2400  350.0

        What rules out a higher cut-out
        balanced: grid loss "blackout" at 4.00 m/s, seed 1: speed 39.74 > 36 rpm; tripped on overspeed before the grid was lost
        soft-brake: grid loss "blackout" at 4.00 m/s, seed 1: speed 44.63 > 36 rpm; brake 657.8 > 350 °C; tripped on overspeed before the grid was lost; still braking when the script ended
        hard-brake: grid loss "blackout" at 2.00 m/s, seed 1: shaft torque 3194 > 2400 kNm
        fast-rotor: grid loss "blackout" at 4.00 m/s, seed 1: speed 39.74 > 36 rpm; tripped on overspeed before the grid was lost

        Recommended: balanced, with a cut-out of 3.00 m/s.

        """,
    }
  })
}

test "compare exits with 1 if no setting is safe" with scenarios {
  var weak = quick_example()
  weak.brake.torque_knm = 300.0
  with_study(json.encode(weak), () => {
    result = run_command("compare study.json")
    expect result.exit_code == 1
    expect result.stdout.count("rejected") == 4 and not result.stdout.contains("Recommended")
    expect result.stdout.ends_with(
      "No setting is recommended: none is safe with a cut-out of 3.00 m/s or more.\n"
    )
  })
}

test "a simulation that breaks down is named, and not recommended" with scenarios {
  set_time_limit(120s)
  with_study(json.encode(quick_example()).replace("[4,0.79,", "[4,1e300,"), () => {
    result = run_command("compare study.json")
    expect result.exit_code == 1 and result.stdout.count("the simulation diverged") == 4
  })
}

test "a rotor that the water can't turn is safe, and the tie goes to the first setting"
    with scenarios {
  var study = small_study(["balanced"], "blackout", only_tide(short_ebb), cut_outs(2.5, 3.0, 0.5))
  study.settings.insert(0, example().settings[1])
  for _, edit polar in study.rotor.foils { polar = [(-180.0, 0.0, 0.1), (180.0, 0.0, 0.1)] }
  study.controller.cut_in_m_s = 2.0
  study.grid_losses[0].outages[0].at_s = 2.0
  study.grid_losses[0].duration_s = 5.0
  with_study(json.encode(study), () => {
    expect run_command("compare study.json") == CommandResult {
      stdout: """
        Setting     Cut-out  Energy  Speed  Shaft  Brake  Thrust  Blade root
                        m/s     kWh    rpm    kNm     °C      kN         kNm
        soft-brake     3.00       0      0      0  120.0   11.01       11.36
        balanced       3.00       0      0      0  120.0   11.01       11.36
        (limit)                      36.00   2400  350.0

        What rules out a higher cut-out
        soft-brake: no cut-out was tried above 3.00 m/s
        balanced: no cut-out was tried above 3.00 m/s

        Recommended: soft-brake, with a cut-out of 3.00 m/s.

        """,
      stderr: "warning: soft-brake captures no energy\n",
    }
  })
}

// The range of cut-outs, and the grid losses above it.

test "a cut-out stands if the grid losses above the range are survived" with scenarios {
  set_time_limit(120s)
  study =
    small_study(["balanced", "soft-brake"], "gust", only_tide(short_crest), cut_outs(2.5, 2.5))
  with_study(json.encode(study), () => {
    expect run_command("compare study.json") == CommandResult {
      stdout: """
        Setting     Cut-out  Energy  Speed  Shaft  Brake  Thrust  Blade root
                        m/s     kWh    rpm    kNm     °C      kN         kNm
        balanced       2.50   36.24  26.15   1821  179.5    1120        1817
        soft-brake     2.50   36.41  30.85   1244  225.0    1165        1925
        (limit)                      36.00   2400  350.0

        What rules out a higher cut-out
        balanced: no cut-out was tried above 2.50 m/s
        soft-brake: no cut-out was tried above 2.50 m/s

        Recommended: soft-brake, with a cut-out of 2.50 m/s.

        """,
    }
  })
}

test "a grid loss that fails above the range lowers the cut-out" with scenarios {
  set_time_limit(120s)
  study =
    small_study(["balanced", "soft-brake"], "gust", only_tide(short_crest), cut_outs(2.5, 2.9))
  with_study(json.encode(study), () => {
    expect run_command("compare study.json") == CommandResult {
      stdout: """
        Setting     Cut-out  Energy  Speed  Shaft  Brake  Thrust  Blade root
                        m/s     kWh    rpm    kNm     °C      kN         kNm
        balanced       2.90   81.79  35.31   1836  230.1    1517        2375
        soft-brake     2.60   49.69  34.32   1244  243.1    1344        2145
        (limit)                      36.00   2400  350.0

        What rules out a higher cut-out
        balanced: no cut-out was tried above 2.90 m/s
        soft-brake: tide "short" with a cut-out of 2.70 m/s: generated at 3.010 m/s, but grid losses were only survived up to 3.00

        Recommended: balanced, with a cut-out of 2.90 m/s.

        """,
    }
  })
}

test "a grid loss that fails above the range can reject a setting" with scenarios {
  set_time_limit(120s)
  study = small_study(["soft-brake"], "gust", only_tide(short_crest), cut_outs(2.8, 2.8))
  with_study(json.encode(study), () => {
    expect run_command("compare study.json") == CommandResult {
      exit_code: 1,
      stdout: """
        Setting      Cut-out  Energy  Speed  Shaft  Brake  Thrust  Blade root
                         m/s     kWh    rpm    kNm     °C      kN         kNm
        soft-brake  rejected
        (limit)                       36.00   2400  350.0

        What rules out a higher cut-out
        soft-brake: tide "short" with a cut-out of 2.80 m/s: generated at 3.065 m/s, but grid losses were only survived up to 3.00

        No setting is recommended: none is safe with a cut-out of 2.80 m/s or more.

        """,
    }
  })
}

test "the top of the range needn't be a multiple of the step" with scenarios {
  set_time_limit(120s)
  study = small_study(["balanced"], "gust", only_tide(short_crest), cut_outs(2.5, 2.55))
  with_study(json.encode(study), () => {
    expect run_command("compare study.json") == CommandResult {
      stdout: """
        Setting   Cut-out  Energy  Speed  Shaft  Brake  Thrust  Blade root
                      m/s     kWh    rpm    kNm     °C      kN         kNm
        balanced     2.55   43.61  27.13   1821  187.1    1146        1839
        (limit)                    36.00   2400  350.0

        What rules out a higher cut-out
        balanced: no cut-out was tried above 2.55 m/s

        Recommended: balanced, with a cut-out of 2.55 m/s.

        """,
    }
  })
}

test "a range that's wider than the tide is ended by the grid losses" with scenarios {
  set_time_limit(120s)
  study = small_study(["balanced", "soft-brake"], "gust", only_tide(short_crest))
  with_study(json.encode(study), () => {
    expect run_command("compare study.json") == CommandResult {
      stdout: """
        Setting     Cut-out  Energy  Speed  Shaft  Brake  Thrust  Blade root
                        m/s     kWh    rpm    kNm     °C      kN         kNm
        balanced       3.20   106.9  35.31   1836  230.1    1517        2375
        soft-brake     2.60   49.69  34.32   1244  243.1    1344        2145
        (limit)                      36.00   2400  350.0

        What rules out a higher cut-out
        balanced: grid loss "gust" at 3.30 m/s, seed 1: speed 38.42 > 36 rpm; tripped on overspeed before the grid was lost
        soft-brake: tide "short" with a cut-out of 2.70 m/s: generated at 3.010 m/s, but grid losses were only survived up to 3.00

        Recommended: balanced, with a cut-out of 3.20 m/s.

        """,
    }
  })
}

test "a tide that only just overruns the grid losses is shown to be above them" with scenarios {
  set_time_limit(120s)
  tides = only_tide([(0.0, 2.5), (30.0, 3.0003), (31.0, 3.0003)])
  close = small_study(["soft-brake"], "gust", tides, cut_outs(3.0, 3.0))
  with_study(json.encode(close), () => {
    expect run_command("compare study.json").stdout
      .contains("generated at 3.0003 m/s, but grid losses were only survived up to 3.00\n")
  })
}

// Cold brakes and slow starts.

test "a setting that breaks the shaft with a cold brake isn't recommended" with scenarios {
  set_time_limit(120s)
  with_study(json.encode(hot_reset_study()), () => {
    expect run_command("compare study.json") == CommandResult {
      stdout: """
        Setting      Cut-out  Energy  Speed  Shaft  Brake  Thrust  Blade root
                         m/s     kWh    rpm    kNm     °C      kN         kNm
        balanced    rejected
        soft-brake      2.60   49.69  34.56   1244  369.2    1347        2151
        (limit)                       36.00   1800  500.0

        What rules out a higher cut-out
        balanced: tide "short" with a cut-out of 2.50 m/s: generated at 2.752 m/s, but grid losses were only survived up to 2.70
        soft-brake: tide "short" with a cut-out of 2.70 m/s: generated at 3.010 m/s, but grid losses were only survived up to 3.00

        Recommended: soft-brake, with a cut-out of 2.60 m/s.

        """,
    }
  })
}

test "a brake that grips less when it's cold lowers the cut-out, and is named" with scenarios {
  set_time_limit(120s)
  tides = only_tide([(0.0, 1.5), (300.0, 2.4), (600.0, 1.5)])
  var glazed = small_study(["balanced", "soft-brake"], "gust", tides, cut_outs(2.0, 4.5, 0.25))
  glazed.brake.fade = fade_from(70)
  glazed.limits.speed_rpm = 35.0
  glazed.seeds = [1, 3]
  with_study(json.encode(glazed), () => {
    expect run_command("compare study.json") == CommandResult {
      stdout: """
        Setting     Cut-out  Energy  Speed  Shaft  Brake  Thrust  Blade root
                        m/s     kWh    rpm    kNm     °C      kN         kNm
        balanced       3.00   57.66  31.36   1869  224.1    1451        2347
        soft-brake     2.75   57.66  32.16   1271  242.8    1164        2009
        (limit)                      35.00   2400  350.0

        What rules out a higher cut-out
        balanced: grid loss "gust" at 3.25 m/s, seed 1: speed 36.87 > 35 rpm
        soft-brake: grid loss "gust" at 3.00 m/s, seed 1, cold brake: speed 35.74 > 35 rpm

        Recommended: balanced, with a cut-out of 3.00 m/s.

        """,
    }
  })
}

test "a grid loss from stall that breaks the shaft lowers the cut-out" with scenarios {
  set_time_limit(120s)
  var study =
    stall_study(7.0, [(0.0, 1.5), (100.0, 3.05), (160.0, 3.05), (260.0, 0.0), (300.0, 0.0)])
  study.site.turbulence_intensity = 0.0
  study.limits.shaft_torque_knm = 1400.0
  study.settings[0].brake_pressure = 0.59
  with_study(json.encode(study), () => {
    expect run_command("compare study.json") == CommandResult {
      stdout: """
        Setting   Cut-out  Energy  Speed  Shaft  Brake  Thrust  Blade root
                      m/s     kWh    rpm    kNm     °C      kN         kNm
        balanced     3.10   13.73  23.97   1381  177.6   954.9        1520
        (limit)                    36.00   1400  350.0

        What rules out a higher cut-out
        balanced: grid loss "blackout" at 3.20 m/s, seed 1, slow start: shaft torque 1413 > 1400 kNm

        Recommended: balanced, with a cut-out of 3.10 m/s.

        """,
    }
  })
}

test "a setting that's held in stall isn't rejected for an overspeed" with scenarios {
  set_time_limit(120s)
  var study = stall_study(8.0, short_flood)
  study.cut_out = cut_outs(3.0, 3.3)
  study.settings[0].trip_rpm = 14.0
  study.seeds = [3]
  with_study(json.encode(study), () => {
    expect run_command("compare study.json") == CommandResult {
      stdout: """
        Setting   Cut-out  Energy  Speed  Shaft  Brake  Thrust  Blade root
                      m/s     kWh    rpm    kNm     °C      kN         kNm
        balanced     3.30   19.28  21.56   1977  194.7    1417        2055
        (limit)                    36.00   2400  350.0

        What rules out a higher cut-out
        balanced: no cut-out was tried above 3.30 m/s

        Recommended: balanced, with a cut-out of 3.30 m/s.

        """,
    }
  })
}

test "a grid loss that fails only from a cold brake and a slow start is named with both"
    with scenarios {
  var study = stall_study(7.0, short_ebb)
  study.cut_out = cut_outs(2.6, 3.6, 0.2)
  study.settings = [Setting { ..study.settings[0], name: "stall", brake_pressure: 0.55 }]
  study.limits.shaft_torque_knm = 1390.0
  study.brake.fade = fade_from(110)
  study.site.turbulence_intensity = 0.0
  study.controller.cut_in_m_s = 2.0
  study.grid_losses[0].outages[0].at_s = 2.0
  study.grid_losses[0].duration_s = 12.0
  with_study(json.encode(study), () => {
    expect run_command("compare study.json") == CommandResult {
      stdout: """
        Setting  Cut-out  Energy  Speed  Shaft  Brake  Thrust  Blade root
                     m/s     kWh    rpm    kNm     °C      kN         kNm
        stall       3.00   2.198  22.38   1337  176.8   886.6        1408
        (limit)                   36.00   1390  350.0

        What rules out a higher cut-out
        stall: grid loss "blackout" at 3.20 m/s, seed 1, cold brake, slow start: shaft torque 1396 > 1390 kNm

        Recommended: stall, with a cut-out of 3.00 m/s.

        """,
    }
  })
}

// Tides, their seeds, and how often they come.

test "a tide that ends during a stop lowers the cut-out, and wasn't cut short" with scenarios {
  set_time_limit(120s)
  tides = only_tide([(0.0, 1.5), (258.0, 2.96)])
  rising = small_study(["balanced", "soft-brake"], "gust", tides, cut_outs(2.5, 2.6))
  with_study(json.encode(rising), () => {
    expect run_command("compare study.json") == CommandResult {
      stdout: """
        Setting     Cut-out  Energy  Speed  Shaft  Brake  Thrust  Blade root
                        m/s     kWh    rpm    kNm     °C      kN         kNm
        balanced       2.60   39.95  28.80   1835  198.3    1276        2008
        soft-brake     2.50   31.07  30.85   1244  225.0    1165        1925
        (limit)                      36.00   2400  350.0

        What rules out a higher cut-out
        balanced: no cut-out was tried above 2.60 m/s
        soft-brake: tide "short" with a cut-out of 2.60 m/s: still braking when the tide ended

        Recommended: balanced, with a cut-out of 2.60 m/s.

        """,
    }
  })
}

test "a tide's energy is its seeds' mean, and a seed that fails is named" with scenarios {
  tides: Tides = [
    Tide { name: "neap", seeds: [4], current: short_neap },
    Tide { name: "spring", seeds: [6, 5], current: short_spring },
  ]
  study = small_study(["fast-rotor"], "blackout", tides, cut_outs(2.8, 3.0, 0.2), script_s: 25.0)
  with_study(json.encode(study), () => {
    expect run_command("compare study.json") == CommandResult {
      stdout: """
        Setting     Cut-out  Energy  Speed  Shaft  Brake  Thrust  Blade root
                        m/s     kWh    rpm    kNm     °C      kN         kNm
        fast-rotor     2.80   66.18  27.97   1760  176.8    1073        1672
        (limit)                      36.00   2400  350.0

        What rules out a higher cut-out
        fast-rotor: tide "spring" (seed 5) with a cut-out of 3.00 m/s was cut short: speed 36.02 > 36 rpm

        Recommended: fast-rotor, with a cut-out of 2.80 m/s.

        """,
    }
  })
}

test "compare ranks by yearly energy if the tides have per_year" with scenarios {
  set_time_limit(120s)
  tides: Tides = [
    Tide { name: "spring", seeds: [1, 4], per_year: 1500.0, current: short_spring },
    Tide { name: "neap", seeds: [1, 2], per_year: 60000.0, current: short_neap },
  ]
  var study = small_study(["soft-brake"], "gust", tides, cut_outs(2.4, 2.6, 0.2), script_s: 25.0)
  study.seeds = [3]
  study.settings.insert(0, Setting {
    ..example().settings[0],
    name: "loose",
    torque_gain_knm_per_rpm2: 0.9,
    hold_rpm: 22.0,
  })

  with_study(json.encode(study), () => {
    expect run_command("compare study.json") == CommandResult {
      stdout: """
        Setting     Cut-out  Energy  Speed  Shaft  Brake  Thrust  Blade root
                        m/s  MWh/yr    rpm    kNm     °C      kN         kNm
        loose          2.60    1107  32.39   1844  228.3    1379        2249
        soft-brake     2.40    1140  31.51   1273  252.9    1234        2067
        (limit)                      36.00   2400  350.0

        What rules out a higher cut-out
        loose: no cut-out was tried above 2.60 m/s
        soft-brake: tide "spring" (seed 1) with a cut-out of 2.60 m/s: generated at 2.846 m/s, but grid losses were only survived up to 2.80

        Recommended: soft-brake, with a cut-out of 2.40 m/s.

        """,
    }

    // With each tide counted once, the other setting wins.
    for edit tide in study.tides { tide.per_year = none }

    write_file("study.json", json.encode(study))
    expect run_command("compare study.json").stdout.contains("Recommended: loose")
  })
}

test "a tide that never comes still has to be survived in each of its seeds" with scenarios {
  tides: Tides = [
    Tide { name: "neap", seed: 3, per_year: 50000.0, current: short_neap },
    Tide { name: "surge", seeds: [8, 3, 2], per_year: 0.0, current: short_surge },
  ]
  study = small_study(["balanced"], "gust", tides, cut_outs(2.6, 2.8, 0.2), script_s: 25.0)
  with_study(json.encode(study), () => {
    expect run_command("compare study.json") == CommandResult {
      stdout: """
        Setting   Cut-out  Energy  Speed  Shaft  Brake  Thrust  Blade root
                      m/s  MWh/yr    rpm    kNm     °C      kN         kNm
        balanced     2.60   992.6  35.31   1835  230.1    1517        2375
        (limit)                    36.00   2400  350.0

        What rules out a higher cut-out
        balanced: tide "surge" (seed 3) with a cut-out of 2.80 m/s: generated at 3.253 m/s, but grid losses were only survived up to 3.20

        Recommended: balanced, with a cut-out of 2.60 m/s.

        """,
    }
  })
}

// Warnings.

test "compare ranks by the energy that a downtime leaves, and warns of what's left out"
    with scenarios {
  set_time_limit(120s)
  var study = downtime_study(each(1800.0, 604_800.0), 23)
  study.settings.push(example().settings[3])
  study.tides[0].per_year = 1000.0
  study.tides.push(Tide { name: "neap", seed: 6, per_year: 20000.0, current: short_neap })
  with_study(json.encode(study), () => {
    expect run_command("compare study.json") == CommandResult {
      stdout: """
        Setting     Cut-out  Energy  Speed  Shaft  Brake  Thrust  Blade root
                        m/s  MWh/yr    rpm    kNm     °C      kN         kNm
        early-trip     3.00   442.0  28.34   1848  179.2    1181        2077
        fast-rotor     3.00   469.8  27.37   1820  187.1    1133        1908
        (limit)                      36.00   2400  350.0

        What rules out a higher cut-out
        early-trip: no cut-out was tried above 3.00 m/s
        fast-rotor: no cut-out was tried above 3.00 m/s

        Recommended: fast-rotor, with a cut-out of 3.00 m/s.

        """,
      stderr: downtime_warning("early-trip", "surges"),
    }
  })
}

test "compare warns once for each setting whose printed energy ends in a downtime, in order"
    with scenarios {
  set_time_limit(120s)
  var study = downtime_study(604_800.0, 23)
  study.controller.cut_in_m_s = 1.3
  study.cut_out.step_m_s = 0.4
  burst: Table = surges[..6].map(row => row)
  study.tides = [
    Tide { name: "slack", seed: 1, current: [(0.0, 0.5), (1.0, 0.5)] },
    Tide { name: "first", seeds: [23, 3], current: burst },
    Tide { name: "second", seed: 23, current: burst },
  ]
  trips = study.settings[0]
  study.settings = [
    Setting { ..trips, name: "b" },
    Setting { ..trips, name: "too-hard", brake_pressure: 1.0, brake_ramp_s: 0.0 },
    Setting { ..trips, name: "a" },
  ]
  with_study(json.encode(study), () => {
    result = run_command("compare study.json")
    expect result.exit_code == 0 and result.stdout.contains("too-hard  rejected")
    expect result.stderr == downtime_warning("b", "first") + downtime_warning("a", "first")
  })
}

test "compare warns if the setting that it recommends captures no energy" with scenarios {
  set_time_limit(120s)
  tide = Tide { name: "slack", seed: 1, current: [(0.0, 0.5), (100.0, 0.5)] }
  var study = small_study(["balanced"], "blackout", [tide])
  study.cut_out.highest_m_s = 2.5
  with_study(json.encode(study), () => {
    expect run_command("compare study.json") == CommandResult {
      stdout: """
        Setting   Cut-out  Energy  Speed  Shaft  Brake  Thrust  Blade root
                      m/s     kWh    rpm    kNm     °C      kN         kNm
        balanced     2.50       0  19.60   1658  143.5   661.0        1084
        (limit)                    36.00   2400  350.0

        What rules out a higher cut-out
        balanced: no cut-out was tried above 2.50 m/s

        Recommended: balanced, with a cut-out of 2.50 m/s.

        """,
      stderr: "warning: balanced captures no energy\n",
    }
  })
}
