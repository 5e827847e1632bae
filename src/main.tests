// These tests run the real main on a simulated machine. They cover what the commands share, and
// each command's own tests are in commands/.
import json
import server/scenarios { CommandResult, run_command, write_file }
import ./commands/studies {
  downtime_study, leap_year_study, only_tide, short_crest, short_flood, small_study,
}
import ./fixtures { example, example_text }
import ./quantity { NonNegative }

pub fn with_study(source: Str, scene: fn()) {
  scenarios.run(main, autostart: false, files: [("study.json", source)], scene)
}

pub fn downtime_warning(setting: Str, tide: Str) -> Text {
  "warning: {setting} ends tide \"{tide}\" in a downtime, so its energy may be overstated\n"
}

// The command line.

test "--help prints the usage of the command that it follows" with scenarios {
  with_study("", () => {
    expect run_command("curve --help") == CommandResult {
      stdout: """
        usage: rotor-trials curve STUDY
        print the rotor's steady power curve
          -h, --help

        """,
    }

    expect run_command("--help").stdout.starts_with("usage: rotor-trials COMMAND\n")
  })
}

test "a name or a current that isn't in the study exits with 2" with scenarios {
  with_study(example_text(), () => {
    for (arguments, message) in [
      ("trial study.json --setting x --loss gust --current 3", "no setting named \"x\""),
      ("trial study.json --setting balanced --loss x --current 3", "has blackout, gust, reclose"),
      ("trial study.json --setting balanced --loss gust --current 4.51", "--current is above"),
      ("trial study.json --setting balanced --loss gust --current 0", "must be from 0.01"),
      ("trial study.json --setting balanced --loss gust --current 3 --brake hot", "warm, cold"),
      ("trial study.json --setting balanced --loss gust --current 3 --start x", "fast, slow"),
      ("tide study.json --setting balanced --tide x --cut-out 3", "no tide named"),
      ("tide study.json --setting balanced --tide neap --cut-out 3 --csv 0", "must be 1 or more"),
    ] {
      result = run_command(arguments)
      expect result.exit_code == 2 and result.stdout == "" and result.stderr.contains(message)
    }
  })
}

// Studies that are refused.

test "a study that can't be read exits with 2" with scenarios {
  with_study("[]", () => {
    expect run_command("curve x")
      == CommandResult { exit_code: 2, stderr: "rotor-trials: x: no such file or folder\n" }
    expect run_command("curve study.json") == CommandResult {
      exit_code: 2,
      stderr: "rotor-trials: study.json: line 1: must be an object\n",
    }

    expect run_command("").exit_code == 2
  })
}

test "an unknown field is refused with the line of its name" with scenarios {
  source = json.encode(example()).replace(`"brake":{`, "\n\"brake\":\{\n\"delay_ms\":\n300,\n")
  with_study(source, () => {
    expect run_command("curve study.json") == CommandResult {
      exit_code: 2,
      stderr: "rotor-trials: study.json: line 3: brake.delay_ms: delay_ms isn't allowed here. Did you mean delay_s?\n",
    }
  })
}

test "a downtime of 0 is bad input" with scenarios {
  source = json.encode(downtime_study(120.0, 1)).replace(`downtime_s":120`, `downtime_s":0`)
  with_study(source, () => {
    expect run_command("curve study.json") == CommandResult {
      exit_code: 2,
      stderr: "rotor-trials: study.json: line 1: controller.overspeed_downtime_s: must be above 0\n",
    }
  })
}

test "a time step that would hide a broken shaft is refused" with scenarios {
  var study = small_study(["balanced"], "blackout", only_tide(short_flood))
  study.drivetrain.rotor_inertia_t_m2 = 790.0
  study.drivetrain.generator_inertia_t_m2 = 880.0
  study.drivetrain.shaft_stiffness_knm_per_rad = 4640.0
  study.drivetrain.shaft_damping_knm_s_per_rad = 144.0
  study.brake.delay_s = 0.05
  study.limits.shaft_torque_knm = 1900.0
  study.settings[0].brake_pressure = 0.91
  with_study(json.encode(Study { ..study, time_step_s: 0.045 }), () => {
    command = "trial study.json --setting balanced --loss blackout --current 2"
    expect run_command(command) == CommandResult {
      exit_code: 2,
      stderr: "rotor-trials: study.json: time_step_s: too long to follow a brief peak; use 0.01000 or less\n",
    }

    write_file("study.json", json.encode(study))
    expect run_command(command).stdout.ends_with("Failed: shaft torque 2013 > 1900 kNm.\n")
  })
}

test "every command refuses a study with a run of over a billion steps" with scenarios {
  var endless = small_study(["balanced"], "gust", only_tide(short_crest))
  (duration_s, tide_s, time_step_s, name) = each(
    (1e300, 600.0, 0.01, `grid loss "gust"`),
    (40.0, 10_000_001.0, 0.01, `tide "short"`),
    (40.0, 600.0, 1e-300, `grid loss "gust"`),
    (1e300, 600.0, 0.1, `grid loss "gust"`),  // This step is too long as well.
  )
  endless.grid_losses[0].duration_s = duration_s
  endless.tides[0].current = [(0.0, 1.5), (300.0, 3.2), (tide_s, 1.5)]
  endless.time_step_s = time_step_s
  with_study(json.encode(endless), () => {
    for command in [
      "curve study.json",
      "compare study.json",
      "trial study.json --setting balanced --loss gust --current 3",
      "tide study.json --setting balanced --tide short --cut-out 3",
      "year study.json --setting balanced --cut-out 3",
    ] {
      expect run_command(command) == CommandResult {
        exit_code: 2,
        stderr: "rotor-trials: study.json: {name} needs more than 1000000000 time steps\n",
      }
    }
  })
}

test "every command refuses tides that don't make a year" with scenarios {
  (per_year, message): ([NonNegative?; 3], Str) = each(
    ([18009.0, none, none], `tide "neap" needs per_year`),
    ([0.0, 0.0, 0.0], "some tide needs a per_year above 0"),
    ([18009.0, 59826.0, 0.5], "the tides fill more than 8784 hours a year"),
  )
  var study = leap_year_study()
  for at, edit tide in study.tides { tide.per_year = per_year[at] }

  with_study(json.encode(study), () => {
    for command in [
      "curve study.json",
      "compare study.json",
      "trial study.json --setting early-trip --loss gust --current 3",
      "tide study.json --setting early-trip --tide neap --cut-out 3",
      "year study.json --setting early-trip --cut-out 3",
    ] {
      expect run_command(command)
        == CommandResult { exit_code: 2, stderr: "rotor-trials: study.json: {message}\n" }
    }
  })
}
