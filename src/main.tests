// These tests run the real main on a simulated machine.
import server/scenarios { CommandResult, run_command }
import ./fixtures { example_text }

fn with_study(source: Str, scene: fn()) {
  scenarios.run(main, autostart: false, files: [("study.json", source)], scene)
}

test "curve prints the coefficients up to the runaway speed" with scenarios {
  with_study(example_text(), () => {
    result = run_command("curve study.json")
    rows = result.stdout.lines().map(line => line.words().list().join(" "))
    expect result.exit_code == 0
    expect rows[10] == "5.0 0.469 0.811 2.172"
    expect rows.count(row => row.contains("-")) == 1
  })
}

test "a study that can't be read exits with 2" with scenarios {
  with_study("[]", () => {
    expect run_command("curve x")
      == CommandResult { exit_code: 2, stderr: "rotor-trials: x: no such file or folder\n" }
    expect run_command("curve study.json") == CommandResult {
      exit_code: 2,
      stderr: "rotor-trials: study.json: line 1: must be an object\n",
    }

    expect run_command("").exit_code == 2
  })
}
