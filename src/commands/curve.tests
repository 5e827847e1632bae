// Tests of `curve`, through the real main.
import json
import server/scenarios { CommandResult, run_command }
import ../fixtures { example, example_text }
import ../main { with_study }

test "curve prints the coefficients up to the runaway speed" with scenarios {
  with_study(example_text(), () => {
    result = run_command("curve study.json")
    rows = result.stdout.lines().map(line => line.words().list().join(" "))
    expect result.exit_code == 0
    expect rows[10] == "5.0 0.469 0.811 2.172"
    expect rows.count(row => row.contains("-")) == 1
  })
}

test "curve follows the study's number of blades" with scenarios {
  var study = example()
  study.rotor.blades = 2
  with_study(json.encode(study), () => {
    expect run_command("curve study.json") == CommandResult {
      stdout: """
        Tip speed ratio  Power coefficient  Thrust coefficient  Torque gain kNm/rpm²
                    0.5              0.006               0.090                 28.85
                    1.0              0.015               0.105                 8.956
                    1.5              0.030               0.126                 5.096
                    2.0              0.055               0.160                 3.989
                    2.5              0.102               0.220                 3.787
                    3.0              0.173               0.307                 3.711
                    3.5              0.270               0.418                 3.639
                    4.0              0.366               0.533                 3.311
                    4.5              0.404               0.595                 2.567
                    5.0              0.420               0.630                 1.946
                    5.5              0.432               0.663                 1.501
                    6.0              0.439               0.693                 1.176
                    6.5              0.442               0.720                0.9321
                    7.0              0.440               0.744                0.7429
                    7.5              0.434               0.765                0.5951
                    8.0              0.423               0.783                0.4785
                    8.5              0.409               0.800                0.3857
                    9.0              0.392               0.814                0.3108
                    9.5              0.370               0.826                0.2500
                   10.0              0.345               0.837                0.1998
                   10.5              0.316               0.846                0.1578
                   11.0              0.282               0.853                0.1224
                   11.5              0.242               0.859               0.09196
                   12.0              0.196               0.864               0.06573
                   12.5              0.146               0.867               0.04328
                   13.0              0.091               0.869               0.02397
                   13.5              0.031               0.870              0.007248
                   14.0             -0.035               0.870             -0.007304

        """,
    }
  })
}
