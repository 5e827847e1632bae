const limits = Limits { speed_rpm: 30.0, shaft_torque_knm: 2000.0, brake_c: 300.0 }

fn outcome(speed_rpm: F64, shaft_knm: F64, brake_c: F64) -> Outcome {
  Outcome { peaks: Peaks { speed_rpm, shaft_knm, brake_c } }
}

test "reaching a limit is allowed, and passing it is named" {
  expect outcome(30.0, 2000.0, 300.0).survived(limits)
  expect outcome(30.01, 2000.0, 300.0).problems(limits) == [:too_fast]
  expect outcome(30.0, 2000.01, 300.01).problems(limits) == [:too_much_torque, :too_hot]
}

test "a step that broke down is never forgotten" {
  var peaks = Peaks { shaft_knm: each(F64.nan(), F64.infinity()) }
  peaks = peaks.merged(Peaks { shaft_knm: 1.0, brake_c: 10.0 })
  expect Outcome { peaks }.problems(limits) == [:diverged]
}
