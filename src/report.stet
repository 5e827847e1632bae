// Words and tables for the results.
import unicode
import ./quantity { significant, to_rpm }
import ./study { Study }

// The coefficients don't depend on the current, since the foils' tables don't.
pub fn power_curve(study: Study) -> Text {
  rotor = study.build_rotor()
  current = 1.0
  var rows: List<List<Text>> = [
    ["Tip speed ratio", "Power coefficient", "Thrust coefficient", "Torque gain kNm/rpm²"],
  ]
  for halves in 1..=40 {
    ratio = F64(halves) / 2.0
    speed = ratio * current / rotor.radius
    loads = rotor.steady(current, speed).loads
    rows.push([
      ratio.to_fixed(1),
      (loads.torque * speed / (rotor.disc_force(current) * current)).to_fixed(3),
      (loads.thrust / rotor.disc_force(current)).to_fixed(3),
      significant(loads.torque / to_rpm(speed).powi(2)),
    ])

    // The table ends at the runaway speed, where the rotor stops gaining speed with no load.
    if loads.torque < 0.0 and ratio >= 5.0 { break }
  }

  unicode.format_table(rows, [:right, :right, :right, :right])
}
