import ./fixtures { quick_example }
import ./outcome { Peaks }

fn rated(energy_kwh: F64?) -> Assessment {
  Assessment {
    rating: energy_kwh.map(energy => Rating { cut_out: 3.0, energy_kwh: energy, peaks: Peaks {} }),
    obstacle: none,
  }
}

expect recommend([rated(none), rated(5.0), rated(7.0), rated(7.0), rated(none)])?.setting == 2
expect recommend([rated(none), rated(0.0)])?.setting == 1
expect recommend([rated(none)]) is none

test "a setting's result doesn't depend on the others, or on their order" {
  study = quick_example()
  forward = compare(study).assessments
  expect compare(Study { ..study, settings: study.settings.reversed() }).assessments
    == forward.reversed()
}
