import ./controller { Mode }
import ./fixtures { coarse_step_s, quick_example }

type TripSpeed = Int where 14 <= it <= 22
type CutOut = Current where 2.3 <= it <= 3.4

// Two short tides, in which the turbine may stop, trip, reset and start again.
data Sketch { seeds: (u8, u8), quarters: (u8, u8), trip_rpm: TripSpeed }

fn Sketch.study(self) -> Study {
  var study = quick_example()
  study.settings = [Setting { ..study.settings[0], trip_rpm: F64(@trip_rpm) }]
  study.controller.reset.at_rest_s = 1.0
  study.controller.reset.grid_up_s = 1.0
  study.time_step_s = coarse_step_s
  study.tides = [
    Tide {
      name: "flood",
      seeds: [Int(@seeds.0), 256, -1],
      per_year: F64(@quarters.0) / 4.0,
      current: [(0.0, 2.3), (12.0, 3.0), (20.0, 2.4), (30.0, 0.0), (36.0, 0.0)],
    },
    Tide {
      name: "ebb",
      seed: Int(@seeds.1),
      per_year: (F64(@quarters.1) + 1.0) / 4.0,
      current: [(0.0, 2.4), (15.0, 2.7), (20.0, 0.0), (26.0, 0.0)],
    },
  ]
  study
}

// A step's mode in words. Both of a fault's modes have the same one, so that a fault is one
// stretch.
fn plain_state(mode: Mode) -> Text {
  if mode is :emergency_stop(_) | :locked_out(_) { "faulted" } else { mode.words() }
}

// One run's energy, hours, stops and trips, from the steps that it shows. It's none if it failed.
fn plain_run(study: Study, tide: Tide, cut_out: Current, seed: Int) -> [F64; 6]? {
  var states = List<Text>()
  outcome = tide.run(
    study,
    study.settings[0],
    cut_out,
    seed,
    sample => states.push(plain_state(sample.mode)),
  )
  if not outcome.survived(study.limits) { return none }
  var stretches = copy states
  stretches.dedup()
  step_h = study.time_step_s / 3600.0
  [
    outcome.energy_kwh,
    step_h * F64(states.count(state => state == "generating")),
    step_h * F64(states.count(state => state == "parked" or state == "stopping")),
    step_h * F64(states.count(state => state == "faulted")),
    F64(stretches.count(state => state == "stopping")),
    F64(stretches.count(state => state == "faulted")),
  ]
}

fn expect_figures(figures: Figures, expected: [F64; 6]) {
  Figures { energy_kwh, generating_h, idle_h, faulted_h, stops, trips } = figures
  for column, figure in [energy_kwh, generating_h, idle_h, faulted_h, stops, trips] {
    expect (figure - expected[column]).abs() <= 1e-12 * expected[column].abs()
  }
}

test "a year is its runs' steps, each counted once, or else its first failed run" (
  sketch: Sketch,
  cut_out: CutOut,
) {
  var study = sketch.study()
  study.limits.speed_rpm = each(36.0, 20.0)
  verdict = run(study, study.settings[0], cut_out)
  var total = [0.0; 6]
  for at, tide in study.tides {
    var yearly = [0.0; 6], energies = List<F64>()
    for seed in tide.all_seeds() {
      figures = plain_run(study, tide, cut_out, seed) else {
        expect verdict is :failed(trial) and trial.run == :tide(at, seed)
        return
      }

      energies.push(figures[0])
      for column, figure in figures {
        share = figure * (try tide.per_year) / F64(tide.all_seeds().size)
        yearly[column] += share
        total[column] += share
      }
    }

    if verdict is :survived(year) {
      expect_figures(year.rows[at].figures, yearly)
      expect year.rows[at].lowest_kwh == energies.min()
      expect year.rows[at].highest_kwh == energies.max()
    }
  }

  :survived(year) = verdict else panic("no run failed")
  expect_figures(year.total, total)
  expect year.total.energy_kwh == year.rows.sum(row => row.figures.energy_kwh)
}

test "year gives the energy that compare ranked by" {
  study = Sketch { seeds: (1, 2), quarters: (7, 250), trip_rpm: 22 }.study()
  rating = try ranking.compare(study).assessments[0].rating
  expect run(study, study.settings[0], rating.cut_out) is :survived(year)
    and year.total.energy_kwh == rating.energy_kwh
}
