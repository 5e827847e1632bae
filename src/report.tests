import ./fixtures { example }
import ./quantity { Current }
import ./start { Start }
import ./tide { Tide }

type Places = Int where 0 <= it <= 12

// The number that follows these words.
fn figure_after(words: Str, reason: Str) -> F64? {
  (try reason.cut_text(words).1).cut(' ').0.to_float()
}

test "a figure that's given as a reason reads as above its bound, however close they are" (
  current: Current,
  places: Places,
) {
  bound = to_float(current)
  above = bound + 0.1.powi(places)
  peaks = Peaks { speed_rpm: above, shaft_knm: above, brake_c: above }
  outcome = Outcome { peaks, generated_up_to: above }

  limits = Limits { speed_rpm: bound, shaft_torque_knm: bound, brake_c: bound }
  for words in ["speed ", "torque ", "brake "] {
    expect try figure_after(words, describe_problems(:script, outcome, limits)) > bound
  }

  overrun = Obstacle.overran(Trial { run: :tide(0, 11), current, outcome }, current)
  expect try figure_after("generated at ", describe_obstacle(example(), overrun)) > bound
}

test "a tide is named with its seed just when it gives seeds, even if there's only one" {
  var study = example()
  study.tides[1] = Tide { ..study.tides[1], seed: none, seeds: [12] }
  trial = Trial { run: :tide(0, 11), current: 3.0, outcome: Outcome {} }
  expect describe_run(study, trial) == `tide "spring" with a cut-out of 3.00 m/s`
  expect describe_run(study, Trial { ..trial, run: :tide(1, 12) })
    == `tide "neap" (seed 12) with a cut-out of 3.00 m/s`
}

test "a slow start is named after the seed and a cold brake" {
  start = Start { seed: 2, brake: :cold, speed: :slow, held: :several(fastest: 2.0, slowest: 1.0) }
  trial = Trial { run: :grid_loss(1, start), current: 3.0, outcome: Outcome {} }
  expect describe_run(example(), trial)
    == `grid loss "gust" at 3.00 m/s, seed 2, cold brake, slow start`
}

table Energy | kwh: F64 {
  negative   | -1.0
  minus_zero | -0.0
  zero       | 0.0
  least      | 5e-324
  plenty     | 100.0
}

// What a setting came to. It's none if it was rejected.
data Rated { energy: Energy, ends_in_downtime: Bool }

test "a recommendation on no energy is the last warning, and no other setting's is given" (
  settings: [Rated?; 4],
) {
  study = example()
  assessments = settings.map(rated => search.Assessment {
    rating: rated.map(its => search.Rating {
      cut_out: 3.0,
      energy_kwh: its.energy.kwh,
      peaks: Peaks {},
      downtime_tide: if its.ends_in_downtime { 1 } else { none },
    }),
    obstacle: none,
  })

  recommended = ranking.recommend(assessments)
  var expected = List<Text>()
  for at, rated in settings {
    if rated?.ends_in_downtime == true {
      expected.push(
        "{study.settings[at].name} ends tide \"neap\" in a downtime, so its energy may be overstated"
      )
    }
  }

  if recommended?.setting is some(at)
      and (try settings[at]).energy is :negative | :minus_zero | :zero {
    expected.push("{study.settings[at].name} captures no energy")
  }

  expect comparison_warnings(study, Comparison { assessments, recommended }) == expected
}
