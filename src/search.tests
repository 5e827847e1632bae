import ./currents { Range }
import ./fixtures {
  Grip, coarse_step_s, fade_from, fast_start, quick_example, short_tide, with_stall,
}
import ./loss_trials { plain_losses, try_grid_losses }
import ./outcome { Limits, Outcome }
import ./quantity { NonNegative, WaterSpeed, to_float }
import ./tide { Tide }
import ./tide_trials { plain_runs }

// Whether a cut-out is safe, straight from the rule's words.
fn is_safe(study: Study, setting: Setting, cut_out: Current) -> Bool {
  var outcomes = study.tides.flat_map(tide => plain_runs(study, setting, tide, cut_out))
  for current in study.currents().filter(current => current <= cut_out) {
    outcomes.append(plain_losses(study, setting, current).map(run => run.1))
  }

  outcomes.all(
    run => run.peaks.speed_rpm <= study.limits.speed_rpm
      and run.peaks.shaft_knm <= study.limits.shaft_torque_knm
      and run.peaks.brake_c <= study.limits.brake_c
      and not run.tripped_early
      and not run.is_still_braking
  )
}

test "the cut-out is the highest safe one, whichever limit sets it" {
  var study = quick_example()
  study.cut_out = Range { lowest_m_s: 2.5, highest_m_s: 3.5, step_m_s: 0.5 }
  study.limits = each(
    Limits { speed_rpm: 99.0, shaft_torque_knm: 9000.0, brake_c: 600.0 },
    Limits { speed_rpm: 26.0, shaft_torque_knm: 9000.0, brake_c: 600.0 },
    Limits { speed_rpm: 99.0, shaft_torque_knm: 1500.0, brake_c: 600.0 },
    Limits { speed_rpm: 99.0, shaft_torque_knm: 9000.0, brake_c: 220.0 },
  )
  setting = study.settings[0]
  acceptable: List<Current> = [2.5, 3.0, 3.5]
  assessment = assess(study, setting)
  expect assessment.rating?.cut_out
    == acceptable.last_where(cut_out => is_safe(study, setting, cut_out))
  expect (assessment.obstacle is none) == (assessment.rating?.cut_out == 3.5)
}

test "a rating has the energy of all the tides, and the peaks of every run up to the cut-out" {
  var study = quick_example()
  study.tides.push(Tide { name: "ebb", seed: 2, current: [(0.0, 2.4), (20.0, 2.4)] })
  setting = study.settings[0]
  rating = try assess(study, setting).rating
  tides = try_tides(study, setting, 3.0).all()
  runs = tides + try_grid_losses(study, setting, 2.0) + try_grid_losses(study, setting, 3.0)
  expect rating.cut_out == 3.0
  expect rating.energy_kwh == tides[0].outcome.energy_kwh + tides[1].outcome.energy_kwh
  expect rating.peaks.brake_c == runs.map(trial => trial.outcome.peaks.brake_c).max()
  expect rating.peaks.thrust_kn == runs.map(trial => trial.outcome.peaks.thrust_kn).max()
}

test "a tide that outruns the current meter lowers the cut-out" {
  var study = quick_example()
  study.cut_out = Range { lowest_m_s: 2.4, highest_m_s: 3.0, step_m_s: 1.0 }
  study.controller.averaging_s = 10.0
  study.tides = [
    Tide { name: "bore", seed: 1, current: [(0.0, 2.5), (20.0, 2.5), (25.0, 4.3), (60.0, 4.3)] },
  ]
  assessment = assess(study, study.settings[0])
  expect assessment.rating?.cut_out == 2.4
  expect assessment.obstacle is some(:failed(Trial { run: :tide(0, 1), current, .. }))
    and current == 3.0
}

test "a slow meter can't leave it generating in water where a grid loss would wreck it" {
  var study = quick_example()
  study.cut_out = Range { lowest_m_s: 2.5, highest_m_s: 4.0, step_m_s: 0.25 }
  study.site.turbulence_intensity = 0.0
  study.controller.averaging_s = 20.0
  study.tides = [Tide { name: "flood", seed: 1, current: [(0.0, 2.2), (120.0, 4.0)] }]
  setting = study.settings[1]
  assessment = assess(study, setting)
  rating = try assessment.rating
  expect assessment.obstacle is some(:overran(_, _))

  // Drop the grid in the fastest water that it generates in.
  var fastest = 0.0
  _ = study.tides[0].run(study, setting, rating.cut_out, 1, sample => {
    if sample.mode is :generating { fastest = max(fastest, sample.current_m_s) }
  })

  current = try Current.of(try WaterSpeed.from_float(fastest, :up))
  start = fast_start(study, setting, current)
  worst = study.grid_losses[1].run(study, setting, current, start, _ => {})
  expect current > rating.cut_out and worst.survived(study.limits)
  expect worst.peaks.speed_rpm <= rating.peaks.speed_rpm
}

test "an overrun names the tide that went past the grid losses, and not one that they covered" {
  study = Sketch {
    ends: (2.6, 2.6),
    step: 0.2,
    crests: (2.7, 3.6),
    lag_s: 12,
    has_soft_brake: true,
    cold_grip: 100,
    can_stall: false,
    ebb_seeds: none,
    per_year: none,
  }.study()

  expect assess(study, study.settings[0]).obstacle
      is some(:overran(Trial { run: :tide(1, 1), .. }, survived_up_to))
    and survived_up_to == 3.2
  expect first_failure(study, try_grid_losses(study, study.settings[0], 3.2)) is none
  expect first_failure(study, try_grid_losses(study, study.settings[0], 3.4)) is not none
}

test "a tide that ends at its fastest, on a step, needs no grid loss above that step" {
  var study = quick_example()
  study.controller.cut_in_m_s = 0.5
  study.controller.averaging_s = 10.0
  study.cut_out = Range { lowest_m_s: 2.9, highest_m_s: 2.9, step_m_s: 1.45 }
  study.tides = [Tide { name: "flood", seed: 1, current: [(0.0, 0.7), (20.0, 2.9)] }]
  assessment = assess(study, study.settings[0])
  expect assessment.obstacle is none
  expect assessment.rating?.cut_out == 2.9
}

type Step = Current where it == 0.2 or it == 0.25 or it == 0.4
type NearCutOut = Current where 2.4 <= it <= 3.6
type Lag = Int where 0 <= it <= 12

// A study in which tides may outrun the meter, and grid losses start to fail near the range.
data Sketch {
  ends: (NearCutOut, NearCutOut),
  step: Step,
  crests: (NearCutOut, NearCutOut),
  lag_s: Lag,
  has_soft_brake: Bool,
  cold_grip: Grip,
  can_stall: Bool,
  ebb_seeds: (u8, u8)?,
  per_year: (u8, u8)?,  // In quarters.
}

fn Sketch.study(self) -> Study {
  var study = quick_example()
  study.cut_out = Range {
    lowest_m_s: min(@ends.0, @ends.1),
    highest_m_s: max(@ends.0, @ends.1),
    step_m_s: @step,
  }

  study.controller.averaging_s = F64(@lag_s)
  study.brake.fade = fade_from(@cold_grip)
  study.settings = [study.settings[if @has_soft_brake { 1 } else { 0 }]]
  if @can_stall { study = with_stall(study, 8.0) }
  study.grid_losses = [study.grid_losses[1]]
  study.seeds = [1]
  study.time_step_s = coarse_step_s
  study.tides = [short_tide("flood", @crests.0), short_tide("ebb", @crests.1)]
  if @ebb_seeds is some((first, gap)) {
    study.tides[1] = Tide {
      ..study.tides[1],
      seed: none,
      seeds: [Int(first), Int(first) - Int(gap) - 1],
    }
  }

  if @per_year is some((flood, ebb)) {
    study.tides[0].per_year = (F64(flood) + 1.0) / 4.0
    study.tides[1].per_year = F64(ebb) / 4.0
  }

  study
}

// The rating, straight from the rule's words. The range only says which cut-outs to try, and the
// grid losses go on for as far as the tides find it generating.
fn plain_rating(study: Study, setting: Setting) -> Rating? {
  range = study.cut_out
  cut_in = study.controller.cut_in_m_s
  currents = List
    .filled_by(500, at => Current.units(cut_in.units + at))
    .filter(
      current => [cut_in, range.lowest_m_s, range.highest_m_s].has(current)
        or current.units % range.step_m_s.units == 0
    )
  var losses = Map<Current, List<Outcome>>()
  for cut_out in reverse currents {
    if not (range.lowest_m_s <= cut_out <= range.highest_m_s) { continue }
    var tides = List<Outcome>(), energy_kwh = 0.0
    for tide in study.tides {
      seeded = plain_runs(study, setting, tide, cut_out)
      energy_kwh += seeded.sum(run => run.energy_kwh) / F64(seeded.size) * (tide.per_year else 1.0)
      tides.append(seeded)
    }

    var runs = copy tides
    for current in currents {
      runs.extend(
        losses.get_or_insert_by(
          current,
          () => plain_losses(study, setting, current).map(run => run.1),
        )
      )
      if not runs.all(run => run.survived(study.limits)) { break }
      if current >= cut_out and tides.all(tide => tide.generated_up_to <= to_float(current)) {
        var peaks = Peaks {}
        for run in runs { peaks = peaks.merged(run.peaks) }
        return Rating { cut_out, energy_kwh, peaks }
      }
    }
  }

  none
}

test "a setting gets the highest cut-out in the range that's safe, whatever the range" (
  sketch: Sketch,
) {
  set_time_limit(120s)
  study = sketch.study()
  expect assess(study, study.settings[0]).rating == plain_rating(study, study.settings[0])
}

test "narrowing the range around a setting's cut-out doesn't change its rating" (sketch: Sketch) {
  set_time_limit(120s)
  var study = sketch.study()
  step = sketch.step.units
  lowest_m_s = Current.units(240.round_up(step))
  study.cut_out = Range { lowest_m_s, highest_m_s: 4.0, step_m_s: sketch.step }
  wide = assess(study, study.settings[0]).rating else return

  // The sketch's ends are moved out as far as it takes to hold the cut-out, and onto the steps.
  study.cut_out = Range {
    lowest_m_s: min(Current.units(sketch.ends.0.units.round_up(step)), wide.cut_out),
    highest_m_s: max(Current.units(sketch.ends.1.units / step * step), wide.cut_out),
    step_m_s: sketch.step,
  }

  expect assess(study, study.settings[0]).rating == wide
}

test "how often the tides come never changes a cut-out, a peak or a reason" (sketch: Sketch) {
  set_time_limit(120s)
  var study = Sketch { ..sketch, per_year: none }.study()
  once = assess(study, study.settings[0])

  // The faster tide is the likelier to set the cut-out, so that's the one that never comes.
  (flood, ebb): (NonNegative, NonNegative) = if sketch.crests.0 > sketch.crests.1 {
    (0.0, 700.5)
  } else {
    (700.5, 0.0)
  }

  study.tides[0].per_year = flood
  study.tides[1].per_year = ebb
  yearly = assess(study, study.settings[0])
  expect yearly.rating?.cut_out == once.rating?.cut_out
  expect yearly.rating?.peaks == once.rating?.peaks
  expect yearly.obstacle == once.obstacle
}
