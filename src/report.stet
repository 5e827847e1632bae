// Words and tables for the results.
import unicode
import ./outcome { Limits, Outcome, Peaks, Problem }
import ./quantity { significant, to_float, to_mwh, to_rpm }
import ./ranking { Comparison }
import ./search { Obstacle }
import ./setting { Setting }
import ./study { Study }
import ./trial { Trial }
import ./turbine { Sample }
import ./year { Figures, Verdict }

pub type RunKind = script | tide

// The coefficients don't depend on the current, since the foils' tables don't.
pub fn power_curve(study: Study) -> Text {
  rotor = study.build_rotor()
  current = 1.0
  var rows: List<List<Text>> = [
    ["Tip speed ratio", "Power coefficient", "Thrust coefficient", "Torque gain kNm/rpm²"],
  ]
  for halves in 1..=40 {
    ratio = F64(halves) / 2.0
    speed = ratio * current / rotor.radius
    loads = rotor.steady(current, speed).loads
    rows.push([
      ratio.to_fixed(1),
      (loads.torque * speed / (rotor.disc_force(current) * current)).to_fixed(3),
      (loads.thrust / rotor.disc_force(current)).to_fixed(3),
      significant(loads.torque / to_rpm(speed).powi(2)),
    ])

    // The table ends at the runaway speed, where the rotor stops gaining speed with no load.
    if loads.torque < 0.0 and ratio >= 5.0 { break }
  }

  unicode.format_table(rows, [:right, :right, :right, :right])
}

pub fn comparison(study: Study, compared: Comparison) -> Text {
  // It ends by naming the setting that was chosen, with that setting's cut-out.
  claim if compared.recommended is some(chosen) {
    0 <= chosen.setting < study.settings.size
      and result.ends_with(
        "Recommended: {study.settings[chosen.setting].name}, with a cut-out of {chosen.rating.cut_out} m/s.\n"
      )
  }

  claim if compared.recommended is none {
    result.ends_with("none is safe with a cut-out of {study.cut_out.lowest_m_s} m/s or more.\n")
  }

  energy_unit: Text = if study.has_per_year() { "MWh/yr" } else { "kWh" }
  var rows: List<List<Text>> = [
    ["Setting", "Cut-out", "Energy", "Speed", "Shaft", "Brake", "Thrust", "Blade root"],
    ["", "m/s", energy_unit, "rpm", "kNm", "°C", "kN", "kNm"],
  ]
  var reasons = ""
  for at, assessment in compared.assessments {
    name = study.settings[at].name
    if assessment.rating is some(rating) {
      figures = [
        if study.has_per_year() { to_mwh(rating.energy_kwh) } else { rating.energy_kwh },
        rating.peaks.speed_rpm,
        rating.peaks.shaft_knm,
        rating.peaks.brake_c,
        rating.peaks.thrust_kn,
        rating.peaks.root_bending_knm,
      ]
      rows.push(["{name}", "{rating.cut_out}"] + figures.map(significant))
    } else {
      rows.push([name, "rejected"])
    }

    reasons.add("{name}: {describe_obstacle(study, assessment.obstacle)}\n")
  }

  limits = study.limits
  rows.push([
    "(limit)",
    "",
    "",
    significant(limits.speed_rpm),
    significant(limits.shaft_torque_knm),
    significant(limits.brake_c),
  ])
  table =
    unicode.format_table(rows, [:left, :right, :right, :right, :right, :right, :right, :right])
  "{table}\nWhat rules out a higher cut-out\n{reasons}\n{recommendation(study, compared)}\n"
}

fn recommendation(study: Study, compared: Comparison) -> Text {
  chosen = compared.recommended
    else return "No setting is recommended: none is safe with a cut-out of {study.cut_out.lowest_m_s} m/s or more."
  "Recommended: {study.settings[chosen.setting].name}, with a cut-out of {chosen.rating.cut_out} m/s."
}

pub fn comparison_warnings(study: Study, compared: Comparison) -> List<Text> {
  var warnings = List<Text>()
  for at, assessment in compared.assessments {
    if assessment.rating?.downtime_tide is some(tide) {
      warnings.push(downtime_warning(study, study.settings[at], tide))
    }
  }

  if compared.recommended is some(chosen) and not (chosen.rating.energy_kwh > 0.0) {
    warnings.push("{study.settings[chosen.setting].name} captures no energy")
  }

  warnings
}

pub fn downtime_warning(study: Study, setting: Setting, tide: Int) -> Text {
  "{setting.name} ends tide \"{study.tides[tide].name}\" in a downtime, so its energy may be overstated"
}

// A row for each tide and one for the year, or else just the run that failed.
pub fn year_summary(study: Study, verdict: Verdict) -> Text {
  year = match verdict {
    :survived(survived) => survived
    :failed(trial) => return "Failed: {describe_failure(study, trial)}.\n"
  }

  var rows: List<List<Text>> = [
    ["Tide", "Energy", "Generating", "Idle", "Faulted", "Stops", "Trips", "Lowest", "Highest"],
    ["", "MWh/yr", "h/yr", "h/yr", "h/yr", "/yr", "/yr", "kWh", "kWh"],
  ]
  for at, row in year.rows {
    spread = [row.lowest_kwh, row.highest_kwh].map(significant)
    rows.push(yearly_cells(study.tides[at].name, row.figures) + spread)
  }

  rows.push(yearly_cells("(year)", year.total))
  table = unicode.format_table(rows, [
    :left,
    :right,
    :right,
    :right,
    :right,
    :right,
    :right,
    :right,
    :right,
  ])
  "{table}\nSurvived every tide. Grid losses weren't tried.\n"
}

fn yearly_cells(name: Str, figures: Figures) -> List<Text> {
  values = [
    to_mwh(figures.energy_kwh),
    figures.generating_h,
    figures.idle_h,
    figures.faulted_h,
    figures.stops,
    figures.trips,
  ]
  ["{name}"] + values.map(significant)
}

fn describe_obstacle(study: Study, obstacle: Obstacle?) -> Text {
  found = obstacle else return "no cut-out was tried above {study.cut_out.highest_m_s} m/s"
  match found {
    :failed(trial) => describe_failure(study, trial)
    :overran(trial, survived_up_to) => {
      fastest = shown_above(trial.outcome.generated_up_to, to_float(survived_up_to))
      "{describe_run(study, trial)}: generated at {fastest} m/s, but grid losses were only survived up to {survived_up_to}"
    }
  }
}

fn describe_failure(study: Study, trial: Trial) -> Text {
  kind: RunKind = if trial.run is :tide(_, _) { :tide } else { :script }
  ending: Str = if trial.outcome.is_cut_short { " was cut short" } else { "" }
  "{describe_run(study, trial)}{ending}: {describe_problems(kind, trial.outcome, study.limits)}"
}

fn describe_run(study: Study, trial: Trial) -> Text {
  match trial.run {
    :grid_loss(loss, start) => {
      brake: Str = if start.brake is :cold { ", cold brake" } else { "" }
      speed: Str = if start.speed is :slow { ", slow start" } else { "" }
      "grid loss \"{study.grid_losses[loss].name}\" at {trial.current} m/s, seed {start.seed}{brake}{speed}"
    }
    :tide(tide, seed) => {
      which: Text = if study.tides[tide].seeds is none { "" } else { " (seed {seed})" }
      "tide \"{study.tides[tide].name}\"{which} with a cut-out of {trial.current} m/s"
    }
  }
}

fn describe_problems(kind: RunKind, outcome: Outcome, limits: Limits) -> Text {
  outcome.problems(limits)
    .map(problem => describe_problem(kind, problem, outcome.peaks, limits))
    .join("; ")
}

fn describe_problem(kind: RunKind, problem: Problem, peaks: Peaks, limits: Limits) -> Text {
  match problem {
    :diverged => "the simulation diverged, so check the inputs or shorten time_step_s"
    :too_fast => "speed {excess(peaks.speed_rpm, limits.speed_rpm)} rpm"
    :too_much_torque => "shaft torque {excess(peaks.shaft_knm, limits.shaft_torque_knm)} kNm"
    :too_hot => "brake {excess(peaks.brake_c, limits.brake_c)} °C"
    :tripped_early => "tripped on overspeed before the grid was lost"
    :still_braking => "still braking when the {kind.name} ended"
  }
}

// A figure that's only just over its bound gets all of its digits, or it would look equal.
fn shown_above(figure: F64, bound: F64) -> Text {
  if significant(figure) == significant(bound) { "{figure}" } else { significant(figure) }
}

fn excess(peak: F64, limit: F64) -> Text { "{shown_above(peak, limit)} > {limit}" }

expect excess(36.52, 36.0) == "36.52 > 36" and excess(36.0001, 36.0) == "36.0001 > 36"

// Adds the sample to `changes` if it's the first in its mode.
pub fn note_change(edit changes: List<Sample>, sample: Sample) {
  if changes.last()?.mode != sample.mode { changes.push(sample) }
}

// One run: each change of mode, the peaks, and the verdict.
pub fn run_summary(kind: RunKind, changes: [Sample], outcome: Outcome, limits: Limits) -> Text {
  var timeline: List<List<Text>> = [["Time s", "Mode", "Current m/s", "Speed rpm", "Brake °C"]]
  for sample in changes {
    timeline.push([
      sample.time_s.to_fixed(2),
      sample.mode.words(),
      sample.current_m_s.to_fixed(2),
      sample.rotor_rpm.to_fixed(2),
      sample.brake_c.to_fixed(1),
    ])
  }

  peaks = outcome.peaks
  totals: List<List<Text>> = [
    ["Peak speed", significant(peaks.speed_rpm), "rpm", "limit {limits.speed_rpm}"],
    ["Peak shaft torque", significant(peaks.shaft_knm), "kNm", "limit {limits.shaft_torque_knm}"],
    ["Peak brake temperature", significant(peaks.brake_c), "°C", "limit {limits.brake_c}"],
    ["Peak thrust", significant(peaks.thrust_kn), "kN"],
    ["Peak blade root bending", significant(peaks.root_bending_knm), "kNm"],
    ["Energy", significant(outcome.energy_kwh), "kWh"],
  ]
  verdict: Text = if outcome.survived(limits) {
    "Survived."
  } else {
    "Failed: {describe_problems(kind, outcome, limits)}."
  }

  [
    unicode.format_table(timeline, [:right, :left, :right, :right, :right]),
    unicode.format_table(totals, [:left, :right]),
    "{verdict}\n",
  ].join("\n")
}

pub const csv_header = "time_s,mode,current_m_s,rotor_rpm,generator_rpm,twist_deg,water_knm,shaft_knm,generator_knm,brake_knm,brake_c,thrust_kn,root_bending_knm,power_kw\n"

// No cell can hold a comma or a quote, so none is quoted.
pub fn csv_row(sample: Sample) -> Text {
  values = [
    sample.current_m_s,
    sample.rotor_rpm,
    sample.generator_rpm,
    sample.twist_deg,
    sample.water_knm,
    sample.shaft_knm,
    sample.generator_knm,
    sample.brake_knm,
    sample.brake_c,
    sample.thrust_kn,
    sample.root_bending_knm,
    sample.power_kw,
  ]
  "{sample.time_s.round_to(9)},{sample.mode.words()},{values.map(significant).join(",")}\n"
}
