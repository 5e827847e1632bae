// A study is all that a developer supplies, read from one JSON file.
import json { Json }
import scan
import ./brake
import ./calendar
import ./currents { Range }
import ./drivetrain
import ./grid_loss { GridLoss }
import ./lookup
import ./outcome { Limits }
import ./quantity { Current, Finite, Name, NonNegative, Positive, significant, to_float }
import ./rotor { Rotor }
import ./setting { Generator, Setting }
import ./step_count
import ./tide { Tide }
import ./time_step
import ./water

// All of these must hold at once before a fault clears.
pub data ResetConditions { grid_up_s: NonNegative, at_rest_s: NonNegative, brake_at_most_c: Finite }

// The parts of the controller that every setting shares.
pub data Supervision {
  cut_in_m_s: Current,
  restart_margin_m_s: NonNegative,
  averaging_s: NonNegative,  // The time constant of the filter on the hub's current meter.
  standstill_rpm: Positive,
  reset: ResetConditions,
  overspeed_downtime_s: Positive? = none,  // How long an overspeed trip keeps it out of service.
}

pub type Settings = List<Setting>
  where not it.is_empty() and are_distinct(it.map(setting => setting.name)),
    "needs one or more, each with its own name"

pub type GridLosses = List<GridLoss>
  where not it.is_empty() and are_distinct(it.map(loss => loss.name)),
    "needs one or more, each with its own name"

pub type Tides = List<Tide>
  where not it.is_empty() and are_distinct(it.map(tide => tide.name)),
    "needs one or more, each with its own name"

pub type Seeds = List<Int> where not it.is_empty(), "needs one or more"

fn are_distinct(names: [Name]) -> Bool { Set.of(names).size == names.size }

// A tip's height is a sum, which may round to just past a row that was meant to be level with it.
const rounding_m = 1e-9

pub data Study {
  rotor: rotor.Design,
  site: water.Site,
  drivetrain: drivetrain.Design,
  generator: Generator,
  brake: brake.Design,
  controller: Supervision,
  limits: Limits,
  cut_out: Range,
  settings: Settings,
  grid_losses: GridLosses,
  seeds: Seeds,  // Each grid loss is tried in the turbulence from each of these.
  tides: Tides,
  time_step_s: Positive,
}
  where lookup.start(site.shear) <= site.hub_height_m - rotor.tip_radius_m + rounding_m
      and site.hub_height_m + rotor.tip_radius_m - rounding_m <= lookup.end(site.shear),
    "site.shear must cover every height that the blades sweep",
    rotor.tip_radius_m < site.hub_height_m, "the blades would hit the seabed",
    controller.cut_in_m_s < cut_out.lowest_m_s, "cut_out.lowest_m_s must be above the cut-in",
    2.0 * controller.restart_margin_m_s < to_float(cut_out.lowest_m_s - controller.cut_in_m_s),
    "controller.restart_margin_m_s leaves no current to start in, below cut_out.lowest_m_s",
    site.temperature_c < controller.reset.brake_at_most_c <= limits.brake_c,
    "controller.reset.brake_at_most_c must be above the water's temperature, and within limits.brake_c",
    lookup.start(brake.fade) <= site.temperature_c and limits.brake_c <= lookup.end(brake.fade),
    "brake.fade must cover every temperature from the water's to limits.brake_c",
    settings.all(setting => controller.standstill_rpm < setting.trip_rpm),
    "controller.standstill_rpm must be below every trip_rpm"

Study is Json

pub data Invalid { message: Text }

fn describe_mistake(source: Str, mistake: json.Error) -> Text {
  path = if mistake.path.is_empty() { "" } else { "{mistake.path}: " }
  reason = "{mistake.reason}"

  // An unknown field's reason begins with its name's line, which may be above its value's.
  if reason.starts_with("line ") and reason.cut_text(": ") is (line, some(rest)) {
    return "{line}: {path}{rest}"
  }

  offset = mistake.offset else return "{path}{reason}"
  "line {scan.position(source, offset).line}: {path}{reason}"
}

pub fn parse(source: Str) -> Study {
  study = json.decode_strict<Study>(source, accepts_non_finite: false) catch e {
    fail Invalid { message: describe_mistake(source, e) }
  }

  if step_count.first_overlong_run(study) is some(run) {
    fail Invalid { message: "{run} needs more than {step_count.max_steps} time steps" }
  }

  bound = time_step.longest(study)
  if not (study.time_step_s <= bound.seconds) {
    fail Invalid {
      message: "time_step_s: too long to follow {bound.reason}; use {significant(bound.advised_s)} or less",
    }
  }

  if calendar.first_mistake(study.tides) is some(message) { fail Invalid { message } }

  study
}

pub fn Study.has_per_year(self) -> Bool { @tides.any(tide => tide.per_year is not none) }

pub fn Study.build_rotor(self) -> Rotor { Rotor(@rotor, @site.density_kg_m3) }

// How many steps after an overspeed trip its downtime is up.
pub fn Study.downtime_steps(self) -> Int {
  claim @is_downtime(result)

  seconds = @controller.overspeed_downtime_s else return 0
  step_count.steps_to_cover(seconds, @time_step_s)
}

pub spec fn Study.is_downtime(self, steps: Int) -> Bool {
  opaque
  seconds = @controller.overspeed_downtime_s else return steps == 0
  step_count.are_fewest_steps(steps, seconds, @time_step_s)
}

// The mean currents at which the grid losses may be tried.
pub fn Study.currents(self) -> List<Current> {
  claim result.has(@controller.cut_in_m_s)
  claim result.has(@cut_out.lowest_m_s) and result.has(@cut_out.highest_m_s)

  // No step is skipped between the cut-in and a current that's tried.
  claim every top in result {
    every current: Current {
      if @controller.cut_in_m_s <= current <= top and current.units % @cut_out.step_m_s.units == 0 {
        result.has(current)
      }
    }
  }

  // They go as far as the tides do, unless there's no step left.
  claim every current: Current {
    if @controller.cut_in_m_s <= current and current.units % @cut_out.step_m_s.units == 0 {
      result.has(current) or any top in result { @fastest_tide() <= to_float(top) }
    }
  }

  // They go no further than that, and there's nothing else among them.
  claim every at in 0..result.size - 1 {
    not (result[at] >= @cut_out.highest_m_s and to_float(result[at]) >= @fastest_tide())
  }

  claim every current in result {
    @controller.cut_in_m_s <= current
      and (current == @controller.cut_in_m_s
        or current == @cut_out.lowest_m_s
        or current == @cut_out.highest_m_s
        or current.units % @cut_out.step_m_s.units == 0)
  }

  @cut_out.currents(@controller.cut_in_m_s, @fastest_tide())
}

pub fn Study.fastest_trial(self) -> Current {
  @currents().last() else panic("the cut-in is always tried")
}

// The fastest mean current in any tide.
pub fn Study.fastest_tide(self) -> F64 {
  claim every tide in @tides {
    every row in tide.current { row.1 <= result }
  }

  claim result == 0.0 or any tide in @tides {
    any row in tide.current { row.1 == result }
  }

  var fastest = 0.0
  for tide in @tides {
    for (_, current) in tide.current { fastest = max(fastest, current) }
  }

  fastest
}
