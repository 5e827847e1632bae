// A study is all that a developer supplies, read from one JSON file.
import json { Json }
import scan
import ./brake
import ./controller
import ./drivetrain
import ./grid_loss { GridLoss }
import ./lookup
import ./outcome { Limits }
import ./quantity { Current, Name, NonNegative, Positive }
import ./rotor { Rotor }
import ./search
import ./setting { Generator, Setting }
import ./tide { Tide }
import ./water

// The parts of the controller that every setting shares.
pub data Supervision {
  cut_in_m_s: Current,
  restart_margin_m_s: NonNegative,
  averaging_s: NonNegative,  // The time constant of the filter on the hub's current meter.
  standstill_rpm: Positive,
  reset: controller.Reset,
}

pub type Settings = List<Setting>
  where not it.is_empty() and are_distinct(it.map(setting => setting.name)),
    "needs one or more, each with its own name"

pub type GridLosses = List<GridLoss>
  where not it.is_empty() and are_distinct(it.map(loss => loss.name)),
    "needs one or more, each with its own name"

pub type Tides = List<Tide>
  where not it.is_empty() and are_distinct(it.map(tide => tide.name)),
    "needs one or more, each with its own name"

pub type Seeds = List<Int> where not it.is_empty(), "needs one or more"

fn are_distinct(names: [Name]) -> Bool { Set.of(names).size == names.size }

pub data Study {
  rotor: rotor.Design,
  site: water.Site,
  drivetrain: drivetrain.Design,
  generator: Generator,
  brake: brake.Design,
  controller: Supervision,
  limits: Limits,
  cut_out: search.Range,
  settings: Settings,
  grid_losses: GridLosses,
  seeds: Seeds,  // Each grid loss is tried in the turbulence from each of these.
  tides: Tides,
  time_step_s: Positive,
}
  where lookup.start(site.shear) <= site.hub_height_m - rotor.tip_radius_m
      and site.hub_height_m + rotor.tip_radius_m <= lookup.end(site.shear),
    "site.shear must cover every height that the blades sweep",
    rotor.tip_radius_m < site.hub_height_m, "the blades would hit the seabed",
    controller.cut_in_m_s < cut_out.lowest_m_s, "cut_out.lowest_m_s must be above the cut-in"

Study is Json

pub data Invalid { message: Text }

pub fn parse(source: Str) -> Study {
  json.decode_strict<Study>(source, accepts_non_finite: false) catch e {
    line = if e.offset is some(offset) { "line {scan.position(source, offset).line}: " } else { "" }
    path = if e.path.is_empty() { "" } else { "{e.path}: " }
    fail Invalid { message: "{line}{path}{e.reason}" }
  }
}

pub fn Study.build_rotor(self) -> Rotor { Rotor(@rotor, @site.density_kg_m3) }

// The mean currents at which the grid losses are tried.
pub fn Study.currents(self) -> List<Current> { @cut_out.currents(@controller.cut_in_m_s) }
