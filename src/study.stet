// A study is all that a developer supplies, read from one JSON file.
import json { Json }
import scan
import ./lookup
import ./rotor { Rotor }
import ./water

pub data Study { rotor: rotor.Design, site: water.Site }
  where lookup.start(site.shear) <= site.hub_height_m - rotor.tip_radius_m
      and site.hub_height_m + rotor.tip_radius_m <= lookup.end(site.shear),
    "site.shear must cover every height that the blades sweep",
    rotor.tip_radius_m < site.hub_height_m, "the blades would hit the seabed"

Study is Json

pub data Invalid { message: Text }

pub fn parse(source: Str) -> Study {
  json.decode_strict<Study>(source, accepts_non_finite: false) catch e {
    line = if e.offset is some(offset) { "line {scan.position(source, offset).line}: " } else { "" }
    path = if e.path.is_empty() { "" } else { "{e.path}: " }
    fail Invalid { message: "{line}{path}{e.reason}" }
  }
}

pub fn Study.build_rotor(self) -> Rotor { Rotor(@rotor, @site.density_kg_m3) }
