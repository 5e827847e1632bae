// The studies and the tides that the commands' tests share.
import ../currents { Range }
import ../fixtures { example, with_stall }
import ../grid_loss { GridLoss, Gust, Outage }
import ../lookup { Table }
import ../outcome { Limits }
import ../quantity { Current, Positive }
import ../setting { Setting }
import ../study { Study, Tides }
import ../tide { Tide }

// These tides last for minutes, so the current meter lags them.
pub const short_crest: Table = [(0.0, 1.5), (300.0, 3.2), (600.0, 1.5)]

pub const short_spring: Table = [
  (0.0, 1.5),
  (100.0, 2.6),
  (300.0, 3.3),
  (400.0, 2.6),
  (500.0, 0.5),
  (560.0, 0.0),
]

pub const short_neap: Table = [(0.0, 1.2), (150.0, 2.3), (300.0, 0.5), (360.0, 0.0)]

pub const short_surge: Table = [
  (0.0, 2.0),
  (60.0, 2.6),
  (160.0, 3.6),
  (220.0, 3.6),
  (300.0, 0.0),
  (330.0, 0.0),
]

pub const short_flood: Table = [(0.0, 1.5), (200.0, 3.6), (260.0, 3.6), (400.0, 0.0), (450.0, 0.0)]

pub const short_ebb: Table = [(0.0, 2.2), (30.0, 2.6), (50.0, 0.0), (70.0, 0.0)]

pub const surges: Table = [
  (0.0, 1.5),
  (40.0, 2.4),
  (50.0, 2.4),
  (55.0, 3.2),
  (65.0, 3.2),
  (70.0, 2.4),
  (220.0, 2.4),
  (225.0, 3.2),
  (235.0, 3.2),
  (240.0, 2.4),
  (400.0, 2.4),
  (440.0, 0.0),
  (520.0, 0.0),
]

pub fn only_tide(current: Table) -> Tides { [Tide { name: "short", seed: 1, current }] }

pub fn cut_outs(lowest_m_s: Current, highest_m_s: Current, step_m_s: Current = 0.1) -> Range {
  Range { lowest_m_s, highest_m_s, step_m_s }
}

// The example with these tides, just the settings and the one script that are named, and one seed.
// It keeps its own range of cut-outs and the script's own length, unless others are given.
pub fn small_study(
  settings: [Str],
  loss: Str,
  tides: Tides,
  cut_out: Range? = none,
  script_s: Positive? = none,
) -> Study {
  var study = Study { ..example(), seeds: [1], tides }
  study.settings = study.settings.filter(setting => settings.any(name => name == setting.name))
  study.grid_losses = study.grid_losses.filter(script => script.name == loss)
  if cut_out is some(range) { study.cut_out = range }
  if script_s is some(seconds) { study.grid_losses[0].duration_s = seconds }
  study
}

// The brake has faded by the time that it may be reset, so a cold one grips harder.
pub fn hot_reset_study() -> Study {
  var hot = small_study(["balanced", "soft-brake"], "gust", only_tide(short_crest))
  hot.controller.reset.brake_at_most_c = 250.0
  hot.limits = Limits { speed_rpm: 36.0, shaft_torque_knm: 1800.0, brake_c: 500.0 }
  hot
}

// Its generator can hold the rotor in stall, just above `hold_rpm`.
pub fn stall_study(hold_rpm: Positive, current: Table) -> Study {
  var study = with_stall(small_study(["balanced"], "blackout", only_tide(current)), hold_rpm)
  study.controller.averaging_s = 5.0
  study
}

// Its tides fill exactly 8784 hours, and its setting trips in the fast ones.
pub fn leap_year_study() -> Study {
  tides: Tides = [
    Tide { name: "spring", seeds: [1, 10, 3], per_year: 18009.0, current: short_spring },
    Tide { name: "neap", seed: 6, per_year: 59826.0, current: short_neap },
    Tide { name: "surge", seeds: [4, 5], per_year: 0.0, current: short_surge },
  ]
  var study = small_study(["balanced"], "gust", tides, cut_outs(2.5, 3.0, 0.25), script_s: 25.0)
  study.settings = [Setting { ..study.settings[0], name: "early-trip", trip_rpm: 20.0 }]
  study
}

// Its setting may trip in either of the tide's two surges.
pub fn downtime_study(downtime_s: Positive, seed: Int) -> Study {
  tides: Tides = [Tide { name: "surges", seed, current: surges }]
  var study = small_study(["balanced"], "blackout", tides, cut_outs(2.6, 3.0, 0.2), script_s: 20.0)
  study.controller.overspeed_downtime_s = downtime_s
  study.settings = [Setting { ..study.settings[0], name: "early-trip", trip_rpm: 21.0 }]
  study.grid_losses[0].outages = [Outage { at_s: 2.0, lasts_s: 600.0 }]
  study
}

// Its grid drops for a second, and its brake cools soon enough for a restart.
pub fn dip_study(downtime_s: Positive, duration_s: Positive, gust: Gust?) -> Study {
  var study = downtime_study(downtime_s, 1)
  study.brake.cooling_kw_per_k = 1.0
  study.controller.reset.brake_at_most_c = 200.0
  study.grid_losses = [
    GridLoss { name: "dip", duration_s, outages: [Outage { at_s: 5.0, lasts_s: 1.0 }], gust },
  ]
  study
}
