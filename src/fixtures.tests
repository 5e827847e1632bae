// The example study, which tests vary.
import ./currents { Range }
import ./grid_loss { GridLoss, Gust, Outage }
import ./held
import ./lookup { Table }
import ./quantity { Current, Name, Positive, to_float }
import ./setting { Setting }
import ./start { Start }
import ./study { Study }
import ./tide { Tide }

const example_bytes: [u8] = embed "../examples/fundy.json"

pub fn example_text() -> Text { example_bytes.utf8() else panic("the example is UTF-8") }

// Returns the example's text with one part of it replaced.
pub fn example_with(part: Str, replacement: Str) -> Text {
  require example_text().contains(part)

  example_text().replace(part, replacement)
}

pub fn example() -> Study {
  study.parse(example_text()) catch e { panic("{e.message}") }
}

// The example, in water that's the same everywhere.
pub fn calm_example() -> Study {
  var calm = example()
  calm.site.turbulence_intensity = 0.0
  calm.site.shear = [(0.0, 1.0), (30.0, 1.0)]
  calm
}

// The example, cut down to run in a moment: three currents, two short scripts and a fast tide.
pub fn quick_example() -> Study {
  var quick = example()
  quick.controller.cut_in_m_s = 2.0
  quick.controller.averaging_s = 1.0
  quick.cut_out = Range { lowest_m_s: 3.0, highest_m_s: 4.0, step_m_s: 1.0 }
  quick.seeds = [1, 2]
  outages: List<Outage> = [Outage { at_s: 2.0, lasts_s: 60.0 }]
  quick.grid_losses = [
    GridLoss { name: "blackout", duration_s: 12.0, outages, gust: none },
    GridLoss {
      name: "gust",
      duration_s: 12.0,
      outages,
      gust: Gust { at_s: 0.0, lasts_s: 6.0, rise: 0.1 },
    },
  ]
  quick.tides = [Tide { name: "flood", seed: 1, current: [(0.0, 2.5), (30.0, 2.8)] }]
  quick
}

// Gives the study a generator and settings that can hold the rotor in stall, just above `hold_rpm`.
pub fn with_stall(take study: Study, hold_rpm: Positive) -> Study {
  study.generator.max_torque_knm = 800.0
  for edit setting in study.settings {
    setting.hold_rpm = hold_rpm
    setting.hold_gain_knm_per_rpm = 400.0
  }

  study
}

pub type Grip = Int where 60 <= it <= 140  // At 0 °C, in percent of a warm brake's.

// The example's table, but for how it grips below 100 °C.
pub fn fade_from(cold_grip: Grip) -> Table {
  [
    (0.0, F64(cold_grip) / 100.0),
    (100.0, 1.0),
    (200.0, 1.0),
    (300.0, 0.9),
    (400.0, 0.7),
    (600.0, 0.4),
  ]
}

pub fn short_tide(name: Name, crest: Current) -> Tide {
  Tide { name, seed: 1, current: [(0.0, 2.2), (8.0, 2.2), (20.0, to_float(crest)), (24.0, 2.2)] }
}

// From a warm brake and the fastest held speed.
pub fn fast_start(study: Study, setting: Setting, current: Current, seed: Int = 1) -> Start {
  Start { seed, held: held.speeds(study, setting, current) }
}

// A step that's half as long again as the program accepts, so drawn tests take a third fewer. Those
// that use it compare the code with a plain model, or with itself, at the same step, and so don't
// depend on its accuracy. It also shows up code that takes the step to be the example's.
pub const coarse_step_s = 0.015

// A time step that the program accepts for the example.
pub type StepMicros = Int where 5000 <= it <= 10_000
type WholeSteps = Int where 1 <= it <= 300

// A time that's on a step's boundary, or a microsecond to one side of it.
pub data Instant { steps: WholeSteps, side: Side }

pub table Side | micros: Int {
  on           | 0
  before       | -1
  after        | 1
}

pub fn Instant.micros(self, step_us: Int) -> Int { @steps * step_us + @side.micros }

// The time as a study would write it.
pub fn seconds(micros: Int) -> Positive { F64.from_decimal(micros, -6) }
