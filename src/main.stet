// The command line. Only this module reads files or prints.
import cli
import io
import system
import ./held
import ./outcome { Limits, Outcome }
import ./quantity { Current }
import ./ranking
import ./report
import ./setting { Setting }
import ./start { BrakeStart, SpeedStart, Start }
import ./study { Study }
import ./turbine { Sample }
import ./year

// Tests a tidal turbine's control settings and emergency brake against losses of the grid.
type Command =
  | compare(study: cli.File)              // find each setting's cut-out, and recommend one
  | trial(study: cli.File, TrialOptions)  // run one setting through one grid loss
  | tide(study: cli.File, TideOptions)    // run one setting through one tide
  | year(study: cli.File, YearOptions)    // run one setting through a year of tides
  | curve(study: cli.File)                // print the rotor's steady power curve

data TrialOptions {
  setting: Text,              // the setting's name
  loss: Text,                 // the grid loss's name
  current: Current,           // the mean current, in m/s
  seed: Int?,                 // the turbulence's seed, if not the study's first
  brake: BrakeStart = :warm,  // start at the reset temperature, or at the water's
  start: SpeedStart = :fast,  // start at the fastest held speed, or at the slowest
  csv: Stride?,               // print every Nth step as CSV, in place of the summary
}

data TideOptions {
  setting: Text,     // the setting's name
  tide: Text,        // the tide's name
  cut_out: Current,  // the current at which to stop generating, in m/s
  seed: Int?,        // the turbulence's seed, if not the tide's first
  csv: Stride?,      // print every Nth step as CSV, in place of the summary
}

data YearOptions {
  setting: Text,     // the setting's name
  cut_out: Current,  // the current at which to stop generating, in m/s
}

type Stride = Int where it >= 1, "must be 1 or more"

Command is cli.Cli

TrialOptions is cli.Cli {
  setting as "--setting NAME",
  loss as "--loss NAME",
  current as "--current SPEED",
  brake as "--brake",
  start as "--start",
  csv as "--csv N"
}

TideOptions is cli.Cli {
  setting as "--setting NAME", tide as "--tide NAME", cut_out as "--cut-out SPEED", csv as "--csv N"
}

YearOptions is cli.Cli { setting as "--setting NAME", cut_out as "--cut-out SPEED" }

const exit_unsafe: u8 = 1
const exit_bad_input: u8 = 2
const exit_lost_output: u8 = 3

data BadInput { message: Text }

fn bad_input(message: Str) -> BadInput { BadInput { message } }

fn read_study(file: cli.File) -> Study {
  source = io.read_text(file.path()) catch e { fail bad_input(e.unquoted()) }
  study.parse(source) catch e { fail bad_input("{file.text()}: {e.message}") }
}

fn find_name(kind: Str, names: [Text], wanted: Str) -> Int {
  names.find_where(name => name == wanted)
    else fail bad_input("there's no {kind} named \"{wanted}\"; the study has {names.join(", ")}")
}

fn find_setting(loaded: Study, wanted: Str) -> Setting {
  loaded.settings[find_name("setting", loaded.settings.map(each => each.name), wanted)]
}

fn print(text: Str) { io.with_stdout(add => add(text)) }

fn warn(message: Str) { io.print_error("warning: {message}") }

// Prints a run as it goes if `csv` is given, and otherwise sums it up when it's over.
fn show_run(
  kind: report.RunKind,
  csv: Stride?,
  limits: Limits,
  simulate: fn(fn(Sample) fails io.Error) -> Outcome fails io.Error,
) -> u8 {
  var result = Outcome {}
  if csv is some(stride) {
    var steps = 0
    io.with_stdout(add => {
      add(report.csv_header)
      result = simulate(sample => {
        if steps % stride == 0 { add(report.csv_row(sample)) }
        steps += 1
      })
    })
  } else {
    var changes = List<Sample>()
    result = simulate(sample => report.note_change(edit changes, sample))
    print(report.run_summary(kind, changes, result, limits))
  }

  if result.survived(limits) { 0 } else { exit_unsafe }
}

fn trial(loaded: Study, options: TrialOptions) -> u8 {
  setting = find_setting(loaded, options.setting)
  loss = loaded.grid_losses[
    find_name("grid loss", loaded.grid_losses.map(each => each.name), options.loss)
  ]

  // The time step has only been checked up to that current.
  fastest = loaded.fastest_trial()
  if options.current > fastest {
    fail bad_input("--current is above {fastest} m/s, the fastest that the study may try")
  }

  start = Start {
    seed: options.seed else loaded.seeds[0],
    brake: options.brake,
    speed: options.start,
    held: held.speeds(loaded, setting, options.current),
  }

  show_run(
    :script,
    options.csv,
    loaded.limits,
    watch => loss.run(loaded, setting, options.current, start, watch),
  )
}

fn tide(loaded: Study, options: TideOptions) -> u8 {
  setting = find_setting(loaded, options.setting)
  profile = loaded.tides[find_name("tide", loaded.tides.map(each => each.name), options.tide)]
  seed = options.seed else profile.all_seeds()[0]
  show_run(
    :tide,
    options.csv,
    loaded.limits,
    watch => profile.run(loaded, setting, options.cut_out, seed, watch),
  )
}

fn show_year(loaded: Study, options: YearOptions) -> u8 {
  if not loaded.has_per_year() {
    fail bad_input("year needs per_year for each of the study's tides")
  }

  setting = find_setting(loaded, options.setting)
  verdict = year.run(loaded, setting, options.cut_out)
  print(report.year_summary(loaded, verdict))
  :survived(figures) = verdict else return exit_unsafe
  if figures.downtime_tide is some(at) { warn(report.downtime_warning(loaded, setting, at)) }
  0
}

fn compare(loaded: Study) -> u8 {
  claim if succeeds {
    io.printed() == report.comparison(loaded, ranking.compare(loaded))
  }

  claim if succeeds {
    result == if ranking.compare(loaded).recommended is none { 1 } else { 0 }
  }

  compared = ranking.compare(loaded)
  print(report.comparison(loaded, compared))
  for warning in report.comparison_warnings(loaded, compared) { warn(warning) }

  if compared.recommended is none { exit_unsafe } else { 0 }
}

fn run(command: Command) -> u8 {
  match command {
    :compare(file) => compare(read_study(file))
    :trial(file, options) => trial(read_study(file), options)
    :tide(file, options) => tide(read_study(file), options)
    :year(file, options) => show_year(read_study(file), options)
    :curve(file) => {
      print(report.power_curve(read_study(file)))
      0
    }
  }
}

// The help is printed here, so that losing it is reported like any other output.
fn run_command_line() -> u8 {
  command = cli.read<Command>("rotor-trials", prints_help: false) catch e {
    if e.reason is not :help { return cli.report(e) }
    for line in e.help { print("{line}\n") }
    return 0
  }

  run(command)
}

fn main() -> u8 {
  run_command_line() catch e {
    match e {
      BadInput(bad) =>
        io.report(exit_bad_input, "rotor-trials: {system.unquoted_line(bad.message)}")
      io.Error(lost) =>
        io.report(exit_lost_output, "rotor-trials: the output is incomplete: {lost}")
    }
  }
}
