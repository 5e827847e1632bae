// The command line. Only this module reads files or prints.
import cli
import io
import system
import ./report
import ./search
import ./study { Study }

// Tests a tidal turbine's control settings and emergency brake against losses of the grid.
type Command =
  | compare(study: cli.File)  // find each setting's cut-out, and recommend one
  | curve(study: cli.File)    // print the rotor's steady power curve

Command is cli.Cli

const exit_unsafe: u8 = 1
const exit_bad_input: u8 = 2
const exit_lost_output: u8 = 3

data Stop { exit_code: u8, message: Text }

fn bad_input(message: Str) -> Stop { Stop { exit_code: exit_bad_input, message } }

fn read_study(file: cli.File) -> Study {
  source = io.read_text(file.path()) catch e { fail bad_input(e.unquoted()) }
  study.parse(source) catch e { fail bad_input("{file.text()}: {e.message}") }
}

fn print(text: Str) {
  io.with_stdout(add => add(text)) catch e {
    fail Stop { exit_code: exit_lost_output, message: "the output is incomplete: {e}" }
  }
}

fn compare(loaded: Study) -> u8 {
  compared = search.compare(loaded)
  print(report.comparison(loaded, compared))
  if compared.recommended is none { exit_unsafe } else { 0 }
}

fn run(command: Command) -> u8 {
  match command {
    :compare(file) => compare(read_study(file))
    :curve(file) => {
      print(report.power_curve(read_study(file)))
      0
    }
  }
}

fn main() -> u8 {
  command = cli.read<Command>("rotor-trials") catch e { return cli.report(e) }
  run(command) catch stop {
    io.report(stop.exit_code, "rotor-trials: {system.unquoted_line(stop.message)}")
  }
}
