// The command line. README.md has the commands and the exit codes.

import cli
import io
import system
import ./failures { Failure }
import ./file_mode
import ./input_file { Input }
import ./level { Level }
import ./live_mode
import ./loader { Loaded, Loader }
import ./overwriting { StdoutGuard }
import ./packets { WholePackets }
import ./request { Request }

// Ducks a program at a zero crossing, mixes in an alert, and brings the program back up.
data Options {
  cues: cli.File?,   // a sheet of alerts and their times, in place of --alert and --at
  alert: cli.File?,  // the capture to mix in
  at: Duration?,     // when to start, counted from the program's first sample, such as 1m30.5s
  depth: Decibels,   // how far to lower the program, in decibels
  ramp: Duration,    // how long the gain takes to fall, and to rise again, such as 20ms
  level: Level?,     // make each clip peak this many decibels below full scale, from 0 to 60
  command: Command,
}

type Command =
  | file(program: cli.File, Saving)  // splice a capture in a file
  | live                             // splice a stream, from standard input to standard output

data Saving {
  out: cli.File,  // where to save the new capture
}

type Decibels = F64 where it > 0.0 and it.is_finite(), "has to be more than 0"

Options is cli.Cli {
  cues as "--cues SHEET", depth as "--depth DB", level as "--level DB", command as "COMMAND"
}

Saving is cli.Cli { out as "-o --out" }

// A repeat of these would drop an alert. std/cli can only refuse a repeat of every option, and of
// the others the last one counts. It has already refused any value that looks like an option.
fn refuse_repeats() fails Failure {
  arguments = Env.args()
  options = arguments[..arguments.find_where(argument => argument == "--") else arguments.size]
  for name in ["--cues", "--alert", "--at"] {
    if options.count(option => option.cut('=').0 == name) > 1 {
      fail bad_usage("{name} was given twice")
    }
  }
}

fn load(options: Options, loader: Loader) -> Loaded fails Failure {
  if options.cues is some(cues) {
    if options.alert is not none or options.at is not none {
      fail bad_usage("--cues can't be used with --alert or --at")
    }

    return loader.load_sheet(cues.path(), cues.setting().parent_folder())
  }

  alert = options.alert else fail bad_usage("--alert is needed")
  loader.load_alert(alert.path(), options.at else fail bad_usage("--at is needed"))
}

fn bad_usage(message: Str) -> Failure { :bad_input("{message} (see --help)") }

fn run(options: Options) fails Failure {
  refuse_repeats()
  guard = if options.command is :live { StdoutGuard.on() } else { StdoutGuard.off() }
  Loaded { entries, clips, inputs } = load(options, Loader { guard })
  request = Request { entries, depth: options.depth, ramp: options.ramp, level: options.level }
  match options.command {
    :file(program, saving) => {
      out = saving.out.path()
      overwriting.check_out(out, [Input { path: program.path() }] + inputs)
      file_mode.run(request, clips, program.path(), out)
    }
    :live => {
      stdin = Input { path: "/dev/stdin" }.stat()
      if stdin is some(stat) { guard.check(stat) }
      if stdin?.kind == :socket {
        with Stdin = WholePackets() { live_mode.run(request, clips) }
      } else {
        live_mode.run(request, clips)
      }
    }
  }
}

fn report(exit_code: u8, message: Str) -> u8 {
  io.report(exit_code, "splice: {system.unquoted_line(message)}")
}

fn main() -> u8 {
  options = cli.read<Options>("splice") catch e { return cli.report(e) }
  run(options) catch failure {
    return match failure {
      :does_not_fit(message) => report(1, message)
      :bad_input(message) | :output_is_input(some(message)) => report(2, message)
      :output_is_input(none) => 2
      :write_failed(message) => report(3, message)
    }
  }

  0
}
