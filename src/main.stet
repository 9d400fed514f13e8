// The command line. README.md has the commands and the exit codes.

import cli
import io
import system
import ./capture
import ./file_mode
import ./job { Clip, Entry, Failure, Request }
import ./live_mode

// Ducks a program at a zero crossing, mixes in an alert, and brings the program back up.
data Options {
  alert: cli.File,  // the capture to mix in
  at: Duration,     // when to start, counted from the program's first sample, such as 1m30.5s
  depth: Decibels,  // how far to lower the program, in decibels
  ramp: Duration,   // how long the gain takes to fall, and to rise again, such as 20ms
  command: Command,
}

type Command =
  | file(program: cli.File, Saving)  // splice a capture in a file
  | live                             // splice a stream, from standard input to standard output

data Saving {
  out: cli.File,  // where to save the new capture
}

type Decibels = F64 where it > 0.0 and it.is_finite(), "has to be more than 0"

Options is cli.Cli { depth as "--depth DB", command as "COMMAND" }
Saving is cli.Cli { out as "-o --out" }

fn read_clip(path: Path) -> Clip fails Failure {
  Clip.parse(io.read(path)) catch e {
    fail match e {
      io.Error(error) => Failure.bad_input("{error}")
      capture.Damaged(damage) => job.damaged("alert", damage)
    }
  }
}

fn refuse_overwriting(input: Path, output: Path) fails Failure {
  is_same = io.is_same_file(input, output) catch e { fail Failure.bad_input("{e}") }
  if is_same { fail Failure.bad_input("--out is one of the inputs") }
}

// A repeat of these would drop an alert. std/cli can only refuse a repeat of every option, and of
// the others the last one counts. It has already refused any value that looks like an option.
fn refuse_repeats() fails Failure {
  arguments = Env.args()
  options = arguments[..arguments.find_where(argument => argument == "--") else arguments.size]
  for name in ["--alert", "--at"] {
    if options.count(option => option.cut('=').0 == name) > 1 {
      fail Failure.bad_input("{name} was given twice (see --help)")
    }
  }
}

fn run(options: Options) fails Failure {
  refuse_repeats()
  request = Request {
    entries: [Entry.of_alert(options.at)],
    decibels: options.depth,
    ramp: options.ramp,
  }

  clip = read_clip(options.alert.path())
  match options.command {
    :file(program, saving) => {
      refuse_overwriting(program.path(), saving.out.path())
      refuse_overwriting(options.alert.path(), saving.out.path())
      file_mode.run(request, [clip], program.path(), saving.out.path())
    }
    :live => live_mode.run(request, [clip])
  }
}

fn report(exit_code: u8, message: Str) -> u8 {
  io.report(exit_code, "splice: {system.unquoted_line(message)}")
}

fn main() -> u8 {
  options = cli.read<Options>("splice") catch e { return cli.report(e) }
  run(options) catch failure {
    return match failure {
      :does_not_fit(message) => report(1, message)
      :bad_input(message) => report(2, message)
      :write_failed(message) => report(3, message)
    }
  }

  0
}
