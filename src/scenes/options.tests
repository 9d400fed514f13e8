// The command line: which options are refused, and the help.
import server/scenarios { CommandResult, run_command, write_file }
import ../helpers { capture_of }
import ../main { expect_refused, placed, program, refusal, settings, with_tool }

test "bad settings are refused" with scenarios {
  (setting, message) = each(
    ("--at 0s --depth 0", "--depth: has to be more than 0 (see --help)"),
    ("--at 0s --depth=-12", "--depth: has to be more than 0 (see --help)"),
    ("--at=-1s", "--at has to be a length of time, such as 250ms, 30s or 1h30m (see --help)"),
    ("--at 0s --ramp 0s", "--ramp is shorter than one sample"),
  )
  with_tool(() => {
    expect run_command("file in -o out {settings} {setting}") == refusal(2, message)
  })
}

test "the alert and its time can't be repeated, but the other options can" with scenarios {
  command = "file -o out --at 3ms {settings}"
  with_tool(() => {
    expect run_command("{command} --alert in in")
      == refusal(2, "--alert was given twice (see --help)")
    expect run_command("{command} --at=3ms in") == refusal(2, "--at was given twice (see --help)")

    write_file("--at", capture_of(program()))
    expect run_command("{command} --depth 6.0206 --ramp 2ms -o out -- --at")
      == CommandResult { stderr: placed }
  })
}

test "a sheet takes the place of --alert and --at" with scenarios {
  (arguments, message) = each(
    ("--cues cues --alert alert", "--cues can't be used with --alert or --at"),
    ("--at 0s --cues cues", "--cues can't be used with --alert or --at"),
    ("--cues cues --alert alert --at 0s", "--cues can't be used with --alert or --at"),
    ("--cues cues --cues=cues", "--cues was given twice"),
    ("--at 0s", "--alert is needed"),
    ("--alert alert", "--at is needed"),
  )
  with_tool(() => {
    write_file("cues", "0s alert")
    expect run_command("{each("live", "file in -o out")} --depth 6 --ramp 2ms {arguments}")
      == refusal(2, "{message} (see --help)")
  })
}

test "a level that isn't a number from 0 to 60 is refused, and nothing is written" with scenarios {
  (level, message) = each(
    (each("60.5", "60.000001", "-0.001", "-6"), "--level: has to be from 0 to 60"),
    (each("6dB", "nan", "inf"), "--level has to be a number, such as 0.5 or 1e-8"),
    ("", "--level needs a value after it: DB"),
  )
  with_tool(() => expect_refused("--at 3ms {settings} --level {level}", "{message} (see --help)"))
}

test "the help describes --level" with scenarios {
  with_tool(() => {
    help = run_command("{each("", "file ", "live ")}--help").stdout
    expect help.lines().any(line => line.contains("--level DB") and line.contains("full scale"))
  })
}
