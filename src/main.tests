// These tests run the real main on a simulated machine. Their captures have 1,000 samples a second,
// so a millisecond is a sample.
import half { F16 }
import server/scenarios {
  CommandResult, check_all_or_nothing, read_file_bytes, run_command, write_file,
}
import ./helpers { capture_of, samples_of }

// The gain falls to a half, in two steps.
const settings = "--alert alert --depth 6.0206 --ramp 2ms"
const placed = "splice: ducked at 0.0030s (sample 3), released at 0.0080s (sample 8)\n"

fn program() -> List<F16> {
  samples_of([0.0, 1.0, 1.0, -1.0, -1.0, 1.0, -1.0, -1.0, 1.0, 1.0, -1.0])
}

fn spliced() -> List<F16> {
  samples_of([0.0, 1.0, 1.0, -0.75, -0.5, 0.625, -0.625, -0.5, 0.75, 1.0, -1.0])
}

fn with_tool(scene: fn()) {
  scenarios.run(main, autostart: false, () => {
    write_file("in", capture_of(program()))
    write_file("alert", capture_of(samples_of([0.125, -0.125])))
    scene()
  })
}

fn refusal(exit_code: Int, message: Str) -> CommandResult {
  CommandResult { exit_code, stderr: "splice: {message}\n" }
}

test "a file is spliced at the nearest crossing" with scenarios {
  (at, is_open_ended) = (each(2, 3, 4), each(false, true))
  with_tool(() => {
    write_file("in", capture_of(program(), is_open_ended: is_open_ended))
    expect run_command("file in -o out --at {at}ms {settings}") == CommandResult { stderr: placed }
    expect read_file_bytes("out") == capture_of(spliced(), is_open_ended: is_open_ended)
  })
}

test "a splice that doesn't fit leaves the output as it was" with scenarios {
  with_tool(() => {
    write_file("out", "old")
    write_file("flat", capture_of(samples_of([0.5; 9])))
    expect run_command("file in -o out --at 11ms {settings}")
      == refusal(1, "--at is past the program's last sample")
    expect run_command("file flat -o out --at 0s {settings}")
      == refusal(1, "the program never crosses zero")
    expect run_command("file in -o out --at 6ms {settings}")
      == refusal(1, "the program ends before its gain is back up")
    expect read_file_bytes("out") == copy "old".bytes
  })
}

test "bad files are refused" with scenarios {
  with_tool(() => {
    write_file("cut", capture_of(program())[..20])
    write_file("empty", "")
    expect run_command("file cut -o out --at 0s {settings}")
      == refusal(2, "the program can't be used: it has fewer samples than its header says")
    expect run_command("file empty -o out --at 0s {settings}")
      == refusal(2, "the program can't be used: it doesn't begin with a capture's header")
    expect run_command("file in -o out --at 0s {settings} --alert cut")
      == refusal(2, "the alert can't be used: it has fewer samples than its header says")
    expect run_command("file x -o out --at 0s {settings}")
      == refusal(2, "\"x\": no such file or folder")
    for input in ["in", "./alert"] {
      expect run_command("file in -o {input} --at 0s {settings}")
        == refusal(2, "--out is one of the inputs")
    }

    expect run_command("file in -o x/out --at 0s {settings}")
      == refusal(3, "\"x/out\": no such file or folder")
    expect read_file_bytes("out") is none
  })
}

test "bad settings are refused" with scenarios {
  (setting, message) = each(
    ("--depth 0", "--depth: has to be more than 0 (see --help)"),
    ("--depth=-12", "--depth: has to be more than 0 (see --help)"),
    ("--at=-1s", "--at has to be a length of time, such as 250ms, 30s or 1h30m (see --help)"),
    ("--ramp 0s", "--ramp is shorter than one sample"),
  )
  with_tool(() => {
    expect run_command("file in -o out --at 0s {settings} {setting}") == refusal(2, message)
  })
}

test "whatever fails, the output is the old one or the new one" with scenarios {
  with_tool(() => {
    write_file("out", "old")
    check_all_or_nothing("file in -o out --at 3ms {settings}")
  })
}
