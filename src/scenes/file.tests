// `file`: where it splices, what it refuses, and that it saves all or nothing.
import half { F16 }
import sim
import server/scenarios {
  CommandResult, check_all_or_nothing, read_file_bytes, run_command, write_file,
}
import ../helpers { capture_of, samples_of }
import ../main { placed, program, refusal, settings, spliced, with_tool, write_capture }

test "a file is spliced at the nearest crossing" with scenarios {
  (at, is_open_ended) = (each(2, 3, 4), each(false, true))
  with_tool(() => {
    write_file("in", capture_of(program(), is_open_ended: is_open_ended))
    expect run_command("file in -o out --at {at}ms {settings}") == CommandResult { stderr: placed }
    expect read_file_bytes("out") == capture_of(spliced(), is_open_ended: is_open_ended)
  })
}

// The search reads up to 32,768 samples each way at a time, and these are at the edge of a step.
test "the nearest crossing in a file may be far away" with scenarios {
  (before, after) = each(
    (32_768, 32_767),
    (32_768, 32_768),
    (32_769, 32_768),
    (32_769, 32_769),
    (69_999, 70_000),
    (69_999, 69_998),
  )
  target = 70_000
  samples = List.filled_by(140_100, at => {
    is_negative = target - before <= at < target + after
    F16.from_f32(if at >= 140_090 { 0.0 } else if is_negative { -0.5 } else { 0.5 })
  })

  start = if before <= after { target - before } else { target + after }
  with_tool(() => {
    write_file("in", capture_of(samples))
    expect run_command("file in -o out --at 70s {settings}").stderr.contains("(sample {start}),")
  })
}

test "a file's warnings follow where it was spliced" with scenarios {
  with_tool(() => {
    write_capture("in", [0.0, 4.0, 0.0, 0.0, 0.0])
    write_capture("alert", [3.0])
    expect run_command("file in -o out --at 0s {settings}").stderr.lines() == [
      "splice: ducked at 0.0000s (sample 0), released at 0.0030s (sample 3)",
      "splice: the alert was turned down by 6.02 dB, so that it can't clip",
      "splice: the program wasn't within full scale at 1 ducked sample, where the mix may be distorted",
    ]
  })
}

test "a splice that doesn't fit leaves the output as it was" with scenarios {
  with_tool(() => {
    write_file("out", "old")
    write_capture("flat", [0.5; 9])
    expect run_command("file in -o out --at 11ms {settings}")
      == refusal(1, "--at is past the program's last sample")
    expect run_command("file flat -o out --at 0s {settings}")
      == refusal(1, "the program never crosses zero")
    expect run_command("file in -o out --at 6ms {settings}")
      == refusal(1, "the program ends before its gain is back up")
    expect read_file_bytes("out") == copy "old".bytes
  })
}

test "bad files are refused" with scenarios {
  with_tool(() => {
    write_file("cut", capture_of(program())[..20])
    write_file("empty", "")
    expect run_command("file cut -o out --at 0s {settings}")
      == refusal(2, "the program can't be used: it has fewer samples than its header says")
    expect run_command("file empty -o out --at 0s {settings}")
      == refusal(2, "the program can't be used: it doesn't begin with a capture's header")
    expect run_command("file in -o out --at 0s --alert cut --depth 6 --ramp 2ms")
      == refusal(2, "the alert can't be used: it has fewer samples than its header says")
    expect run_command("file x -o out --at 0s {settings}")
      == refusal(2, "\"x\": no such file or folder")
    for input in ["in", "./alert"] {
      expect run_command("file in -o {input} --at 0s {settings}")
        == refusal(2, "--out is one of the inputs")
    }

    expect run_command("file in -o x/out --at 0s {settings}")
      == refusal(3, "\"x/out\": no such file or folder")
    expect read_file_bytes("out") is none
  })
}

test "whatever fails, the output is the old one or the new one" with scenarios {
  with_tool(() => {
    write_file("out", "old")
    check_all_or_nothing("file in -o out --at 3ms {settings}")
  })
}

test "whenever the program is rewritten, the output is the splice of one version" with scenarios {
  // This has an earlier crossing, and may be shorter than the program, as long, or longer.
  other = samples_of([1.0, 1.0, -1.0, -1.0, -1.0, 0.0, 0.0, 0.0, 0.0, 0.0, 0.0, 0.0])
  rewritten = capture_of(other[..each(10..=12)], is_open_ended: each(false, true))
  command = "file in -o out --at 3ms {settings}"
  with_tool(() => {
    write_file("out", "old")
    operation = each(1..=40)
    (outcome, rewrite) = sim.pause_at_file_operation(
      operation,
      1m,
      () => run_command(command),
      _ => write_file("in", rewritten),
    )

    if operation == 40 { expect rewrite is none }  // So no operation was left out.
    output = read_file_bytes("out")
    if outcome.exit_code == 0 {
      expect run_command(command).exit_code == 0
      expect output == capture_of(spliced()) or output == read_file_bytes("out")
    } else {
      expect rewrite is not none and outcome.exit_code == 2
      expect output == copy "old".bytes
    }
  })
}
