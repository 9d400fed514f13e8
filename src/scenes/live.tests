// `live`: that it answers as the input arrives, and what it does however the stream ends.
import half { F16 }
import server/scenarios {
  CommandResult, becomes_true, read_file_bytes, run_command, start_command, write_file,
}
import ../helpers { capture_of, samples_of }
import ../main {
  expect_splice, placed, program, run_live, settings, spikes, spliced, with_tool, write_blip,
  write_capture,
}
import ../model

const turned_down = "splice: the alert was turned down by 6.02 dB, so that it can't clip\n"

type Ending = closed | cut_in_a_sample | reader_gone | interrupted

fn capture_at_800(values: [F32]) -> List<u8> { capture_of(samples_of(values), 800) }

test "a stream is spliced as a file is" with scenarios {
  is_open_ended = each(false, true)
  with_tool(() => {
    expect run_live("--at 4ms {settings}", capture_of(program(), 1000, is_open_ended))
      == (0, capture_of(spliced(), 1000, is_open_ended), placed)
  })
}

test "a duck begins on the earlier of two crossings that are equally near" with scenarios {
  input: List<F32> = [0.5, 0.0, 0.5, 0.5, 0.5, 0.0, 0.5, 0.5, 0.5, 0.0, 0.5, 0.5, 0.5, 0.5]
  with_tool(() => {
    write_blip("alert", 0.25)
    expect_splice(
      "--alert alert --at 3.75ms --depth 6.0206 --ramp 5ms",
      rate: 800,
      input,
      output: [0.5, 0.0, 0.375, 0.3125, 0.25, 0.0, 0.5, 0.25, 0.25, 0.0, 0.375, 0.4375, 0.5, 0.5],
      messages: ["ducked at 0.0013s (sample 1), released at 0.0112s (sample 9)"],
    )
  })
}

// At this rate the reach is 10 samples. The crossings are 11 before the cue's time, and 13 after.
test "with no crossing in reach, a stream takes the next, and a file the nearest" with scenarios {
  arguments = "--alert alert --at 13.75ms --depth 400 --ramp 2.5ms"
  samples = List.filled_by(32, at => F32(if 1 <= at < 24 { 0.5 } else { 0.0 }))
  with_tool(() => {
    write_blip("alert", 0.25)
    write_capture("in", samples, 800)
    expect run_live(arguments, capture_at_800(samples))
      == (
        0,
        capture_at_800(samples[..24] + spikes(8, [(3, 0.25)])),
        "splice: ducked at 0.0300s (sample 24), released at 0.0362s (sample 29)\n",
      )
    expect run_command("file in -o out {arguments}") == CommandResult {
      stderr: "splice: ducked at 0.0000s (sample 0), released at 0.0300s (sample 24)\n",
    }

    expect read_file_bytes("out") == capture_at_800(spikes(32, [(3, 0.25)]))
  })
}

test "a stream's samples beyond full scale are only limited, and counted, while it's ducked"
    with scenarios {
  input = capture_at_800([4.0, 0.0, 4.0, 1.5, 0.5, 0.5, 0.0, 0.5, 4.0])
  with_tool(() => {
    write_blip("alert", 0.25)
    (exit_code, output, stderr) =
      run_live("--alert alert --at 1.25ms --depth 6.0206 --ramp 2.5ms", input)
    expect exit_code == 0
    expect output == capture_at_800([4.0, 0.0, 1.0, 0.75, 0.5, 0.25, 0.0, 0.5, 4.0])
    expect stderr.lines() == [
      "splice: the program wasn't within full scale at 2 ducked samples, where the mix may be distorted",
      "splice: ducked at 0.0013s (sample 1), released at 0.0075s (sample 6)",
    ]
  })
}

test "a stream is answered as it arrives, 26 samples behind, even a byte at a time" with scenarios {
  samples = List.filled_by(90, at => F16.from_f32(if at % 14 < 7 { 0.5 } else { -0.25 }))
  input = capture_of(samples, is_open_ended: true)
  with_tool(() => {
    process = start_command("live --at 44ms {settings}")
    for sent in 1..=input.size {
      process.type_bytes(input[sent - 1..sent])
      due = if sent < 16 { 0 } else { 16 + 2 * max((sent - 16) / 2 - 26, 0) }
      expect becomes_true(1ms, () => process.stdout_bytes().size == due)
    }

    process.close_input()
    expect process.wait_for_exit(1s) == 0
    expected = model.splice(samples, samples_of([0.125, -0.125]), 42, 6.0206, ramp: 2)
    model.check(expected, process.stdout_bytes())
  })
}

test "a stream that's damaged or too short still has all its samples passed on" with scenarios {
  (input, output) = (capture_of(program()), capture_of(spliced()))
  unusable = "splice: the program can't be used"
  with_tool(() => {
    expect run_live("--at 1m {settings}", input)
      == (1, input, "splice: the program ends before ducking can start\n")
    expect run_live("--at 3ms {settings}", input[..25])
      == (2, copy output[..24], "{unusable}: it ends in the middle of a sample\n")
    expect run_live("--at 3ms {settings}", input[..24])
      == (2, copy output[..24], "{unusable}: it has fewer samples than its header says\n")
    expect run_live("--at 3ms {settings}", concat([input, "ab"]))
      == (2, concat([output, "ab"]), "{unusable}: it has more samples than its header says\n")
    expect run_live("--at 3ms {settings}", input[..15])
      == (2, [], "{unusable}: it doesn't begin with a capture's header\n")
  })
}

test "a stream that fails after its cue is over only says where that ducked if it's from a sheet"
    with scenarios {
  (cues, announced) = each(
    ("--alert alert --at 0ms", ""),
    (
      "--cues cues",
      "splice: line 1: ducked at 0.0000s (sample 0), released at 0.0063s (sample 5)\n",
    ),
  )
  too_short = "splice: the program can't be used: it has fewer samples than its header says\n"

  // The header says 12 samples, and 9 come.
  (input, output) = (capture_at_800([0.0; 12]), capture_at_800(spikes(12, [(3, 0.25)])))
  with_tool(() => {
    write_blip("alert", 0.25)
    write_file("cues", "0ms alert")
    expect run_live("{cues} --depth 400 --ramp 2.5ms", input[..34])
      == (2, copy output[..34], "{announced}{too_short}")
  })
}

test "a stream needn't end for the engineer to hear that its alert is turned down" with scenarios {
  with_tool(() => {
    write_capture("alert", [3.0])
    process = start_command("live --at 1h {settings}")
    process.type_bytes(capture_of(program(), is_open_ended: true))
    expect becomes_true(1s, () => process.stderr() == turned_down)
  })
}

test "a stream's warnings are each given once, however it ends" with scenarios {
  // The splice doesn't fit in the program that has no zeros at its end.
  (ending, zeros, is_loud) = (each(Ending.all), each(0, 30), each(false, true))
  samples = samples_of([0.0, 4.0] + List.filled(30, F32(0.5)) + List.filled(zeros, F32(0.0)))
  with_tool(() => {
    if is_loud { write_capture("alert", [3.0]) }
    process = start_command("live --at 0s {settings}")
    process.type_bytes(capture_of(samples, is_open_ended: true))
    expect becomes_true(1s, () => process.stdout_bytes().size == 16 + 2 * (samples.size - 26))
    match ending {
      :closed => {}
      :cut_in_a_sample => process.type_text("x")
      :reader_gone => process.close_output()
      :interrupted => process.signal(:int)
    }

    if ending != :interrupted { process.close_input() }
    _ = process.wait_for_exit(1s)
    expect process.stderr().count(turned_down) == if is_loud { 1 } else { 0 }

    // This count is only known at the end, and a signal leaves no time to give it.
    expect process.stderr().count("wasn't within full scale at 1 ducked sample,")
      == if ending == :interrupted { 0 } else { 1 }
  })
}

test "a reader that goes away ends the stream" with scenarios {
  with_tool(() => {
    process = start_command("live --at 3ms {settings}")
    process.close_output()
    process.type_bytes(capture_of(program()))
    expect process.wait_for_exit(1m) == 3
  })
}
