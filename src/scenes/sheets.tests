// Cue sheets: how their cues play, and which sheets are refused.
import server/scenarios { read_file_bytes, run_command, write_file }
import ../helpers { capture_of, samples_of }
import ../main {
  expect_refused, expect_splice, placed, program, refusal, run_live, settings, sheet_settings,
  silencing, spikes, spliced, with_tool, write_blip, write_capture,
}

test "each cue of a sheet has its own duck" with scenarios {
  with_tool(() => {
    write_blip("day/a", 1.0)
    write_blip("day/b", 0.25)
    write_file("day/cues", "# today\r\n1.25ms a\r\n\r\n12.5ms\tb\r\n")
    expect_splice(
      silencing(800),
      rate: 800,
      input: [
        0.5, 0.0, 0.5, 0.5, 0.5, 0.5, 0.0, 0.5, 0.5, 0.5, 0.0, 0.5, 0.5, 0.5, 0.5, 0.0, 0.5, 0.5,
      ],
      output: [
        0.5, 0.0, 0.0, 0.0, 1.0, 0.0, 0.0, 0.5, 0.5, 0.5, 0.0, 0.0, 0.0, 0.25, 0.0, 0.0, 0.5, 0.5,
      ],
      messages: [
        "line 2: ducked at 0.0013s (sample 1), released at 0.0075s (sample 6)",
        "line 4: ducked at 0.0125s (sample 10), released at 0.0187s (sample 15)",
      ],
    )
  })
}

test "a cue's clips are each faded, and play with its pauses under one duck" with scenarios {
  with_tool(() => {
    write_capture("day/long", [0.5; 5], 1600)
    write_capture("day/short", [0.5; 3], 1600)
    write_file("day/cues", "0ms long +1.25ms short short\n")
    expect_splice(
      silencing(1600),
      rate: 1600,
      input: List.filled_by(19, at => F32(if at == 0 or at == 16 { 0.0 } else { 0.5 })),
      output: [
        0.0, 0.0, 0.125, 0.25, 0.375, 0.25, 0.125, 0.0, 0.0, 0.125, 0.25, 0.125, 0.125, 0.25, 0.125,
        0.0, 0.0, 0.5, 0.5,
      ],
      messages: ["line 1: ducked at 0.0000s (sample 0), released at 0.0100s (sample 16)"],
    )
  })
}

test "a loud clip turns its whole cue down, and no other" with scenarios {
  with_tool(() => {
    write_blip("day/loud", 2.0)
    write_blip("day/soft", 0.5)
    write_file("day/cues", "0ms loud soft\n15ms soft\n")
    expect_splice(
      silencing(800),
      rate: 800,
      input: [0.0; 20],
      output: spikes(20, [(3, 1.0), (6, 0.25), (15, 0.5)]),
      messages: [
        "line 1: ducked at 0.0000s (sample 0), released at 0.0100s (sample 8)",
        "line 1: the alert was turned down by 6.02 dB, so that it can't clip",
        "line 2: ducked at 0.0150s (sample 12), released at 0.0213s (sample 17)",
      ],
    )
  })
}

test "cues that are due together play in the sheet's order" with scenarios {
  with_tool(() => {
    write_blip("day/a", 1.0)
    write_blip("day/b", 0.25)
    write_file("day/cues", "0ms a\n0ms b\n0ms a\n")
    expect_splice(
      silencing(800),
      rate: 800,
      input: [0.0; 21],
      output: spikes(21, [(3, 1.0), (10, 0.25), (17, 1.0)]),
      messages: [
        "line 1: ducked at 0.0000s (sample 0), released at 0.0063s (sample 5)",
        "line 2: ducked at 0.0088s (sample 7), released at 0.0150s (sample 12)",
        "line 3: ducked at 0.0175s (sample 14), released at 0.0238s (sample 19)",
      ],
    )
  })
}

test "a cue that waits for more than 100 ms is warned of" with scenarios {
  with_tool(() => {
    write_blip("day/a", 1.0)
    write_blip("day/b", 0.25)
    write_file("day/cues", "0ms a +100ms\n7.5ms b\n")
    expect_splice(
      silencing(800),
      rate: 800,
      input: [0.0; 100],
      output: spikes(100, [(3, 1.0), (90, 0.25)]),
      messages: [
        "line 1: ducked at 0.0000s (sample 0), released at 0.1062s (sample 85)",
        "line 2: the duck is more than 100 ms off time, behind the cue before",
        "line 2: ducked at 0.1087s (sample 87), released at 0.1150s (sample 92)",
      ],
    )
  })
}

test "the samples beyond full scale are counted once for the whole sheet" with scenarios {
  with_tool(() => {
    write_blip("day/b", 0.25)
    write_file("day/cues", "0ms b\n0ms b\n")
    expect_splice(
      silencing(800),
      rate: 800,
      input: spikes(16, [(1, 4.0), (8, 4.0), (15, 4.0)]),
      output: spikes(16, [(3, 0.25), (10, 0.25), (15, 4.0)]),
      messages: [
        "line 1: ducked at 0.0000s (sample 0), released at 0.0063s (sample 5)",
        "line 2: ducked at 0.0088s (sample 7), released at 0.0150s (sample 12)",
        "the program wasn't within full scale at 2 ducked samples, where the mix may be distorted",
      ],
    )
  })
}

test "the first cue that doesn't fit is named, and a stream has announced those before it"
    with scenarios {
  input = capture_of(samples_of([0.0, 0.5, 0.5, 0.5, 0.5, 0.0, 0.5, 0.5, 0.5, 0.5]), 800)
  output = capture_of(samples_of([0.0, 0.0, 0.0, 1.0, 0.0, 0.0, 0.5, 0.5, 0.5, 0.5]), 800)
  first = "splice: line 1: ducked at 0.0000s (sample 0), released at 0.0063s (sample 5)\n"
  with_tool(() => {
    write_blip("day/a", 1.0)
    write_blip("day/b", 0.25)
    write_file("day/cues", "0ms a\n500ms b\n1s b\n")
    write_file("in", input)
    expect run_live(silencing(800), input)
      == (1, output, "{first}splice: line 2: the program ends before ducking can start\n")
    expect run_command("file in -o out {silencing(800)}")
      == refusal(1, "line 2: the cue's time is past the program's last sample")
    expect read_file_bytes("out") is none
  })
}

test "a cue that's just past the last sample doesn't fit, though that's a crossing" with scenarios {
  with_tool(() => {
    write_capture("in", [0.0; 10], 800)
    write_blip("day/a", 0.25)
    write_blip("day/b", 0.5)
    write_file("day/cues", "0ms a\n12.5ms b\n")
    expect run_command("file in -o out {silencing(800)}")
      == refusal(1, "line 2: the cue's time is past the program's last sample")
    expect read_file_bytes("out") is none
  })
}

test "a later cue's clip at another rate keeps the first cue off the air too" with scenarios {
  with_tool(() => {
    write_capture("in", [0.0; 20], 800)
    write_blip("day/a", 0.25)
    write_capture("day/b", [0.0, 0.5, 0.0], 1600)
    write_file("day/cues", "0ms a\n12.5ms b\n")
    message = "line 2: the alert has 1600 samples a second, but the program has 800 (b)"
    expect_refused(silencing(800), message)
  })
}

test "a bad clip anywhere in a sheet is refused before anything is written" with scenarios {
  (name, message) = each(
    ("x", "\"day/x\": no such file or folder"),
    ("loud/x", "\"day/loud/x\": no such file or folder"),
    ("cues", "the alert can't be used: it doesn't begin with a capture's header (cues)"),
    ("fast", "the alert has 2000 samples a second, but the program has 1000 (fast)"),
    ("empty", "the alert has no samples (empty)"),
    ("mute", "the alert is silent (mute)"),
    ("nan", "the alert has a sample that's infinite or not a number (nan)"),
  )
  arguments = sheet_settings + each("", " --level 6")
  with_tool(() => {
    write_capture("day/fast", [0.5], 2000)
    write_file("day/empty", capture_of([]))
    write_capture("day/mute", [6e-8])
    write_capture("day/nan", [F32.nan()])
    write_capture("day/loud", [3.0])
    write_file("day/cues", "0s loud\n\n1h ../alert {name}\n2h {name}")
    expect_refused(arguments, "line 3: {message}")
  })
}

test "a bad clip is reported before a fault on a later line" with scenarios {
  with_tool(() => {
    write_file("day/cues", "0s cues\n{each("nonsense", "1s x")}")
    expect run_command("file in -o out {sheet_settings}") == refusal(
      2,
      "line 1: the alert can't be used: it doesn't begin with a capture's header (cues)",
    )
  })
}

test "a cue's time can't begin with +, though --at can" with scenarios {
  (sheet, line) = each(("0ms ../alert\n+10ms ../alert\n", 2), ("\t+0ms ../alert\n", 1))
  message = "line {line}: a cue has to begin with a time, such as 30s or 1h30m"
  with_tool(() => {
    write_file("day/cues", sheet)
    expect_refused(sheet_settings, message)
    expect run_live("--at +3ms {settings}", capture_of(program()))
      == (0, capture_of(spliced()), placed)
  })
}
