// `--level`: how loud each clip is on air, and the warning of a sample beyond full scale.
import half { F16 }
import server/scenarios { run_command, start_command, write_file }
import ../helpers { capture_of, samples_of }
import ../main {
  ClipName, Quarters, expect_splice, level_option, sheet_settings, silencing, spikes, too_quiet,
  with_tool, write_blip, write_capture,
}
import ../model

const released_at_5 = "ducked at 0.0000s (sample 0), released at 0.0063s (sample 5)"
const released_at_6 = "ducked at 0.0000s (sample 0), released at 0.0075s (sample 6)"
const loud_warning = "line 1: {too_quiet} (loud)"

// Plays the clip by both commands, at 800 samples a second, over a silent program.
fn expect_level(level: Str, alert: [F32], played: [F32], messages: [Str]) {
  with_tool(() => {
    write_capture("alert", alert, 800)
    expect_splice(
      "--alert alert --at 0ms --depth 400 --ramp 2.5ms --level {level}",
      rate: 800,
      input: List.filled(alert.size + 5, F32(0.0)),
      output: [0.0, 0.0] + played + [0.0, 0.0, 0.0],
      messages: messages,
    )
  })
}

// Gives a clip's name, its peak and its warnings.
fn each_first_clip() -> (Str, F32, List<Str>) {
  each(("tone", 0.75, []), ("loud", 2.0, [loud_warning]))
}

table DrawnSample | value: F32 {
  zero            | 0.0
  quiet           | 0.08
  full            | -1.0
  over            | 1.001
  loud            | -3.0
  damaged         | 1000.0
}

test "a clip is turned up or down to the level" with scenarios {
  (level, alert, played, messages): (Str, List<F32>, List<F32>, List<Str>) = each(
    ("6", [0.0, 0.125, 0.0625, 0.0], [0.0, 0.501, 0.2505, 0.0], [released_at_6]),
    ("12", [0.0, 1.0, 2.0, 0.0], [0.0, 0.1256, 0.2512, 0.0], [too_quiet, released_at_6]),
    ("60", [0.0, 0.5, 0.0], [0.0, 0.001, 0.0], [released_at_5]),
    ("0", [0.0, 0.125, -0.25, 0.0], [0.0, 0.5, -1.0, 0.0], [released_at_6]),
    ("6 --level 20", [0.0, 0.5, 0.0], [0.0, 0.1, 0.0], [released_at_5]),
  )
  expect_level(level, alert, played, messages)
}

test "a clip is faded before it's brought to the level" with scenarios {
  expect_level("6", [0.75, 0.1875, 0.125, 0.0], [0.501, 0.2505, 0.2505, 0.0], [released_at_6])
}

test "the level is the clip's alone, and the ducked program plays under it" with scenarios {
  with_tool(() => {
    write_capture("alert", [0.0, 0.125, 0.0], 800)
    expect_splice(
      "--alert alert --at 0ms --depth 6.0206 --ramp 2.5ms --level 12.0412",
      rate: 800,
      input: [0.0, 0.5, 0.5, 0.5, 0.5, 0.0, 0.5, 0.5],
      output: [0.0, 0.25, 0.25, 0.5, 0.25, 0.0, 0.5, 0.5],
      messages: [released_at_5],
    )
  })
}

test "each clip of a sheet is brought to the level by itself" with scenarios {
  (clip, peak, warnings) = each_first_clip()
  with_tool(() => {
    write_blip("day/{clip}", peak)
    write_blip("day/voice", 0.0625)
    write_file("day/cues", "0ms {clip} +1.25ms voice\n15ms voice\n")
    expect_splice(
      "{silencing(800)} --level 20",
      rate: 800,
      input: [0.0; 19],
      output: spikes(19, [(3, 0.1), (7, 0.1), (15, 0.1)]),
      messages: warnings + [
        "line 1: ducked at 0.0000s (sample 0), released at 0.0112s (sample 9)",
        "line 2: ducked at 0.0150s (sample 12), released at 0.0213s (sample 17)",
      ],
    )
  })
}

test "if the depth leaves no room for the level, every cue is turned down alike" with scenarios {
  (clip, peak, warnings) = each_first_clip()
  with_tool(() => {
    write_blip("day/{clip}", peak)
    write_blip("day/voice", 0.0625)
    write_file("day/cues", "0ms {clip} +1.25ms voice\n15ms voice\n")
    expect_splice(
      "{silencing(800)} --level 0 --depth 6.0206",
      rate: 800,
      input: spikes(19, [(3, 1.0)]),
      output: spikes(19, [(3, 1.0), (7, 0.5), (15, 0.5)]),
      messages: warnings + [
        "line 1: ducked at 0.0000s (sample 0), released at 0.0112s (sample 9)",
        "line 1: the alert was turned down by 6.02 dB, so that it can't clip",
        "line 2: ducked at 0.0150s (sample 12), released at 0.0213s (sample 17)",
        "line 2: the alert was turned down by 6.02 dB, so that it can't clip",
      ],
    )
  })
}

test "with a level, an alert that has a sample beyond full scale is warned of" with scenarios {
  expect_level(
    "6",
    [0.0, 0.0625, 1024.0, 0.0],
    [0.0, 3.06e-5, 0.501, 0.0],
    [too_quiet, released_at_6],
  )
}

test "a clip that's beyond full scale is warned of once, by its first line and name"
    with scenarios {
  with_tool(() => {
    write_blip("day/soft", 0.5)
    write_blip("day/hot", 1.001)
    write_file("day/cues", "# today\n0ms soft\n10ms hot\n20ms {each("hot", "./hot")}\n")
    expect_splice(
      "{silencing(800)} --level 6",
      rate: 800,
      input: [0.0; 24],
      output: spikes(24, [(3, 0.501), (11, 0.501), (19, 0.501)]),
      messages: [
        "line 3: {too_quiet} (hot)",
        "line 2: ducked at 0.0000s (sample 0), released at 0.0063s (sample 5)",
        "line 3: ducked at 0.0100s (sample 8), released at 0.0163s (sample 13)",
        "line 4: ducked at 0.0200s (sample 16), released at 0.0262s (sample 21)",
      ],
    )
  })
}

test "a clip that's within full scale once it's faded isn't warned of" with scenarios {
  with_tool(() => {
    write_blip("day/a", 1.0)
    write_capture("day/edge", [1.5, 0.0, 0.0], 800)
    write_file("day/cues", "0ms a edge\n")
    expect_splice(
      "{silencing(800)} --level 6",
      rate: 800,
      input: [0.0; 11],
      output: spikes(11, [(3, 0.501), (5, 0.501)]),
      messages: ["line 1: ducked at 0.0000s (sample 0), released at 0.0100s (sample 8)"],
    )
  })
}

test "a clip's name in a warning can't act on the terminal" with scenarios {
  with_tool(() => {
    write_capture("day/\u{1b}[8m", [4.0])
    write_file("day/cues", "0s \u{1b}[8m")
    expect run_command("file in -o out {sheet_settings} --level 12").stderr.lines()[0]
      == "splice: line 1: {too_quiet} (\\x1b[8m)"
  })
}

// At this rate a fade leaves a third of an outermost sample.
test "just the clips that a level can bury are warned of, and a refusal comes alone" (
  drawn: [[DrawnSample; 3]; 4],
  cues: [[ClipName; 2]; 3],
  level: Quarters?,
) with scenarios {
  (size, arguments) = (each(5, 40), "{sheet_settings} {level_option(level)}")
  clips = drawn.map(clip => samples_of(clip.map(sample => sample.value)))
  var sheet = "", named = Set<ClipName>(), due = List<Text>(), is_refused = false
  for index, cue in cues {
    sheet.add("0s {cue[0].name} {cue[1].name}\n")
    for clip in cue {
      peak = model.peak_of(model.faded(clips[Int(clip)], 1000))
      if peak == 0.0 { is_refused = true }
      if level is not none and peak > 1.0 and not named.has(clip) {
        due.push("splice: line {index + 1}: {too_quiet} ({clip.name})")
      }

      named.add(clip)
    }
  }

  if is_refused { due.clear() }
  input = capture_of(List.filled(size, F16.from_bits(0)))
  with_tool(() => {
    for clip in ClipName.all { write_file("day/{clip.name}", capture_of(clips[Int(clip)])) }
    write_file("day/cues", sheet)
    write_file("in", input)
    run = run_command("file in -o out {arguments}")
    expect run.exit_code == if is_refused { 2 } else if size == 5 { 1 } else { 0 }
    expect run.stderr.lines().filter(line => line.contains(too_quiet)).join("\n")
      == if run.exit_code == 0 { due.join("\n") } else { "" }

    // A stream has been told even if its first write fails.
    process = start_command("live {arguments}")
    process.close_output()
    process.type_bytes(input)
    expect process.wait_for_exit(1m) == if is_refused { 2 } else { 3 }
    expect process.stderr().lines().filter(line => line.contains(too_quiet)).join("\n")
      == due.join("\n")
  })
}
