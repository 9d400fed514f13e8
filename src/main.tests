// These tests run the real main on a simulated machine. Unless they give a rate, their captures
// have 1,000 samples a second, so a millisecond is a sample.
import file_details
import half { F16 }
import io
import sim
import tasks
import server/scenarios {
  CommandResult, HostProcess, main_host, read_file_bytes, run_command, start_command, write_file,
}
import ./helpers { capture_of, samples_of }
import ./model

// The gain falls to a half, in two steps.
pub const settings = "--alert alert --depth 6.0206 --ramp 2ms"

pub const placed = "splice: ducked at 0.0030s (sample 3), released at 0.0080s (sample 8)\n"

pub fn program() -> List<F16> {
  samples_of([0.0, 1.0, 1.0, -1.0, -1.0, 1.0, -1.0, -1.0, 1.0, 1.0, -1.0])
}

pub fn spliced() -> List<F16> {
  samples_of([0.0, 1.0, 1.0, -0.75, -0.5, 0.625, -0.625, -0.5, 0.75, 1.0, -1.0])
}

pub fn with_tool(scene: fn()) {
  scenarios.run(main, autostart: false, () => {
    write_file("in", capture_of(program()))
    write_capture("alert", [0.375, -0.375])  // It's faded to a third.
    scene()
  })
}

pub fn refusal(exit_code: Int, message: Str) -> CommandResult {
  CommandResult { exit_code, stderr: "splice: {message}\n" }
}

pub type Short = Int where 1 <= it <= 12
pub type Depth = Int where 1 <= it <= 90

// A level, in quarters of a decibel.
pub type Quarters = Int where 0 <= it <= 240

pub fn decibels_of(level: Quarters?) -> F64? { F64(try level) / 4.0 }

pub fn level_option(level: Quarters?) -> Text {
  if decibels_of(level) is some(decibels) { "--level {decibels}" } else { "" }
}

// Returns the exit code, the output and the messages of a live run.
pub fn run_live(arguments: Str, input: [u8]) -> (Int?, List<u8>, Text) {
  process = start_command("live {arguments}", piped_input: input)
  exit_code = process.wait_for_exit(1m)
  (exit_code, process.stdout_bytes(), process.stderr())
}

pub fn write_capture(path: Str, samples: [F32], rate: u32 = 1000) {
  write_file(path, capture_of(samples_of(samples), rate))
}

// A blip is a clip of this one sample between two zeros, so it isn't faded. It has 800 samples a
// second.
pub fn write_blip(path: Str, peak: F32) { write_capture(path, [0.0, peak, 0.0], 800) }

// Splices this input by both commands, which have to give just this output and these messages. The
// messages are in the order that `file` gives them. `live` begins with those about loudness.
pub fn expect_splice(arguments: Str, rate: u32, input: [F32], output: [F32], messages: [Str]) {
  (original, expected) = (capture_of(samples_of(input), rate), capture_of(samples_of(output), rate))
  lines = messages.map(message => "splice: {message}\n")
  early = lines.filter(line => line.contains(too_quiet) or line.contains("turned down"))
  write_file("in", original)
  expect run_command("file in -o out {arguments}") == CommandResult { stderr: lines.join("") }
  expect read_file_bytes("out") == expected
  expect run_live(arguments, original)
    == (0, expected, (early + lines.filter(line => not early.has(line))).join(""))
}

// Both commands have to refuse these arguments with just this message, and write nothing. Their
// program is the file "in".
pub fn expect_refused(arguments: Str, message: Str) {
  input = read_file_bytes("in") else panic("with_tool writes it")
  expect run_live(arguments, input) == (2, [], "splice: {message}\n")
  expect run_command("file in -o out {arguments}") == refusal(2, message)
  expect read_file_bytes("out") is none
}

// Sends a capture's header to `live`, and then its samples a block at a time. After each block and
// a wait, the output has to be twice the reach behind, and `check` is told how many samples it has.
pub fn feed_in_blocks(
  process: HostProcess,
  input: [u8],
  block_size: Int,
  reach: Int,
  wait: Duration,
  check: fn(Int),
) {
  process.type_bytes(input[..16])
  count = (input.size - 16) / 2
  for from in 0..count by block_size {
    to = min(from + block_size, count)
    process.type_bytes(input[16 + 2 * from..16 + 2 * to])
    sent = max(to - 2 * reach, 0)
    _ = tasks.sleep(wait)
    expect process.stdout_bytes().size == 16 + 2 * sent
    check(sent)
  }
}

pub fn values_in(capture: [u8]) -> List<F32> {
  capture[16..].chunks(2).map(bytes => F16.from_bits(bytes.load_le16(0)).to_f32())
}

pub const off_time = "the duck is more than 100 ms off time, for want of a zero crossing"
pub const overdue = "the release is more than 100 ms overdue, for want of a zero crossing"
pub const sheet_settings = "--cues day/cues --depth 6.0206 --ramp 2ms"

// The program is silenced by a ramp of 2 samples.
pub fn silencing(rate: u32) -> Text { "--cues day/cues --depth 400 --ramp {2_000_000 / rate}us" }

// Silence, apart from these samples.
pub fn spikes(size: Size, levels: [(Int, F32)]) -> List<F32> {
  var samples = List.filled(size, F32(0.0))
  for (at, level) in levels { samples[at] = level }
  samples
}

// A clip that's told from the others by its one sample that isn't zero, which is this many 64ths.
fn marked_clip(mark: Int) -> List<u8> { capture_of(samples_of([0.0, F32(mark) / 64.0, 0.0]), 800) }

// Plays the sheet over silence, and makes a change to the disk just before the run's file operation
// of this number. Returns the mark of each clip that aired, or none if the run was refused.
fn marks_aired(is_live: Bool, operation: Int, change: concurrent fn()) -> List<Int>? {
  input = capture_of(samples_of([0.0; 60]), 800)
  write_file("in", input)
  ((exit_code, output), changed) = sim.pause_at_file_operation(
    operation,
    1m,
    () => if is_live {
      (code, streamed, _) = run_live(silencing(800), input)
      (code, streamed)
    } else {
      code: Int? = run_command("file in -o out {silencing(800)}").exit_code
      (code, read_file_bytes("out") else [])
    },
    _ => main_host().run_function(change),
  )

  if operation == last_operation { expect changed is none }  // So no operation was left out.
  if exit_code != 0 {
    expect changed is not none and exit_code == 2 and output.is_empty()
    return none
  }

  levels = values_in(output)
  levels.filter(level => level != 0.0).map(level => (level * 64.0).to_int() else panic("finite"))
}

const last_operation = 100

// Puts a copy of the file in its place. The old one's inode is then free for the next new file.
fn refresh(name: Str) { io.save("day/{name}", io.read("day/{name}")) }

test "clips that are refreshed while a sheet loads still air for their own lines" with scenarios {
  (is_live, operation) = (each(false, true), each(1..=last_operation))
  with_tool(() => {
    for index, name in ["test", "slow", "flood"] {
      write_file("day/{name}", marked_clip(index + 1))
    }

    write_file("day/cues", "0ms test\n10ms slow\n20ms flood\n")
    marks = marks_aired(is_live, operation, () => for name in ["test", "flood"] { refresh(name) })
    expect marks == [1, 2, 3]
  })
}

test "a clip airs for each of its names" with scenarios {
  with_tool(() => {
    write_file("day/cues", "0ms test\n10ms flood\n20ms ./test\n")
    write_file("day/test", marked_clip(16))
    write_file("day/flood", marked_clip(32))
    (exit_code, output, stderr) = run_live(silencing(800), capture_of(samples_of([0.0; 24]), 800))
    expect exit_code == 0 and stderr.contains("splice: line 3: ducked at 0.0200s (sample 16)")
    expect output == capture_of(samples_of(spikes(24, [(3, 0.25), (11, 0.5), (19, 0.25)])), 800)
  })
}

type ClipName = a | b | c | d

// The ways that another program can change what a name holds.
type Change =
  | refresh(ClipName)
  | replace(ClipName)
  | overwrite(ClipName)
  | link(from: ClipName, to: ClipName)
  | swap(ClipName, ClipName)

// `mark` is for a change that writes a new clip.
fn Change.make(self, mark: Int) {
  _ = tasks.sleep(10ms)  // Two writes in one tick of the disk's clock have the same time.
  match self {
    :refresh(clip) => refresh(clip.name)
    :replace(clip) => io.save("day/{clip.name}", marked_clip(mark))
    :overwrite(clip) => io.open_to_write("day/{clip.name}").write_at(0, marked_clip(mark))
    :link(from, to) => if from != to {
      io.remove("day/{to.name}")
      file_details.make_hard_link("day/{from.name}", "day/{to.name}")
    }
    :swap(first, second) => _ = io.swap("day/{first.name}", "day/{second.name}")
  }
}

test "a clip's old file doesn't air if it's rewritten under another name" with scenarios {
  (is_live, operation) = (each(false, true), each(1..=last_operation))
  with_tool(() => {
    write_file("day/a", marked_clip(1))
    write_file("day/b", marked_clip(2))
    write_file("day/cues", "0s a")
    marks = marks_aired(is_live, operation, () => {
      Change.swap(:a, :b).make(0)
      Change.overwrite(:b).make(3)
    })

    expect marks is none or marks == [1] or marks == [2]
  })
}

// Adds what each name holds now to all that it has held.
fn note_contents() {
  io.make_folders("held")
  for clip in ClipName.all {
    contents = io.read("day/{clip.name}")
    io.update("held/{clip.name}", held => concat([held else [], contents]))
  }
}

test "however clips change during a run, a cue plays what its own name held, or nothing is written" (
  lines: [ClipName; 5],
  before: [Change; 2],
  during: [Change; 4],
  is_live: Bool,
) with scenarios {
  set_time_limit(300s)
  operation = each(1..=last_operation)
  with_tool(() => {
    for clip in ClipName.all { write_file("day/{clip.name}", marked_clip(1 + Int(clip))) }
    write_file("day/cues", lines.map(clip => "0s {clip.name}\n").join(""))
    main_host().run_function(() => {
      for index, change in before { change.make(10 + index) }
      note_contents()
    })

    marks = marks_aired(
      is_live,
      operation,
      () => for index, change in during {
        change.make(20 + index)
        note_contents()
      },
    ) else return

    expect marks.size == lines.size
    for index, clip in lines {
      expect read_file_bytes("held/{clip.name}") is some(held)
        and held.contains(marked_clip(marks[index]))
    }
  })
}

const released_at_5 = "ducked at 0.0000s (sample 0), released at 0.0063s (sample 5)"
const released_at_6 = "ducked at 0.0000s (sample 0), released at 0.0075s (sample 6)"

// Plays the clip by both commands, at 800 samples a second, over a silent program.
fn expect_level(level: Str, alert: [F32], played: [F32], messages: [Str]) {
  with_tool(() => {
    write_capture("alert", alert, 800)
    expect_splice(
      "--alert alert --at 0ms --depth 400 --ramp 2.5ms --level {level}",
      rate: 800,
      input: List.filled(alert.size + 5, F32(0.0)),
      output: [0.0, 0.0] + played + [0.0, 0.0, 0.0],
      messages: messages,
    )
  })
}

test "a clip is turned up or down to the level" with scenarios {
  (level, alert, played, messages): (Str, List<F32>, List<F32>, List<Str>) = each(
    ("6", [0.0, 0.125, 0.0625, 0.0], [0.0, 0.501, 0.2505, 0.0], [released_at_6]),
    ("12", [0.0, 1.0, 2.0, 0.0], [0.0, 0.1256, 0.2512, 0.0], [too_quiet, released_at_6]),
    ("60", [0.0, 0.5, 0.0], [0.0, 0.001, 0.0], [released_at_5]),
    ("0", [0.0, 0.125, -0.25, 0.0], [0.0, 0.5, -1.0, 0.0], [released_at_6]),
    ("6 --level 20", [0.0, 0.5, 0.0], [0.0, 0.1, 0.0], [released_at_5]),
  )
  expect_level(level, alert, played, messages)
}

test "a clip is faded before it's brought to the level" with scenarios {
  expect_level("6", [0.75, 0.1875, 0.125, 0.0], [0.501, 0.2505, 0.2505, 0.0], [released_at_6])
}

test "the level is the clip's alone, and the ducked program plays under it" with scenarios {
  with_tool(() => {
    write_capture("alert", [0.0, 0.125, 0.0], 800)
    expect_splice(
      "--alert alert --at 0ms --depth 6.0206 --ramp 2.5ms --level 12.0412",
      rate: 800,
      input: [0.0, 0.5, 0.5, 0.5, 0.5, 0.0, 0.5, 0.5],
      output: [0.0, 0.25, 0.25, 0.5, 0.25, 0.0, 0.5, 0.5],
      messages: [released_at_5],
    )
  })
}

const too_quiet = "the alert has a sample beyond full scale, so the rest of it may be too quiet"
const loud_warning = "line 1: {too_quiet} (loud)"

// Gives a clip's name, its peak and its warnings.
fn each_first_clip() -> (Str, F32, List<Str>) {
  each(("tone", 0.75, []), ("loud", 2.0, [loud_warning]))
}

test "each clip of a sheet is brought to the level by itself" with scenarios {
  (clip, peak, warnings) = each_first_clip()
  with_tool(() => {
    write_blip("day/{clip}", peak)
    write_blip("day/voice", 0.0625)
    write_file("day/cues", "0ms {clip} +1.25ms voice\n15ms voice\n")
    expect_splice(
      "{silencing(800)} --level 20",
      rate: 800,
      input: [0.0; 19],
      output: spikes(19, [(3, 0.1), (7, 0.1), (15, 0.1)]),
      messages: warnings + [
        "line 1: ducked at 0.0000s (sample 0), released at 0.0112s (sample 9)",
        "line 2: ducked at 0.0150s (sample 12), released at 0.0213s (sample 17)",
      ],
    )
  })
}

test "if the depth leaves no room for the level, every cue is turned down alike" with scenarios {
  (clip, peak, warnings) = each_first_clip()
  with_tool(() => {
    write_blip("day/{clip}", peak)
    write_blip("day/voice", 0.0625)
    write_file("day/cues", "0ms {clip} +1.25ms voice\n15ms voice\n")
    expect_splice(
      "{silencing(800)} --level 0 --depth 6.0206",
      rate: 800,
      input: spikes(19, [(3, 1.0)]),
      output: spikes(19, [(3, 1.0), (7, 0.5), (15, 0.5)]),
      messages: warnings + [
        "line 1: ducked at 0.0000s (sample 0), released at 0.0112s (sample 9)",
        "line 1: the alert was turned down by 6.02 dB, so that it can't clip",
        "line 2: ducked at 0.0150s (sample 12), released at 0.0213s (sample 17)",
        "line 2: the alert was turned down by 6.02 dB, so that it can't clip",
      ],
    )
  })
}

test "with a level, an alert that has a sample beyond full scale is warned of" with scenarios {
  expect_level(
    "6",
    [0.0, 0.0625, 1024.0, 0.0],
    [0.0, 3.06e-5, 0.501, 0.0],
    [too_quiet, released_at_6],
  )
}

test "a clip that's beyond full scale is warned of once, by its first line and name"
    with scenarios {
  with_tool(() => {
    write_blip("day/soft", 0.5)
    write_blip("day/hot", 1.001)
    write_file("day/cues", "# today\n0ms soft\n10ms hot\n20ms {each("hot", "./hot")}\n")
    expect_splice(
      "{silencing(800)} --level 6",
      rate: 800,
      input: [0.0; 24],
      output: spikes(24, [(3, 0.501), (11, 0.501), (19, 0.501)]),
      messages: [
        "line 3: {too_quiet} (hot)",
        "line 2: ducked at 0.0000s (sample 0), released at 0.0063s (sample 5)",
        "line 3: ducked at 0.0100s (sample 8), released at 0.0163s (sample 13)",
        "line 4: ducked at 0.0200s (sample 16), released at 0.0262s (sample 21)",
      ],
    )
  })
}

test "a clip that's within full scale once it's faded isn't warned of" with scenarios {
  with_tool(() => {
    write_blip("day/a", 1.0)
    write_capture("day/edge", [1.5, 0.0, 0.0], 800)
    write_file("day/cues", "0ms a edge\n")
    expect_splice(
      "{silencing(800)} --level 6",
      rate: 800,
      input: [0.0; 11],
      output: spikes(11, [(3, 0.501), (5, 0.501)]),
      messages: ["line 1: ducked at 0.0000s (sample 0), released at 0.0100s (sample 8)"],
    )
  })
}

test "a clip's name in a warning can't act on the terminal" with scenarios {
  with_tool(() => {
    write_capture("day/\u{1b}[8m", [4.0])
    write_file("day/cues", "0s \u{1b}[8m")
    expect run_command("file in -o out {sheet_settings} --level 12").stderr.lines()[0]
      == "splice: line 1: {too_quiet} (\\x1b[8m)"
  })
}

table DrawnSample | value: F32 {
  zero            | 0.0
  quiet           | 0.08
  full            | -1.0
  over            | 1.001
  loud            | -3.0
  damaged         | 1000.0
}

// At this rate a fade leaves a third of an outermost sample.
test "just the clips that a level can bury are warned of, and a refusal comes alone" (
  drawn: [[DrawnSample; 3]; 4],
  cues: [[ClipName; 2]; 3],
  level: Quarters?,
) with scenarios {
  (size, arguments) = (each(5, 40), "{sheet_settings} {level_option(level)}")
  clips = drawn.map(clip => samples_of(clip.map(sample => sample.value)))
  var sheet = "", named = Set<ClipName>(), due = List<Text>(), is_refused = false
  for index, cue in cues {
    sheet.add("0s {cue[0].name} {cue[1].name}\n")
    for clip in cue {
      peak = model.peak_of(model.faded(clips[Int(clip)], 1000))
      if peak == 0.0 { is_refused = true }
      if level is not none and peak > 1.0 and not named.has(clip) {
        due.push("splice: line {index + 1}: {too_quiet} ({clip.name})")
      }

      named.add(clip)
    }
  }

  if is_refused { due.clear() }
  input = capture_of(List.filled(size, F16.from_bits(0)))
  with_tool(() => {
    for clip in ClipName.all { write_file("day/{clip.name}", capture_of(clips[Int(clip)])) }
    write_file("day/cues", sheet)
    write_file("in", input)
    run = run_command("file in -o out {arguments}")
    expect run.exit_code == if is_refused { 2 } else if size == 5 { 1 } else { 0 }
    expect run.stderr.lines().filter(line => line.contains(too_quiet)).join("\n")
      == if run.exit_code == 0 { due.join("\n") } else { "" }

    // A stream has been told even if its first write fails.
    process = start_command("live {arguments}")
    process.close_output()
    process.type_bytes(input)
    expect process.wait_for_exit(1m) == if is_refused { 2 } else { 3 }
    expect process.stderr().lines().filter(line => line.contains(too_quiet)).join("\n")
      == due.join("\n")
  })
}

type Gap = Int where 0 <= it <= 40
type Pause = Int where 0 <= it <= 5
type Few = Int where 1 <= it <= 4

// A clip is the first few samples of one pattern, so clips are often used again.
type DrawnPart = clip(Few) | pause(Pause)

// `gap` is the time since the cue before, in samples.
data DrawnCue { gap: Gap, before: DrawnPart?, clip: Few, after: DrawnPart? }

data Day {
  runs: List<model.Run>,
  zeros: u8,
  first: DrawnCue,
  rest: [DrawnCue?; 4],
  depth: Depth,
  ramp: Few,
  level: Quarters?,
}

fn drawn_clip(size: Few) -> List<F16> { copy samples_of([0.25, -0.7, 0.0, 2.0])[..size] }

fn Day.program(self) -> List<F16> {
  model.program_of(@runs) + List.filled(@zeros, F16.from_bits(0))
}

fn Day.settings(self, rate: Int) -> Text {
  "--cues cues --depth {@depth} --ramp {@ramp * 1000 / rate}ms {level_option(@level)}"
}

// Writes the sheet and its clips, and returns its cues. Each one follows a comment.
fn Day.write(self, rate: Int) -> List<model.Cue> {
  for size in 1..=4 {
    write_file("clip{size}", capture_of(drawn_clip(size), u32(rate)))
  }

  var sheet = "", cues = List<model.Cue>(), target = 0
  for drawn in [@first] + @rest.filter_map(cue => cue) {
    target += drawn.gap
    sheet.add("# cue\n{target * 1000 / rate}ms")
    var alert = List<F16>()
    parts: [DrawnPart?; 3] = [drawn.before, DrawnPart.clip(drawn.clip), drawn.after]
    for part in parts.filter_map(part => part) {
      match part {
        :clip(size) => {
          sheet.add(" clip{size}")
          alert.append(model.at_level(model.faded(drawn_clip(size), rate), decibels_of(@level)))
        }
        :pause(size) => {
          sheet.add(" +{size * 1000 / rate}ms")
          alert.grow_by(size, F16.from_bits(0))
        }
      }
    }

    sheet.add("\n")
    cues.push(model.Cue { line: 2 * cues.size + 2, target, alert })
  }

  write_file("cues", sheet)
  cues
}

// Each cue has to have had just the messages about its timing that these samples call for.
fn expect_timings(stderr: Str, cues: [model.Placed], sent: [F16]) {
  said = stderr.lines().filter(line => line.contains("100 ms") or line.contains("ducked at"))
  expect said.size == cues.sum(cue => cue.messages(sent).size)
  for cue in cues {
    expect said.filter(line => line.starts_with("splice: line {cue.line}: ")).join("\n")
      == cue.messages(sent).join("\n")
  }
}

fn expect_ending(exit_code: Int?, stderr: Str, cues: [model.Placed], program: [F16]) {
  if cues.first_where(cue => not cue.is_over(program)) is some(cue) {
    expect exit_code == 1
    expect stderr.lines().last() is some(last) and last.starts_with("splice: line {cue.line}: the ")
  } else {
    expect exit_code == 0
  }
}

test "a file has a sheet spliced in as the model says" (day: Day) with scenarios {
  (rate, samples) = (each(5, 40, 250, 1000), day.program())
  with_tool(() => {
    (expected, cues) =
      model.splice_sheet(samples, day.write(rate), rate, none, F64(day.depth), day.ramp)
    write_file("in", capture_of(samples, u32(rate)))
    run = run_command("file in -o out {day.settings(rate)}")
    expect_ending(run.exit_code, run.stderr, cues, samples)
    expect_timings(run.stderr, cues, if expected.is_complete { samples[..] } else { samples[..0] })
    expect (read_file_bytes("out") is not none) == expected.is_complete
    if read_file_bytes("out") is some(output) { model.check(expected, output) }
  })
}

test "a stream has a sheet spliced in as the model says, and tells of it after each block" (
  day: Day,
  block_size: Short,
) with scenarios {
  (rate, samples) = (each(5, 40, 250, 1000), day.program())
  (reach, size) = (rate.ceil_div(80), block_size * block_size)
  input = capture_of(samples, u32(rate))
  with_tool(() => {
    (expected, cues) =
      model.splice_sheet(samples, day.write(rate), rate, reach, F64(day.depth), day.ramp)
    process = start_command("live {day.settings(rate)}")

    // Each of a block's messages takes 2 ms here.
    feed_in_blocks(process, input, size, reach, wait: 1s, sent => {
      expect_timings(process.stderr(), cues, samples[..sent])
    })

    process.close_input()
    exit_code = process.wait_for_exit(1s)
    expect_ending(exit_code, process.stderr(), cues, samples)
    expect_timings(process.stderr(), cues, samples)
    model.check(expected, process.stdout_bytes())
  })
}
