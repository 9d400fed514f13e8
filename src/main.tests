// What the tests in src/scenes share. Those run the real main on a simulated machine, a subject to
// a file. Unless they give a rate, their captures have 1,000 samples a second, so a millisecond is
// a sample.
import half { F16 }
import tasks
import server/scenarios {
  CommandResult, HostProcess, read_file_bytes, run_command, start_command, write_file,
}
import ./helpers { capture_of, samples_of }

pub const off_time = "the duck is more than 100 ms off time, for want of a zero crossing"
pub const overdue = "the release is more than 100 ms overdue, for want of a zero crossing"
pub const too_quiet = "the alert has a sample beyond full scale, so the rest of it may be too quiet"

// The machine begins with `program()` in the file "in", and a clip in "alert".
pub fn with_tool(scene: fn()) {
  scenarios.run(main, autostart: false, () => {
    write_file("in", capture_of(program()))
    write_capture("alert", [0.375, -0.375])  // It's faded to a third.
    scene()
  })
}

pub fn program() -> List<F16> {
  samples_of([0.0, 1.0, 1.0, -1.0, -1.0, 1.0, -1.0, -1.0, 1.0, 1.0, -1.0])
}

// This is the program with the alert spliced in at 3 ms, by `settings`.
pub fn spliced() -> List<F16> {
  samples_of([0.0, 1.0, 1.0, -0.75, -0.5, 0.625, -0.625, -0.5, 0.75, 1.0, -1.0])
}

// The gain falls to a half, in two steps.
pub const settings = "--alert alert --depth 6.0206 --ramp 2ms"

pub const placed = "splice: ducked at 0.0030s (sample 3), released at 0.0080s (sample 8)\n"
pub const sheet_settings = "--cues day/cues --depth 6.0206 --ramp 2ms"

// The program is silenced by a ramp of 2 samples.
pub fn silencing(rate: u32) -> Text { "--cues day/cues --depth 400 --ramp {2_000_000 / rate}us" }

pub fn write_capture(path: Str, samples: [F32], rate: u32 = 1000) {
  write_file(path, capture_of(samples_of(samples), rate))
}

// A blip is a clip of this one sample between two zeros, so it isn't faded. It has 800 samples a
// second.
pub fn write_blip(path: Str, peak: F32) { write_capture(path, [0.0, peak, 0.0], 800) }

// Silence, apart from these samples.
pub fn spikes(size: Size, levels: [(Int, F32)]) -> List<F32> {
  var samples = List.filled(size, F32(0.0))
  for (at, level) in levels { samples[at] = level }
  samples
}

pub fn values_in(capture: [u8]) -> List<F32> {
  capture[16..].chunks(2).map(bytes => F16.from_bits(bytes.load_le16(0)).to_f32())
}

// Returns the exit code, the output and the messages of a live run.
pub fn run_live(arguments: Str, input: [u8]) -> (Int?, List<u8>, Text) {
  process = start_command("live {arguments}", piped_input: input)
  exit_code = process.wait_for_exit(1m)
  (exit_code, process.stdout_bytes(), process.stderr())
}

pub fn refusal(exit_code: Int, message: Str) -> CommandResult {
  CommandResult { exit_code, stderr: "splice: {message}\n" }
}

// Splices this input by both commands, which have to give just this output and these messages. The
// messages are in the order that `file` gives them. `live` begins with those about loudness.
pub fn expect_splice(arguments: Str, rate: u32, input: [F32], output: [F32], messages: [Str]) {
  (original, expected) = (capture_of(samples_of(input), rate), capture_of(samples_of(output), rate))
  lines = messages.map(message => "splice: {message}\n")
  early = lines.filter(line => line.contains(too_quiet) or line.contains("turned down"))
  write_file("in", original)
  expect run_command("file in -o out {arguments}") == CommandResult { stderr: lines.join("") }
  expect read_file_bytes("out") == expected
  expect run_live(arguments, original)
    == (0, expected, (early + lines.filter(line => not early.has(line))).join(""))
}

// Both commands have to refuse these arguments with just this message, and write nothing. Their
// program is the file "in".
pub fn expect_refused(arguments: Str, message: Str) {
  input = read_file_bytes("in") else panic("with_tool writes it")
  expect run_live(arguments, input) == (2, [], "splice: {message}\n")
  expect run_command("file in -o out {arguments}") == refusal(2, message)
  expect read_file_bytes("out") is none
}

// Sends a capture's header to `live`, and then its samples a block at a time. After each block and
// a wait, the output has to be twice the reach behind, and `check` is told how many samples it has.
pub fn feed_in_blocks(
  process: HostProcess,
  input: [u8],
  block_size: Int,
  reach: Int,
  wait: Duration,
  check: fn(Int),
) {
  process.type_bytes(input[..16])
  count = (input.size - 16) / 2
  for from in 0..count by block_size {
    to = min(from + block_size, count)
    process.type_bytes(input[16 + 2 * from..16 + 2 * to])
    sent = max(to - 2 * reach, 0)
    _ = tasks.sleep(wait)
    expect process.stdout_bytes().size == 16 + 2 * sent
    check(sent)
  }
}

// The rest is for the tests whose inputs are drawn at random.
pub type Short = Int where 1 <= it <= 12
pub type Depth = Int where 1 <= it <= 90
pub type ClipName = a | b | c | d

// A level, in quarters of a decibel.
pub type Quarters = Int where 0 <= it <= 240

pub fn decibels_of(level: Quarters?) -> F64? { F64(try level) / 4.0 }

pub fn level_option(level: Quarters?) -> Text {
  if decibels_of(level) is some(decibels) { "--level {decibels}" } else { "" }
}
