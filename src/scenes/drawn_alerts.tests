// One alert, with its program and options drawn at random, against src/model.tests.
import half { F16 }
import server/scenarios { read_file_bytes, run_command, start_command, write_file }
import ../helpers { capture_of, samples_of }
import ../main {
  Depth, Quarters, Short, decibels_of, feed_in_blocks, level_option, off_time, overdue, run_live,
  with_tool,
}
import ../model

data Case {
  runs: List<model.Run>,
  alert_size: Short,
  at: u8,
  depth: Depth,
  ramp: Short,
  level: Quarters?,
}

fn Case.alert(self) -> List<F16> {
  longest = samples_of([0.25, -0.7, 0.0, 1.0, -1.0, 0.1, 0.9, -0.3, 0.5, -2.0, 0.6, 0.01])
  copy longest[..@alert_size]
}

fn Case.played(self) -> List<F16> {
  model.at_level(model.faded(@alert(), 1000), decibels_of(@level))
}

fn Case.settings(self, rate: Int = 1000) -> Text {
  (at, ramp) = (Int(@at) * 1000 / rate, @ramp * 1000 / rate)
  "--alert alert --at {at}ms --depth {@depth} --ramp {ramp}ms {level_option(@level)}"
}

// A run of zeros at the end lets most splices fit.
fn Case.program(self, zeros: Size) -> List<F16> {
  model.program_of(@runs) + List.filled(zeros, F16.from_bits(0))
}

fn Case.timing(self, rate: Int, start: Int?) -> model.Timing {
  model.Timing { rate, target: @at, start, alert_end: @ramp + @alert_size }
}

// At these rates 100 ms has 0, 0, 2, 4, 12 and 25 samples, and each sample is on a millisecond.
fn each_slow_rate() -> Int { each(1, 5, 25, 40, 125, 250) }

fn expect_delays(stderr: Str, timing: model.Timing, sent: [F16]) {
  (earlier, _) = stderr.cut_text("splice: ducked at")
  expect stderr.count("for want of") == earlier.count("for want of")
  expect earlier.count("splice: {off_time}\n") == if timing.shows_off_time(sent) { 1 } else { 0 }
  expect earlier.count("splice: {overdue}\n") == if timing.shows_overdue(sent) { 1 } else { 0 }
}

test "a file is spliced as the model says" (case: Case, zeros: u8) with scenarios {
  samples = case.program(zeros)
  start = if case.at < samples.size { model.nearest(samples, case.at) } else { none }
  expected = model.splice(samples, case.played(), start, F64(case.depth), case.ramp)
  with_tool(() => {
    write_file("in", capture_of(samples))
    write_file("alert", capture_of(case.alert()))
    exit_code = run_command("file in -o out {case.settings()}").exit_code
    expect exit_code == if expected.is_complete { 0 } else { 1 }
    expect (read_file_bytes("out") is not none) == expected.is_complete
    if read_file_bytes("out") is some(output) { model.check(expected, output) }
  })
}

// At this rate the reach is 13 samples.
test "a stream is spliced as the model says" (case: Case, zeros: u8) with scenarios {
  samples = case.program(zeros)
  start = model.live_start(samples, case.at, reach: 13)
  expected = model.splice(samples, case.played(), start, F64(case.depth), case.ramp)
  with_tool(() => {
    write_file("alert", capture_of(case.alert()))
    (exit_code, output, _) = run_live(case.settings(), capture_of(samples))
    expect exit_code == if expected.is_complete { 0 } else { 1 }
    model.check(expected, output)
  })
}

test "a file's delays are warned of as the model says" (case: Case, zeros: u8) with scenarios {
  (rate, samples) = (each_slow_rate(), case.program(zeros))
  timing = case.timing(rate, model.nearest(samples, case.at))
  with_tool(() => {
    write_file("in", capture_of(samples, u32(rate)))
    write_file("alert", capture_of(case.alert(), u32(rate)))
    run = run_command("file in -o out {case.settings(rate)}")
    expect run.exit_code is 0 | 1
    expect_delays(run.stderr, timing, if run.exit_code == 0 { samples[..] } else { samples[..0] })
  })
}

test "a stream's delays are warned of as soon as its output shows them" (
  case: Case,
  zeros: u8,
  block_size: Short,
) with scenarios {
  (rate, samples) = (each_slow_rate(), case.program(zeros))
  reach = rate.ceil_div(80)
  timing = case.timing(rate, model.live_start(samples, case.at, reach))
  input = capture_of(samples, u32(rate))
  with_tool(() => {
    write_file("alert", capture_of(case.alert(), u32(rate)))
    process = start_command("live {case.settings(rate)}")
    feed_in_blocks(process, input, block_size, reach, wait: 10ms, sent => {
      expect_delays(process.stderr(), timing, samples[..sent])
    })

    process.close_input()
    expect process.wait_for_exit(1s) is some(0 | 1)
    expect_delays(process.stderr(), timing, samples)
  })
}

test "a sheet of one clip gives the same audio as --alert" (case: Case, zeros: u8) with scenarios {
  input = capture_of(case.program(zeros))
  by_sheet = "--cues cues --depth {case.depth} --ramp {case.ramp}ms {level_option(case.level)}"
  with_tool(() => {
    write_file("in", input)
    write_file("alert", capture_of(case.alert()))
    write_file("cues", "{case.at}ms alert")
    (exit_code, output, _) = run_live(case.settings(), input)
    expect run_live(by_sheet, input) is (code, streamed, _)
      and code == exit_code
      and streamed == output
    expect run_command("file in -o out {case.settings()}").exit_code
      == run_command("file in -o other {by_sheet}").exit_code
    expect read_file_bytes("out") == read_file_bytes("other")
  })
}
