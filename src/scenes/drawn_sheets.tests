// Whole sheets, with their programs and options drawn at random, against src/model.tests.
import half { F16 }
import server/scenarios { read_file_bytes, run_command, start_command, write_file }
import ../helpers { capture_of, samples_of }
import ../main {
  Depth, Quarters, Short, decibels_of, feed_in_blocks, level_option, program, with_tool,
}
import ../model

type Gap = Int where 0 <= it <= 40
type Pause = Int where 0 <= it <= 5
type Few = Int where 1 <= it <= 4

// A clip is the first few samples of one pattern, so clips are often used again.
type DrawnPart = clip(Few) | pause(Pause)

// `gap` is the time since the cue before, in samples.
data DrawnCue { gap: Gap, before: DrawnPart?, clip: Few, after: DrawnPart? }

data Day {
  runs: List<model.Run>,
  zeros: u8,
  first: DrawnCue,
  rest: [DrawnCue?; 4],
  depth: Depth,
  ramp: Few,
  level: Quarters?,
}

fn drawn_clip(size: Few) -> List<F16> { copy samples_of([0.25, -0.7, 0.0, 2.0])[..size] }

fn Day.program(self) -> List<F16> {
  model.program_of(@runs) + List.filled(@zeros, F16.from_bits(0))
}

fn Day.settings(self, rate: Int) -> Text {
  "--cues cues --depth {@depth} --ramp {@ramp * 1000 / rate}ms {level_option(@level)}"
}

// Writes the sheet and its clips, and returns its cues. Each one follows a comment.
fn Day.write(self, rate: Int) -> List<model.Cue> {
  for size in 1..=4 {
    write_file("clip{size}", capture_of(drawn_clip(size), u32(rate)))
  }

  var sheet = "", cues = List<model.Cue>(), target = 0
  for drawn in [@first] + @rest.filter_map(cue => cue) {
    target += drawn.gap
    sheet.add("# cue\n{target * 1000 / rate}ms")
    var alert = List<F16>()
    parts: [DrawnPart?; 3] = [drawn.before, DrawnPart.clip(drawn.clip), drawn.after]
    for part in parts.filter_map(part => part) {
      match part {
        :clip(size) => {
          sheet.add(" clip{size}")
          alert.append(model.at_level(model.faded(drawn_clip(size), rate), decibels_of(@level)))
        }
        :pause(size) => {
          sheet.add(" +{size * 1000 / rate}ms")
          alert.grow_by(size, F16.from_bits(0))
        }
      }
    }

    sheet.add("\n")
    cues.push(model.Cue { line: 2 * cues.size + 2, target, alert })
  }

  write_file("cues", sheet)
  cues
}

// Each cue has to have had just the messages about its timing that these samples call for.
fn expect_timings(stderr: Str, cues: [model.Placed], sent: [F16]) {
  said = stderr.lines().filter(line => line.contains("100 ms") or line.contains("ducked at"))
  expect said.size == cues.sum(cue => cue.messages(sent).size)
  for cue in cues {
    expect said.filter(line => line.starts_with("splice: line {cue.line}: ")).join("\n")
      == cue.messages(sent).join("\n")
  }
}

fn expect_ending(exit_code: Int?, stderr: Str, cues: [model.Placed], program: [F16]) {
  if cues.first_where(cue => not cue.is_over(program)) is some(cue) {
    expect exit_code == 1
    expect stderr.lines().last() is some(last) and last.starts_with("splice: line {cue.line}: the ")
  } else {
    expect exit_code == 0
  }
}

test "a file has a sheet spliced in as the model says" (day: Day) with scenarios {
  (rate, samples) = (each(5, 40, 250, 1000), day.program())
  with_tool(() => {
    (expected, cues) =
      model.splice_sheet(samples, day.write(rate), rate, none, F64(day.depth), day.ramp)
    write_file("in", capture_of(samples, u32(rate)))
    run = run_command("file in -o out {day.settings(rate)}")
    expect_ending(run.exit_code, run.stderr, cues, samples)
    expect_timings(run.stderr, cues, if expected.is_complete { samples[..] } else { samples[..0] })
    expect (read_file_bytes("out") is not none) == expected.is_complete
    if read_file_bytes("out") is some(output) { model.check(expected, output) }
  })
}

test "a stream has a sheet spliced in as the model says, and tells of it after each block" (
  day: Day,
  block_size: Short,
) with scenarios {
  (rate, samples) = (each(5, 40, 250, 1000), day.program())
  (reach, size) = (rate.ceil_div(80), block_size * block_size)
  input = capture_of(samples, u32(rate))
  with_tool(() => {
    (expected, cues) =
      model.splice_sheet(samples, day.write(rate), rate, reach, F64(day.depth), day.ramp)
    process = start_command("live {day.settings(rate)}")

    // Each of a block's messages takes 2 ms here.
    feed_in_blocks(process, input, size, reach, wait: 1s, sent => {
      expect_timings(process.stderr(), cues, samples[..sent])
    })

    process.close_input()
    exit_code = process.wait_for_exit(1s)
    expect_ending(exit_code, process.stderr(), cues, samples)
    expect_timings(process.stderr(), cues, samples)
    model.check(expected, process.stdout_bytes())
  })
}
