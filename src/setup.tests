import ./helpers { clip_of, samples_of, splice_block, written_out }
import ./model
import ./outcome { check_fit, turned_down_warning }
import ./request { Mention }

const usual = Request { entries: [Entry.of_alert(1ms)], depth: 20.0, ramp: 2ms }

test "a job that can't be done is refused before it starts" {
  expect prepare(usual, [clip_of([0.5])], 2000) fails :bad_input(
    "the alert has 1000 samples a second, but the program has 2000"
  )
  expect prepare(usual, [clip_of([])], 1000) fails :bad_input("the alert has no samples")
  expect prepare(usual, [clip_of([F32.nan()])], 1000) fails :bad_input(
    "the alert has a sample that's infinite or not a number"
  )
  expect prepare(
    Request { ..usual, entries: [Entry.of_alert(-1s)] },
    [clip_of([0.5])],
    1000,
  ) fails :bad_input("--at is out of range")
  expect prepare(Request { ..usual, ramp: -1s }, [clip_of([0.5])], 1000) fails :bad_input(
    "--ramp is out of range"
  )
  expect prepare(Request { ..usual, ramp: 400us }, [clip_of([0.5])], 1000) fails :bad_input(
    "--ramp is shorter than one sample"
  )
  expect prepare(Request { ..usual, depth: 1e-15 }, [clip_of([0.5])], 1000) fails :bad_input(
    "--depth is too small to divide into 2 steps"
  )
}

// The fades at these rates have 0, 0, 1, 2, 2, 3, 16, 88 and 1,536 samples.
test "a clip is faded and scaled, or refused, as the model says, at any rate" (
  runs: List<model.Run>,
) {
  rate: Rate = each(1, 250, 251, 750, 1250, 1600, 8000, 44_100, 768_000)
  slow = Request { ..usual, ramp: 1s, level: each(none, 0.0, 7.5, 60.0) }
  clip = Clip { rate, samples: model.program_of(runs) }
  expected = model.faded(clip.samples, rate)
  if expected.is_empty() {
    expect prepare(slow, [clip], rate) fails :bad_input("the alert has no samples")
  } else if expected.any(sample => not sample.to_f32().is_finite()) {
    expect prepare(slow, [clip], rate) fails :bad_input(
      "the alert has a sample that's infinite or not a number"
    )
  } else if expected.all(sample => sample.bits() & 0x7fff == 0) {
    expect prepare(slow, [clip], rate) fails :bad_input("the alert is silent")
  } else {
    expect written_out(prepare(slow, [clip], rate).splicer.cues[0].alert.track)
      == model.at_level(expected, slow.level)
  }
}

// Its cues are on lines 1, 2 and so on, and are all due at once.
fn request_of(cues: [List<Part>]) -> Request {
  entries =
    List.filled_by(cues.size, index => Entry { line: index + 1, at: 0s, parts: cues[index] })
  Request { ..usual, entries }
}

test "each clip of a cue is faded by itself, and each pause is rounded by itself" {
  parts: List<Part> = [:pause(1400us), :clip(1), :clip(0), :pause(1400us), :pause(1400us), :clip(1)]
  splicer = prepare(request_of([parts]), [clip_of([0.75; 3]), clip_of([-0.375])], 1000).splicer
  expect written_out(splicer.cues[0].alert.track)
    == samples_of([0.0, -0.125, 0.25, 0.5, 0.25, 0.0, 0.0, -0.125])
}

test "only a cue that's too loud is turned down" {
  cues: List<List<Part>> = [[:clip(0)], [:clip(0), :clip(1)], [:clip(0)]]
  splicer = prepare(request_of(cues), [clip_of([0.5]), clip_of([3.0])], 1000).splicer
  expect splicer.cues.filter_map(turned_down_warning)
    == ["line 2: the alert was turned down by 0.92 dB, so that it can't clip"]
}

test "every cue peaks at the very same level, whether or not that fits" (level: Level, depth: u8) {
  clips = [clip_of([0.7; 9]), clip_of([0.0, -0.08, 0.03]), clip_of([2e-7]), clip_of([65_504.0])]
  cues: List<List<Part>> = [[:clip(0), :pause(1ms), :clip(1)], [:clip(1)], [:clip(2)], [:clip(3)]]
  asked = Request { ..request_of(cues), depth: F64(depth) / 10.0 + 0.1, level }
  var peaks = List<F64>()
  for cue in prepare(asked, clips, 1000).splicer.cues {
    for piece in cue.alert.track.pieces {
      if piece.sound is some(sound) { peaks.push(sound.peak * cue.alert.scale) }
    }
  }

  expect peaks == List.filled(5, peaks[0])
}

test "a failure names its cue's line" {
  cues: List<List<Part>> = [[:clip(0)], [:clip(0)], [:clip(0)]]
  var splicer = prepare(request_of(cues), [clip_of([0.5])], 1000).splicer
  var samples = samples_of([0.0; 9])
  splice_block(edit splicer, edit samples)
  expect check_fit(splicer) fails :does_not_fit(
    "line 2: the program ends before its gain is back up"
  )

  silent = Clip { ..clip_of([0.0]), mention: Mention { line: 1, name: "mute.cap" } }
  expect prepare(request_of(cues), [silent], 1000) fails :bad_input(
    "line 1: the alert is silent (mute.cap)"
  )

  // At this rate, a position runs out after 2,975 years.
  (fast, years) = (Clip { ..clip_of([0.5]), rate: 768_000 }, 24h * 365 * each(2000, 3000))
  expect prepare(
    request_of([[:clip(0), :pause(years), :pause(years)]]),
    [fast],
    768_000,
  ) fails :bad_input("line 1: the cue is too long")
}
