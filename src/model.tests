// A slow and obvious splicer, written from SPEC.md and NOTES.md. It calls none of the real code.
import half { F16 }

// These make crossings, ties and runs of one sign all likely.
pub table Level | bits: u16 {
  zero          | 0x0000
  negative_zero | 0x8000
  tiny          | 0x0001
  third         | 0x3555
  high          | 0x3bff
  full          | 0x3c00
  low           | 0xb955
  negative_full | 0xbc00
  over          | 0x4500
  infinite      | 0xfc00
  not_a_number  | 0x7d23
}

// Some samples that are all the same.
pub data Run { level: Level, size: RunSize }

pub type RunSize = Int where 1 <= it <= 30

pub fn program_of(runs: [Run]) -> List<F16> {
  runs.flat_map(run => List.filled(run.size, F16.from_bits(run.level.bits)))
}

pub fn crossings(program: [F16]) -> List<Int> {
  var found = List<Int>()
  for at, sample in program {
    changes_sign = at > 0 and value(program[at - 1]) * value(sample) < 0.0
    if value(sample) == 0.0 or changes_sign { found.push(at) }
  }

  found
}

// Only the crossings at or after `from` count.
pub fn nearest(program: [F16], target: Int, from: Int = 0) -> Int? {
  copy crossings(program).filter(at => at >= from).min_by(at => ((at - target).abs(), at))
}

pub fn live_start(program: [F16], target: Int, reach: Int, from: Int = 0) -> Int? {
  if target >= program.size { return none }
  if nearest(program, target, from) is some(at) and (at - target).abs() <= reach { return at }
  copy crossings(program).first_where(at => at >= target and at >= from)
}

// Rounds to the nearest sample, and from halfway to the even one.
pub fn samples_in(milliseconds: Int, rate: Int) -> Int {
  (whole, rest) = (milliseconds * rate / 1000, milliseconds * rate % 1000)
  if rest > 500 or (rest == 500 and whole % 2 == 1) { whole + 1 } else { whole }
}

// Each end is faded by itself, and then each sample takes the smaller of its two factors.
pub fn faded(clip: [F16], rate: Int) -> List<F16> {
  length = samples_in(2, rate)
  (rising, falling) = (fade_in(clip, length), fade_in(clip.reversed(), length).reversed())
  List.filled_by(clip.size, at => {
    F16.from_f64(value(clip[at]) * F64(min(rising[at], falling[at])) / F64(length + 1))
  })
}

// Returns each sample's factor, times `length + 1`.
fn fade_in(clip: [F16], length: Int) -> List<Int> {
  List.filled_by(clip.size, at => if value(clip[0]) != 0.0 and at < length {
    at + 1
  } else {
    length + 1
  })
}

// A faded clip as it plays with `--level`, or without it if that's none.
pub fn at_level(clip: [F16], decibels: F64?) -> List<F16> {
  target = F64(10).pow(-(decibels else return copy clip) / 20.0)
  highest = peak_of(clip)
  clip.map(sample => F16.from_f64(value(sample) / highest * target))
}

pub fn peak_of(clip: [F16]) -> F64 {
  clip.map(sample => value(sample).abs()).max() else panic("the clip has samples")
}

// `levels` has none for each sample that has to be copied, and otherwise its exact level.
pub data Expected { program: List<F16>, levels: List<F64?>, is_complete: Bool }

// The alert has already been faded, and brought to any level.
pub fn splice(program: [F16], alert: [F16], start: Int?, decibels: F64, ramp: Int) -> Expected {
  floor = F64(10).pow(-decibels / 20.0)
  var peak = 0.0
  for sample in alert { peak = max(peak, value(sample).abs()) }
  scale = if peak + floor > 1.0 { (1.0 - floor) / peak } else { 1.0 }
  places = Set.of(crossings(program))

  var levels = List<F64?>(), phase = Phase.waiting, steps = 0, played = 0
  for at, sample in program {
    if phase == :waiting and start == at { phase = :falling }
    if phase == :falling and steps == ramp { phase = :playing }
    if phase == :playing and played == alert.size { phase = :holding }
    if phase == :holding and places.has(at) { phase = :rising }
    if phase == :falling { steps += 1 }
    if phase == :rising { steps -= 1 }
    if phase == :rising and steps == 0 { phase = :done }

    gain = 1.0 - (1.0 - floor) * F64(steps) / F64(ramp)
    var level = if value(sample).is_finite() { value(sample) * gain } else { 0.0 }
    if phase == :playing {
      level += value(alert[played]) * scale
      played += 1
    }

    levels.push(if steps == 0 { none } else { level.clamp(-1.0, 1.0) })
  }

  Expected { program, levels, is_complete: phase == :done }
}

// `alert_end` is the sample that follows the alert's last, counted from the start of the duck.
pub data Timing { rate: Int, target: Int, start: Int?, alert_end: Int }

// Whether these samples, the first of a program, show that the duck is off time.
pub fn Timing.shows_off_time(self, sent: [F16]) -> Bool {
  soonest = min(@start else sent.size, sent.size)
  is_early = soonest < sent.size and @target - soonest > samples_in(100, @rate)
  is_early or soonest - @target > samples_in(100, @rate)
}

// Whether they show that the release is overdue.
pub fn Timing.shows_overdue(self, sent: [F16]) -> Bool {
  due = (@start else return false) + @alert_end
  soonest = crossings(sent).first_where(at => at >= due) else sent.size
  soonest - due > samples_in(100, @rate)
}

// A cue of a sheet. Its alert is its clips as they play and its pauses, written out.
pub data Cue { line: Int, target: Int, alert: List<F16> }

// What became of a cue. `turn` is none if the cue before was never released.
pub data Placed { line: Int, timing: Timing, turn: Int?, release: Int?, ramp: Int }

// Splices each cue into the program by itself, and lays the results over each other. `reach` is
// none for a file.
pub fn splice_sheet(
  program: [F16],
  cues: [Cue],
  rate: Int,
  reach: Int?,
  decibels: F64,
  ramp: Int,
) -> (Expected, List<Placed>) {
  var all = splice(program, [], none, decibels, ramp), placed = List<Placed>()
  var turn: Int? = 0
  for cue in cues {
    var start: Int? = none
    if turn is some(from) and cue.target < program.size {
      start = if reach is some(most) {
        live_start(program, cue.target, most, from)
      } else {
        nearest(program, cue.target, from)
      }
    }

    one = splice(program, cue.alert, start, decibels, ramp)
    for at, level in one.levels {
      if level is none { continue }
      expect all.levels[at] is none
      all.levels[at] = level
    }

    all.is_complete = one.is_complete
    timing = Timing { rate, target: cue.target, start, alert_end: ramp + cue.alert.size }
    release = copy crossings(program)
      .first_where(at => start is some(down) and at >= down + timing.alert_end)
    placed.push(Placed { line: cue.line, timing, turn, release, ramp })
    turn = release.map(at => at + ramp)
  }

  (all, placed)
}

pub fn Placed.is_over(self, sent: [F16]) -> Bool {
  @release is some(at) and at + @ramp <= sent.size
}

// The lines about this cue's timing that these samples, the first of a program, call for.
pub fn Placed.messages(self, sent: [F16]) -> List<Text> {
  var said = List<Text>()
  if @timing.shows_off_time(sent) {
    is_in_turn = @turn is some(from) and from <= @timing.target
    cause = if is_in_turn { "for want of a zero crossing" } else { "behind the cue before" }
    said.push("the duck is more than 100 ms off time, {cause}")
  }

  if @timing.shows_overdue(sent) {
    said.push("the release is more than 100 ms overdue, for want of a zero crossing")
  }

  if @is_over(sent) and @timing.start is some(start) and @release is some(release) {
    said.push("ducked at {place(start, @timing.rate)}, released at {place(release, @timing.rate)}")
  }

  said.map(message => "splice: line {@line}: {message}")
}

fn place(at: Int, rate: Int) -> Text { "{(F64(at) / F64(rate)).to_fixed(4)}s (sample {at})" }

type Phase = waiting | falling | playing | holding | rising | done

// Checks a capture's samples. A mixed one may be off by half of a 16-bit float's last place.
pub fn check(expected: Expected, capture: [u8]) {
  expect capture.size == 16 + 2 * expected.program.size
  for at, level in expected.levels {
    sample = F16.from_bits(capture.load_le16(16 + 2 * at))
    if level is some(exact) {
      expect (value(sample) - exact).abs() <= exact.abs() / 2047.0 + 4e-8
      expect value(sample).abs() <= 1.0
    } else {
      expect sample.bits() == expected.program[at].bits()
    }
  }
}

fn value(sample: F16) -> F64 { F64(sample.to_f32()) }
