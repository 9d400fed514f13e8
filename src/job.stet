// Turns what the engineer asked for into samples, and words the outcome.

import half { F16 }
import io
import ./capture { Header, Rate, header_size }
import ./envelope { Ramp, is_ramp_for }
import ./fade { is_faded }
import ./mixing { Alert }
import ./splicer { Cue, Splicer, is_splice, max_position }
import ./track { Sound, Track }

// The ways that a run can fail. Each one holds the message for the user.
pub type Failure = does_not_fit(Text) | bad_input(Text) | write_failed(Text)

pub fn damaged(what: Str, damage: capture.Damaged) -> Failure {
  :bad_input("the {what} can't be used: {damage.message}")
}

pub data Request { at: Duration, decibels: F64, ramp: Duration }
pub data Clip { rate: Rate, samples: List<F16> }

// `target` is the requested time, in samples.
pub data Job { splicer: Splicer, target: Size }

pub fn Clip.parse(bytes: [u8]) -> Clip fails capture.Damaged {
  claim if succeeds {
    result.rate == capture.rate_in(bytes) and result.samples == capture.samples_of_capture(bytes)
  }

  header = Header.parse(bytes)
  body = bytes[header_size..]
  var samples = List.filled(header.count_samples(body.size), F16.from_bits(0))
  capture.decode(body, edit samples)
  Clip { rate: header.rate, samples }
}

// Does all the checking and allocating that a splice needs, for a program at this rate.
pub fn prepare(request: Request, take clip: Clip, rate: Rate) -> Job fails Failure {
  claim if succeeds {
    result.splicer.position == 0
      and to_samples(request.at, rate) == result.target
      and is_set_up(result.splicer, request, old clip, rate)
  }

  if clip.rate != rate {
    fail :bad_input("the alert has {clip.rate} samples a second, but the program has {rate}")
  }

  if clip.samples.is_empty() { fail :bad_input("the alert has no samples") }
  target = to_samples(request.at, rate) else fail :bad_input("--at is out of range")
  length = to_samples(request.ramp, rate) else fail :bad_input("--ramp is out of range")
  if length == 0 { fail :bad_input("--ramp is shorter than one sample") }
  ramp = Ramp.of(length, request.decibels)
    else fail :bad_input("--depth is too small to divide into {length} steps")
  var alert = take clip.samples
  fade.fade_ends(edit alert, to_samples(2ms, rate) else panic("2 ms is in range"))
  if alert.all(sample => sample.to_f32() == 0.0) { fail :bad_input("the alert is silent") }
  sound =
    Sound.of(alert) else fail :bad_input("the alert has a sample that's infinite or not a number")
  var track = Track()
  track.add_sound(Frozen.of(sound)) catch _ { fail :bad_input("the alert is too long") }
  cue = Cue { line: none, target, alert: Alert.fit(track, ramp.floor()) }
  Job { splicer: Splicer([cue], ramp), target }
}

// Whether the splicer plays this clip, with the ramp and the depth that were asked for.
pub spec fn is_set_up(splicer: Splicer, request: Request, clip: Clip, rate: Int) -> Bool {
  opaque
  ramp = splicer.ramp
  clip.rate == rate
    and is_alert_from(clip, splicer.cues[0].alert.track.samples)
    and is_rounded(request.ramp, rate, ramp.length)
    and is_ramp_for(ramp.length, F64(10).pow(-request.decibels / 20.0), ramp)
}

// Whether the alert is this clip with its ends faded over 2 ms, and still has something to play.
spec fn is_alert_from(clip: Clip, alert: [F16]) -> Bool {
  opaque
  to_samples(2ms, clip.rate) is some(length)
    and is_faded(clip.samples, length, alert)
    and any sample in alert { sample.to_f32() != 0.0 }
}

// Whether `output` is the capture `input` with all of the clip spliced in, as was asked, and is
// just as long. The splicer says where the ramps are, and each command says where the first has to
// be.
pub spec fn is_done(
  request: Request,
  clip: Clip,
  input: [u8],
  output: [u8],
  splicer: Splicer,
) -> Bool {
  output.size == input.size >= header_size
    and output[..header_size] == input[..header_size]
    and is_set_up(splicer, request, clip, capture.rate_in(input))
    and is_splice(
      splicer.cues,
      splicer.envelopes,
      capture.samples_of_capture(input),
      capture.samples_of_capture(output),
    )
    and splicer.is_complete()
}

// Whether this many samples are within half a sample of the time.
pub spec fn is_rounded(time: Duration, rate: Int, count: Int) -> Bool {
  (count * 1_000_000 - time.micros() * rate).abs() <= 500_000
}

// Rounds to the nearest sample. Returns none if that's negative, or thousands of years long.
pub fn to_samples(time: Duration, rate: Rate) -> Size? {
  claim if result is some(count) { is_rounded(time, rate, count) }
  claim if 0 <= time.micros() * rate <= 1_000_000 * max_position { result is not none }

  Size.of(try time.micros().mul_div(rate, 1_000_000, :half_even))
}

// Says where the splice went, once the whole program has been through the splicer.
pub fn outcome(splicer: Splicer, rate: Rate) -> Text fails Failure {
  claim succeeds == splicer.is_complete()

  envelope = splicer.envelopes[0]
  start = envelope.start else fail :does_not_fit("the program ends before ducking can start")
  release = envelope.release
    else fail :does_not_fit("the program ends with no zero crossing after the alert")
  if not splicer.is_complete() {
    fail :does_not_fit("the program ends before its gain is back up")
  }

  "ducked at {place(start, rate)}, released at {place(release, rate)}"
}

// This is known before the first sample is mixed.
pub fn level_warning(splicer: Splicer) -> Text? {
  if splicer.cues[0].alert.scale == 1.0 { return none }
  decibels = -20.0 * splicer.cues[0].alert.scale.log10()
  "the alert was turned down by {decibels.to_fixed(2)} dB, so that it can't clip"
}

pub fn overs_warning(splicer: Splicer) -> Text? {
  if splicer.overs == 0 { return none }
  count = splicer.overs.with_noun("ducked sample", "ducked samples")
  "the program wasn't within full scale at {count}, where the mix may be distorted"
}

// Shows a line to the engineer, if there is one.
pub fn say(line: Text?) {
  if line is some(text) { io.print_error("splice: {text}") }
}

fn place(position: Size, rate: Rate) -> Text {
  "{(F64(position) / F64(rate)).to_fixed(4)}s (sample {position})"
}
