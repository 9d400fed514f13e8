// Turns a request and its clips into a splicer that's ready for the program's first sample.

import ./capture { Rate }
import ./envelope { Ramp }
import ./fade
import ./failures { Failure, bad_clip, bad_line }
import ./level { Level, bring_to }
import ./messages { about_clip, time_name }
import ./mixing { Alert }
import ./request { Clip, Entry, Part, Request }
import ./run_spec { is_alert_from, is_cue_for, is_set_up }
import ./splicer { Cue, Splicer }
import ./times { is_rounded, to_samples }
import ./track { Piece, Sound, TooLong, Track }

// Each command chooses when to say the warnings.
pub data Prepared { splicer: Splicer, clip_warnings: List<Text> }

// Does all the checking and allocating that a splice needs, for a program at this rate.
pub fn prepare(request: Request, take clips: List<Clip>, rate: Rate) -> Prepared fails Failure {
  claim if succeeds {
    result.splicer.position == 0
      and result.splicer.finished == 0
      and result.splicer.is_at_turn()
      and is_set_up(result.splicer, request, old clips, rate)
  }

  for clip in clips { check_header(clip, rate) }
  prove every clip in clips { clip.rate == rate }
  length = to_samples(request.ramp, rate) else fail :bad_input("--ramp is out of range")
  if length == 0 { fail :bad_input("--ramp is shorter than one sample") }
  ramp = Ramp.of(length, request.depth)
    else fail :bad_input("--depth is too small to divide into {length} steps")

  var sounds = List<Frozen<Sound>>(), clip_warnings = List<Text>()
  for index, clip in take clips {
    invariant sounds.size == index
    invariant every k in 0..index {
      is_alert_from((old clips)[k], request.level, sounds[k].samples)
    }

    sounds.push(Frozen.of(make_sound(clip, request.level, edit clip_warnings)))
  }

  var cues = List<Cue>()
  for index, entry in request.entries {
    invariant cues.size == index
    invariant every k in 0..index {
      is_cue_for(request.entries[k], old clips, request.level, rate, cues[k])
    }

    invariant every cue in cues { cue.alert.floor == ramp.floor() }

    cue = make_cue(entry, sounds, ramp, rate)
    prove is_cue_for(entry, old clips, request.level, rate, cue)
    cues.push(cue)
  }

  Prepared { splicer: Splicer(cues, ramp), clip_warnings }
}

fn check_header(clip: Clip, rate: Rate) fails Failure {
  if clip.rate != rate {
    message = "the alert has {clip.rate} samples a second, but the program has {rate}"
    fail bad_clip(clip.mention, message)
  }

  if clip.samples.is_empty() { fail bad_clip(clip.mention, "the alert has no samples") }
}

fn make_sound(take clip: Clip, level: Level?, edit warnings: List<Text>) -> Sound fails Failure {
  claim if succeeds { is_alert_from(old clip, level, result.samples) }

  var samples = take clip.samples
  fade.fade_ends(edit samples, to_samples(2ms, clip.rate) else panic("2 ms is in range"))
  if samples.all(sample => sample.to_f32() == 0.0) {
    fail bad_clip(clip.mention, "the alert is silent")
  }

  sound = Sound.of(samples)
    else fail bad_clip(clip.mention, "the alert has a sample that's infinite or not a number")
  wanted_level = level else return sound
  if sound.peak > 1.0 {
    message = "the alert has a sample beyond full scale, so the rest of it may be too quiet"
    warnings.push(about_clip(clip.mention, message))
  }

  bring_to(sound, wanted_level)
}

fn make_cue(entry: Entry, sounds: [Frozen<Sound>], ramp: Ramp, rate: Rate) -> Cue fails Failure {
  claim if succeeds {
    result.line == entry.line
      and to_samples(entry.at, rate) == result.target
      and result.alert.floor == ramp.floor()
      and is_joined(entry.parts, sounds, rate, result.alert.track.pieces)
  }

  target = to_samples(entry.at, rate)
    else fail bad_line(entry.line, "{time_name(entry.line)} is out of range")
  track = join(entry.parts, sounds, rate) catch _ {
    fail bad_line(entry.line, "the cue is too long")
  }

  Cue { line: entry.line, target, alert: Alert.fit(track, ramp.floor()) }
}

fn join(parts: [Part], sounds: [Frozen<Sound>], rate: Rate) -> Track fails TooLong {
  claim if succeeds { is_joined(parts, sounds, rate, result.pieces) }

  var track = Track()
  for part in parts {
    match part {
      :clip(index) => track.add_sound(sounds[index])
      :pause(time) => track.add_pause(to_samples(time, rate) else fail TooLong {})
    }
  }

  track
}

spec fn is_joined(parts: [Part], sounds: [Frozen<Sound>], rate: Rate, pieces: [Piece]) -> Bool {
  pieces.size == parts.size and every at, piece in pieces {
    match parts[at] {
      :clip(index) => index < sounds.size
        and piece.sound is some(sound)
        and sound.samples == sounds[index].samples
      :pause(time) => piece.sound is none and is_rounded(time, rate, piece.end - piece.start)
    }
  }
}
