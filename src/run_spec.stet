// What a whole run has to do, from the request to the output's bytes. Both commands claim
// `is_done`. Nothing here runs, and it's kept apart from the code that it judges.

import half { F16 }
import ./capture { Rate, header_size }
import ./envelope { is_ramp_for, unity }
import ./fade { is_faded }
import ./level { Level, is_brought_to, peaks_at }
import ./mixing
import ./request { Clip, Entry, Part, Request }
import ./splicer { Cue, Splicer, is_splice }
import ./times { is_rounded, to_samples }
import ./track { Piece, Sound }

// Whether `output` is the capture `input` with all of every cue spliced in, as was asked, and is
// just as long. The splicer says where the ramps are, and each command says where a cue's first has
// to be.
pub spec fn is_done(
  request: Request,
  clips: [Clip],
  input: [u8],
  output: [u8],
  splicer: Splicer,
) -> Bool {
  output.size == input.size >= header_size
    and output[..header_size] == input[..header_size]
    and Rate.of(capture.rate_in(input)) is some(rate)
    and is_set_up(splicer, request, clips, rate)
    and is_splice(
      splicer.cues,
      splicer.envelopes,
      capture.samples_of_capture(input),
      capture.samples_of_capture(output),
    )
    and splicer.is_complete()
}

// Whether the splicer has just these cues, in order, with the ramp and the depth that were asked
// for.
pub spec fn is_set_up(splicer: Splicer, request: Request, clips: [Clip], rate: Rate) -> Bool {
  opaque
  ramp = splicer.ramp
  splicer.cues.size == request.entries.size
    and (every index, entry in request.entries {
      is_cue_for(entry, clips, request.level, rate, splicer.cues[index])
    })
    and is_rounded(request.ramp, rate, ramp.length)
    and is_ramp_for(ramp.length, F64(10).pow(-request.depth / 20.0), ramp)
}

// Whether the cue has the entry's line and time, and a piece for each of its parts, in order.
pub spec fn is_cue_for(entry: Entry, clips: [Clip], level: Level?, rate: Rate, cue: Cue) -> Bool {
  opaque
  pieces = cue.alert.track.pieces
  cue.line == entry.line
    and to_samples(entry.at, rate) == cue.target
    and pieces.size == entry.parts.size
    and every index, part in entry.parts { is_piece_for(part, clips, level, rate, pieces[index]) }
}

spec fn is_piece_for(part: Part, clips: [Clip], level: Level?, rate: Rate, piece: Piece) -> Bool {
  match part {
    :clip(index) => index < clips.size
      and clips[index].rate == rate
      and piece.sound is some(sound)
      and is_alert_from(clips[index], level, sound.samples)
    :pause(time) => piece.sound is none and is_rounded(time, rate, piece.end - piece.start)
  }
}

// Whether the alert is this clip once it's faded, and then brought to the level if there is one.
pub spec fn is_alert_from(clip: Clip, level: Level?, alert: [F16]) -> Bool {
  opaque
  wanted_level = level else return is_faded_from(clip, alert)
  any faded: Sound {
    is_faded_from(clip, faded.samples) and is_brought_to(faded, wanted_level, alert)
  }
}

// Whether the samples are this clip with its ends faded over 2 ms, and still have something to
// play.
spec fn is_faded_from(clip: Clip, faded: [F16]) -> Bool {
  opaque
  to_samples(2ms, clip.rate) is some(length)
    and is_faded(clip.samples, length, faded)
    and any sample in faded { sample.to_f32() != 0.0 }
}

// With a level, no clip of any cue is louder or quieter on air than another, however they were
// recorded. Each peaks at the level, or if the duck leaves less room than that, fills the room.
pub proof fn clips_peak_alike(
  splicer: Splicer,
  request: Request,
  clips: [Clip],
  rate: Rate,
  cue: Size,
  piece: Size,
) {
  require is_set_up(splicer, request, clips, rate)
  require cue < splicer.cues.size, piece < splicer.cues[cue].alert.track.pieces.size

  spec alert = splicer.cues[cue].alert
  spec room = 1.0 - F64(splicer.ramp.floor()) / F64(unity)
  claim if request.level is some(level) and alert.track.pieces[piece].sound is some(sound) {
    due = min(F64(10).pow(-level / 20.0), room)
    (sound.peak * alert.scale - due).abs() <= due / 500.0 + 1e-8
  }

  if request.level is some(level) and alert.track.pieces[piece].sound is some(sound) {
    spec amplitude = F64(10).pow(-level / 20.0)
    prove is_cue_for(request.entries[cue], clips, request.level, rate, splicer.cues[cue])
    prove every each_piece in alert.track.pieces {
      if each_piece.sound is some(other) { peaks_at(other.samples, amplitude) }
    }

    prove amplitude * 0.9993 <= sound.peak <= amplitude * 1.0007
    mixing.on_air(alert, sound.peak, amplitude)
  }
}
