// Words what became of each cue, and of the program. src/delays.stet has the warnings of delay.

import ./capture { Rate }
import ./failures { Failure }
import ./messages { about }
import ./splicer { Cue, Splicer }

// Names the first cue that isn't over, once the whole program has been through the splicer.
pub fn check_fit(splicer: Splicer) fails Failure {
  claim succeeds == splicer.is_complete()

  if splicer.is_complete() { return }
  envelope = splicer.envelopes[splicer.finished]
  reason = if envelope.start is none {
    "before ducking can start"
  } else if envelope.release is none {
    "with no zero crossing after the alert"
  } else {
    "before its gain is back up"
  }

  fail :does_not_fit(about(splicer.cues[splicer.finished].line, "the program ends {reason}"))
}

// Says where a cue went, once it's over.
pub fn placement(splicer: Splicer, index: Size, rate: Rate) -> Text {
  require index < splicer.finished

  envelope = splicer.envelopes[index]
  (some(start), some(release)) =
    (envelope.start, envelope.release) else panic("a cue that's over has both ramps")
  about(
    splicer.cues[index].line,
    "ducked at {place(start, rate)}, released at {place(release, rate)}",
  )
}

// This is known before the first sample is mixed.
pub fn turned_down_warning(cue: Cue) -> Text? {
  if cue.alert.scale == 1.0 { return none }
  decibels = -20.0 * cue.alert.scale.log10()
  about(cue.line, "the alert was turned down by {decibels.to_fixed(2)} dB, so that it can't clip")
}

pub fn overs_warning(splicer: Splicer) -> Text? {
  if splicer.overs == 0 { return none }
  count = splicer.overs.with_noun("ducked sample", "ducked samples")
  "the program wasn't within full scale at {count}, where the mix may be distorted"
}

fn place(position: Size, rate: Rate) -> Text {
  "{(F64(position) / F64(rate)).to_fixed(4)}s (sample {position})"
}
