// Splices the alert into a program that arrives in blocks of any size, in place.

must not panic

import half { F16 }
import ./crossing { is_crossing, is_first, silence }
import ./envelope { Envelope, Ramp, unity }
import ./mixing { Alert, is_mixed }
import ./track { Track }

// Positions are Sizes. At the highest rate, this many samples last for thousands of years.
pub const max_position = 1 << 56

pub type Splicer {
  pub readonly alert: Alert,
  pub readonly envelope: Envelope,
  pub readonly position: Size = 0,       // how many samples it has been through
  pub readonly previous: F16 = silence,  // the last of those, as it was before mixing
  // how many in the ducked span weren't within full scale to begin with
  pub readonly overs: Size = 0,

  // Every sample that has come in, and every one that has gone out. Only proofs keep these.
  pub readonly program: ProofOnly<List<F16>> = proof_only([]),
  pub readonly output: ProofOnly<List<F16>> = proof_only([]),
}
  claim is_made_for(@alert, @envelope)
  claim @overs <= @position
  claim @position == @program.size and @previous == (@program.last() else silence)
  claim is_splice(@envelope, @alert, @program, @output)

// Whether `output` is this whole program with the alert spliced in, however it was cut into blocks.
// Which crossing to start on is left to the caller.
pub spec fn is_splice(envelope: Envelope, alert: Alert, program: [F16], output: [F16]) -> Bool {
  opaque
  output.size == program.size
    and (every at in 0..program.size { is_spliced(envelope, alert, at, program[at], output[at]) })
    and if envelope.start is some(start) {
      alert_end = start + envelope.ramp.length + envelope.alert_size
      is_crossing(silence, program, start)
        and is_first(silence, program, alert_end, envelope.release)
    }
}

spec fn is_made_for(alert: Alert, envelope: Envelope) -> Bool {
  alert.floor == envelope.ramp.floor() and alert.track.size == envelope.alert_size
}

pub fn Splicer.new(take track: Track, ramp: Ramp) -> Splicer {
  claim result.position == 0 and identical(result.alert.track, old track)
  claim result.envelope == Envelope { ramp, alert_size: (old track).size }

  alert = Alert.fit(track, ramp.floor())
  Splicer { envelope: Envelope { ramp, alert_size: alert.track.size }, alert }
}

// Takes the program's next block. Ducking starts at the first crossing at or after `cue`.
pub fn Splicer.process(edit self, edit block: [F16], cue: Size) {
  require block.size <= max_position - @position
  claim never allocates
  claim never frees
  claim terminates
  claim @position == old @position + block.size
  claim @previous == ((old block).last() else old @previous)
  claim identical(@alert, old @alert)
  claim follows(old @envelope, @envelope, old @previous, old block, old @position, cue)
  claim every i in 0..block.size {
    is_spliced(@envelope, @alert, old @position + i, (old block)[i], block[i])
  }

  claim @program == old @program + old block and @output == old @output + block

  // If the cue is the same for every block, it's the first such crossing in the whole program.
  claim if (old self).starts_from(cue) { @starts_from(cue) }

  // The gain of a sample that has gone out stays as it was, so the ramps join up across blocks.
  claim every earlier in 0..old @position {
    @envelope.gain_at(earlier) == (old @envelope).gain_at(earlier)
  }

  envelope = with_crossings(@envelope, @previous, block, @position, cue)
  last = block.last() else @previous
  @program = proof_only(@program + block)
  overs = mix_span(envelope, @alert, @position, edit block)
  @output = proof_only(@output + block)
  @envelope = envelope
  @previous = last
  @position += block.size
  @overs += overs
}

// Whether ducking started on the first crossing at or after `cue`, or is still waiting for one.
pub spec fn Splicer.starts_from(self, cue: Int) -> Bool {
  is_first(silence, @program, cue, @envelope.start)
}

// Whether this has the alert and the ramp that `other` has.
pub spec fn Splicer.is_set_like(self, other: Splicer) -> Bool {
  identical(@alert, other.alert) and @envelope.ramp == other.envelope.ramp
}

// Whether this has carried on from `earlier`, without moving a ramp or putting one in the past.
pub spec fn Splicer.continues(self, earlier: Splicer) -> Bool {
  (now, before) = (@envelope, earlier.envelope)
  @position >= earlier.position
    and now.ramp == before.ramp
    and now.alert_size == before.alert_size
    and is_kept(before.start, now.start, earlier.position)
    and is_kept(before.release, now.release, earlier.position)
}

spec fn is_kept(before: Size?, after: Size?, position: Int) -> Bool {
  if before is none { (after else position) >= position } else { after == before }
}

// Whether the gain has come all the way back up.
pub fn Splicer.is_complete(self) -> Bool {
  // It has been ducked, and its last sample went out at full gain.
  claim result == (@envelope.start is not none and @envelope.gain_at(@position - 1) == unity)

  @envelope.end() is some(end) and end < @position
}

// What becomes of the program's sample at a position.
pub spec fn is_spliced(
  envelope: Envelope,
  alert: Alert,
  position: Int,
  program: F16,
  output: F16,
) -> Bool {
  if not envelope.covers(position) { return output.bits() == program.bits() }
  is_mixed(output, program, envelope.gain_at(position), level_due(envelope, alert, position))
}

// The whole alert plays once, straight after the falling ramp.
spec fn level_due(envelope: Envelope, alert: Alert, position: Int) -> F64 {
  start = envelope.start else return 0.0
  alert.scaled(position - start - envelope.ramp.length)
}

// How a block that begins at `position` changes the envelope. Each ramp is put on the first
// crossing that it may use, and then never moves.
pub spec fn follows(
  before: Envelope,
  after: Envelope,
  previous: F16,
  block: [F16],
  position: Int,
  cue: Int,
) -> Bool {
  after.ramp == before.ramp
    and after.alert_size == before.alert_size
    and is_placed(before.start, after.start, previous, block, position, cue)
    and if after.start is some(start) {
      alert_end = start + after.ramp.length + after.alert_size
      is_placed(before.release, after.release, previous, block, position, alert_end)
    }
}

spec fn is_placed(
  before: Size?,
  after: Size?,
  previous: F16,
  block: [F16],
  position: Int,
  earliest: Int,
) -> Bool {
  if before is not none { return after == before }
  found: Int? = if after is some(at) { at - position } else { none }
  is_first(previous, block, earliest - position, found)
}

fn with_crossings(
  envelope: Envelope,
  previous: F16,
  block: [F16],
  position: Size,
  cue: Size,
) -> Envelope {
  require block.size <= max_position - position
  claim follows(envelope, result, previous, block, position, cue)

  if envelope.release is not none { return envelope }
  start = envelope.start else next_crossing(previous, block, position, cue) else return envelope
  alert_end = start + envelope.ramp.length + envelope.alert_size
  Envelope { ..envelope, start, release: next_crossing(previous, block, position, alert_end) }
}

// Searches a block that begins at `position`, and answers with a position in the stream.
fn next_crossing(previous: F16, block: [F16], position: Size, earliest: Int) -> Size? {
  require block.size <= max_position - position, earliest >= 0
  claim is_placed(none, result, previous, block, position, earliest)

  position + try crossing.first(previous, block, earliest - position)
}

// Mixes the part of the block that's in the ducked span, and doesn't look at the rest. Returns how
// many of those samples weren't within full scale.
fn mix_span(envelope: Envelope, alert: Alert, position: Size, edit block: [F16]) -> Size {
  proved require is_made_for(alert, envelope)
  claim result <= block.size
  claim every i in 0..block.size {
    is_spliced(envelope, alert, position + i, (old block)[i], block[i])
  }

  start = envelope.start else return 0
  from = (start - position).clamp(0, block.size)
  to = if envelope.end() is some(end) {
    (end - position).clamp(from, block.size)
  } else {
    block.size
  }

  overs = block[from..to].count(sample => mixing.is_over(sample))
  var next = from
  while next < to {
    invariant from <= next <= to and block[next..] == (old block)[next..]
    invariant every i in 0..next {
      is_spliced(envelope, alert, position + i, (old block)[i], block[i])
    }

    if envelope.alert_index(position + next) is some(index) {
      next += alert.play(index, edit block[next..to])
    } else {
      block[next] = mixing.mix(block[next], envelope.gain_at(position + next), 0.0)
      next += 1
    }
  }

  overs
}
