// Splices each cue's alert in turn into a program that arrives in blocks of any size, in place.

must not panic

import half { F16 }
import ./crossing { is_crossing, is_first, silence }
import ./envelope { Envelope, Ramp, unity }
import ./mixing { Alert, is_mixed }

// Positions are Sizes. At the highest rate, this many samples last for thousands of years.
pub const max_position = 1 << 56

// `target` is the requested time, in samples. `line` is the cue's line, if it's from a sheet.
pub data Cue { line: Size?, target: Size, alert: Alert }

pub fn Cue.is_from_sheet(self) -> Bool { @line is not none }

pub type Splicer {
  pub readonly cues: List<Cue>,
  pub readonly ramp: Ramp,
  pub readonly envelopes: List<Envelope>,  // one for each cue
  pub readonly finished: Size = 0,         // how many cues are over, so it's the next one's turn
  pub readonly position: Size = 0,         // how many samples it has been through
  pub readonly previous: F16 = silence,    // the last of those, as it was before mixing
  // how many in the ducked spans weren't within full scale to begin with
  pub readonly overs: Size = 0,

  // Every sample that has come in, and every one that has gone out. Only proofs keep these.
  pub readonly program: ProofOnly<List<F16>> = proof_only([]),
  pub readonly output: ProofOnly<List<F16>> = proof_only([]),
}
  claim @finished <= @cues.size == @envelopes.size
  claim every index in 0..@cues.size { is_made_for(@cues[index].alert, @ramp, @envelopes[index]) }
  claim is_progress(@envelopes, @finished, @position)
  claim @overs <= @position
  claim @position == @program.size == @output.size and @previous == (@program.last() else silence)
  claim is_splice(@cues, @envelopes, @program, @output)

// Whether `output` is this whole program with the cues spliced in, however it was cut into blocks.
// Which crossing each one starts on is left to the caller.
pub spec fn is_splice(cues: [Cue], envelopes: [Envelope], program: [F16], output: [F16]) -> Bool {
  opaque
  output.size == program.size
    and envelopes.size == cues.size
    and (every index in 0..cues.size {
      is_played(envelopes[index], cues[index].alert, program, output)
        and waits_its_turn(envelopes, index)
    })
    and every at in 0..program.size {
      output[at].bits() == program[at].bits()
        or any index in 0..cues.size { envelopes[index].covers(at) }
    }
}

// Whether the envelope's ramps begin on crossings, and its span has the alert mixed in.
spec fn is_played(envelope: Envelope, alert: Alert, program: [F16], output: [F16]) -> Bool {
  opaque
  output.size == program.size
    and (every at in 0..program.size {
      if envelope.covers(at) { is_spliced(envelope, alert, at, program[at], output[at]) }
    })
    and if envelope.start is some(start) {
      alert_end = start + envelope.ramp.length + envelope.alert_size
      is_crossing(silence, program, start)
        and is_first(silence, program, alert_end, envelope.release)
    }
}

spec fn waits_its_turn(envelopes: [Envelope], index: Int) -> Bool {
  if 0 < index < envelopes.size and envelopes[index].start is some(start) {
    envelopes[index - 1].after_last_step() is some(after) and after <= start
  }
}

// The first position at which a cue may start, once the one before it has been released.
pub spec fn turn_of(envelopes: [Envelope], index: Int) -> Int {
  if 0 < index <= envelopes.size { envelopes[index - 1].after_last_step() else 0 } else { 0 }
}

// Whether just the first `finished` cues are over, and only the next one may have begun.
pub spec fn is_progress(envelopes: [Envelope], finished: Int, position: Int) -> Bool {
  every index in 0..envelopes.size {
    envelope = envelopes[index]
    (index < finished) == (envelope.after_last_step() is some(after) and after <= position)
      and (if envelope.start is some(start) { index <= finished and start < position })
      and if envelope.release is some(release) { release < position }
  }
}

spec fn is_made_for(alert: Alert, ramp: Ramp, envelope: Envelope) -> Bool {
  envelope.ramp == ramp and alert.floor == ramp.floor() and alert.track.size == envelope.alert_size
}

pub fn Splicer.new(take cues: List<Cue>, ramp: Ramp) -> Splicer {
  proved require every cue in cues { cue.alert.floor == ramp.floor() }
  claim result.position == 0 and result.finished == 0 and result.is_at_turn()
  claim identical(result.cues, old cues) and result.ramp == ramp

  envelopes = cues.map(cue => Envelope { ramp, alert_size: cue.alert.track.size })
  Splicer { cues, ramp, envelopes }
}

// Takes the program's next block, or as much of it as brings the current cue to its end, and
// returns how many samples that was. The cue starts at the first crossing at or after `aim`.
pub fn Splicer.process(edit self, edit block: [F16], aim: Size) -> Size {
  require 0 < block.size <= max_position - @position
  claim never allocates
  claim never frees
  claim terminates
  claim 0 < result <= block.size and block[result..] == (old block)[result..]
  claim @position == old @position + result
  claim @program == old @program + (old block)[..result]
  claim @output == old @output + block[..result]
  claim @continues(old self)

  // Only the current cue changes, and it stops short just where that one is over.
  spec current = old @finished
  claim @is_step_from(old self)
  claim if @finished == current { result == block.size } else { @is_at_turn() }

  // If the aim is the same for all of a cue's blocks, it's the first such crossing in its turn.
  claim if (old self).starts_from(current, aim) { @starts_from(current, aim) }

  // The gain of a sample that has gone out stays as it was, so the ramps join up across blocks.
  claim every index in 0..@cues.size {
    every earlier in 0..old @position {
      @envelopes[index].gain_at(earlier) == (old @envelopes)[index].gain_at(earlier)
    }
  }

  if @is_complete() {
    @program = proof_only(@program + block)
    @output = proof_only(@output + block)
    @previous = block[block.size - 1]
    @position += block.size
    return block.size
  }

  envelope = with_crossings(@envelopes[@finished], @previous, block, @position, aim)
  rest = if envelope.after_last_step() is some(after) { after - @position } else { block.size + 1 }
  size = min(rest, block.size)
  @previous = block[size - 1]
  @program = proof_only(@program + block[..size])
  @overs += mix_span(envelope, @cues[@finished].alert, @position, edit block[..size])
  @output = proof_only(@output + block[..size])
  @envelopes[@finished] = envelope
  @position += size
  if size == rest { @finished += 1 }
  size
}

// Whether a cue started on the first crossing in its turn that's at or after `aim`, or is still
// waiting for one.
pub spec fn Splicer.starts_from(self, index: Int, aim: Int) -> Bool {
  if 0 <= index < @envelopes.size {
    is_first(silence, @program, max(aim, turn_of(@envelopes, index)), @envelopes[index].start)
  }
}

// Whether the next sample is the first of the current cue's turn.
pub spec fn Splicer.is_at_turn(self) -> Bool {
  turn_of(@envelopes, @finished) == @position
    and if @finished < @envelopes.size { @envelopes[@finished].start is none }
}

// Whether only the cue that was current in `earlier` has changed since.
pub spec fn Splicer.is_step_from(self, earlier: Splicer) -> Bool {
  @is_set_like(earlier)
    and earlier.finished <= @finished <= earlier.finished + 1
    and every index in 0..@cues.size {
      index == earlier.finished or @envelopes[index] == earlier.envelopes[index]
    }
}

// Whether this has the cues and the ramp that `other` has.
pub spec fn Splicer.is_set_like(self, other: Splicer) -> Bool {
  identical(@cues, other.cues) and @ramp == other.ramp
}

// Whether this has carried on from `earlier`, without moving a ramp or putting one in the past.
pub spec fn Splicer.continues(self, earlier: Splicer) -> Bool {
  @position >= earlier.position
    and @finished >= earlier.finished
    and @envelopes.size == earlier.envelopes.size
    and every index in 0..@envelopes.size {
      (now, before) = (@envelopes[index], earlier.envelopes[index])
      now.ramp == before.ramp
        and now.alert_size == before.alert_size
        and is_kept(before.start, now.start, earlier.position)
        and is_kept(before.release, now.release, earlier.position)
    }
}

spec fn is_kept(before: Size?, after: Size?, position: Int) -> Bool {
  if before is none { (after else position) >= position } else { after == before }
}

// Whether every cue has played, and the gain has come all the way back up.
pub fn Splicer.is_complete(self) -> Bool {
  // Each has ducked the program, and has let the last sample go out at full gain.
  claim result == every envelope in @envelopes {
    envelope.start is not none and envelope.gain_at(@position - 1) == unity
  }

  @finished == @cues.size
}

// By the sample before a cue lowers the gain, every earlier cue has played all of its alert, and is
// back at full gain. So no two are ever heard together, or out of order.
pub proof fn cues_never_overlap(splicer: Splicer, earlier: Size, later: Size, position: Size) {
  require earlier < later < splicer.cues.size
  require splicer.envelopes[later].gain_at(position) < unity
  decreases later

  spec envelope = splicer.envelopes[earlier]
  claim envelope.gain_at(position - 1) == unity
  claim envelope.start is some(start)
    and start + envelope.ramp.length + envelope.alert_size < position

  prove waits_its_turn(splicer.envelopes, later)
  if earlier < later - 1 and splicer.envelopes[later - 1].start is some(start) {
    cues_never_overlap(splicer, earlier, later - 1, start)
  }
}

// What becomes of the program's sample at a position.
spec fn is_spliced(
  envelope: Envelope,
  alert: Alert,
  position: Int,
  program: F16,
  output: F16,
) -> Bool {
  if not envelope.covers(position) { return output.bits() == program.bits() }
  is_mixed(output, program, envelope.gain_at(position), level_due(envelope, alert, position))
}

// The whole alert plays once, straight after the falling ramp.
spec fn level_due(envelope: Envelope, alert: Alert, position: Int) -> F64 {
  start = envelope.start else return 0.0
  alert.scaled(position - start - envelope.ramp.length)
}

// How a block that begins at `position` changes the envelope. Each ramp is put on the first
// crossing that it may use, and then never moves.
spec fn follows(
  before: Envelope,
  after: Envelope,
  previous: F16,
  block: [F16],
  position: Int,
  aim: Int,
) -> Bool {
  after.ramp == before.ramp
    and after.alert_size == before.alert_size
    and is_placed(before.start, after.start, previous, block, position, aim)
    and if after.start is some(start) {
      alert_end = start + after.ramp.length + after.alert_size
      is_placed(before.release, after.release, previous, block, position, alert_end)
    }
}

spec fn is_placed(
  before: Size?,
  after: Size?,
  previous: F16,
  block: [F16],
  position: Int,
  earliest: Int,
) -> Bool {
  if before is not none { return after == before }
  found: Int? = if after is some(at) { at - position } else { none }
  is_first(previous, block, earliest - position, found)
}

fn with_crossings(
  envelope: Envelope,
  previous: F16,
  block: [F16],
  position: Size,
  aim: Size,
) -> Envelope {
  require block.size <= max_position - position
  claim follows(envelope, result, previous, block, position, aim)

  if envelope.release is not none { return envelope }
  start = envelope.start else next_crossing(previous, block, position, aim) else return envelope
  release = next_crossing(previous, block, position, envelope.alert_end(start))
  Envelope { ..envelope, start, release }
}

// Searches a block that begins at `position`, and answers with a position in the stream.
fn next_crossing(previous: F16, block: [F16], position: Size, earliest: Int) -> Size? {
  require block.size <= max_position - position, earliest >= 0
  claim is_placed(none, result, previous, block, position, earliest)

  position + try crossing.first(previous, block, earliest - position)
}

// Mixes the part of the block that's in the ducked span, and doesn't look at the rest. Returns how
// many of those samples weren't within full scale.
fn mix_span(envelope: Envelope, alert: Alert, position: Size, edit block: [F16]) -> Size {
  proved require is_made_for(alert, envelope.ramp, envelope)
  claim result <= block.size
  claim every i in 0..block.size {
    is_spliced(envelope, alert, position + i, (old block)[i], block[i])
  }

  start = envelope.start else return 0
  from = (start - position).clamp(0, block.size)
  to = if envelope.last_step() is some(end) {
    (end - position).clamp(from, block.size)
  } else {
    block.size
  }

  overs = block[from..to].count(sample => mixing.is_over(sample))
  var next = from
  while next < to {
    invariant from <= next <= to and block[next..] == (old block)[next..]
    invariant every i in 0..next {
      is_spliced(envelope, alert, position + i, (old block)[i], block[i])
    }

    if envelope.alert_index(position + next) is some(index) {
      next += alert.play(index, edit block[next..to])
    } else {
      block[next] = mixing.mix(block[next], envelope.gain_at(position + next), 0.0)
      next += 1
    }
  }

  overs
}
