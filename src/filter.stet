// Runs the splicer on a live stream, a fixed number of samples behind its input.
//
// To choose a crossing that's `reach` samples before a target, it has to have seen as far after
// the target, so the delay is twice the reach. It keeps that delay for the whole stream, since to
// start holding samples back just before a target would leave a gap in the output.

must not panic

part filter_proofs

import half { F16 }
import ./capture { Rate }
import ./crossing { is_crossing, is_first, is_nearest, silence }
import ./splicer { Splicer, max_position, turn_of }

pub const max_block = 1 << 15

// The reach is a quarter of a cycle at 20 Hz, so any audible tone has a crossing within it.
const reaches_per_second = 80

pub type Filter {
  pub readonly splicer: Splicer,
  pub readonly reach: u16,
  aim: Size,          // the current cue's target, until a crossing is found within reach of it
  buffer: List<F16>,  // the samples that are held back, and then room for a block
  held: Size = 0,
  pub readonly has_ended: ProofOnly<Bool> = proof_only(false),
}
  claim @held <= 2 * @reach and @buffer.size == 2 * @reach + max_block

  // Until the stream ends, it holds back as much as the delay allows.
  claim @held == if @has_ended { 0 } else { min(@splicer.position + @held, 2 * @reach) }

  claim has_starts(@splicer, @splicer.program + @buffer[..@held], @reach, @splicer.finished)
  claim is_aimed(@splicer, @splicer.program + @buffer[..@held], @has_ended, @reach, @aim)

// Whether each of the first `count` cues started where it had to in this stream.
pub spec fn has_starts(splicer: Splicer, program: [F16], reach: Int, count: Int) -> Bool {
  opaque
  every index in 0..min(count, splicer.cues.size) {
    (from, target) = (turn_of(splicer.envelopes, index), splicer.cues[index].target)
    is_start(program, from, target, reach, splicer.envelopes[index].start)
  }
}

// Whether `start` is where a cue has to start in this whole stream: on the nearest crossing if
// there's one within reach, and otherwise on the next one. Those before `from` don't count.
spec fn is_start(program: [F16], from: Int, target: Int, reach: Int, start: Int?) -> Bool {
  opaque
  if target < program.size and crosses_near(program, from, target, reach) {
    is_nearest(silence, program, from, target, start)
  } else {
    is_first(silence, program, max(from, target), start)
  }
}

spec fn crosses_near(program: [F16], from: Int, target: Int, reach: Int) -> Bool {
  any at in target - reach..=target + reach { at >= from and is_crossing(silence, program, at) }
}

// Whether the current cue has the right aim, which was never moved too late for the splicer to use.
spec fn is_aimed(splicer: Splicer, received: [F16], has_ended: Bool, reach: Int, aim: Int) -> Bool {
  opaque
  index = splicer.finished
  if index < splicer.cues.size {
    (from, target) = (turn_of(splicer.envelopes, index), splicer.cues[index].target)
    splicer.starts_from(index, aim) and is_aim(received, has_ended, from, target, reach, aim)
  }
}

// Whether `aim` is right for the samples that have come in so far. It's the target until all those
// within reach are there, and then it's the nearest crossing among them, if there is one.
spec fn is_aim(
  received: [F16],
  has_ended: Bool,
  from: Int,
  target: Int,
  reach: Int,
  aim: Int,
) -> Bool {
  opaque
  if can_choose(received.size, has_ended, target, reach)
      and crosses_near(received, from, target, reach) {
    is_nearest(silence, received, from, target, aim)
  } else {
    aim == target
  }
}

spec fn can_choose(count: Int, has_ended: Bool, target: Int, reach: Int) -> Bool {
  count > target + reach or (has_ended and count > target)
}

pub fn Filter.new(take splicer: Splicer, rate: Rate) -> Filter {
  proved require splicer.position == 0
  claim identical(result.splicer, old splicer)
  claim result.received().is_empty() and not result.has_ended

  // The reach is 12.5 ms, rounded up to whole samples.
  claim (result.reach - 1) * 10_000 < rate * 125 <= result.reach * 10_000

  reach = u16(rate.ceil_div(reaches_per_second))
  buffer = List.filled(2 * Int(reach) + max_block, silence)
  Filter { aim: choose_aim(splicer, [], false, reach), splicer, reach, buffer }
}

pub fn Filter.delay(self) -> Size {
  claim result == 2 * @reach

  2 * Int(@reach)
}

// The samples that have come in, and haven't gone out yet.
pub fn Filter.waiting(self) -> [F16] { @buffer[..@held] }

// Every sample that has come in.
pub spec fn Filter.received(self) -> [F16] { @splicer.program + @waiting() }

// Whether this has the cues, the ramp and the reach that `other` has.
pub spec fn Filter.is_set_like(self, other: Filter) -> Bool {
  @splicer.is_set_like(other.splicer) and @reach == other.reach
}

// Whether all that came in has been spliced, and each cue whose turn came has the right crossing.
pub spec fn Filter.is_finished(self) -> Bool {
  @splicer.program == @received()
    and has_starts(@splicer, @splicer.program, @reach, @splicer.finished + 1)
}

// Takes the next block, and returns how many samples it put at the start of `output`. After the
// last block, which may be empty, nothing is held back.
pub fn Filter.process(edit self, block: [F16], is_last: Bool, edit output: [F16]) -> Size {
  require block.size <= max_block, output.size >= @delay() + block.size
  require @splicer.position + @delay() + block.size <= max_position
  proved require not @has_ended
  claim never allocates
  claim never frees
  claim terminates

  // No sample is lost, repeated or held for longer than the delay.
  spec queue = old @waiting() + block
  claim result == if is_last { queue.size } else { max(queue.size - @delay(), 0) }
  claim @waiting() == queue[result..] and @delay() == old @delay()

  // Those that go out are spliced, since a Splicer claims that of its whole output.
  spec before = old @splicer
  claim @splicer.position == before.position + result
  claim @splicer.continues(before)
  claim @splicer.program == before.program + queue[..result]

  // The next block carries on from this one.
  claim @is_set_like(old self) and @has_ended == is_last
  claim @splicer.previous == (queue[..result].last() else before.previous)
  claim @received() == (old self).received() + block
  claim @splicer.output == before.output + output[..result]

  // By the end of the stream, each cue has started on the right crossing.
  claim if is_last { @is_finished() }

  filled = @held + block.size
  ready = if is_last { filled } else { max(filled - @delay(), 0) }
  @buffer[@held..filled].copy_from(block)

  proof take_in(@splicer, (old self).received(), block, is_last, @reach, @aim)

  // An aim is final once all of the samples within reach have come in.
  if @splicer.cues.get(@splicer.finished) is some(cue)
      and @splicer.position + @held <= cue.target + @reach {
    @aim = choose_aim(@splicer, @buffer[..filled], is_last, @reach)
  }

  output[..ready].copy_from(@buffer[..ready])
  splice(edit @splicer, edit @aim, @buffer[..filled], is_last, @reach, edit output[..ready])
  @buffer.copy_items(ready, 0, filled - ready)
  @held = filled - ready
  @has_ended = proof_only(is_last)
  prove if is_last {
    has_starts(@splicer, @splicer.program, @reach, @splicer.finished + 1)
  } by {
    end_stream(@splicer, @reach, @aim)
  }

  ready
}

// Splices a block, which begins as a copy of the start of the queue, and aims each cue as its turn
// comes.
fn splice(
  edit splicer: Splicer,
  edit aim: Size,
  queue: [F16],
  is_last: Bool,
  reach: u16,
  edit block: [F16],
) {
  require block.size <= queue.size <= max_position - splicer.position

  spec received = old splicer.program + queue
  proved require block == queue[..block.size]
  proved require is_last or block.is_empty() or block.size + 2 * reach <= queue.size
  proved require has_starts(splicer, splicer.program + queue, reach, splicer.finished)
  proved require is_aimed(splicer, splicer.program + queue, is_last, reach, aim)
  claim splicer.position == old splicer.position + block.size
  claim splicer.program == old splicer.program + queue[..block.size]
  claim splicer.output == old splicer.output + block
  claim splicer.is_set_like(old splicer) and splicer.continues(old splicer)
  claim has_starts(splicer, received, reach, splicer.finished)
  claim is_aimed(splicer, received, is_last, reach, aim)

  var done = 0
  while done < block.size {
    invariant 0 <= done <= block.size and block[done..] == queue[done..block.size]
    invariant splicer.program == old splicer.program + queue[..done]
    invariant splicer.output == old splicer.output + block[..done]
    invariant has_starts(splicer, received, reach, splicer.finished)
    invariant is_aimed(splicer, received, is_last, reach, aim)

    spec before = splicer
    finished = splicer.finished
    done += splicer.process(edit block[done..], aim)
    proof step(before, splicer, queue[done..], is_last, reach, aim)
    if splicer.finished > finished { aim = choose_aim(splicer, queue[done..], is_last, reach) }
  }
}

// Aims the current cue, given all of the samples that the splicer hasn't had yet. After the last
// cue, any aim will do.
fn choose_aim(splicer: Splicer, queue: [F16], is_last: Bool, reach: u16) -> Size {
  require queue.size <= max_position - splicer.position
  claim if can_aim(splicer, reach) {
    is_aimed(splicer, splicer.program + queue, is_last, reach, result)
  }

  cue = splicer.cues.get(splicer.finished) else return 0
  offset = cue.target - splicer.position
  last_needed = if is_last { offset } else { offset + reach }
  if last_needed >= queue.size { return cue.target }
  found = crossing.nearest(splicer.previous, queue, offset)
  aim = if found is some(at) and (at - offset).abs() <= reach {
    splicer.position + at
  } else {
    cue.target
  }

  spec from = turn_of(splicer.envelopes, splicer.finished)
  prove if can_aim(splicer, reach) {
    is_aim(splicer.program + queue, is_last, from, cue.target, reach, aim)
  } by {
    chosen_in_queue(splicer.program, queue, is_last, from, cue.target, reach, found, aim)
  }

  aim
}

// Whether the current cue hasn't started, and no crossing within its reach has gone out in its
// turn.
spec fn can_aim(splicer: Splicer, reach: Int) -> Bool {
  index = splicer.finished
  if index < splicer.cues.size {
    from = turn_of(splicer.envelopes, index)
    splicer.envelopes[index].start is none
      and 0 <= from <= splicer.position <= max(from, splicer.cues[index].target - reach)
  }
}
