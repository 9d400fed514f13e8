// Runs the splicer on a live stream, a fixed number of samples behind its input.
//
// To choose a crossing that's `reach` samples before the target, it has to have seen as far after
// the target, so the delay is twice the reach. It keeps that delay for the whole stream, since to
// start holding samples back just before the target would leave a gap in the output.

must not panic

import half { F16 }
import ./capture { Rate }
import ./crossing { is_crossing, is_first, is_nearest, silence }
import ./splicer { Splicer, max_position }

pub const max_block = 1 << 15

// The reach is a quarter of a cycle at 20 Hz, so any audible tone has a crossing within it.
const reaches_per_second = 80

pub type Filter {
  pub readonly splicer: Splicer,
  pub readonly target: Size,
  pub readonly reach: u16,
  pub readonly aim: Size,  // the target, until a crossing is found within reach of it
  line: List<F16>,         // the samples that are held back, and then room for a block
  held: Size = 0,
  pub readonly has_ended: ProofOnly<Bool> = proof_only(false),
}
  claim @held <= 2 * @reach and @line.size == 2 * @reach + max_block

  // Until the stream ends, it holds back as much as the delay allows.
  claim @held == if @has_ended { 0 } else { min(@splicer.position + @held, 2 * @reach) }

  // The aim was never moved too late for the splicer to use it.
  claim @splicer.starts_from(0, @aim)
  claim is_aim(@splicer.program + @line[..@held], @has_ended, @target, @reach, @aim)

// Whether `aim` is right for the samples that have come in so far. It's the target until all those
// within reach are there, and then it's the nearest crossing among them, if there is one.
pub spec fn is_aim(received: [F16], has_ended: Bool, target: Int, reach: Int, aim: Int) -> Bool {
  if can_choose(received.size, has_ended, target, reach) and crosses_near(received, target, reach) {
    is_nearest(silence, received, 0, target, aim)
  } else {
    aim == target
  }
}

spec fn can_choose(count: Int, has_ended: Bool, target: Int, reach: Int) -> Bool {
  count > target + reach or (has_ended and count > target)
}

// Whether `start` is where ducking has to start in this whole stream: on the nearest crossing if
// there's one within reach, and otherwise on the next one.
pub spec fn is_start(program: [F16], target: Int, reach: Int, start: Int?) -> Bool {
  opaque
  if target < program.size and crosses_near(program, target, reach) {
    is_nearest(silence, program, 0, target, start)
  } else {
    is_first(silence, program, target, start)
  }
}

spec fn crosses_near(program: [F16], target: Int, reach: Int) -> Bool {
  any at in target - reach..=target + reach { is_crossing(silence, program, at) }
}

pub fn Filter.new(take splicer: Splicer, target: Size, rate: Rate) -> Filter {
  proved require splicer.position == 0
  claim identical(result.splicer, old splicer) and result.target == target
  claim result.received().is_empty() and not result.has_ended

  // The reach is 12.5 ms, rounded up to whole samples.
  claim (result.reach - 1) * 10_000 < rate * 125 <= result.reach * 10_000

  reach = u16(rate.ceil_div(reaches_per_second))
  line = List.filled(2 * Int(reach) + max_block, silence)
  Filter { splicer, target, reach, aim: target, line }
}

pub fn Filter.delay(self) -> Size {
  claim result == 2 * @reach

  2 * Int(@reach)
}

// The samples that have come in, and haven't gone out yet.
pub fn Filter.waiting(self) -> [F16] { @line[..@held] }

// Every sample that has come in.
pub spec fn Filter.received(self) -> [F16] { @splicer.program + @waiting() }

// Whether this has the alert, the ramp, the target and the reach that `other` has.
pub spec fn Filter.is_set_like(self, other: Filter) -> Bool {
  @splicer.is_set_like(other.splicer) and @target == other.target and @reach == other.reach
}

// Whether all that came in has been spliced, and from the right crossing.
pub spec fn Filter.is_finished(self) -> Bool {
  @splicer.program == @received()
    and is_start(@splicer.program, @target, @reach, @splicer.envelopes[0].start)
}

// Takes the next block, and returns how many samples it put at the start of `output`. After the
// last block, which may be empty, nothing is held back.
pub fn Filter.process(edit self, block: [F16], is_last: Bool, edit output: [F16]) -> Size {
  require block.size <= max_block, output.size >= @delay() + block.size
  require @splicer.position + @delay() + block.size <= max_position
  proved require not @has_ended
  claim never allocates
  claim never frees
  claim terminates

  // No sample is lost, repeated or held for longer than the delay.
  spec queue = old @waiting() + block
  claim result == if is_last { queue.size } else { max(queue.size - @delay(), 0) }
  claim @waiting() == queue[result..] and @delay() == old @delay()

  // Those that go out are spliced, since a Splicer claims that of its whole output.
  spec before = old @splicer
  claim @splicer.position == before.position + result
  claim @splicer.continues(before)
  claim @splicer.program == before.program + queue[..result]

  // The next block carries on from this one.
  claim @is_set_like(old self) and @has_ended == is_last
  claim @splicer.previous == (queue[..result].last() else before.previous)
  claim @received() == (old self).received() + block
  claim @splicer.output == before.output + output[..result]

  // By the end of the stream, it has started on the right crossing.
  claim is_aim(@received(), is_last, @target, @reach, @aim)
  claim if is_last { @is_finished() }

  filled = @held + block.size
  ready = if is_last { filled } else { max(filled - @delay(), 0) }
  @line[@held..filled].copy_from(block)

  // The aim is chosen once, as soon as all of the samples within reach have come in.
  offset = @target - @splicer.position
  last_needed = offset + @reach
  if @held <= last_needed and (last_needed < filled or (is_last and offset < filled)) {
    found = crossing.nearest(@splicer.previous, @line[..filled], offset)
    if found is some(at) and (at - offset).abs() <= @reach { @aim = @splicer.position + at }
    proof chosen_in_queue(before.program, queue, is_last, @target, @reach, found, @aim)
  }

  proof stays_chosen((old self).received(), block, is_last, @target, @reach, old @aim)

  output[..ready].copy_from(@line[..ready])
  var sent = 0
  while sent < ready { sent += @splicer.process(edit output[sent..ready], @aim) }
  @line.copy_items(ready, 0, filled - ready)
  @held = filled - ready
  @has_ended = proof_only(is_last)
  prove @splicer.program + @line[..@held] == (old self).received() + block
  ready
}

// The samples that have gone out are all out of reach, so it's enough to search the queue.
proof fn chosen_in_queue(
  sent: [F16],
  queue: [F16],
  is_last: Bool,
  target: Int,
  reach: Int,
  found: Int?,
  aim: Int,
) {
  require reach >= 0, sent.is_empty() or sent.size <= target - reach
  require can_choose(sent.size + queue.size, is_last, target, reach)
  require is_nearest(sent.last() else silence, queue, 0, target - sent.size, found)
  require aim
    == if found is some(at) and (sent.size + at - target).abs() <= reach {
      sent.size + at
    } else {
      target
    }

  claim is_aim(sent + queue, is_last, target, reach, aim)
}

// A block only changes the aim if it brings the last sample within reach.
proof fn stays_chosen(
  received: [F16],
  block: [F16],
  is_last: Bool,
  target: Int,
  reach: Int,
  aim: Int,
) {
  require reach >= 0, is_aim(received, false, target, reach, aim)

  spec could_choose = can_choose(received.size, false, target, reach)
  claim if could_choose == can_choose(received.size + block.size, is_last, target, reach) {
    is_aim(received + block, is_last, target, reach, aim)
  }
}
