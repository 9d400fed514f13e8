// Runs the splicer on a live stream, a fixed number of samples behind its input.
//
// To choose a crossing that's `reach` samples before the target, it has to have seen as far after
// the target, so the delay is twice the reach. It keeps that delay for the whole stream, since to
// start holding samples back just before the target would leave a gap in the output.

must not panic

import half { F16 }
import ./capture { Rate }
import ./crossing
import ./splicer { Splicer, follows, is_spliced, max_position }

pub const max_block = 1 << 15

// The reach is a quarter of a cycle at 20 Hz, so any audible tone has a crossing within it.
const reaches_per_second = 80

pub type Filter {
  pub readonly splicer: Splicer,
  target: Size,
  reach: u16,
  pub readonly cue: Size,  // the target, until a crossing is found within reach of it
  line: List<F16>,         // the samples that are held back, and then room for a block
  held: Size = 0,
}
  claim @held <= 2 * @reach and @line.size == 2 * @reach + max_block

pub fn Filter.new(take splicer: Splicer, target: Size, rate: Rate) -> Filter {
  reach = u16(rate.ceil_div(reaches_per_second))
  line = List.filled(2 * Int(reach) + max_block, crossing.silence)
  Filter { splicer, target, reach, cue: target, line }
}

pub fn Filter.delay(self) -> Size { 2 * Int(@reach) }

// The samples that have come in, and haven't gone out yet.
pub fn Filter.waiting(self) -> [F16] { @line[..@held] }

// Takes the next block, and returns how many samples it put at the start of `output`. After the
// last block, which may be empty, nothing is held back.
pub fn Filter.process(edit self, block: [F16], is_last: Bool, edit output: [F16]) -> Size {
  require block.size <= max_block, output.size >= @delay() + block.size
  require @splicer.position + @delay() + block.size <= max_position
  claim never allocates
  claim never frees
  claim terminates

  // No sample is lost, repeated or held for longer than the delay.
  spec queue = old @waiting() + block
  claim result == if is_last { queue.size } else { max(queue.size - @delay(), 0) }
  claim @waiting() == queue[result..] and @delay() == old @delay()

  // Those that go out are spliced.
  spec before = old @splicer
  claim @splicer.position == before.position + result
  claim follows(
    before.envelope,
    @splicer.envelope,
    before.previous,
    queue[..result],
    before.position,
    @cue,
  )
  claim every i in 0..result {
    is_spliced(@splicer.envelope, @splicer.alert, before.position + i, queue[i], output[i])
  }

  filled = @held + block.size
  @line[@held..filled].copy_from(block)

  // The cue is chosen once, as soon as all of the samples within reach have come in.
  offset = @target - @splicer.position
  last_needed = offset + @reach
  if @held <= last_needed and (last_needed < filled or (is_last and offset < filled)) {
    found = crossing.nearest(@splicer.previous, @line[..filled], offset)
    if found is some(at) and (at - offset).abs() <= @reach { @cue = @splicer.position + at }
  }

  ready = if is_last { filled } else { max(filled - @delay(), 0) }
  output[..ready].copy_from(@line[..ready])
  @splicer.process(edit output[..ready], @cue)
  @line.copy_items(ready, 0, filled - ready)
  @held = filled - ready
  ready
}
