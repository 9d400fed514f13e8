// Turns each block of a live stream's bytes into the bytes that answer it.

import half { F16 }
import ./capture { sample_size, samples_in }
import ./crossing { silence }
import ./filter { Filter, max_block }
import ./splicer { Splicer, max_position }

// A filter, with all the memory that it takes to get from a block's bytes to the output's.
pub type Mixer {
  pub readonly filter: Filter,
  incoming: List<F16>,
  outgoing: List<F16>,
  pub readonly bytes: List<u8>,
}
  claim @incoming.size == max_block and @outgoing.size == @filter.delay() + max_block
  claim @bytes.size == sample_size * @outgoing.size

pub fn Mixer.new(take filter: Filter) -> Mixer {
  claim identical(result.filter, old filter)

  room = filter.delay() + max_block
  Mixer {
    filter,
    incoming: List.filled(max_block, silence),
    outgoing: List.filled(room, silence),
    bytes: List.filled(sample_size * room, u8(0)),
  }
}

pub fn Mixer.splicer(self) -> read Splicer { @filter.splicer }

// This is everything that happens between a read and the write that answers it. Returns how many
// bytes it put at the start of `bytes`.
pub fn Mixer.process(edit self, block: [u8], is_last: Bool) -> Size {
  require block.size % sample_size == 0, block.size <= sample_size * max_block
  require @splicer().position + @outgoing.size <= max_position
  proved require not @filter.has_ended
  claim never allocates
  claim never frees
  claim never panics
  claim terminates

  // It answers with every sample that has waited for the delay, and after the last block, with all.
  spec before = old @filter
  spec queued = sample_size * before.waiting().size + block.size
  claim result == if is_last { queued } else { max(queued - sample_size * before.delay(), 0) }
  claim result <= @bytes.size

  // The block's samples are the program's next, and the answer's are the output's next. A Splicer
  // claims that its output is the splice of its program.
  claim @filter.received() == before.received() + samples_in(block)
  claim @splicer().output == before.splicer.output + samples_in(@bytes[..result])
  claim @filter.is_set_like(before) and @filter.has_ended == is_last
  claim @splicer().continues(before.splicer)
  claim if is_last { @filter.is_finished() }

  count = block.size / sample_size
  capture.decode(block, edit @incoming[..count])
  ready = @filter.process(@incoming[..count], is_last, edit @outgoing)
  capture.encode(@outgoing[..ready], edit @bytes[..sample_size * ready])
  sample_size * ready
}
