// Splices a capture as it streams from standard input to standard output. A block is whatever has
// arrived, and its answer is written before the next is read.

import half { F16 }
import io
import ./capture { Header, header_size, sample_size, samples_in }
import ./crossing { silence }
import ./filter { Filter, max_block }
import ./job { Clip, Failure, Request }
import ./splicer { max_position }

// Returns the lines to show once the stream has ended.
pub fn run(request: Request, take clip: Clip) -> List<Text> fails Failure {
  var input = io.stdin()
  _ = fill(edit input, header_size)
  header = Header.parse(input.buffered()) catch damage { fail job.damaged("program", damage) }
  splice = job.prepare(request, clip, header.rate)
  var mixer = Mixer(Filter(splice.splicer, splice.target, header.rate))
  send(input.buffered()[..header_size])
  input.skip(header_size)

  loop {
    count = min(fill(edit input, sample_size) / sample_size, max_block)
    is_last = count == 0
    size = mixer.process(input.buffered()[..sample_size * count], is_last)
    send(mixer.bytes[..size])
    input.skip(sample_size * count)
    if is_last { break }
  }

  // Damage is only reported now, so that every whole sample has gone out first.
  body_size = sample_size * mixer.filter.splicer.position + input.buffered().size
  _ = header.count_samples(body_size) catch damage { fail job.damaged("program", damage) }
  job.outcome(mixer.filter.splicer, header.rate)
}

// A filter, with all the memory that it takes to get from a block's bytes to the output's.
type Mixer { filter: Filter, incoming: List<F16>, outgoing: List<F16>, bytes: List<u8> }
  claim @incoming.size == max_block and @outgoing.size == @filter.delay() + max_block
  claim @bytes.size == sample_size * @outgoing.size

fn Mixer.new(take filter: Filter) -> Mixer {
  claim identical(result.filter, old filter)

  room = filter.delay() + max_block
  Mixer {
    filter,
    incoming: List.filled(max_block, silence),
    outgoing: List.filled(room, silence),
    bytes: List.filled(sample_size * room, u8(0)),
  }
}

// This is everything that happens between a read and the write that answers it. Returns how many
// bytes it put at the start of `bytes`.
fn Mixer.process(edit self, block: [u8], is_last: Bool) -> Size {
  require block.size % sample_size == 0, block.size <= sample_size * max_block
  require @filter.splicer.position + @outgoing.size <= max_position
  proved require not @filter.has_ended
  claim never allocates
  claim never frees
  claim never panics
  claim terminates

  // It answers with every sample that has waited for the delay, and after the last block, with all.
  spec before = old @filter
  spec queued = sample_size * before.waiting().size + block.size
  claim result == if is_last { queued } else { max(queued - sample_size * before.delay(), 0) }
  claim result <= @bytes.size

  // The block's samples are the program's next, and the answer's are the output's next. A Splicer
  // claims that its output is the splice of its program.
  claim @filter.received() == before.received() + samples_in(block)
  claim @filter.splicer.output == before.splicer.output + samples_in(@bytes[..result])
  claim @filter.is_set_like(before) and @filter.has_ended == is_last
  claim if is_last { @filter.is_finished() }

  count = block.size / sample_size
  capture.decode(block, edit @incoming[..count])
  ready = @filter.process(@incoming[..count], is_last, edit @outgoing)
  capture.encode(@outgoing[..ready], edit @bytes[..sample_size * ready])
  sample_size * ready
}

// Waits for this many bytes, or the end of the input, and returns how many there are.
fn fill(edit input: io.Reader, size: Size) -> Size fails Failure {
  input.fill(size) catch e { fail Failure.bad_input("{e}") }
}

fn send(bytes: [u8]) fails Failure {
  io.write_stdout(bytes) catch e { fail Failure.write_failed("{e}") }
}
