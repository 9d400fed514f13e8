// Reads standard input a whole packet at a time. A socket that keeps its packets apart drops
// whatever a read has no room for, and an `io.Reader` may ask for as little as 4 KB.

// Linux can't send a packet of much over 4 MiB. Only the part that's used takes up memory.
pub const max_packet = 8 << 20

// Wraps standard input. The part of `buffer` from `from` up to `to` hasn't been passed on yet.
pub type WholePackets { buffer: List<u8>, from: Size = 0, to: Size = 0 }
  where from <= to <= buffer.size, buffer.size > 0

pub fn WholePackets.new(room: Size = max_packet) -> WholePackets {
  require room > 0

  WholePackets { buffer: List.filled(room, u8(0)) }
}

pub WholePackets is Stdin {
  fn read_into(edit self, edit into: [u8]) -> Stdin.read_into {
    if @from == @to {
      answer = Stdin.read_into(edit @buffer)
      :ok(size) = answer else return answer
      @from = 0
      @to = size
    }

    count = min(into.size, @to - @from)
    into[..count].copy_from(@buffer[@from..@from + count])
    @from += count
    :ok(count)
  }

  fn read(self, _max_bytes: Int) -> Stdin.read { panic("a Reader uses read_into") }
  fn open_file(self) -> Stdin.open_file { :stream }
  fn stat_file(self) -> Stdin.stat_file { :stream }
}
