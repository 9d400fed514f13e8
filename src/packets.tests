// A socket that keeps its packets apart, and then closes or breaks.
shared type Socket { packets: List<List<u8>> = [], breaks: Bool = false }

Socket is Stdin {
  fn read_into(edit self, edit into: [u8]) -> Stdin.read_into {
    if @packets.is_empty() {
      return if @breaks { :failed(:other) } else { :closed }
    }

    packet = @packets.remove(0)
    size = min(packet.size, into.size)
    into[..size].copy_from(packet[..size])
    :ok(size)
  }

  fn read(self, _max_bytes: Int) -> Stdin.read { panic("only read_into is used") }
  fn open_file(self) -> Stdin.open_file { :stream }
  fn stat_file(self) -> Stdin.stat_file { :stream }
}

with Stdin = Socket {}

type Packet = List<u8> where 1 <= it.size <= 40
type ReadSize = Int where 1 <= it <= 50

test "every byte is passed on, however little a read asks for" (
  packets: List<Packet>,
  read_size: ReadSize,
  breaks: Bool,
) {
  Stdin.packets = packets.map(packet => copy packet[..])
  Stdin.breaks = breaks
  var received = List<u8>(), into = List.filled(read_size, u8(0))
  with Stdin = WholePackets(room: 40) {
    loop {
      answer = Stdin.read_into(edit into)
      :ok(size) = answer else {
        expect answer == if breaks { :failed(:other) } else { :closed }
        break
      }

      received.extend(into[..size])
    }
  }

  expect received == packets.flat_map(packet => copy packet[..])
}
