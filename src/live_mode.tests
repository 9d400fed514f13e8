import half { F16 }
import system { FakeDisk, FakeStdout }
import ./helpers { capture_of, samples_of }

// Standard input, which hands over its bytes a few at a time, and then closes or breaks.
shared type Feed { bytes: List<u8> = [], read_size: Size = 1 << 16, breaks: Bool = false }

Feed is Stdin {
  fn read_into(edit self, edit into: [u8]) -> Stdin.read_into {
    size = min(min(@read_size, into.size), @bytes.size)
    if size == 0 {
      return if @breaks { :failed(:other) } else { :closed }
    }

    into[..size].copy_from(@bytes[..size])
    @bytes.remove_range(0, size)
    :ok(size)
  }

  fn read(self, _max_bytes: Int) -> Stdin.read { panic("a Reader uses read_into") }
  fn open_file(self) -> Stdin.open_file { :stream }
  fn stat_file(self) -> Stdin.stat_file { :stream }
}

with Stdin = Feed {}, Stdout = FakeStdout.new(), Fs, Disk, FileInfo, FileControl = FakeDisk.new()

fn clip_of(values: [F32]) -> Clip { Clip { rate: 1000, samples: samples_of(values) } }

test "the samples that are held back still go out when the input breaks" {
  input = capture_of(List.filled(40, F16.from_f32(0.5)), is_open_ended: true)
  Stdin.bytes = input
  Stdin.breaks = true
  expect run(Request { at: 1s, decibels: 12.0, ramp: 2ms }, clip_of([0.5])) fails :bad_input(
    "\"standard input\": the system reported an error"
  )
  expect Stdout.out == input
}
