import half { F16 }
import system { FakeDisk, FakeStdout }
import ./crossing { silence }
import ./helpers { capture_of, clip_of }
import ./model
import ./request { Entry }

// Standard input, which hands over its bytes a few at a time, and then closes or breaks.
shared type Feed { bytes: List<u8> = [], read_size: Size = 1 << 16, breaks: Bool = false }

Feed is Stdin {
  fn read_into(edit self, edit into: [u8]) -> Stdin.read_into {
    size = min(min(@read_size, into.size), @bytes.size)
    if size == 0 {
      return if @breaks { :failed(:other) } else { :closed }
    }

    into[..size].copy_from(@bytes[..size])
    @bytes.remove_range(0, size)
    :ok(size)
  }

  fn read(self, _max_bytes: Int) -> Stdin.read { panic("a Reader uses read_into") }
  fn open_file(self) -> Stdin.open_file { :stream }
  fn stat_file(self) -> Stdin.stat_file { :stream }
}

with Stdin = Feed {}, Stdout = FakeStdout.new(), Fs, Disk, FileInfo, FileControl = FakeDisk.new()

fn request_at(at: Duration) -> Request {
  Request { entries: [Entry.of_alert(at)], depth: 12.0, ramp: 2ms }
}

test "the samples that are held back still go out when the input breaks" {
  input = capture_of(List.filled(40, F16.from_f32(0.5)), is_open_ended: true)
  Stdin.bytes = input
  Stdin.breaks = true
  expect run(request_at(1s), [clip_of([0.5])]) fails :bad_input(
    "\"standard input\": the system reported an error"
  )
  expect Stdout.out == input
}

// At this rate the reach is 13 samples.
test "every whole sample that came in goes out, wherever and however the input ends" (
  runs: List<model.Run>,
  target: u8,
  read_size: model.RunSize,
) {
  (breaks, ends_in_a_sample, is_open_ended) =
    (each(false, true), each(false, true), each(false, true))
  (program, clip) = (model.program_of(runs), clip_of([0.25, -0.5]))
  start = model.live_start(program, target, reach: 13)
  expected = model.splice(program, model.faded(clip.samples, 1000), start, 12.0, ramp: 2)

  // The writer meant to send one more sample.
  whole = capture_of(program + [silence], is_open_ended: is_open_ended)
  Stdin.bytes = copy whole[..whole.size - if ends_in_a_sample { 1 } else { 2 }]
  Stdin.read_size = read_size
  Stdin.breaks = breaks

  var failure: Failure? = none
  run(request_at(1ms * target), [clip]) catch e { failure = e }
  model.check(expected, Stdout.out)
  if breaks or ends_in_a_sample or not is_open_ended {
    expect failure is some(:bad_input(_))
  } else {
    expect (failure is none) == expected.is_complete
  }
}
