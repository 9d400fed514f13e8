import ./envelope { Ramp }
import ./helpers { capture_of, samples_of, splicer_of }
import ./model

// At this rate the reach is 5 samples, and the delay is 10.
const rate = 400
const alert: List<F32> = [0.25, -1.0, 0.5]

fn filter_for(targets: [Size]) -> Filter {
  ramp = Ramp.of(4, 12.0) else panic("it's a fair ramp")
  Filter(splicer_of(targets.map(target => (target, alert)), ramp), rate)
}

// Passes the program through in blocks of these sizes, and then of the size `rest`.
fn Filter.run(edit self, program: [F16], sizes: [Size], rest: Size) -> List<F16> {
  var sent = List<F16>(), output = List.filled(@delay() + program.size, silence)
  var at = 0, count = 0
  while at < program.size {
    end = min(at + (sizes.get(count) else rest), program.size)
    sent.extend(output[..@process(program[at..end], is_last: false, edit output)])
    expect sent.size == max(end - 10, 0)
    (at, count) = (end, count + 1)
  }

  sent.extend(output[..@process([], is_last: true, edit output)])
  sent
}

fn starts_with_zeros_at(zeros: [Int], targets: [Size], block_size: Size) -> List<Size?> {
  var filter = filter_for(targets)
  program = List.filled_by(40, at => F16.from_f32(if zeros.has(at) { 0.0 } else { 0.5 }))
  _ = filter.run(program, [], block_size)
  filter.splicer.envelopes.map(envelope => envelope.start)
}

fn start_with_zeros_at(zeros: [Int], target: Size, block_size: Size) -> Size? {
  starts_with_zeros_at(zeros, [target], block_size)[0]
}

test "it starts at the nearest crossing within reach, or else at the next one" {
  block_size = each(1..=40)
  expect start_with_zeros_at([15, 25], target: 20, block_size) == 15
  expect start_with_zeros_at([15, 24], target: 20, block_size) == 24
  expect start_with_zeros_at([14, 35], target: 20, block_size) == 35
  expect start_with_zeros_at([14], target: 20, block_size) is none
}

test "the target may be near either end of the stream, or past it" {
  block_size = each(1..=40)
  expect start_with_zeros_at([0, 3], target: 1, block_size) == 0
  expect start_with_zeros_at([36], target: 39, block_size) == 36
  expect start_with_zeros_at([39], target: 40, block_size) is none
}

// The first cue is released at 7, so the second may start at 11.
test "a cue only takes a crossing that's after the one before is over" {
  block_size = each(1..=40)
  expect starts_with_zeros_at([0, 7, 10, 11, 17], [0, 14], block_size) == [0, 11]
  expect starts_with_zeros_at([0, 7, 10, 17], [0, 12], block_size) == [0, 17]
  expect starts_with_zeros_at([0, 7, 11, 30], [0, 17], block_size) == [0, 30]
  expect starts_with_zeros_at([0, 7, 11, 18, 23], [0, 0, 0], block_size) == [0, 11, 23]
  expect starts_with_zeros_at([0, 7, 10], [0, 10, 10], block_size) == [0, none, none]
}

test "a stream is spliced as the model says, whatever its blocks" (
  runs: List<model.Run>,
  target: u8,
  sizes: List<u8>,
  rest: model.RunSize,
) {
  program = model.program_of(runs)
  start = model.live_start(program, target, reach: 5)
  expected = model.splice(program, samples_of(alert), start, 12.0, ramp: 4)

  var filter = filter_for([target])
  model.check(expected, capture_of(filter.run(program, sizes.map(size => Size(size)), rest)))
  expect filter.splicer.is_complete() == expected.is_complete
}
