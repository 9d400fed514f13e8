import system { FakeDisk }
import tasks
import ./envelope { Ramp, unity }
import ./helpers { capture_of, samples_of, splicer_of }

with Fs, Disk, FileInfo, FileControl = FakeDisk.new()

// The proofs suppose that the file stays as it is. Stale samples mustn't stand in for missing ones.
test "a program that's cut short after it's opened is refused" {
  whole = capture_of(samples_of([0.5, 0.5, -0.5, 0.5]))
  io.save("in", whole)
  program = Program.open("in")
  expect program.nearest_crossing(0, 0) == 2

  io.open_to_write("in").resize(each(0..whole.size))
  expect program.nearest_crossing(0, 0) fails :bad_input(_)
}

test "a program that's overwritten after it's opened is refused" {
  io.save("in", capture_of(samples_of([0.5, 0.5, -0.5, 0.5])))
  program = Program.open("in")
  _ = tasks.sleep(10ms)  // Two writes in one tick of the disk's clock have the same time.
  io.open_to_write("in").write_at(0, capture_of(samples_of([0.5, -0.5, -0.5, 0.5])))
  expect program.nearest_crossing(0, 0) fails :bad_input(_)
}

test "a program whose name is given to another file is still read as it was" {
  io.save("in", capture_of(samples_of([0.5, 0.5, -0.5, 0.5])))
  program = Program.open("in")
  _ = tasks.sleep(10ms)
  io.save("in", capture_of(samples_of([0.5, -0.5, -0.5, 0.5])))
  expect program.nearest_crossing(0, 0) == 2
}

// These distances are at the edges of the search's first steps.
test "the search takes the nearest crossing that isn't too early" {
  (before, after) = (each(1, 512, 513, 1024, 1025), each(0, 511, 512, 1023, 1024))
  (earlier, later) = (2000 - before, 2000 + after)
  levels = List.filled_by(4000, at => F32(if at == earlier or at == later { 0.0 } else { 0.5 }))
  io.save("in", capture_of(samples_of(levels)))
  program = Program.open("in")
  expect program.nearest_crossing(earlier, 2000) == if before <= after { earlier } else { later }
  expect program.nearest_crossing(earlier + 1, 2000) == later
  expect program.nearest_crossing(later + 1, later + 1) is none
}

// Returns where each cue starts, in a program that only crosses zero at these places. A cue takes
// three samples if it's released at once.
fn starts_of(targets: [Size], zeros: [Int]) -> List<Size?> {
  levels = List.filled_by(40, at => F32(if zeros.has(at) { 0.0 } else { 0.5 }))
  io.save("in", capture_of(samples_of(levels)))
  program = Program.open("in")
  alert: List<F32> = [0.25]
  var splicer = splicer_of(targets.map(at => (at, alert)), Ramp { length: 1, step: unity / 2 })
  _ = program.write_spliced(edit splicer, program.aim(splicer), _ => {})
  splicer.envelopes.map(envelope => envelope.start)
}

test "each cue starts on the nearest crossing after the one before is over" {
  expect starts_of([0, 10], zeros: [0, 2, 3, 30]) == [0, 3]
  expect starts_of([0, 10], zeros: [0, 2, 30]) == [0, 30]
  expect starts_of([0, 0, 0], zeros: [1, 2, 3, 9, 11, 12]) == [1, 9, 12]
  expect starts_of([0, 10], zeros: [0, 2]) fails Failure.does_not_fit(
    "the program ends before ducking can start"
  )
}
