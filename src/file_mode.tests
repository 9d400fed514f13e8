import system { FakeDisk }
import tasks
import ./helpers { capture_of, samples_of }

with Fs, Disk, FileInfo, FileControl = FakeDisk.new()

// The proofs suppose that the file stays as it is. Stale samples mustn't stand in for missing ones.
test "a program that's cut short after it's opened is refused" {
  whole = capture_of(samples_of([0.5, 0.5, -0.5, 0.5]))
  io.save("in", whole)
  program = Program.open("in")
  expect program.nearest_crossing(0) == 2

  io.open_to_write("in").resize(each(0..whole.size))
  expect program.nearest_crossing(0) fails :bad_input(_)
}

test "a program that's overwritten after it's opened is refused" {
  io.save("in", capture_of(samples_of([0.5, 0.5, -0.5, 0.5])))
  program = Program.open("in")
  _ = tasks.sleep(10ms)  // Two writes in one tick of the disk's clock have the same time.
  io.open_to_write("in").write_at(0, capture_of(samples_of([0.5, -0.5, -0.5, 0.5])))
  expect program.nearest_crossing(0) fails :bad_input(_)
}

test "a program whose name is given to another file is still read as it was" {
  io.save("in", capture_of(samples_of([0.5, 0.5, -0.5, 0.5])))
  program = Program.open("in")
  _ = tasks.sleep(10ms)
  io.save("in", capture_of(samples_of([0.5, -0.5, -0.5, 0.5])))
  expect program.nearest_crossing(0) == 2
}
