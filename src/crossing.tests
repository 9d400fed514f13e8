import ./helpers { samples_of }

test "a crossing is a zero, or the first sample of the other sign" {
  expect first(silence, samples_of([0.5, 0.25, -0.25]), 0) == 2
  expect first(silence, samples_of([-0.5, 0.25]), 0) == 1
  expect first(silence, samples_of([0.5, each(0.0, -0.0), 0.5]), 0) == 1
  expect first(silence, samples_of([-0.5, 0.0, 0.5]), 2) is none
}

test "the smallest samples still have a sign" {
  expect first(silence, [F16.from_bits(1), F16.from_bits(1), F16.from_bits(0x8001)], 0) == 2
}

test "a run's first sample is compared with the one before the run" {
  expect first(F16.from_f32(0.5), samples_of([-0.5]), -3) == 0
  expect first(silence, samples_of([-0.5]), -3) is none
}

test "a NaN is never part of a change of sign" {
  nan = F16.from_bits(each(0x7e00, 0xfe00))
  expect first(silence, [F16.from_f32(0.5), nan, F16.from_f32(-0.5), nan], 0) is none
}

test "the nearest crossing may be on either side, and a tie goes to the earlier one" {
  samples = samples_of([1.0, 0.0, 1.0, 1.0, 1.0, 0.0, 1.0])
  expect nearest(silence, samples, each(-9, 0, 1, 2, 3)) == 1
  expect nearest(silence, samples, each(4, 5, 6, 99)) == 5
  expect nearest(silence, samples_of([1.0, 1.0]), 1) is none
  expect nearest(silence, [], 0) is none
}
