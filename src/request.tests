import ./helpers { capture_of, clip_of, samples_of }

test "a clip is a whole capture" {
  bytes = capture_of(samples_of([0.5, -0.25]), is_open_ended: each(false, true))
  expect Clip.parse(bytes) == clip_of([0.5, -0.25])
  expect Clip.parse(bytes[..bytes.size - 1]) fails :half_sample
}
