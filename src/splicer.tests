import ./helpers { samples_of, track_of }

// The gain falls to a half in two steps, and the alert has two samples.
fn small_splicer() -> Splicer {
  ramp = Ramp { length: 2, step: unity / 4 }
  Splicer(track_of([0.125, -0.125]), ramp)
}

test "a splice, worked by hand, in blocks of any size" {
  var splicer = small_splicer()
  var samples = samples_of([0.0, 1.0, 1.0, -1.0, -1.0, 1.0, -1.0, -1.0, 1.0, 1.0, -1.0])
  block_size = each(1..12)
  for at in 0..samples.size by block_size {
    splicer.process(edit samples[at..min(at + block_size, samples.size)], cue: 1)
  }

  expect samples == samples_of([0.0, 1.0, 1.0, -0.75, -0.5, 0.625, -0.625, -0.5, 0.75, 1.0, -1.0])
  expect splicer.envelope.start == 3 and splicer.envelope.release == 8
  expect splicer.is_complete()
}

test "a splice is complete once a sample has gone out at full gain" {
  var splicer = small_splicer(), samples = samples_of([0.0; 6])
  splicer.process(edit samples[..5], cue: 0)
  expect splicer.envelope.release == 4 and not splicer.is_complete()
  splicer.process(edit samples[5..], cue: 0)
  expect splicer.is_complete()
}

test "a program that never crosses zero is left alone" {
  var splicer = small_splicer(), samples = samples_of([0.5; 20])
  splicer.process(edit samples, cue: 0)
  expect samples == samples_of([0.5; 20]) and splicer.envelope.start is none
}

test "samples beyond full scale are only limited and counted inside the span" {
  var splicer = small_splicer(), samples = samples_of([4.0, -4.0, F32.nan(), 0.5, 0.5, 0.0, 4.0])
  splicer.process(edit samples, cue: 0)
  expect samples == samples_of([4.0, -1.0, 0.0, 0.375, 0.125, 0.0, 4.0])
  expect splicer.overs == 2
}
