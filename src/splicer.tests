import ./helpers { samples_of, splice_block, splicer_of }

// The gain falls to a half in two steps, and each alert has two samples.
fn small_splicer(targets: [Size]) -> Splicer {
  alert: List<F32> = [0.125, -0.125]
  splicer_of(targets.map(target => (target, alert)), Ramp { length: 2, step: unity / 4 })
}

test "a splice, worked by hand, in blocks of any size" {
  var splicer = small_splicer([1])
  var samples = samples_of([0.0, 1.0, 1.0, -1.0, -1.0, 1.0, -1.0, -1.0, 1.0, 1.0, -1.0])
  block_size = each(1..12)
  for at in 0..samples.size by block_size {
    splice_block(edit splicer, edit samples[at..min(at + block_size, samples.size)])
  }

  expect samples == samples_of([0.0, 1.0, 1.0, -0.75, -0.5, 0.625, -0.625, -0.5, 0.75, 1.0, -1.0])
  expect splicer.envelopes[0].start == 3 and splicer.envelopes[0].release == 8
  expect splicer.is_complete()
}

test "a splice is complete once a sample has gone out at full gain" {
  var splicer = small_splicer([0]), samples = samples_of([0.0; 6])
  splice_block(edit splicer, edit samples[..5])
  expect splicer.envelopes[0].release == 4 and not splicer.is_complete()
  splice_block(edit splicer, edit samples[5..])
  expect splicer.is_complete()
}

test "a program that never crosses zero is left alone" {
  var splicer = small_splicer([0]), samples = samples_of([0.5; 20])
  splice_block(edit splicer, edit samples)
  expect samples == samples_of([0.5; 20]) and splicer.envelopes[0].start is none
}

test "samples beyond full scale are only limited and counted inside the span" {
  var splicer = small_splicer([0]), samples = samples_of([4.0, -4.0, F32.nan(), 0.5, 0.5, 0.0, 4.0])
  splice_block(edit splicer, edit samples)
  expect samples == samples_of([4.0, -1.0, 0.0, 0.375, 0.125, 0.0, 4.0])
  expect splicer.overs == 2
}

test "a cue waits until the last step of the one before has gone out" {
  var splicer = small_splicer([0, 0])
  var samples = List.filled_by(14, at => F16.from_f32(if at % 2 == 0 { -1.0 } else { 1.0 }))
  block_size = each(1..15)
  for at in 0..samples.size by block_size {
    splice_block(edit splicer, edit samples[at..min(at + block_size, samples.size)])
  }

  expect samples[..7] == samples_of([-1.0, 0.75, -0.5, 0.625, -0.625, 0.75, -1.0])
  expect samples[7..] == samples_of([0.75, -0.5, 0.625, -0.625, 0.75, -1.0, 1.0])
  expect splicer.is_complete()
}

test "it stops where a cue is over, so that the next can be aimed" {
  var splicer = small_splicer([0, 0]), samples = samples_of([0.0; 20])
  expect splicer.process(edit samples, aim: 1) == 7 and splicer.finished == 1
  expect splicer.process(edit samples[7..], aim: 10) == 9 and splicer.envelopes[1].start == 10
  expect splicer.process(edit samples[16..], aim: 0) == 4
}
