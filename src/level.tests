import ./helpers { samples_of }

fn at_level(samples: [F16], level: Level) -> Sound {
  bring_to(Sound.of(copy samples) else panic("the clip is finite"), level)
}

test "a clip is turned up or down by its largest sample, of either sign" {
  size: F32 = each(1.0 / 4096.0, 0.25, 1.0, 4096.0)
  clip = samples_of([0.0, size / 2.0, -size, -0.0, size / 4.0])
  expect at_level(clip, 0.0).samples == samples_of([0.0, 0.5, -1.0, -0.0, 0.25])
  expect at_level(clip, 6.0206).samples == samples_of([0.0, 0.25, -0.5, -0.0, 0.125])
}

test "a clip peaks at the very same level, whatever its own peak was" {
  (level, bits): (Level, u16) =
    each((0.0, 0x3c00), (6.0, 0x3802), (12.0, 0x3405), (20.0, 0x2e66), (60.0, 0x1419))
  expected = F64(F16.from_bits(bits).to_f32())
  for peak in 1..0x7c00 {
    expect at_level([F16.from_bits(u16(peak))], level).peak == expected
  }
}

test "a sample that's halfway between two 16-bit floats goes to the even one" {
  (level, divisor): (Level, Int) = each((0.0, 1), (20.0, 10), (40.0, 100), (60.0, 1000))

  // Over a peak of 2, these are scaled to a half of the smallest 16-bit float, then 1.5 and so on.
  halves = [1, 3, 5, 7]
  clip = samples_of(halves.map(count => F32(count * divisor) / 16_777_216.0) + [2.0])
  for at, count in halves {
    expect Int(at_level(clip, level).samples[at].bits()) == (count + 1) / 4 * 2
  }
}

test "rounding is to the nearest 16-bit float, even from within an F32's step of halfway" {
  (sign, nudge) = (each(1.0, -1.0), each(-1e-4, -1e-9, -3e-16, 0.0, 3e-16, 1e-9, 1e-4))
  for bits in 0..0x3c00 {
    (below, above) = (F16.from_bits(u16(bits)), F16.from_bits(u16(bits + 1)))
    exact = sign * (F64(below.to_f32()) + F64(above.to_f32())) / 2.0 * (1.0 + nudge)
    expect round_to_nearest(exact) == F16.from_f64(exact)
  }
}
