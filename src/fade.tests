import ./helpers { samples_of }

fn faded(values: [F32], length: Length) -> List<F16> {
  var clip = samples_of(values)
  fade_ends(edit clip, length)
  clip
}

test "a clip that begins and ends on zero keeps its bits" {
  clip: [F32; 5] = [each(0.0, -0.0), 1.0, -0.0, -1.0, each(0.0, -0.0)]
  expect faded(clip, each(0, 1, 3, 1536)) == samples_of(clip)
}

test "a fade is the same in a clip that's shorter than it" {
  expect faded([1.0, 1.0, 0.0], 7) == samples_of([0.125, 0.25, 0.0])
  expect faded([-0.0, 1.0, -1.0], 7) == samples_of([-0.0, 0.25, -0.125])
}

// A result can only be halfway between two 16-bit floats if `whole` is even.
test "every sample is scaled to the nearest 16-bit float, and from halfway to the even one" {
  (part, whole) =
    each((1, 2), (1, 6), (5, 6), (7, 10), (88, 89), (1, 97), (1535, 1536), (1536, 1537))
  for bits in 0..0x7c00 {
    sample = F16.from_bits(u16(bits))
    scaled = scale(sample, part, whole).bits()
    expect scale(F16.from_bits(u16(bits | 0x8000)), part, whole).bits() == scaled | 0x8000

    // These products and their differences are exact in an F64.
    exact = F64(sample.to_f32()) * F64(part)
    error = (F64(F16.from_bits(scaled).to_f32()) * F64(whole) - exact).abs()
    for neighbor in [Int(scaled) - 1, Int(scaled) + 1] {
      if neighbor < 0 { continue }
      other = (F64(F16.from_bits(u16(neighbor)).to_f32()) * F64(whole) - exact).abs()
      expect error < other or (error == other and scaled % 2 == 0)
    }
  }
}
