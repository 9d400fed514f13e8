// Fades the ends of a clip, since one that begins or ends away from zero would click.

must not panic

import half { F16 }

// Whether `faded` is the clip with a fade of this length at each end that isn't on zero.
pub spec fn is_faded(clip: [F16], length: Int, faded: [F16]) -> Bool {
  faded.size == clip.size and every at in 0..clip.size {
    (from_start, from_end) = (at + 1, clip.size - at)
    is_fading_in = clip[0].to_f32() != 0.0 and from_start <= length
    is_fading_out = clip[clip.size - 1].to_f32() != 0.0 and from_end <= length
    if is_fading_in and (not is_fading_out or from_start < from_end) {
      is_scaled(clip[at], from_start, length + 1, faded[at])
    } else if is_fading_out {
      is_scaled(clip[at], from_end, length + 1, faded[at])
    } else {
      faded[at] == clip[at]
    }
  }
}

// Whether `scaled` is this fraction of the sample, apart from rounding, and is no louder.
spec fn is_scaled(sample: F16, part: Int, whole: Int, scaled: F16) -> Bool {
  (before, after) = (F64(sample.to_f32()), F64(scaled.to_f32()))
  if not before.is_finite() { return not after.is_finite() }
  exact = before * F64(part) / F64(whole)
  (after - exact).abs() <= exact.abs() / 2000.0 + 1e-7 and after.abs() <= before.abs()
}
