// Fades the ends of a clip, since one that begins or ends away from zero would click.

must not panic

import half { F16 }
import ./capture { is_finite }

const max_length = 1536  // This is 2 ms at the highest rate.

pub type Length = Int where 0 <= it <= max_length

pub fn fade_ends(edit clip: [F16], length: Length) {
  claim is_faded(old clip, length, clip)

  if clip.is_empty() { return }
  fades_in = clip[0].to_f32() != 0.0
  fades_out = clip[clip.size - 1].to_f32() != 0.0
  whole = length + 1
  for at in 0..clip.size {
    rising = if fades_in { at + 1 } else { whole }
    falling = if fades_out { clip.size - at } else { whole }
    part = min(rising, falling)
    if part < whole { clip[at] = scale(clip[at], part, whole) }
  }
}

// It multiplies first, which is exact, so a result that's halfway between two 16-bit floats stays
// halfway. Any other is too far from there for the roundings on the way to matter.
fn scale(sample: F16, part: Length, whole: Int) -> F16 {
  require 0 < part < whole <= max_length + 1
  claim is_scaled(sample, part, whole, result)

  before = F64(sample.to_f32())
  exact = before * F64(part) / F64(whole)
  prove if before.abs() <= 65_504.0 { exact.abs() <= before.abs() * 0.9994 + 1e-20 }
  round_via_f32(exact)
}

// This rounds twice, so it may miss the nearest 16-bit float, though not for what `scale` gives it.
fn round_via_f32(exact: F64) -> F16 {
  claim if exact.abs() <= 65_500.0 {
    (F64(result.to_f32()) - exact).abs() <= exact.abs() / 2000.0 + 4e-8
  }

  claim if not exact.is_finite() { not result.to_f32().is_finite() }

  F16.from_f32(F32(exact))
}

// Whether `faded` is the clip with a fade of this length at each end that isn't on zero.
pub spec fn is_faded(clip: [F16], length: Int, faded: [F16]) -> Bool {
  faded.size == clip.size and every at in 0..clip.size {
    (from_start, from_end) = (at + 1, clip.size - at)
    is_fading_in = clip[0].to_f32() != 0.0 and from_start <= length
    is_fading_out = clip[clip.size - 1].to_f32() != 0.0 and from_end <= length
    if is_fading_in and (not is_fading_out or from_start < from_end) {
      is_scaled(clip[at], from_start, length + 1, faded[at])
    } else if is_fading_out {
      is_scaled(clip[at], from_end, length + 1, faded[at])
    } else {
      faded[at] == clip[at]
    }
  }
}

// Whether `scaled` is this fraction of the sample, apart from rounding, and is no louder. A louder
// one would be so by at least 2^-24, which is more than the slack of 5e-8.
spec fn is_scaled(sample: F16, part: Int, whole: Int, scaled: F16) -> Bool {
  (before, after) = (F64(sample.to_f32()), F64(scaled.to_f32()))
  if not before.is_finite() { return not after.is_finite() }
  exact = before * F64(part) / F64(whole)
  if is_finite(sample) {
    (after - exact).abs() <= exact.abs() / 2000.0 + 1e-7 and after.abs() < before.abs() + 5e-8
  }
}
