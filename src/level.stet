// Turns a clip up or down, so that it peaks at the level that `--level` asks for.

must only panic explicitly

import half { F16 }
import ./track { Sound }

// How far below full scale a clip peaks, in decibels.
pub type Level = F64 where 0.0 <= it <= 60.0, "has to be from 0 to 60"

// 60 dB below full scale is 0.001, and this leaves room for `pow` to round.
type Amplitude = F64 where 0.00099 <= it <= 1.0

// Scales the samples where they are, so it takes no more memory.
pub fn bring_to(take sound: Sound, level: Level) -> Sound {
  require sound.peak > 0.0
  claim is_brought_to(old sound, level, result.samples)

  amplitude = Amplitude.of(F64(10).pow(-level / 20.0)) else panic("a level is from 0 to 60 dB")
  peak = sound.peak
  var samples = sound.into_samples()
  scale(edit samples, peak, amplitude)
  Sound.of(samples) else panic("no scaled sample is beyond full scale")
}

// Whether `scaled` is all of the sound times the one factor that puts its peak at this level.
pub spec fn is_brought_to(sound: Sound, level: Level, scaled: [F16]) -> Bool {
  amplitude = F64(10).pow(-level / 20.0)
  sound.peak > 0.0
    and scaled.size == sound.samples.size
    and every at, sample in sound.samples { is_scaled(sample, amplitude / sound.peak, scaled[at]) }
}

spec fn is_scaled(sample: F16, factor: F64, scaled: F16) -> Bool {
  exact = F64(sample.to_f32()) * factor
  (F64(scaled.to_f32()) - exact).abs() <= exact.abs() / 2000.0 + 1e-7
}

// It divides first, so that every clip's peak becomes exactly 1, and then the same 16-bit float.
simd fn scale(edit samples: [F16], peak: F64, amplitude: Amplitude) {
  for at in 0..samples.size {
    samples[at] = nearest(F64(samples[at].to_f32()) / peak * amplitude)
  }
}

// This is `F16.from_f64`, in steps that a proof can follow. The F32 on the way may land halfway
// between two 16-bit floats when `exact` isn't, and then the one on its other side may be nearer.
inline fn nearest(exact: F64) -> F16 {
  rounded = F16.from_f32(F32(exact))
  error = F64(rounded.to_f32()) - exact
  other = F16.from_f32(F32(exact - error))
  if (F64(other.to_f32()) - exact).abs() < error.abs() { other } else { rounded }
}
