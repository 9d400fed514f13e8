// Turns a clip up or down, so that it peaks at the level that `--level` asks for.

must only panic explicitly

import half { F16 }
import ./track { Sound, is_peak }

// How far below full scale a clip peaks, in decibels.
pub type Level = F64 where 0.0 <= it <= 60.0, "has to be from 0 to 60"

// 60 dB below full scale is 0.001, and this leaves room for `pow` to round.
type Amplitude = F64 where 0.00099 <= it <= 1.0

// The smallest 16-bit float is 6e-8, so only a silent clip has a peak below this.
const least_peak = 5e-8

// Scales the samples where they are, so it takes no more memory.
pub fn bring_to(take sound: Sound, level: Level) -> Sound {
  require sound.peak >= least_peak
  claim is_brought_to(old sound, level, result.samples)

  amplitude = Amplitude.of(F64(10).pow(-level / 20.0)) else panic("a level is from 0 to 60 dB")
  peak = sound.peak
  var samples = sound.into_samples()
  scale(edit samples, peak, amplitude)
  Sound.of(samples) else panic("no scaled sample is beyond full scale")
}

// Whether `scaled` is all of the sound times one factor, and peaks at this level.
pub spec fn is_brought_to(sound: Sound, level: Level, scaled: [F16]) -> Bool {
  amplitude = F64(10).pow(-level / 20.0)
  peaks_at(scaled, amplitude)
    and sound.peak > 0.0
    and scaled.size == sound.samples.size
    and every at, sample in sound.samples { is_scaled(sample, sound.peak, amplitude, scaled[at]) }
}

// Whether the largest sample, of either sign, has this amplitude, apart from rounding.
pub spec fn peaks_at(samples: [F16], amplitude: F64) -> Bool {
  0.00099 <= amplitude <= 1.0
    and (every sample in samples { F64(sample.to_f32()).abs() <= amplitude * 1.0007 })
    and any sample in samples { F64(sample.to_f32()).abs() >= amplitude * 0.9993 }
}

spec fn is_scaled(sample: F16, peak: F64, amplitude: F64, scaled: F16) -> Bool {
  exact = F64(sample.to_f32()) / peak * amplitude
  (F64(scaled.to_f32()) - exact).abs() <= exact.abs() / 2000.0 + 1e-7
}

simd fn scale(edit samples: [F16], peak: F64, amplitude: Amplitude) {
  proved require is_peak(samples, peak) and peak >= least_peak
  claim every at, sample in old samples { is_scaled(sample, peak, amplitude, samples[at]) }
  claim peaks_at(samples, amplitude)

  for at in 0..samples.size { samples[at] = scale_one(samples[at], peak, amplitude) }
}

// It divides first, so that every clip's peak becomes exactly 1, and then the same 16-bit float.
inline fn scale_one(sample: F16, peak: F64, amplitude: Amplitude) -> F16 {
  proved require F64(sample.to_f32()).abs() <= peak and least_peak <= peak <= 65_504.0
  claim is_scaled(sample, peak, amplitude, result)
  claim F64(result.to_f32()).abs() <= amplitude * 1.0007
  claim if F64(sample.to_f32()).abs() == peak { F64(result.to_f32()).abs() >= amplitude * 0.9993 }

  share = F64(sample.to_f32()) / peak
  prove share.abs() <= 1.0 + 1e-12
  prove if F64(sample.to_f32()).abs() == peak { share.abs() >= 1.0 - 1e-12 }
  exact = share * amplitude
  prove exact.abs() <= amplitude * (1.0 + 1e-9)
  prove if F64(sample.to_f32()).abs() == peak { exact.abs() >= amplitude * (1.0 - 1e-9) }
  round_to_nearest(exact)
}

// This is `F16.from_f64`, in steps that a proof can follow. The F32 on the way may land halfway
// between two 16-bit floats when `exact` isn't, and then the one on its other side may be nearer.
inline fn round_to_nearest(exact: F64) -> F16 {
  claim if exact.abs() <= 2.0 {
    (F64(result.to_f32()) - exact).abs() <= exact.abs() / 2020.0 + 4e-8
  }

  rounded = F16.from_f32(F32(exact))
  error = F64(rounded.to_f32()) - exact
  other = F16.from_f32(F32(exact - error))
  if (F64(other.to_f32()) - exact).abs() < error.abs() { other } else { rounded }
}
