// The arithmetic of one mixed sample. Clipping is avoided by making room, and not by limiting: the
// alert is scaled to fit in the headroom that ducking leaves above a full-scale program.

must not panic

import half { F16 }
import ./envelope { Floor, Gain, unity }
import ./track { Track }

const full_scale = F16.from_bits(0x3c00)
const negative_full_scale = F16.from_bits(0xbc00)

// This is false for a NaN.
pub spec fn is_within_full_scale(sample: F16) -> Bool { -1.0 <= sample.to_f32() <= 1.0 }

pub fn is_over(sample: F16) -> Bool {
  claim result == not is_within_full_scale(sample)

  not (sample.to_f32().abs() <= 1.0)
}

// The claims use `value` and `fraction` too, so each has a claim that would catch a slip in it.
fn value(sample: F16) -> F64 {
  claim identical(result, F64(sample.to_f32()))

  F64(sample.to_f32())
}

fn fraction(gain: Gain) -> F64 {
  claim 0.0 <= result <= 1.0
  claim (result * F64(unity) - F64(gain)).abs() <= 0.01

  F64(gain) / F64(unity)
}

// Whether an alert at this level leaves room for any program within full scale at this gain. The
// slack is for rounding in F64, and is far too small to reach a 16-bit float.
pub spec fn fits(level: F64, gain: Gain) -> Bool { level.abs() <= 1.0 - fraction(gain) + 1e-9 }

// Whether `mixed` is the program at this gain plus the alert, apart from rounding.
pub spec fn is_unclipped(mixed: F16, program: F16, gain: Gain, level: F64) -> Bool {
  is_close(mixed, value(program) * fraction(gain) + level)
}

// Whether `mixed` is within full scale, and is unclipped if the program was within it too.
pub spec fn is_mixed(mixed: F16, program: F16, gain: Gain, level: F64) -> Bool {
  is_within_full_scale(mixed)
    and if is_within_full_scale(program) { is_unclipped(mixed, program, gain, level) }
}

// Rounding to 11 bits is off by at most one part in 2,048, or by 3e-8 next to zero.
spec fn is_close(rounded: F16, exact: F64) -> Bool {
  (value(rounded) - exact).abs() <= exact.abs() / 2000.0 + 1e-7
}

// Mixes the program, at this gain, with one of the alert's levels. Only a program sample that was
// already beyond full scale can need limiting. One that's infinite or a NaN counts as silence.
pub fn mix(program: F16, gain: Gain, level: F64) -> F16 {
  claim is_within_full_scale(result)
  claim if is_within_full_scale(program) and fits(level, gain) {
    is_unclipped(result, program, gain, level)
  }

  ducked = if value(program).is_finite() { value(program) * fraction(gain) } else { 0.0 }
  prove if is_within_full_scale(program) and fits(level, gain) {
    (ducked + level).abs() <= 1.0 + 1e-8
  }

  to_sample(ducked + level)
}

fn to_sample(exact: F64) -> F16 {
  claim is_within_full_scale(result)
  claim if exact.abs() <= 1.0 + 1e-8 { is_close(result, exact) }

  rounded = F16.from_f32(F32(exact))
  if not is_over(rounded) { return rounded }
  if exact < 0.0 { negative_full_scale } else { full_scale }
}

// A track, with the one factor that makes it fit over a program that's ducked to `floor`.
pub type Alert { pub readonly track: Track, pub readonly scale: F64, pub readonly floor: Floor }
  claim every sample in @track.samples { fits(value(sample) * @scale, @floor) }

  // It's never silenced, inverted or turned up.
  claim 0.0 < @scale <= 1.0

  // It's only turned down if it's too loud, and then its peak still fills the headroom.
  claim @scale == 1.0 or any sample in @track.samples { fills(value(sample), @scale, @floor) }

// Whether a level is too loud for the headroom at this gain, and takes all of it once it's scaled.
spec fn fills(level: F64, scale: F64, gain: Gain) -> Bool {
  headroom = 1.0 - fraction(gain)
  level.abs() > headroom and level.abs() * scale >= headroom * (1.0 - 1e-9)
}

// Turns the track down only if its peak needs that.
pub fn Alert.fit(take track: Track, floor: Floor) -> Alert {
  claim identical(result.track, old track) and result.floor == floor

  headroom = 1.0 - fraction(floor)
  scale = if track.peak <= headroom { 1.0 } else { headroom / track.peak }
  Alert { track, scale, floor }
}

// A sample that's about as large as the track's peak plays at that amplitude, or fills the
// headroom.
pub proof fn on_air(alert: Alert, size: F64, amplitude: F64) {
  require 0.00099 <= amplitude <= 1.0
  require amplitude * 0.9993 <= size <= alert.track.peak <= amplitude * 1.0007

  spec headroom = 1.0 - fraction(alert.floor)
  spec due = min(amplitude, headroom)
  claim (size * alert.scale - due).abs() <= due / 500.0 + 1e-8

  spec peak = alert.track.peak
  prove peak * alert.scale <= headroom + 2e-9
  prove alert.scale == 1.0 or (peak > headroom and peak * alert.scale >= headroom * (1.0 - 2e-9))
}

// The level that one of the track's samples has to play at. It's silent outside the track.
pub spec fn Alert.scaled(self, index: Int) -> F64 {
  if 0 <= index < @track.size { F64(@track.samples[index].to_f32()) * @scale } else { 0.0 }
}

// Mixes the track, from this index to the end of its piece, into a program that's fully ducked.
// Returns how many of the block's samples that took.
pub fn Alert.play(self, index: Size, edit block: [F16]) -> Size {
  require index < @track.size, block.size > 0
  claim 0 < result <= block.size and index + result <= @track.size
  claim block[result..] == (old block)[result..]
  claim every i in 0..result {
    is_mixed(block[i], (old block)[i], @floor, @scaled(index + i))
  }

  piece = @track.piece_at(index)
  size = min(piece.end - index, block.size)
  for i in 0..size {
    block[i] = mix(block[i], @floor, value(piece.sample(index + i)) * @scale)
  }

  size
}
