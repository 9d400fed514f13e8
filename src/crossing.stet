// Finds zero crossings in a run of samples. Each search takes `previous`, the sample before the
// run, since the run's first sample may be the one that changes sign.

must not panic

import half { F16 }

// This stands for the sample before a program's first. It has no sign to change from.
pub const silence = F16.from_bits(0)

claim silence.to_f32() == 0.0

// A crossing is a sample that's zero, or that has the opposite sign to the one before it. A NaN
// isn't zero, and has no sign.
pub spec fn is_crossing(previous: F16, samples: [F16], at: Int) -> Bool {
  if not (0 <= at < samples.size) { return false }
  before = if at == 0 { previous.to_f32() } else { samples[at - 1].to_f32() }
  now = samples[at].to_f32()
  now == 0.0 or (before < 0.0 and now > 0.0) or (before > 0.0 and now < 0.0)
}

// Whether `found` is the first crossing at or after `from`, or is none because there isn't one.
pub spec fn is_first(previous: F16, samples: [F16], from: Int, found: Int?) -> Bool {
  (if found is some(at) { at >= from and is_crossing(previous, samples, at) })
    and every i in from..(found else samples.size) { not is_crossing(previous, samples, i) }
}

// Whether `found` is the nearest to `target` of the crossings at or after `from`, or is none
// because there isn't one. Of two that are equally near, it has to be the earlier.
pub spec fn is_nearest(previous: F16, samples: [F16], from: Int, target: Int, found: Int?) -> Bool {
  (if found is some(at) { at >= from and is_crossing(previous, samples, at) })
    and every other in from..samples.size {
      if is_crossing(previous, samples, other) {
        found is some(at) and ((at - target).abs(), at) <= ((other - target).abs(), other)
      }
    }
}

// Returns the first crossing at or after `from`, which may be outside the run.
pub fn first(previous: F16, samples: [F16], from: Int) -> Size? {
  claim is_first(previous, samples, from, result)

  for at in max(from, 0)..samples.size {
    if crosses(previous, samples, at) { return at }
  }

  none
}

// Returns the crossing that's nearest to `target`, which may be outside the run. A tie goes to the
// earlier one.
pub fn nearest(previous: F16, samples: [F16], target: Offset) -> Size? {
  claim is_nearest(previous, samples, 0, target, result)

  nearer(target, last_before(previous, samples, target), first(previous, samples, target))
}

// A position relative to the start of a run.
pub type Offset = Int where -(1 << 57) <= it <= 1 << 57

// Chooses between a crossing before the target and one that isn't. A tie goes to the earlier one.
pub fn nearer(target: Offset, earlier: Size?, later: Size?) -> Size? {
  before = earlier else return later
  after = later else return earlier
  if target - before <= after - target { before } else { after }
}

fn last_before(previous: F16, samples: [F16], end: Int) -> Size? {
  claim if result is some(at) { at < end and is_crossing(previous, samples, at) }
  claim every i in (result else -1) + 1..end { not is_crossing(previous, samples, i) }

  for at in reverse 0..min(end, samples.size) {
    if crosses(previous, samples, at) { return at }
  }

  none
}

inline fn crosses(previous: F16, samples: [F16], at: Size) -> Bool {
  require at < samples.size

  before = if at == 0 { previous.to_f32() } else { samples[at - 1].to_f32() }
  now = samples[at].to_f32()
  if now > 0.0 { before < 0.0 } else if now < 0.0 { before > 0.0 } else { now == 0.0 }
}
