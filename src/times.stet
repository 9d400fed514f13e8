// Turns lengths of time into numbers of samples.

import ./capture { Rate }
import ./splicer { max_position }

// Whether this many samples are within half a sample of the time.
pub spec fn is_rounded(time: Duration, rate: Int, count: Int) -> Bool {
  (count * 1_000_000 - time.micros() * rate).abs() <= 500_000
}

// Rounds to the nearest sample. Returns none if that's negative, or thousands of years long.
pub fn to_samples(time: Duration, rate: Rate) -> Size? {
  claim if result is some(count) { is_rounded(time, rate, count) }
  claim if 0 <= time.micros() * rate <= 1_000_000 * max_position { result is not none }

  Size.of(try time.micros().mul_div(rate, 1_000_000, :half_even))
}
