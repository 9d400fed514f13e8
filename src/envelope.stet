// The program's gain at each position in the stream. A gain is a whole number, so that every step
// of a ramp is exactly the same size, and nothing drifts.
//
//   unity  ------.                     .------
//                 \                   /
//   floor          `----- alert -----'
//              start              release

must not panic

// A gain has 42 bits and a sample has 11, so an F64 holds their product exactly.
pub const unity = 1 << 42

pub type Gain = Int where 0 <= it <= unity

// The gain at the bottom of a ramp. It's below unity, so there's always some room for an alert.
pub type Floor = Int where 0 <= it < unity

// A ramp moves the gain by `step` on each of `length` samples.
pub data Ramp { length: Gain, step: Gain } where length > 0, step > 0, length * step <= unity

// Returns none if the ramp has no samples, or the depth, in decibels, is too small to divide among
// them.
pub fn Ramp.of(length: Size, depth: F64) -> Ramp? {
  claim if result is some(ramp) { ramp.length == length }
  claim is_ramp_for(length, F64(10).pow(-depth / 20.0), result)

  ramp_down_to(length, F64(10).pow(-depth / 20.0))
}

// Whether `found` has this length and ends at this amplitude, or is none because no ramp could. A
// step is a whole number, so each one may fall short by less than 1.
pub spec fn is_ramp_for(length: Size, amplitude: F64, found: Ramp?) -> Bool {
  if not (0.0 <= amplitude <= 1.0) { return true }
  asked = amplitude * F64(unity)
  if found is some(ramp) {
    ramp.length == length and -1.0 <= F64(ramp.floor()) - asked <= F64(length)
  } else {
    length == 0 or asked > F64(unity - length - 1)
  }
}

fn ramp_down_to(length: Size, amplitude: F64) -> Ramp? {
  claim if result is some(ramp) { ramp.length == length }
  claim is_ramp_for(length, amplitude, result)

  drop = try ((1.0 - amplitude) * F64(unity)).round().to_int(0, unity)
  if length == 0 or drop < length { return none }
  Ramp { length, step: drop / length }
}

// The gain while the alert plays.
pub fn Ramp.floor(self) -> Floor { unity - @length * @step }

// The two ramps begin at `start` and `release`, which are none until their crossings are found. The
// gain only rises once it has finished falling, and the alert has ended.
pub data Envelope { ramp: Ramp, alert_size: Size, start: Size? = none, release: Size? = none }
  where if release is some(up) {
    start is some(down) and up - down >= ramp.length + alert_size
  }

pub fn Envelope.gain_at(self, position: Int) -> Gain {
  start = @start else return unity
  if position < start { return unity }
  if @release is some(release) and position >= release {
    return unity - max(@ramp.length - 1 - (position - release), 0) * @ramp.step
  }

  unity - (min(position - start, @ramp.length - 1) + 1) * @ramp.step
}

// Returns the index of the alert's sample that plays at this position, if one does.
pub fn Envelope.alert_index(self, position: Int) -> Size? {
  // The alert only plays while the program is fully ducked.
  claim if result is some(index) { index < @alert_size and @gain_at(position) == @ramp.floor() }

  // All of it plays, in order, straight after the falling ramp.
  claim every index in 0..@alert_size {
    (result == index) == (@start is some(start) and position == start + @ramp.length + index)
  }

  first = try @start + @ramp.length
  if first <= position < first + @alert_size { position - first } else { none }
}

// Returns the position that follows the alert's last sample, if the duck begins at `start`. It's
// the earliest that the gain may start to rise.
pub fn Envelope.alert_end(self, start: Size) -> Int { start + @ramp.length + @alert_size }

// Returns the position of the rising ramp's last step, once that's known. It's the first at which
// the gain is back at unity, so it's just outside the ducked span.
pub fn Envelope.last_step(self) -> Int? { try @release + @ramp.length - 1 }

// Returns the position after the rising ramp's last step, where the next cue may start.
pub fn Envelope.after_last_step(self) -> Int? {
  // The claims about a cue's turn use this too, so here it's tied to the gain itself.
  claim (result is none) == (@release is none)
  claim if result is some(at) { @gain_at(at - 2) < unity and @gain_at(at - 1) == unity }

  try @release + @ramp.length
}

// Whether this position is in the ducked span.
pub spec fn Envelope.covers(self, position: Int) -> Bool {
  @start is some(start) and start <= position and if @last_step() is some(end) { position < end }
}

// The gain falls by one step on each sample of the first ramp, rises by one on each sample of the
// second, and otherwise doesn't move.
pub proof fn moves_in_single_steps(envelope: Envelope, position: Size) {
  spec ramp = envelope.ramp
  spec is_falling = envelope.start is some(start) and start <= position < start + ramp.length
  spec is_rising = envelope.release is some(from) and from <= position < from + ramp.length
  claim not (is_falling and is_rising)
  claim envelope.gain_at(position) - envelope.gain_at(position - 1)
    == if is_falling { -ramp.step } else if is_rising { ramp.step } else { 0 }
}

// The span is just the samples whose gain is lowered, so there's no jump at either of its edges.
pub proof fn span_is_what_is_lowered(envelope: Envelope, position: Int) {
  claim envelope.covers(position) == (envelope.gain_at(position) < unity)
}
