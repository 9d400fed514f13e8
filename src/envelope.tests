const eighth = unity / 8

test "the gain falls, holds and rises, worked by hand" {
  ramp = Ramp { length: 3, step: eighth }
  envelope = Envelope { ramp, alert_size: 2, start: 2, release: 8 }
  expect List.filled_by(12, at => envelope.gain_at(at) / eighth)
    == [8, 8, 7, 6, 5, 5, 5, 5, 6, 7, 8, 8]
  expect List.filled_by(12, at => envelope.alert_index(at) else -1)
    == [-1, -1, -1, -1, -1, 0, 1, -1, -1, -1, -1, -1]
  expect envelope.alert_end(2) == 7
  expect envelope.last_step() == 10 and envelope.after_last_step() == 11
}

test "the gain stays where it is until a crossing is found" {
  ramp = Ramp { length: 3, step: eighth }
  expect Envelope { ramp, alert_size: 2 }.gain_at(1_000_000) == unity
  expect Envelope { ramp, alert_size: 2, start: 0 }.gain_at(1_000_000) == 5 * eighth
}

test "a ramp reaches the depth that was asked for, however long it is" {
  (decibels, expected) = each((6.0, 0.501187234), (20.0, 0.1), (60.0, 0.001), (900.0, 0.0))
  ramp = Ramp.of(each(1, 7, 960, 2_880_000), decibels) else panic("it's a fair ramp")
  expect (F64(ramp.floor()) / F64(unity)).is_near(expected, 1e-6)
}

test "a ramp has to move the gain down" {
  expect Ramp.of(0, 12.0) is none
  expect Ramp.of(10, each(0.0, -3.0, 1e-20, F64.nan())) is none
  expect Ramp.of(1 << 50, 12.0) is none
}

type Centibels = Int where 1 <= it <= 900
type Length = Int where 1 <= it <= 48_000

// The proof takes `pow` on trust, so this goes back to decibels by another way.
test "a ramp's depth reads back in decibels" (centibels: Centibels, length: Length) {
  decibels = F64(centibels) / 10.0
  ramp = Ramp.of(length, decibels) else panic("it's a fair ramp")
  expect (-20.0 * (F64(ramp.floor()) / F64(unity)).log10()).is_near(decibels, 0.01)
}
