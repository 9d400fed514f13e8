import ./helpers { samples_of, sound_of, track_of }

fn mixed(program: F32, gain: Gain, level: F64) -> F32 {
  mix(F16.from_f32(program), gain, level).to_f32()
}

fn alert_of(values: [F32], floor: Floor) -> Alert { Alert.fit(track_of(values), floor) }

fn Alert.level(self, index: Size) -> F64 { value(@track.piece_at(index).sample(index)) * @scale }

test "a mixed sample is the ducked program plus the alert" {
  expect mixed(0.5, unity / 4, 0.25) == 0.375
  expect mixed(-1.0, unity / 4, -0.75) == -1.0
  expect mixed(2.0, unity / 4, 0.25) == 0.75
}

test "a program that's beyond full scale is limited, and one that's not a number is silent" {
  expect mixed(65_504.0, unity / 4, -0.5) == 1.0
  expect mixed(-8.0, unity / 4, 0.5) == -1.0
  expect mixed(each(F32.nan(), F32.infinity(), -F32.infinity()), each(0, unity), 0.5) == 0.5
}

test "no program sample gives bits beyond those of 1.0" {
  gain = each(0, unity / 3, unity - 1)
  level = each(-1.0, 1.0) * (1.0 - fraction(gain))
  for bits in 0..1 << 16 {
    expect mix(F16.from_bits(u16(bits)), gain, level).bits() & 0x7fff <= 0x3c00
  }
}

test "an alert that fits is left as it is" {
  expect alert_of([0.75, -0.5], unity / 4).scale == 1.0
  expect alert_of([0.0], unity - 1).scale == 1.0
}

test "a louder alert is turned down as a whole, and no further than it has to be" {
  alert = alert_of([0.5, each(-1.0, -2.0), 0.0], unity / 2)
  expect alert.level(1) == -0.5
  expect alert.level(0) == 0.5 * alert.scale
}

test "an alert plays a piece at a time, all turned down by its highest peak" {
  var track = track_of([0.25, -0.25])
  track.add_pause(1)
  track.add_sound(sound_of([1.0]))
  alert = Alert.fit(track, unity / 2)

  var block = samples_of([0.5; 5])
  expect alert.play(0, edit block) == 2
  expect alert.play(2, edit block[2..]) == 1
  expect alert.play(3, edit block[3..]) == 1
  expect block == samples_of([0.375, 0.125, 0.25, 0.75, 0.5])
}

test "the least headroom still leaves some of the loudest alert" {
  expect alert_of([65_504.0], unity - 1).level(0).is_near(1.0 / F64(unity), 1e-20)
}
