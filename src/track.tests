import ./helpers { samples_of, sound_of, written_out }

test "clips and pauses play end to end" {
  (burst, tone) = (sound_of([0.25, -0.5]), sound_of([0.125]))
  var track = Track()
  track.add_pause(1)
  track.add_sound(burst)
  track.add_pause(0)
  track.add_sound(tone)
  track.add_sound(burst)
  track.add_pause(2)
  expect written_out(track) == samples_of([0.0, 0.25, -0.5, 0.125, 0.25, -0.5, 0.0, 0.0])
  expect track.peak == 0.5
}

test "a pause takes no memory, but a track can't last for ever" {
  var track = Track()
  track.add_pause((1 << 56) - 1)
  track.add_sound(sound_of([0.5]))
  expect track.piece_at(track.size - 1).sample(track.size - 1).to_f32() == 0.5
  expect track.add_pause(1) fails TooLong {}
  expect track.add_sound(sound_of([0.5])) fails TooLong {}
}

test "a sound has to be finite" {
  expect Sound.of(samples_of([0.5, each(F32.nan(), -F32.infinity())])) is none
}
