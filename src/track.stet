// Clips and pauses, end to end. A track shares its clips and only counts its pauses, so its memory
// doesn't depend on how long it plays.

must not panic

import half { F16 }
import ./capture { is_finite }
import ./crossing { silence }

// A clip that's ready to play. Its peak is measured once, however many tracks it's in.
pub type Sound { pub readonly samples: List<F16>, pub readonly peak: F64 }
  claim is_peak(@samples, @peak)

pub spec fn is_peak(samples: [F16], peak: F64) -> Bool {
  0.0 <= peak <= 65_504.0
    and (every sample in samples { F64(sample.to_f32()).abs() <= peak })
    and (peak == 0.0 or any sample in samples { F64(sample.to_f32()).abs() == peak })
}

// Returns none if a sample is infinite or a NaN.
pub fn Sound.of(take samples: List<F16>) -> Sound? {
  claim (result is not none) == every sample in old samples { is_finite(sample) }
  claim if result is some(sound) { sound.samples == old samples }

  var peak = 0.0
  for i, sample in samples {
    invariant 0.0 <= peak <= 65_504.0
    invariant every k in 0..i { F64(samples[k].to_f32()).abs() <= peak }

    size = F64(sample.to_f32()).abs()
    if not (size <= 65_504.0) { return none }
    if size > peak { peak = size }
  }

  Sound { samples, peak }
}

pub fn Sound.into_samples(take self) -> List<F16> { take @samples }

// A track's samples from `start` up to `end`. A piece with no sound is a pause.
pub data Piece { start: Size, end: Size, sound: Frozen<Sound>? }
  where start <= end, if sound is some(clip) { clip.samples.size == end - start }

// The index counts from the start of the track.
pub fn Piece.sample(self, index: Int) -> F16 {
  require @start <= index < @end

  if @sound is some(sound) { sound.samples[index - @start] } else { silence }
}

pub type Track {
  pub readonly pieces: List<Piece> = [],
  pub readonly size: Size = 0,
  pub readonly peak: F64 = 0.0,
  pub readonly samples: ProofOnly<List<F16>> = proof_only([]),  // Only proofs write them all out.
}
  claim @samples.size == @size and is_peak(@samples, @peak)

  // The pieces are end to end, and the samples are theirs.
  claim @size == end_of(@pieces, @pieces.size)
  claim every i, piece in @pieces { piece.start == end_of(@pieces, i) and is_in(piece, @samples) }
  claim is_highest(@pieces, @peak)

// Whether this is the highest of the sounds' peaks. The splicer's proofs are quicker without it.
spec fn is_highest(pieces: [Piece], peak: F64) -> Bool {
  opaque
  (every piece in pieces {
    if piece.sound is some(sound) { sound.peak <= peak }
  }) and (peak == 0.0 or any piece in pieces { piece.sound is some(sound) and sound.peak == peak })
}

// Where the first `count` pieces end.
spec fn end_of(pieces: [Piece], count: Int) -> Int {
  if 0 < count <= pieces.size { pieces[count - 1].end } else { 0 }
}

spec fn is_in(piece: Piece, samples: [F16]) -> Bool {
  piece.end <= samples.size and every at in piece.start..piece.end {
    samples[at]
      == if piece.sound is some(sound) { sound.samples[at - piece.start] } else { silence }
  }
}

pub fn Track.new() -> Track {
  claim result.pieces.is_empty()

  Track {}
}

// A track's size has to be a Size, which lasts for thousands of years.
pub data TooLong {}

pub fn Track.add_sound(edit self, sound: Frozen<Sound>) fails TooLong {
  claim if succeeds {
    identical(@pieces, old @pieces + [Piece { start: old @size, end: @size, sound }])
  }

  end = Size.of(@size + sound.samples.size) else fail TooLong {}
  @pieces.push(Piece { start: @size, end, sound })
  @size = end
  if sound.peak > @peak { @peak = sound.peak }
  @samples = proof_only(@samples + sound.samples)
}

pub fn Track.add_pause(edit self, size: Size) fails TooLong {
  claim if succeeds {
    @size == old @size + size
      and identical(@pieces, old @pieces + [Piece { start: old @size, end: @size, sound: none }])
  }

  end = Size.of(@size + size) else fail TooLong {}
  @pieces.push(Piece { start: @size, end, sound: none })
  @size = end
  prove F64(silence.to_f32()).abs() <= @peak
  @samples = proof_only(@samples + range_list(0, size).map(_ => silence))
}

pub fn Track.piece_at(self, index: Size) -> read Piece {
  require index < @size
  claim result.start <= index < result.end <= @size
  claim every at in result.start..result.end { result.sample(at) == @samples[at] }

  @pieces[@pieces.partition_point(piece => piece.end <= index)]
}
