import half { F16 }
import ./envelope { Ramp }
import ./mixing { Alert }
import ./request { Clip }
import ./splicer { Cue, Splicer }
import ./track { Sound, Track }

pub fn samples_of(values: [F32]) -> List<F16> { values.map(value => F16.from_f32(value)) }

pub fn clip_of(values: [F32]) -> Clip { Clip { rate: 1000, samples: samples_of(values) } }

pub fn sound_of(values: [F32]) -> Frozen<Sound> {
  Frozen.of(Sound.of(samples_of(values)) else panic("the clip is finite"))
}

// A track of one clip.
pub fn track_of(values: [F32]) -> Track {
  var track = Track()
  track.add_sound(sound_of(values)) catch _ { panic("the clip is short") }
  track
}

// Each cue is given as its target and its one clip.
pub fn splicer_of(cues: [(Size, List<F32>)], ramp: Ramp) -> Splicer {
  made = cues.map(((target, clip)) => {
    Cue { line: none, target, alert: Alert.fit(track_of(clip), ramp.floor()) }
  })

  Splicer(made, ramp)
}

// Passes a whole block through the splicer, with each cue aimed at its target.
pub fn splice_block(edit splicer: Splicer, edit block: [F16]) {
  var done = 0
  while done < block.size {
    aim = splicer.cues.get(splicer.finished)?.target else 0
    done += splicer.process(edit block[done..], aim)
  }
}

pub fn written_out(track: Track) -> List<F16> {
  List.filled_by(track.size, index => track.piece_at(index).sample(index))
}

// Writes a capture by hand. An open-ended one doesn't say how many samples it has.
pub fn capture_of(samples: [F16], rate: u32 = 1000, is_open_ended: Bool = false) -> List<u8> {
  count = if is_open_ended { u64.max_value() } else { u64(samples.size) }
  var bytes = concat(["CAP1", rate.le_bytes(), count.le_bytes()])
  for sample in samples { bytes.put_le16(sample.bits()) }
  bytes
}
