// What the engineer asked for, with its times not yet turned into samples, and the clips as they
// were recorded.

import half { F16 }
import ./capture { Header, Rate, header_size }
import ./level { Level }

// `depth` is how far the program is ducked, and `level` is how far below full scale each clip
// peaks. Both are in decibels.
pub data Request { entries: List<Entry>, depth: F64, ramp: Duration, level: Level? = none }

// A cue, as it was asked for. `--alert` and `--at` make one that has no line.
pub data Entry { line: Size?, at: Duration, parts: List<Part> }

// A clip is given by its index among the run's clips, so that each is only held once.
pub type Part = clip(Size) | pause(Duration)

pub fn Entry.of_alert(at: Duration) -> Entry { Entry { line: none, at, parts: [:clip(0)] } }

pub data Clip { rate: Rate, samples: List<F16>, mention: Mention? = none }

// Where a sheet first names a clip.
pub data Mention { line: Size, name: Text }

pub fn Clip.parse(bytes: [u8]) -> Clip fails capture.Damaged {
  claim if succeeds {
    result.rate == capture.rate_in(bytes) and result.samples == capture.samples_of_capture(bytes)
  }

  header = Header.parse(bytes)
  body = bytes[header_size..]
  var samples = List.filled(header.count_samples(body.size), F16.from_bits(0))
  capture.decode(body, edit samples)
  Clip { rate: header.rate, samples }
}
