// The capture format: one channel of 16-bit floats, with full scale at 1.0. Every number is
// little-endian.
//
//   4 bytes   "CAP1"
//   4 bytes   samples per second, from 1 to 768,000
//   8 bytes   how many samples follow, or all ones if the writer didn't know, as in a live stream
//   the rest  the samples, as IEEE 754 binary16

must not panic

import half { F16 }

pub const header_size = 16
pub const sample_size = 2
const magic = "CAP1"
const unknown_count = u64.max_value()

pub type Rate = Int where 1 <= it <= 768_000
pub data Header { rate: Rate, count: Size? }

pub table Damaged | message: Str {
  no_header       | "it doesn't begin with a capture's header"
  bad_rate        | "its sample rate isn't from 1 to 768,000"
  bad_count       | "its header has an impossible number of samples"
  half_sample     | "it ends in the middle of a sample"
  too_short       | "it has fewer samples than its header says"
  too_long        | "it has more samples than its header says"
}

// Reads the header at the start of the bytes.
pub fn Header.parse(bytes: [u8]) -> Header fails Damaged {
  claim if succeeds { bytes.size >= header_size and result.rate == rate_in(bytes) }

  if bytes.size < header_size or not bytes.starts_with(magic) { fail :no_header }
  rate = Rate.of(Int(bytes.load_le32(4))) else fail :bad_rate
  stated = bytes.load_le64(8)
  if stated == unknown_count { return Header { rate, count: none } }
  count = Size.of(stated) else fail :bad_count
  Header { rate, count }
}

// The sample rate that a capture's header states.
pub spec fn rate_in(bytes: [u8]) -> Int {
  if bytes.size < header_size { 0 } else { little_endian(bytes[4..8]) }
}

// Returns how many samples are in the bytes after this header, if that agrees with the header.
pub fn Header.count_samples(self, body_size: Size) -> Size fails Damaged {
  claim succeeds == (body_size == sample_size * (@count else body_size / sample_size))
  claim if succeeds { sample_size * result == body_size }

  if body_size % sample_size != 0 { fail :half_sample }
  found = body_size / sample_size
  if @count is some(stated) and found != stated {
    fail if found < stated { :too_short } else { :too_long }
  }

  found
}

pub simd fn decode(bytes: [u8], edit samples: [F16]) {
  require bytes.size == sample_size * samples.size
  claim holds(bytes, samples)
  claim samples == samples_in(bytes)

  for i in 0..samples.size { samples[i] = F16.from_bits(bytes.load_le16(sample_size * i)) }
}

pub simd fn encode(samples: [F16], edit bytes: [u8]) {
  require bytes.size == sample_size * samples.size
  claim holds(bytes, samples)
  claim samples_in(bytes) == samples

  for i, sample in samples { bytes.store_le16(sample_size * i, sample.bits()) }
}

// This is false for an infinity or a NaN.
pub spec fn is_finite(sample: F16) -> Bool { -65_504.0 <= sample.to_f32() <= 65_504.0 }

// Whether the bytes are these samples, bit for bit.
pub spec fn holds(bytes: [u8], samples: [F16]) -> Bool {
  bytes.size == sample_size * samples.size and every i, sample in samples {
    sample.bits() == bytes[sample_size * i] + 256 * bytes[sample_size * i + 1]
  }
}

// The whole samples that are in these bytes.
pub spec fn samples_in(bytes: [u8]) -> [F16] {
  claim result.size == bytes.size / sample_size
  claim holds(bytes[..sample_size * result.size], result)

  range_list(0, bytes.size / sample_size).map(i => {
    F16.from_bits(u16(bytes[sample_size * i] + 256 * bytes[sample_size * i + 1]))
  })
}

// The samples of a whole capture.
pub spec fn samples_of_capture(bytes: [u8]) -> [F16] {
  samples_in(bytes[min(header_size, bytes.size)..])
}

// Whether the bytes are this header and then these samples, with nothing more.
pub spec fn is_capture(bytes: [u8], header: [u8], samples: [F16]) -> Bool {
  bytes.size == header_size + sample_size * samples.size
    and bytes[..header_size] == header
    and samples_of_capture(bytes) == samples
}

// A capture can be written or read a block at a time.
pub proof fn extends(bytes: [u8], block: [u8]) {
  require bytes.size >= header_size, bytes.size % sample_size == 0
  claim samples_of_capture(bytes + block) == samples_of_capture(bytes) + samples_in(block)
}

// In any capture that has this block at this position, the block's samples are the next.
pub proof fn reads_on(at: Int, block: [u8]) {
  require at >= header_size, at % sample_size == 0
  claim every bytes: List<u8> {
    if at + block.size <= bytes.size and bytes[at..at + block.size] == block {
      samples_of_capture(bytes[..at + block.size])
        == samples_of_capture(bytes[..at]) + samples_in(block)
    }
  }
}
