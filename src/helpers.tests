import half { F16 }

pub fn samples_of(values: [F32]) -> List<F16> { values.map(value => F16.from_f32(value)) }

// Writes a capture by hand. An open-ended one doesn't say how many samples it has.
pub fn capture_of(samples: [F16], rate: u32 = 1000, is_open_ended: Bool = false) -> List<u8> {
  count = if is_open_ended { u64.max_value() } else { u64(samples.size) }
  var bytes = concat(["CAP1", rate.le_bytes(), count.le_bytes()])
  for sample in samples { bytes.put_le16(sample.bits()) }
  bytes
}
