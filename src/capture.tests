fn header(rate: u32, count: u64) -> List<u8> { concat(["CAP1", rate.le_bytes(), count.le_bytes()]) }

test "a header, worked by hand" {
  bytes = concat(["CAP1", [0x80, 0xbb, 0, 0], [3, 1, 0, 0, 0, 0, 0, 0]])
  expect Header.parse(bytes) == Header { rate: 48_000, count: 259 }
  expect Header.parse(header(1, u64.max_value())) == Header { rate: 1, count: none }
}

test "a damaged header is refused" {
  expect Header.parse(header(8000, 0)[..each(0..header_size)]) fails :no_header
  expect Header.parse("RIFF and twelve more") fails :no_header
  expect Header.parse(header(each(0, 768_001), 0)) fails :bad_rate
  expect Header.parse(header(768_000, 1 << 60)) fails :bad_count
}

test "the body has to agree with the header" {
  counted = Header { rate: 8000, count: 2 }
  expect counted.count_samples(4) == 2
  expect counted.count_samples(2) fails :too_short
  expect counted.count_samples(6) fails :too_long

  open_ended = Header { rate: 8000, count: none }
  expect open_ended.count_samples(6) == 3
  expect open_ended.count_samples(5) fails :half_sample
}

test "samples are little-endian half floats" {
  var samples = [F16.from_bits(0); 2]
  decode([0x00, 0x3c, 0x00, 0xb8], edit samples)
  expect samples.map(sample => sample.to_f32()) == [1.0, -0.5]
}

test "every bit pattern survives, including NaNs and negative zero" {
  samples = List.filled_by(1 << 16, bits => F16.from_bits(u16(bits)))
  var bytes = List.filled(2 << 16, u8(0)), decoded = List.filled(1 << 16, F16.from_bits(0))
  encode(samples, edit bytes)
  decode(bytes, edit decoded)
  expect decoded == samples
}
