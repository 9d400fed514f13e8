import half { F16 }

pub fn samples_of(values: [F32]) -> List<F16> { values.map(value => F16.from_f32(value)) }
