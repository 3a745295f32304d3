test log2 {
  0               => 0
  1               => 0
  2               => 256
  3               => 406
  1 << 40         => 10_240
  Int.max_value() => 16_127
}

test "a logarithm is within two units of the true one" (n: u32, shift: u8) {
  value = (Int(n) + 1) << (shift % 30)
  expect (F64(log2(value)) - 256.0 * F64(value).log2()).abs() < 2.0
}

test "a logarithm is its highest bit's, and the table's for the next eight" (n: u32, shift: u8) {
  value = (Int(n) + 1) << (shift % 30)
  whole = value.bit_width() - 1
  expect log2(value) == whole * octave + log_fractions[Int((i128(value) << 8) >> whole) % 256]
}

test "a lane's attenuation is the same" {
  for drop in u32(0)..40 * octave { expect lane_attenuation(drop) == attenuation(drop) }
}

test "an attenuation is within one unit of the true one" {
  for drop in 0..30 * octave {
    expect (F64(attenuation(drop)) - (24.0 - F64(drop) / 256.0).exp2()).abs() <= 1.0
  }
}

test "sines and cosines are within a step of the table of the true ones" (phase: Phase) {
  angle = tau * F64(phase) / F64(1 << 32)
  expect (F64(sine(phase)) / 32768.0 - angle.sin()).abs() < 0.0062
  expect (F64(cosine(phase)) / 32768.0 - angle.cos()).abs() < 0.0062
}

// The proof covers the answer. This shows that it's found at once, and not by a long count down.
test "a square root is quickly found, on both sides of a square" (n: u32, shift: u8) {
  side = (Int(n) >> (2 + shift % 30)) + 1
  expect root(side * side - 1) == side - 1
  expect side == 1 << 30 or root(side * side) == side
}
