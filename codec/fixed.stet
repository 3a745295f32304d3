// Logarithms, powers of two and sines, in integers.
//
// The floats here only fill tables, which happens when the program is built.

must not panic

import math { tau }

// Pitch and loudness are kept as logarithms, in which adding this much doubles a value.
pub const octave = 256

// A gain from 0 to 1, in units of 2^-24.
pub const gain_bits = 24
pub type Gain = Int where 0 <= it <= 1 << gain_bits
pub type LaneGain = u32 where it <= 1 << gain_bits

// An angle, in which 2^32 is a whole turn. It's the one quantity that's meant to wrap around.
pub type Phase = u32

// A sine or a cosine, in which 2^15 would be 1.
pub const unit_bits = 15
pub type Unit = i32 where -(1 << unit_bits) <= it <= 1 << unit_bits

pub type Logarithm = Int where 0 <= it < 64 * octave

// Returns the logarithm of n, in 256ths of an octave. Zero is treated as one.
pub fn log2(n: Int) -> Logarithm {
  require n >= 0

  whole = max(n.bit_width() - 1, 0)
  top_bits = if whole >= 8 { n >> (whole - 8) } else { (n % 256) << (8 - whole) }
  whole * octave + log_fractions[top_bits % 256]
}

// Returns the gain that lowers a value by `drop`, in 256ths of an octave.
pub fn attenuation(drop: Int) -> Gain {
  require drop >= 0

  if drop > gain_bits * octave { return 0 }
  gain_fractions[drop % octave] >> (drop / octave)
}

// The same gain, in a form that suits a vector's lanes.
pub inline fn lane_attenuation(drop: u32) -> LaneGain {
  gain_fractions[drop % octave] >> min(drop / octave, 31)
}

pub inline fn sine(phase: Phase) -> Unit { sines[phase >> 22] }

pub inline fn cosine(phase: Phase) -> Unit { sines[((phase >> 22) + 256) % 1024] }

const log_fractions = make_log_fractions()
const gain_fractions = make_gain_fractions()
const sines = make_sines()

fn make_log_fractions() -> [u8; 256] {
  var fractions = [u8(0); 256]
  for i in 0..256 {
    fractions[i] = u8(nearest(256.0 * (1.0 + F64(i) / 256.0).log2(), 0, 255))
  }

  fractions
}

fn make_gain_fractions() -> [LaneGain; octave] {
  var gains: [LaneGain; octave] = [0; octave]
  for i in 0..octave {
    gains[i] = u32(nearest((F64(gain_bits) - F64(i) / F64(octave)).exp2(), 0, 1 << gain_bits))
  }

  gains
}

fn make_sines() -> [Unit; 1024] {
  var values: [Unit; 1024] = [0; 1024]
  for i in 0..1024 {
    values[i] = i32(nearest(32768.0 * (tau * F64(i) / 1024.0).sin(), -32768, 32768))
  }

  values
}

// Rounds a table's entry, which is known to be in the range.
pub fn nearest(x: F64, low: Int, high: Int) -> Int {
  require low <= high
  claim low <= result <= high

  x.round().to_int_clamped(low, high)
}
