// Logarithms, powers of two, square roots and sines, in integers.
//
// The floats here only fill tables, which happens when the program is built.

must not panic

import math { tau }

// Pitch and loudness are kept as logarithms, in which adding this much doubles a value.
pub const octave = 256

// A gain from 0 to 1, in units of 2^-24.
pub const gain_bits = 24
pub type Gain = Int where 0 <= it <= 1 << gain_bits
pub type LaneGain = u32 where it <= 1 << gain_bits

// An angle, in which 2^32 is a whole turn. It's meant to wrap around, as the noise generator is.
pub type Phase = u32

// A sine or a cosine, in which 2^15 would be 1.
pub const unit_bits = 15
pub type Unit = i32 where -(1 << unit_bits) <= it <= 1 << unit_bits

pub type Logarithm = Int where 0 <= it < 64 * octave

// Returns the logarithm of n, in 256ths of an octave. Anything less than one is treated as one.
pub inline fn log2(n: Int) -> Logarithm {
  rough = rough_log2(n)
  Int(rough & 0xff00) + log_fractions[rough & 0xff]
}

pub type RoughLogarithm = u16 where it < 64 * octave

// The high byte is the logarithm's whole part, and the low one has the next eight bits of n.
pub inline fn rough_log2(n: Int) -> RoughLogarithm {
  bits = u64(max(n, 1))
  zeros = bits.leading_zeros()
  u16(u64(63 - zeros) * octave + (((bits <<% zeros) >> 55) & 0xff))
}

// Corrects a rough logarithm's low byte. A vector can look up half of the table at a time.
pub inline fn log_fraction(next_bits: u8) -> u8 {
  (low, high) = (log_halves[0][next_bits & 127], log_halves[1][next_bits & 127])
  if next_bits < 128 { low } else { high }
}

pub proof fn fraction_corrects_rough_log2(n: Int) {
  require -(1 << 63) <= n < 1 << 63
  claim log2(n) == Int(rough_log2(n) & 0xff00) + log_fraction(u8(rough_log2(n) & 0xff))

  prove every bits: u8 { log_fraction(bits) == log_fractions[bits] }
}

// Returns the gain that lowers a value by `drop`, in 256ths of an octave.
pub fn attenuation(drop: Int) -> Gain {
  require drop >= 0

  if drop > gain_bits * octave { return 0 }
  gain_fractions[drop % octave] >> (drop / octave)
}

// The same gain, in a form that suits a vector's lanes.
pub inline fn lane_attenuation(drop: u32) -> LaneGain {
  gain_fractions[drop % octave] >> min(drop / octave, 31)
}

pub proof fn lanes_attenuate_alike(drop: u32) { claim lane_attenuation(drop) == attenuation(drop) }

// Returns the square root, rounded down. The language's own `isqrt` would use floats.
pub fn root(n: Radicand) -> Int {
  claim 0 <= result <= 1 << 31 and result * result <= n < (result + 1) * (result + 1)
  claim result == n.isqrt()

  // The first guess is good to about 7 bits, and each of Newton's steps doubles that.
  halvings = max(n.bit_width() - 7, 0) / 2
  guess = ((Int(rough_roots[(n >> (2 * halvings)) & 255]) << halvings) >> 4) + 1
  var found = min(nearer_root(n, max(nearer_root(n, guess), 1)), 1 << 31)
  while found * found > n {
    invariant 0 <= found <= 1 << 31 and n < (found + 1) * (found + 1)
    decreases found

    found -= 1
  }

  found
}

pub type Radicand = Int where 0 <= it < 1 << 60

// Whatever the guess, this is never below the root.
inline fn nearer_root(n: Radicand, guess: Int) -> Int {
  require 1 <= guess <= 1 << 60
  claim 0 <= result <= 1 << 60 and n < (result + 1) * (result + 1)

  next = (guess + n / guess) / 2

  // A square is never negative, so the step can't land below the root.
  prove (next + 1 - guess) * (next + 1 - guess) >= 0
  prove n < guess * (2 * next + 2 - guess)
  next
}

// Adds two numbers whose sum the caller has proved to fit. A plain `+` would keep its guard where
// that proof takes a claim, and a guard makes a vector's multiply-and-add three times as slow.
pub inline fn add_in_range(a: i32, b: i32) -> i32 {
  proved require -(1 << 31) <= Int(a) + b < 1 << 31
  claim result == Int(a) + b

  a +% b
}

pub inline fn sine(phase: Phase) -> Unit { sines[phase >> 22] }

pub inline fn cosine(phase: Phase) -> Unit { sines[((phase >> 22) + 256) % 1024] }

pub proof fn quarter_turns(phase: Phase) {
  claim sine(phase +% (1 << 30)) == cosine(phase)
  claim sine(phase +% (1 << 31)) == -sine(phase)
}

const log_fractions = make_log_fractions()
const log_halves = make_log_halves()
const gain_fractions = make_gain_fractions()
const sines = make_sines()
const rough_roots = make_rough_roots()

fn make_log_fractions() -> [u8; 256] {
  var fractions = [u8(0); 256]
  for i in 0..256 {
    fractions[i] = u8(nearest(256.0 * (1.0 + F64(i) / 256.0).log2(), 0, 255))
  }

  fractions
}

fn make_log_halves() -> [[u8; 128]; 2] {
  var halves = [[u8(0); 128]; 2]
  for i, fraction in log_fractions { halves[i / 128][i % 128] = fraction }
  halves
}

fn make_gain_fractions() -> [LaneGain; octave] {
  var gains: [LaneGain; octave] = [0; octave]
  for i in 0..octave {
    gains[i] = u32(nearest((F64(gain_bits) - F64(i) / F64(octave)).exp2(), 0, 1 << gain_bits))
  }

  gains
}

fn make_sines() -> [Unit; 1024] {
  var values: [Unit; 1024] = [0; 1024]
  for i in 0..1024 {
    values[i] = i32(nearest(32768.0 * (tau * F64(i) / 1024.0).sin(), -32768, 32768))
  }

  values
}

// Each is in 16ths.
fn make_rough_roots() -> [u8; 256] {
  var roots = [u8(0); 256]
  for i in 0..256 { roots[i] = u8(nearest(16.0 * (F64(i) + 0.5).sqrt(), 0, 255)) }
  roots
}

// Rounds a table's entry, which is known to be in the range.
pub fn nearest(x: F64, low: Int, high: Int) -> Int {
  require low <= high
  claim low <= result <= high

  x.round().to_int_clamped(low, high)
}
