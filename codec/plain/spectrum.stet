// The plain version of ../spectrum.stet and ../fft.stet, which is proved to give the same answers.

must not panic

part proofs/spectrum

import math { tau }
import ../fixed { Unit, nearest, unit_bits }
import ../frame { Window, window_samples }
import ../proofs/lemmas/joining
import ../proofs/lemmas/vectors
import ../proofs/models/textbook { Point }

const points = 512
const half = points / 2
const stages = 9

// Bin k is at k / 512 of the sampling rate, so a frequency's bin is its top nine bits.
pub const bins = half
pub const bin_shift = 32 - stages

// The bins add up to this many times the window's mean square.
pub const power_scale = 144

pub type Power = Int where 0 <= it <= 1 << 54
pub type Spectrum = [Power; bins]

pub fn measure(window: Window) -> Spectrum {
  claim every k in 0..bins { result[k] == textbook.power_of(signal_of(window), k) }

  spec samples = signal_of(window)
  offset = frame.mean(window)
  var signal = Signal {}, scratch = Signal {}
  for i in 0..window_samples {
    spec before = signal
    signal.real[bit_reversed[i]] = i32(from_units((Int(window[i]) - offset) * taper[i]))
    proof one_more_sample(samples, before, signal, i)
  }

  proof samples_are_transforms(samples, signal)
  for pair in 0..stages / 2 {
    // This is why nothing overflows: each stage starts within its own limit.
    invariant signal.is_within(limits[2 * pair])

    combine(signal, edit scratch, 2 * pair, proof_only(samples))
    combine(scratch, edit signal, 2 * pair + 1, proof_only(samples))
  }

  combine(signal, edit scratch, stages - 1, proof_only(samples))

  var spectrum: Spectrum = [0; bins]
  for k in 0..bins {
    proof bins_are_in_order(samples, scratch, k)
    (real, imaginary) = (Int(scratch.real[k]), Int(scratch.imaginary[k]))
    spectrum[k] = (real * real + imaginary * imaginary) >> 8
  }

  spectrum
}

// Adds up the bins that are above one frequency, and not above another.
pub fn power_between(spectrum: Spectrum, low: Size, high: Size) -> Int {
  claim 0 <= result <= 1 << 62
  claim result == max(
    sum_below(spectrum, (high >> bin_shift) + 1) - sum_below(spectrum, (low >> bin_shift) + 1),
    0,
  )

  var total = 0
  for bin in (low >> bin_shift) + 1..min((high >> bin_shift) + 1, bins) {
    invariant 0 <= total <= bin << 54

    total += spectrum[bin]
  }

  total
}

// Adds up the bins before `end`.
pub spec fn sum_below(spectrum: Spectrum, end: Int) -> Int {
  decreases end

  if end <= 0 { return 0 }
  sum_below(spectrum, end - 1) + if end <= bins { spectrum[end - 1] } else { 0 }
}

type Signal { real: [i32; points] = [0; points], imaginary: [i32; points] = [0; points] }

spec fn Signal.is_within(self, limit: Int) -> Bool {
  every i in 0..points {
    -limit <= @real[i] <= limit and -limit <= @imaginary[i] <= limit
  }
}

// A stage can at most triple a value, so even the last one's fit in 32 bits with no rescaling.
const limits: [Int; stages + 1] = [
  1 << 16,
  3 << 16,
  9 << 16,
  27 << 16,
  81 << 16,
  243 << 16,
  729 << 16,
  2187 << 16,
  6561 << 16,
  19_683 << 16,
]

// One stage of butterflies. Each stage reads and writes in the same pattern (Pease's ordering), so
// all of them vectorize.
fn combine(from: Signal, edit to: Signal, stage: Size, samples: ProofOnly<List<Int>>) {
  proved require stage < stages and from.is_within(limits[stage])
  proved require from.is_transform(samples, stage)
  claim to.is_within(limits[stage + 1])
  claim to.is_transform(samples, stage + 1)

  twiddle = twiddles[stage]
  for i in 0..half {
    invariant every done in 0..i { to.has_butterfly(from, stage, done) }

    (real, imaginary) = (from.real[2 * i + 1], from.imaginary[2 * i + 1])
    turned_real = turn(real, twiddle.cosines[i], imaginary, twiddle.sines[i])
    turned_imaginary = turn(imaginary, twiddle.cosines[i], -real, twiddle.sines[i])
    to.real[i] = from.real[2 * i] + turned_real
    to.imaginary[i] = from.imaginary[2 * i] + turned_imaginary
    to.real[half + i] = from.real[2 * i] - turned_real
    to.imaginary[half + i] = from.imaginary[2 * i] - turned_imaginary
  }

  proof one_stage(samples, from, to, stage)
}

inline fn turn(x: i32, cosine: Unit, y: i32, sine: Unit) -> i32 {
  proved require Int(x).abs() < 1 << 30 and Int(y).abs() < 1 << 30
  claim Int(result).abs() <= Int(x).abs() + Int(y).abs()

  i32(from_units(Int(x) * cosine + Int(y) * sine))
}

inline fn from_units(product: Int) -> Int { (product + (1 << (unit_bits - 1))) >> unit_bits }

data Twiddles { cosines: [Unit; half], sines: [Unit; half] }

pub const taper = make_taper()
const twiddles = make_twiddles()
const bit_reversed = make_bit_reversed()

// A Hann window.
fn make_taper() -> [Unit; window_samples] {
  var weights: [Unit; window_samples] = [0; window_samples]
  for i in 0..window_samples {
    angle = tau * (F64(i) + 0.5) / F64(window_samples)
    weights[i] = i32(nearest(16384.0 * (1.0 - angle.cos()), 0, 1 << unit_bits))
  }

  weights
}

fn make_twiddles() -> [Twiddles; stages] {
  var all = [Twiddles { cosines: [0; half], sines: [0; half] }; stages]
  for stage in 0..stages {
    for i in 0..half {
      spare_bits = stages - 1 - stage
      phase = u32(((i >> spare_bits) << spare_bits) % half) << bin_shift
      all[stage].cosines[i] = fixed.cosine(phase)
      all[stage].sines[i] = fixed.sine(phase)
    }
  }

  all
}

type Position = u16 where it < points

fn make_bit_reversed() -> [Position; window_samples] {
  var positions: [Position; window_samples] = [0; window_samples]
  for i in 0..window_samples { positions[i] = u16(i).reverse_bits() >> (16 - stages) }
  positions
}
