// Turns harmonic amplitudes into a Shape, and a Shape back into amplitudes and phases.
//
// A voice has from 7 to 63 harmonics, but a packet has room for only a few numbers. So the curve
// through the harmonics' logarithms is kept as a series of cosines:
//
//   amplitude(f) = shape[0] cos(w) + shape[1] cos(2w) + … + shape[11] cos(12w)
//
// Here w goes from 0 to half a turn as f goes from 0 to 4 kHz. It goes faster at first, which puts
// the detail at low frequencies, as the ear does. There's no constant term, since that's the level.

must not panic

import math { pi, tau }
import ./fixed { Phase, cosine, log2, nearest, octave, unit_bits }
import ./frame { Frequency, Fundamental, Shape, harmonic_count, max_harmonics }
import ./packet { shape_terms }
import ./spectrum { Spectrum, power_between }
import ./waves { Phases, row_size }

// The curve is sampled at this many points, which are evenly spaced in w.
const points = 64

// What's 45 dB below the strongest harmonic is masked by it, so no bits go to its shape.
const masked_power_bits = 15

type Amplitude = Int where 0 <= it <= 32 * octave
type Harmonics = [Amplitude; max_harmonics + 1]

// Returns the shape of the spectrum's harmonics. For noise, any spacing will do.
pub fn fit(spectrum: Spectrum, spacing: Fundamental) -> Shape {
  harmonics = measure_harmonics(spectrum, spacing)
  last = harmonic_count(spacing)

  // The curve is straight between harmonics, and level beyond the first and the last.
  var curve: [Amplitude; points] = [0; points]
  for point, frequency in point_frequencies {
    position = (256 * frequency / spacing).clamp(256, 256 * last)
    (below, above) = (harmonics[position / 256], harmonics[(position + 255) / 256])
    curve[point] = below + (above - below) * (position % 256) / 256
  }

  var shape: Shape = [0; shape_terms]
  for term in 0..shape_terms {
    var total = 0
    for point in 0..points {
      total += curve[point] * cosine(u32.wrap((term + 1) * (2 * point + 1) * ((1 << 30) / points)))
    }

    shape[term] = total / ((points / 2) << unit_bits)
  }

  shape
}

// Item n is the logarithm of harmonic n's amplitude. Each harmonic gets all the power that's nearer
// to it than to another, so that a pitch that's slightly off loses none.
fn measure_harmonics(spectrum: Spectrum, spacing: Fundamental) -> Harmonics {
  count = harmonic_count(spacing)
  masked = (spectrum.max() else 0) >> masked_power_bits
  var harmonics: Harmonics = [0; max_harmonics + 1]
  for n in 1..count + 1 {
    power = power_between(spectrum, n * spacing - spacing / 2, n * spacing + spacing / 2)
    harmonics[n] = log2(power + masked) / 2
  }

  harmonics
}

pub const tallest = 1 << 19
pub type Height = i32 where -tallest <= it <= tallest
pub type Heights = [Height; row_size]
pub type Frequencies = [u32; row_size]

// The value of each term's cosine at 16 frequencies, with the terms in pairs. A value is
// `256 * high + low`, so that a whole series adds up in 32 bits.
pub data Basis { high: [Pieces; shape_terms / 2], low: [Pieces; shape_terms / 2] }
type Piece = i16 where -256 <= it <= 256
type Pieces = [Piece; 2 * row_size]

pub inline fn cosines_at(frequencies: Frequencies) -> Basis { basis(frequencies, 1 << 30) }

// Returns the logarithms of the amplitudes at a basis's frequencies, relative to the curve's mean.
pub inline fn heights_at(shape: Shape, cosines: Basis) -> Heights {
  var high = [i32(0); row_size], low = [i32(0); row_size], heights: Heights = [0; row_size]
  for pair in 0..shape_terms / 2 {
    invariant high.all(sum => -(pair << 23) <= sum <= pair << 23)
    invariant low.all(sum => -(pair << 23) <= sum <= pair << 23)

    (a, b) = (i32(i16(shape[2 * pair])), i32(i16(shape[2 * pair + 1])))
    for k in 0..row_size {
      high[k] += i32(cosines.high[pair][2 * k]) * a + i32(cosines.high[pair][2 * k + 1]) * b
    }

    for k in 0..row_size {
      low[k] += i32(cosines.low[pair][2 * k]) * a + i32(cosines.low[pair][2 * k + 1]) * b
    }
  }

  for k in 0..row_size { heights[k] = (high[k] + (low[k] >> 8)) >> (unit_bits - 8) }
  heights
}

// Returns the phases that a throat with this shape would give some harmonics. No phases are sent,
// but a throat is close to a minimum-phase filter, whose phase is the same series with negated
// sines.
pub inline fn phases_at(shape: Shape, frequencies: Frequencies) -> Phases {
  series = heights_at(shape, basis(frequencies, 1 << 31))
  var phases = [u32(0); row_size]
  for k in 0..row_size { phases[k] = u32.wrap(series[k]) *% u32(phase_per_unit) }
  phases
}

// Returns the sine of each term's angle plus `lead`.
inline fn basis(frequencies: Frequencies, lead: Phase) -> Basis {
  var angles = [u32(0); row_size], even = [lead; row_size], odd = [lead; row_size]
  for k in 0..row_size { angles[k] = warped_angles[(frequencies[k] >> 22) % 512] }

  var all = Basis {
    high: [[0; 2 * row_size]; shape_terms / 2],
    low: [[0; 2 * row_size]; shape_terms / 2],
  }

  for pair in 0..shape_terms / 2 {
    for k in 0..row_size { even[k] = odd[k] +% angles[k] }
    for k in 0..row_size { odd[k] = even[k] +% angles[k] }
    positions = waves.positions_of(even, odd)
    var sines = [i16(0); 2 * row_size]
    var high: Pieces = [0; 2 * row_size]
    var low: Pieces = [0; 2 * row_size]
    for k in 0..2 * row_size { sines[k] = waves.short_sine(positions[k]) }
    for k in 0..2 * row_size { high[k] = sines[k] >> 8 }
    for k in 0..2 * row_size {
      low[k] = (sines[k] & 255) + if positions[k] == waves.crest { i16(1) } else { 0 }
    }

    (all.high[pair], all.low[pair]) = (high, low)
  }

  all
}

// An octave of amplitude goes with ln 2 radians of phase.
const phase_per_unit = nearest(F64(1 << 32) / tau * F64(2).ln() / F64(octave), 0, 1 << 21)

const warped_angles = make_warped_angles()
const point_frequencies = make_point_frequencies()

// The warp is an all-pass filter's, which keeps a minimum-phase filter as one. This much of it is
// close to the mel scale, and the opposite amount undoes it.
const warp_amount = 0.35

fn warp(angle: F64, amount: F64) -> F64 {
  angle + 2.0 * (amount * angle.sin()).atan2(1.0 - amount * angle.cos())
}

fn make_warped_angles() -> [Phase; 512] {
  var angles = [u32(0); 512]
  for i in 0..512 {
    angles[i] = u32(to_phase(warp(pi * (F64(i) + 0.5) / 512.0, warp_amount)))
  }

  angles
}

fn make_point_frequencies() -> [Frequency; points] {
  var frequencies: [Frequency; points] = [0; points]
  for i in 0..points {
    frequencies[i] = to_phase(warp(pi * (F64(i) + 0.5) / F64(points), -warp_amount))
  }

  frequencies
}

fn to_phase(radians: F64) -> Frequency { nearest(radians / tau * F64(1 << 32), 0, (1 << 31) - 1) }
