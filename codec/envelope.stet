// Turns harmonic amplitudes into a Shape, and a Shape back into amplitudes and phases.
//
// A voice has from 7 to 63 harmonics, but a packet has room for only a few numbers. So the curve
// through the harmonics' logarithms is kept as a series of cosines:
//
//   amplitude(f) = shape[0] cos(w) + shape[1] cos(2w) + … + shape[11] cos(12w)
//
// Here w goes from 0 to half a turn as f goes from 0 to 4 kHz. It goes faster at first, which puts
// the detail at low frequencies, as the ear does. There's no constant term, since that's the level.

must not panic

part proofs/lemmas/envelope

import math { pi, tau }
import cpu/simd
import cpu/simd512
import ./fixed {
  Phase, RoughLogarithm, cosine, log_fraction, nearest, octave, rough_log2, unit_bits,
}
import ./frame { Frequency, Fundamental, Shape, harmonic_count, max_harmonics }
import ./lanes { Phases, row_size }
import ./packet { shape_terms }
import ./plain/envelope as plain
import ./plain/spectrum as plain_spectrum
import ./spectrum { Bin, Spectrum, Total, bin_shift, bins }
import ./waves

// The curve is sampled at this many points, which are evenly spaced in w.
const points = 64

// What's 45 dB below the strongest harmonic is masked by it, so no bits go to its shape.
const masked_power_bits = 15

type Amplitude = i16 where 0 <= it < 32 * octave
type Harmonics = [Amplitude; max_harmonics + 1]
type Curve = [Amplitude; points]

// Returns the shape of the spectrum's harmonics. For noise, any spacing will do.
pub simd fn fit(spectrum: Spectrum, spacing: Fundamental) -> Shape {
  claim every each: plain_spectrum.Spectrum {
    if spectrum.has_bins(each) and divides_exactly(spacing) { result == plain.fit(each, spacing) }
  }

  claim never panics
  claim terminates

  simd512.enable()
  simd.enable_gathers()
  harmonics = measure_harmonics(spectrum, spacing)
  positions = positions_of_points(spacing)

  // The curve is straight between harmonics.
  var below: Curve = [0; points], above: Curve = [0; points], curve = [i16(0); points]
  for point in 0..points { below[point] = harmonics[(positions[point] >> 8) & 63] }
  for point in 0..points { above[point] = harmonics[((positions[point] >> 8) + 1) & 63] }
  for point in 0..points {
    invariant every done in 0..point {
      curve[done] == plain.between(below[done], above[done], positions[done])
    }

    rise = above[point] - below[point]
    part = i16((u32(rise.abs()) * u32(positions[point] <<% 8)) >> 16)
    curve[point] = if rise < 0 { below[point] - part } else { below[point] + part }
  }

  prove every each: plain_spectrum.Spectrum {
    if spectrum.has_bins(each) and divides_exactly(spacing) {
      curve == plain.curve_of(each, spacing)
    }
  } by {
    curve_is_plain(spectrum, each, spacing, harmonics, curve)
  }

  terms_of(curve)
}

// Item n is the logarithm of harmonic n's amplitude. Each harmonic gets all the power that's nearer
// to it than to another, so that a pitch that's slightly off loses none.
inline fn measure_harmonics(spectrum: Spectrum, spacing: Fundamental) -> Harmonics {
  claim every n in 1..max_harmonics + 1 { result[n] == harmonic_in(spectrum, spacing, n) }

  var last_bins: [Bin; max_harmonics + 1] = [0; max_harmonics + 1]
  var totals: [Total; max_harmonics + 1] = [0; max_harmonics + 1]
  for n in 0..max_harmonics + 1 { last_bins[n] = last_bin(u32(n), u32(spacing)) }
  for n in 0..max_harmonics + 1 { totals[n] = spectrum.total_to(last_bins[n]) }

  masked = spectrum.peak >> masked_power_bits
  var rough: [RoughLogarithm; max_harmonics + 1] = [0; max_harmonics + 1]
  var fractions = [u8(0); max_harmonics + 1]
  for n in 0..max_harmonics + 1 {
    rough[n] = rough_log2(totals[n] - totals[max(n - 1, 0)] + masked)
  }

  for n in 0..max_harmonics + 1 { fractions[n] = u8(rough[n] & 0xff) }
  for n in 0..max_harmonics + 1 { fractions[n] = log_fraction(fractions[n]) }

  var harmonics: Harmonics = [0; max_harmonics + 1]
  for n in 0..max_harmonics + 1 {
    invariant every done in 1..n { harmonics[done] == harmonic_in(spectrum, spacing, done) }

    proof fixed.fraction_corrects_rough_log2(totals[n] - totals[max(n - 1, 0)] + masked)
    harmonics[n] = i16(((rough[n] & 0xff00) + u16(fractions[n])) >> 1)
  }

  harmonics
}

// Returns the last bin that belongs to harmonic n. It's of no use for one that's past 3.8 kHz.
inline fn last_bin(n: u32, spacing: u32) -> Bin {
  min((n *% spacing +% spacing / 2) >> bin_shift, bins - 1)
}

// Returns where each point is among the harmonics, in 256ths of their spacing. The curve is level
// beyond the first and the last.
inline fn positions_of_points(spacing: Fundamental) -> [u16; points] {
  // This is close enough to divide exactly by every pitch's spacing, which the build checks.
  reciprocal = u32((1 << 56) / spacing + 1)
  last = u16(256 * harmonic_count(spacing))
  var quotients = [u32(0); points], positions = [u16(0); points]
  for point in 0..points {
    quotients[point] = u32((u64(point_frequencies[point]) * reciprocal) >> 32)
  }

  for point in 0..points {
    positions[point] = u16(quotients[point] >> 16).clamp(256, last)
  }

  positions
}

// Correlates the curve with each term's cosine. Its high and low bytes are taken apart, so that the
// sums fit in 32 bits.
inline fn terms_of(curve: [i16; points]) -> Shape {
  claim every term in 0..shape_terms { result[term] == plain.term_of(curve, term) }

  var high_bytes: [HighByte; points] = [0; points], low_bytes: [LowByte; points] = [0; points]
  for point in 0..points { high_bytes[point] = curve[point] >> 8 }
  for point in 0..points { low_bytes[point] = curve[point] & 0xff }

  var high = [i32(0); row_size], low = [i32(0); row_size]
  for pair in 0..points / 2 {
    invariant high.all(sum => -((31 << 16) * pair) <= sum <= (31 << 16) * pair)
    invariant low.all(sum => -((255 << 16) * pair) <= sum <= (255 << 16) * pair)
    invariant every term in 0..shape_terms {
      256 * Int(high[term]) + low[term] == plain.correlated(curve, term, 2 * pair)
    }

    spec (high_before, low_before) = (high, low)

    cosines = point_cosines[pair]
    for k in 0..row_size {
      high[k] += i32(cosines[2 * k]) * i32(high_bytes[2 * pair])
        + i32(cosines[2 * k + 1]) * i32(high_bytes[2 * pair + 1])
    }

    for k in 0..row_size {
      low[k] += i32(cosines[2 * k]) * i32(low_bytes[2 * pair])
        + i32(cosines[2 * k + 1]) * i32(low_bytes[2 * pair + 1])
    }

    prove every k in 0..row_size {
      high[k] == high_before[k] + weighted(pair, k, high_bytes[2 * pair], high_bytes[2 * pair + 1])
    }

    prove every k in 0..row_size {
      low[k] == low_before[k] + weighted(pair, k, low_bytes[2 * pair], low_bytes[2 * pair + 1])
    }

    prove every term in 0..shape_terms {
      256 * Int(high[term]) + low[term] == plain.correlated(curve, term, 2 * pair + 2)
    } by {
      one_more_pair(
        curve,
        pair,
        term,
        Int(high[term]) - high_before[term],
        Int(low[term]) - low_before[term],
      )
    }
  }

  // Each sum is divided by 2^20, toward zero.
  var terms: [WideTerm; row_size] = [0; row_size], shape: Shape = [0; shape_terms]
  for k in 0..row_size {
    prove -(31 << 21) <= high[k] <= 31 << 21 and -(255 << 21) <= low[k] <= 255 << 21
    toward_zero: i32 = if high[k] + (low[k] >> 8) < 0 { (1 << 20) - 1 } else { 0 }
    terms[k] = (high[k] + ((low[k] + toward_zero) >> 8)) >> 12
  }

  for term in 0..shape_terms { shape[term] = i16(terms[term]) }
  shape
}

type WideTerm = i32 where -64 * octave <= it <= 64 * octave
type HighByte = i16 where 0 <= it < 32
type LowByte = i16 where 0 <= it < 256

pub const tallest = 1 << 19
pub type Height = i32 where -tallest <= it <= tallest
pub type Heights = [Height; row_size]
pub type Frequencies = [u32; row_size]

// The value of each term's cosine at 16 frequencies, with the terms in pairs. A value is
// `256 * high + low`, so that a whole series adds up in 32 bits.
pub data Basis { high: [Pieces; shape_terms / 2], low: [Pieces; shape_terms / 2] }
type Piece = i16 where -256 <= it <= 256
type Pieces = [Piece; 2 * row_size]

pub inline fn cosines_at(frequencies: Frequencies) -> Basis {
  claim is_basis(result, frequencies, 1 << 30)

  basis(frequencies, 1 << 30)
}

// Returns the logarithms of the amplitudes at a basis's frequencies, relative to the curve's mean.
pub inline fn heights_at(shape: Shape, cosines: Basis) -> Heights {
  claim every k in 0..row_size {
    result[k] == series_in(shape, cosines, k, shape_terms) >> unit_bits
  }

  var high = [i32(0); row_size], low = [i32(0); row_size], heights: Heights = [0; row_size]
  for pair in 0..shape_terms / 2 {
    invariant high.all(sum => -(pair << 23) <= sum <= pair << 23)
    invariant low.all(sum => -(pair << 23) <= sum <= pair << 23)
    invariant every k in 0..row_size {
      256 * Int(high[k]) + low[k] == series_in(shape, cosines, k, 2 * pair)
    }

    spec (high_before, low_before) = (high, low)

    (a, b) = (i32(shape[2 * pair]), i32(shape[2 * pair + 1]))
    for k in 0..row_size {
      high[k] += i32(cosines.high[pair][2 * k]) * a + i32(cosines.high[pair][2 * k + 1]) * b
    }

    for k in 0..row_size {
      low[k] += i32(cosines.low[pair][2 * k]) * a + i32(cosines.low[pair][2 * k + 1]) * b
    }

    prove every k in 0..row_size {
      high[k] == high_before[k] + by_terms(cosines.high[pair], k, a, b)
    }

    prove every k in 0..row_size {
      low[k] == low_before[k] + by_terms(cosines.low[pair], k, a, b)
    }

    prove every k in 0..row_size {
      256 * Int(high[k]) + low[k] == series_in(shape, cosines, k, 2 * pair + 2)
    } by {
      two_more_terms(shape, cosines, k, pair)
    }
  }

  for k in 0..row_size { heights[k] = (high[k] + (low[k] >> 8)) >> (unit_bits - 8) }
  heights
}

// Returns the phases that a throat with this shape would give some harmonics. No phases are sent,
// but a throat is close to a minimum-phase filter, whose phase is the same series with negated
// sines.
pub inline fn phases_at(shape: Shape, frequencies: Frequencies) -> Phases {
  claim every k in 0..row_size {
    if frequencies[k] < 1 << 31 { result[k] == plain.phase_at(shape, frequencies[k]) }
  }

  series = heights_at(shape, basis(frequencies, 1 << 31))
  prove every k in 0..row_size {
    if frequencies[k] < 1 << 31 {
      series[k]
        == plain.series(shape, plain.warped(frequencies[k]), 1 << 31, shape_terms) >> unit_bits
    }
  } by {
    series_is_plain(shape, basis(frequencies, 1 << 31), frequencies, 1 << 31, k, shape_terms)
  }

  var phases = [u32(0); row_size]
  for k in 0..row_size { phases[k] = u32.wrap(series[k]) *% u32(phase_per_unit) }
  phases
}

// Returns the sine of each term's angle plus `lead`.
inline fn basis(frequencies: Frequencies, lead: Phase) -> Basis {
  claim is_basis(result, frequencies, lead)

  var angles = [u32(0); row_size], even = [lead; row_size], odd = [lead; row_size]
  for k in 0..row_size { angles[k] = warped_angles[(frequencies[k] >> 22) % 512] }

  var all = Basis {
    high: [[0; 2 * row_size]; shape_terms / 2],
    low: [[0; 2 * row_size]; shape_terms / 2],
  }

  for pair in 0..shape_terms / 2 {
    invariant every k in 0..row_size { odd[k] == angles[k] *% u32(2 * pair) +% lead }
    invariant every done in 0..pair { is_pair(all.high[done], all.low[done], angles, lead, done) }

    for k in 0..row_size { even[k] = odd[k] +% angles[k] }
    for k in 0..row_size { odd[k] = even[k] +% angles[k] }
    positions = waves.positions_of(even, odd)
    prove every k in 0..row_size {
      even[k] == angles[k] *% u32(2 * pair + 1) +% lead
        and odd[k] == angles[k] *% u32(2 * pair + 2) +% lead
    }

    var sines = [i16(0); 2 * row_size]
    var high: Pieces = [0; 2 * row_size]
    var low: Pieces = [0; 2 * row_size]
    for k in 0..2 * row_size { sines[k] = waves.short_sine(positions[k]) }
    for k in 0..2 * row_size { high[k] = sines[k] >> 8 }
    for k in 0..2 * row_size {
      low[k] = (sines[k] & 255) + if positions[k] == waves.crest { i16(1) } else { 0 }
    }

    prove every k in 0..2 * row_size {
      256 * Int(high[k]) + low[k] == plain.term_sine(angles[k / 2], lead, 2 * pair + k % 2)
    } by {
      waves.parts_make_a_sine(if k % 2 == 0 { even[k / 2] } else { odd[k / 2] })
    }

    (all.high[pair], all.low[pair]) = (high, low)
  }

  all
}

// An octave of amplitude goes with ln 2 radians of phase.
const phase_per_unit = nearest(F64(1 << 32) / tau * F64(2).ln() / F64(octave), 0, 1 << 21)

const warped_angles = make_warped_angles()
const point_frequencies = make_point_frequencies()

// For each pair of points, each term's cosines there. None of them is quite 1.
const point_cosines = make_point_cosines()

// The warp is an all-pass filter's, which keeps a minimum-phase filter as one. This much of it is
// close to the mel scale, and the opposite amount undoes it.
const warp_amount = 0.35

fn warp(angle: F64, amount: F64) -> F64 {
  angle + 2.0 * (amount * angle.sin()).atan2(1.0 - amount * angle.cos())
}

fn make_warped_angles() -> [Phase; 512] {
  var angles = [u32(0); 512]
  for i in 0..512 {
    angles[i] = u32(to_phase(warp(pi * (F64(i) + 0.5) / 512.0, warp_amount)))
  }

  angles
}

fn make_point_frequencies() -> [u32; points] {
  var frequencies: [u32; points] = [0; points]
  for i in 0..points {
    frequencies[i] = u32(to_phase(warp(pi * (F64(i) + 0.5) / F64(points), -warp_amount)))
  }

  frequencies
}

fn make_point_cosines() -> [[i16; 2 * row_size]; points / 2] {
  var cosines = [[i16(0); 2 * row_size]; points / 2]
  for point in 0..points {
    for term in 0..shape_terms {
      angle = u32.wrap((term + 1) * (2 * point + 1) * ((1 << 30) / points))
      cosines[point / 2][2 * term + point % 2] = i16(min(cosine(angle), 32767))
    }
  }

  cosines
}

fn to_phase(radians: F64) -> Frequency { nearest(radians / tau * F64(1 << 32), 0, (1 << 31) - 1) }
