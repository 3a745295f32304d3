// The plain version of ../envelope.stet, which is proved to give the same answers.

must not panic

import math { pi, tau }
import ../fixed { Phase, cosine, log2, nearest, octave, sine, unit_bits }
import ../frame { Frequency, Fundamental, Shape, harmonic_count, max_harmonics }
import ../packet { shape_terms }
import ./spectrum { Spectrum, power_between }

// The curve is sampled at this many points, which are evenly spaced in w.
const points = 64

// What's 45 dB below the strongest harmonic is masked by it, so no bits go to its shape.
const masked_power_bits = 15

type Amplitude = Int where 0 <= it <= 32 * octave
type Harmonics = [Amplitude; max_harmonics + 1]

// Returns the shape of the spectrum's harmonics. For noise, any spacing will do.
pub fn fit(spectrum: Spectrum, spacing: Fundamental) -> Shape {
  claim every term in 0..shape_terms { result[term] == term_of(curve_of(spectrum, spacing), term) }

  harmonics = measure_harmonics(spectrum, spacing)
  last = harmonic_count(spacing)

  // The curve is straight between harmonics, and level beyond the first and the last.
  var curve: [Amplitude; points] = [0; points]
  for point, frequency in point_frequencies {
    invariant every done in 0..point { curve[done] == curve_at(spectrum, spacing, done) }

    position = (256 * frequency / spacing).clamp(256, 256 * last)
    (below, above) = (harmonics[position / 256], harmonics[(position + 255) / 256])
    curve[point] = below + (above - below) * (position % 256) / 256
  }

  prove curve == curve_of(spectrum, spacing)
  var shape: Shape = [0; shape_terms]
  for term in 0..shape_terms {
    var total = 0
    for point in 0..points {
      invariant total == correlated(curve, term, point)

      total += curve[point] * point_cosine(term, point)
    }

    shape[term] = i16(total / ((points / 2) << unit_bits))
  }

  shape
}

pub fn point_cosine(term: Int, point: Int) -> fixed.Unit {
  require 0 <= term < shape_terms, 0 <= point < points

  cosine(u32.wrap((term + 1) * (2 * point + 1) * ((1 << 30) / points)))
}

// Item n is the logarithm of harmonic n's amplitude. Each harmonic gets all the power that's nearer
// to it than to another, so that a pitch that's slightly off loses none.
fn measure_harmonics(spectrum: Spectrum, spacing: Fundamental) -> Harmonics {
  claim every n in 1..harmonic_count(spacing) + 1 { result[n] == harmonic_at(spectrum, spacing, n) }

  count = harmonic_count(spacing)
  masked = (spectrum.max() else 0) >> masked_power_bits
  var harmonics: Harmonics = [0; max_harmonics + 1]
  for n in 1..count + 1 {
    power = power_between(spectrum, n * spacing - spacing / 2, n * spacing + spacing / 2)
    harmonics[n] = log2(power + masked) / 2
  }

  harmonics
}

pub const tallest = shape_terms * 64 * octave
pub type Height = Int where -tallest <= it <= tallest

// Returns the logarithm of the amplitude at a frequency, relative to the curve's mean.
pub fn height_at(shape: Shape, frequency: Frequency) -> Height {
  claim result == series(shape, warped(frequency), 1 << 30, shape_terms) >> unit_bits

  angle = warped(frequency)
  var total = 0
  for term, size in shape {
    invariant total == series(shape, angle, 1 << 30, term) and total.abs() <= term << 29

    total += Int(size) * cosine(angle *% u32(term + 1))
  }

  total >> unit_bits
}

// Returns the phase that a throat with this shape would give a harmonic. No phases are sent, but a
// throat is close to a minimum-phase filter, whose phase is the same series with sines.
pub fn phase_at(shape: Shape, frequency: Frequency) -> Phase {
  claim result == u32.wrap(
    (series(shape, warped(frequency), 1 << 31, shape_terms) >> unit_bits) * phase_per_unit
  )

  angle = warped(frequency)
  var total = 0
  for term, size in shape {
    invariant total == series(shape, angle, 1 << 31, term) and total.abs() <= term << 29

    proof fixed.quarter_turns(angle *% u32(term + 1))
    total -= Int(size) * sine(angle *% u32(term + 1))
  }

  u32.wrap((total >> unit_bits) * phase_per_unit)
}

// An octave of amplitude goes with ln 2 radians of phase.
const phase_per_unit = nearest(F64(1 << 32) / tau * F64(2).ln() / F64(octave), 0, 1 << 21)

pub inline fn warped(frequency: Frequency) -> Phase { warped_angles[frequency >> 22] }

const warped_angles = make_warped_angles()
pub const point_frequencies = make_point_frequencies()

// The warp is an all-pass filter's, which keeps a minimum-phase filter as one. This much of it is
// close to the mel scale, and the opposite amount undoes it.
const warp_amount = 0.35

fn warp(angle: F64, amount: F64) -> F64 {
  angle + 2.0 * (amount * angle.sin()).atan2(1.0 - amount * angle.cos())
}

fn make_warped_angles() -> [Phase; 512] {
  var angles = [u32(0); 512]
  for i in 0..512 {
    angles[i] = u32(to_phase(warp(pi * (F64(i) + 0.5) / 512.0, warp_amount)))
  }

  angles
}

fn make_point_frequencies() -> [Frequency; points] {
  var frequencies: [Frequency; points] = [0; points]
  for i in 0..points {
    frequencies[i] = to_phase(warp(pi * (F64(i) + 0.5) / F64(points), -warp_amount))
  }

  frequencies
}

fn to_phase(radians: F64) -> Frequency { nearest(radians / tau * F64(1 << 32), 0, (1 << 31) - 1) }

// The rest is what these functions and the fast ones are both proved to work out.

pub spec fn harmonic_at(spectrum: Spectrum, spacing: Fundamental, n: Int) -> Int {
  opaque
  if not (1 <= n <= harmonic_count(spacing)) { return 0 }
  power = power_between(spectrum, n * spacing - spacing / 2, n * spacing + spacing / 2)
  log2(power + ((spectrum.max() else 0) >> masked_power_bits)) / 2
}

pub fn position_of(point: Int, spacing: Fundamental) -> Int {
  require 0 <= point < points

  (256 * point_frequencies[point] / spacing).clamp(256, 256 * harmonic_count(spacing))
}

pub spec fn between(below: Int, above: Int, position: Int) -> Int {
  below + (above - below) * (position % 256) / 256
}

pub spec fn curve_at(spectrum: Spectrum, spacing: Fundamental, point: Int) -> Int {
  opaque

  require 0 <= point < points

  position = position_of(point, spacing)
  between(
    harmonic_at(spectrum, spacing, position / 256),
    harmonic_at(spectrum, spacing, (position + 255) / 256),
    position,
  )
}

pub spec fn curve_of(spectrum: Spectrum, spacing: Fundamental) -> [Int] {
  opaque

  claim result.size == points
  claim every point in 0..points { result[point] == curve_at(spectrum, spacing, point) }

  range_list(0, points).map(point => curve_at(spectrum, spacing, point))
}

pub spec fn correlated(curve: [Int], term: Int, end: Int) -> Int {
  require curve.size == points, 0 <= term < shape_terms, 0 <= end <= points

  if end == 0 {
    0
  } else {
    correlated(curve, term, end - 1) + curve[end - 1] * point_cosine(term, end - 1)
  }
}

pub spec fn term_of(curve: [Int], term: Int) -> Int {
  require curve.size == points, 0 <= term < shape_terms

  correlated(curve, term, points) / ((points / 2) << unit_bits)
}

pub spec fn term_sine(angle: Phase, lead: Phase, term: Int) -> Int {
  require 0 <= term < shape_terms

  sine(angle *% u32(term + 1) +% lead)
}

pub spec fn series(shape: Shape, angle: Phase, lead: Phase, terms: Int) -> Int {
  require 0 <= terms <= shape_terms
  claim -(terms << 29) <= result <= terms << 29

  if terms == 0 {
    0
  } else {
    series(shape, angle, lead, terms - 1) + shape[terms - 1] * term_sine(angle, lead, terms - 1)
  }
}
