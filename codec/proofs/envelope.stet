// Why the shape that's fitted in vectors is the plain version's.

part of envelope

// Says that the 32-bit arithmetic puts each point and each harmonic where exact arithmetic would.
pub fn divides_exactly(spacing: Fundamental) -> Bool {
  claim if result {
    every n in 1..harmonic_count(spacing) + 1 { has_exact_bins(spacing, n) }
  }

  positions = positions_of_points(spacing)
  (every point in 0..points { positions[point] == plain.position_of(point, spacing) })
    and every n in 1..harmonic_count(spacing) + 1 { has_exact_bins(spacing, n) }
}

fn has_exact_bins(spacing: Fundamental, n: Int) -> Bool {
  require 1 <= n <= max_harmonics

  last_bin(u32(n - 1), u32(spacing)) == (n * spacing - spacing / 2) >> bin_shift
    and last_bin(u32(n), u32(spacing)) == min((n * spacing + spacing / 2) >> bin_shift, bins - 1)
}

// The build tries every pitch.
type CheckedPitches { are_exact: Bool }
  claim if @are_exact {
    every pitch in 0..frame.highest_pitch + 1 { divides_exactly(frame.fundamental(pitch)) }
  }

const checked_pitches = check_pitches()

fn check_pitches() -> CheckedPitches {
  CheckedPitches {
    are_exact: every pitch in 0..frame.highest_pitch + 1 {
      divides_exactly(frame.fundamental(pitch))
    },
  }
}

proof fn checked_pitch_divides(checked: CheckedPitches, pitch: frame.Pitch) {
  require checked.are_exact
  claim divides_exactly(frame.fundamental(pitch))
}

pub proof fn every_pitch_divides_exactly(pitch: frame.Pitch) {
  claim divides_exactly(frame.fundamental(pitch))

  checked_pitch_divides(checked_pitches, pitch)
}

spec fn harmonic_in(spectrum: Spectrum, spacing: Fundamental, n: Int) -> Int {
  opaque

  require 1 <= n <= max_harmonics

  power = spectrum.total_to(last_bin(u32(n), u32(spacing)))
    - spectrum.total_to(last_bin(u32(n - 1), u32(spacing)))
  fixed.log2(power + (spectrum.peak >> masked_power_bits)) / 2
}

proof fn harmonic_is_plain(
  spectrum: Spectrum,
  each: plain_spectrum.Spectrum,
  spacing: Fundamental,
  n: Int,
) {
  require spectrum.has_bins(each), 1 <= n <= harmonic_count(spacing), has_exact_bins(spacing, n)
  claim harmonic_in(spectrum, spacing, n) == plain.harmonic_at(each, spacing, n)

  (low, high) = ((n * spacing - spacing / 2) >> bin_shift, (n * spacing + spacing / 2) >> bin_shift)
  plain_spectrum.sums_grow(each, low + 1, high + 1)
  plain_spectrum.sums_grow(each, min(high, bins - 1) + 1, high + 1)
  prove spectrum.total_to(last_bin(u32(n - 1), u32(spacing)))
    == plain_spectrum.sum_below(each, low + 1)
  prove spectrum.total_to(last_bin(u32(n), u32(spacing)))
    == plain_spectrum.sum_below(each, high + 1)
}

proof fn part_is_exact(below: Amplitude, above: Amplitude, position: u16) {
  spec rise = Int(above) - below
  spec part = (max(rise, -rise) * (position <<% 8)) >> 16

  claim plain.between(below, above, position) == if rise < 0 { below - part } else { below + part }

  multiply_both_sides(position <<% 8, 256 * Int(position % 256), max(rise, -rise))
  mul_nonnegative(max(rise, -rise), position % 256)
}

proof fn curve_is_plain(
  spectrum: Spectrum,
  each: plain_spectrum.Spectrum,
  spacing: Fundamental,
  harmonics: Harmonics,
  curve: [i16; points],
) {
  spec positions = positions_of_points(spacing)

  require spectrum.has_bins(each), divides_exactly(spacing)
  require every n in 1..max_harmonics + 1 { harmonics[n] == harmonic_in(spectrum, spacing, n) }
  require every point in 0..points {
    curve[point] == plain.between(
      harmonics[(positions[point] >> 8) & 63],
      harmonics[((positions[point] >> 8) + 1) & 63],
      positions[point],
    )
  }

  claim curve == plain.curve_of(each, spacing)

  prove every point in 0..points { curve[point] == plain.curve_at(each, spacing, point) } by {
    position = plain.position_of(point, spacing)
    prove positions[point] == position and 256 <= position <= 256 * harmonic_count(spacing)
    prove has_exact_bins(spacing, position / 256)
      and has_exact_bins(spacing, (position + 255) / 256)
    harmonic_is_plain(spectrum, each, spacing, position / 256)
    harmonic_is_plain(spectrum, each, spacing, (position + 255) / 256)
    cases position % 256 == 0
  }
}

proof fn cosine_is_tabled(term: Int, point: Int) {
  require 0 <= term < shape_terms, 0 <= point < points
  claim point_cosines[point / 2][2 * term + point % 2] == plain.point_cosine(term, point) by {
    cases term
  }
}

spec fn weighted(pair: Int, lane: Int, a: Int, b: Int) -> Int {
  require 0 <= pair < points / 2, 0 <= lane < row_size

  point_cosines[pair][2 * lane] * a + point_cosines[pair][2 * lane + 1] * b
}

proof fn one_more_pair(curve: [i16; points], pair: Int, term: Int, high: Int, low: Int) {
  spec (a, b) = (Int(curve[2 * pair]), Int(curve[2 * pair + 1]))

  require 0 <= pair < points / 2, 0 <= term < shape_terms
  require high == weighted(pair, term, a >> 8, b >> 8),
    low == weighted(pair, term, a & 0xff, b & 0xff)

  claim plain.correlated(curve, term, 2 * pair + 2)
    == plain.correlated(curve, term, 2 * pair) + 256 * high + low

  cosine_is_tabled(term, 2 * pair)
  cosine_is_tabled(term, 2 * pair + 1)
  multiply_both_sides(a, 256 * (a >> 8) + (a & 0xff), point_cosines[pair][2 * term])
  multiply_both_sides(b, 256 * (b >> 8) + (b & 0xff), point_cosines[pair][2 * term + 1])
  unfold plain.correlated(curve, term, 2 * pair + 2) 2
}
