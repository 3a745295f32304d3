// Why the shapes, heights and phases that come from vectors are the plain version's.

part of envelope

// Says that the 32-bit arithmetic puts each point and each harmonic where exact arithmetic would.
pub fn divides_exactly(spacing: Fundamental) -> Bool {
  claim if result {
    every n in 1..harmonic_count(spacing) + 1 { has_exact_bins(spacing, n) }
  }

  positions = positions_of_points(spacing)
  (every point in 0..points { positions[point] == plain.position_of(point, spacing) })
    and every n in 1..harmonic_count(spacing) + 1 { has_exact_bins(spacing, n) }
}

fn has_exact_bins(spacing: Fundamental, n: Int) -> Bool {
  require 1 <= n <= max_harmonics

  last_bin(u32(n - 1), u32(spacing)) == (n * spacing - spacing / 2) >> bin_shift
    and last_bin(u32(n), u32(spacing)) == min((n * spacing + spacing / 2) >> bin_shift, bins - 1)
}

// The build tries every pitch.
type CheckedPitches { are_exact: Bool }
  claim if @are_exact {
    every pitch in 0..frame.highest_pitch + 1 { divides_exactly(frame.fundamental(pitch)) }
  }

const checked_pitches = check_pitches()

fn check_pitches() -> CheckedPitches {
  CheckedPitches {
    are_exact: every pitch in 0..frame.highest_pitch + 1 {
      divides_exactly(frame.fundamental(pitch))
    },
  }
}

proof fn checked_pitch_divides(checked: CheckedPitches, pitch: frame.Pitch) {
  require checked.are_exact
  claim divides_exactly(frame.fundamental(pitch))
}

pub proof fn every_pitch_divides_exactly(pitch: frame.Pitch) {
  claim divides_exactly(frame.fundamental(pitch))

  checked_pitch_divides(checked_pitches, pitch)
}

spec fn harmonic_in(spectrum: Spectrum, spacing: Fundamental, n: Int) -> Int {
  opaque

  require 1 <= n <= max_harmonics

  power = spectrum.total_to(last_bin(u32(n), u32(spacing)))
    - spectrum.total_to(last_bin(u32(n - 1), u32(spacing)))
  fixed.log2(power + (spectrum.peak >> masked_power_bits)) / 2
}

proof fn harmonic_is_plain(
  spectrum: Spectrum,
  each: plain_spectrum.Spectrum,
  spacing: Fundamental,
  n: Int,
) {
  require spectrum.has_bins(each), 1 <= n <= harmonic_count(spacing), has_exact_bins(spacing, n)
  claim harmonic_in(spectrum, spacing, n) == plain.harmonic_at(each, spacing, n)

  (low, high) = ((n * spacing - spacing / 2) >> bin_shift, (n * spacing + spacing / 2) >> bin_shift)
  plain_spectrum.sums_grow(each, low + 1, high + 1)
  plain_spectrum.sums_grow(each, min(high, bins - 1) + 1, high + 1)
}

proof fn curve_is_plain(
  spectrum: Spectrum,
  each: plain_spectrum.Spectrum,
  spacing: Fundamental,
  harmonics: Harmonics,
  curve: [i16; points],
) {
  spec positions = positions_of_points(spacing)

  require spectrum.has_bins(each), divides_exactly(spacing)
  require every n in 1..max_harmonics + 1 { harmonics[n] == harmonic_in(spectrum, spacing, n) }
  require every point in 0..points {
    curve[point] == plain.between(
      harmonics[(positions[point] >> 8) & 63],
      harmonics[((positions[point] >> 8) + 1) & 63],
      positions[point],
    )
  }

  claim curve == plain.curve_of(each, spacing)

  prove every point in 0..points { curve[point] == plain.curve_at(each, spacing, point) } by {
    position = plain.position_of(point, spacing)
    prove positions[point] == position and 256 <= position <= 256 * harmonic_count(spacing)
    prove has_exact_bins(spacing, position / 256)
      and has_exact_bins(spacing, (position + 255) / 256)
    harmonic_is_plain(spectrum, each, spacing, position / 256)
    harmonic_is_plain(spectrum, each, spacing, (position + 255) / 256)
    cases position % 256 == 0
  }
}

proof fn cosine_is_tabled(term: Int, point: Int) {
  require 0 <= term < shape_terms, 0 <= point < points
  claim point_cosines[point / 2][2 * term + point % 2] == plain.point_cosine(term, point) by {
    cases term
  }
}

spec fn weighted(pair: Int, lane: Int, a: Int, b: Int) -> Int {
  require 0 <= pair < points / 2, 0 <= lane < row_size

  point_cosines[pair][2 * lane] * a + point_cosines[pair][2 * lane + 1] * b
}

proof fn one_more_pair(curve: [i16; points], pair: Int, term: Int, high: Int, low: Int) {
  spec (a, b) = (Int(curve[2 * pair]), Int(curve[2 * pair + 1]))

  require 0 <= pair < points / 2, 0 <= term < shape_terms
  require high == weighted(pair, term, a >> 8, b >> 8),
    low == weighted(pair, term, a & 0xff, b & 0xff)

  claim plain.correlated(curve, term, 2 * pair + 2)
    == plain.correlated(curve, term, 2 * pair) + 256 * high + low

  cosine_is_tabled(term, 2 * pair)
  cosine_is_tabled(term, 2 * pair + 1)
}

spec fn angles_of(frequencies: Frequencies) -> Phases {
  opaque

  claim every k in 0..row_size { result[k] == warped_angles[(frequencies[k] >> 22) % 512] }

  var angles = [u32(0); row_size]
  for k in 0..row_size { angles[k] = warped_angles[(frequencies[k] >> 22) % 512] }
  angles
}

spec fn is_pair(high: Pieces, low: Pieces, angles: Phases, lead: Phase, pair: Int) -> Bool {
  opaque
  0 <= pair < shape_terms / 2 and every k in 0..2 * row_size {
    256 * Int(high[k]) + low[k] == plain.term_sine(angles[k / 2], lead, 2 * pair + k % 2)
  }
}

pub spec fn is_basis(values: Basis, frequencies: Frequencies, lead: Phase) -> Bool {
  every pair in 0..shape_terms / 2 {
    is_pair(values.high[pair], values.low[pair], angles_of(frequencies), lead, pair)
  }
}

// For the build to check a table of cosines with.
pub fn has_cosines(values: Basis, frequencies: Frequencies) -> Bool {
  claim if result { is_basis(values, frequencies, 1 << 30) }

  for pair in 0..shape_terms / 2 {
    are_right = every k in 0..2 * row_size {
      angle = warped_angles[(frequencies[k / 2] >> 22) % 512]
      256 * Int(values.high[pair][k]) + values.low[pair][k]
        == fixed.sine(angle *% u32(2 * pair + k % 2 + 1) +% (1 << 30))
    }

    if not are_right { return false }
  }

  true
}

spec fn value_in(values: Basis, k: Int, term: Int) -> Int {
  require 0 <= k < row_size, 0 <= term < shape_terms

  256 * Int(values.high[term / 2][2 * k + term % 2]) + values.low[term / 2][2 * k + term % 2]
}

pub spec fn series_in(shape: Shape, values: Basis, k: Int, terms: Int) -> Int {
  require 0 <= k < row_size, 0 <= terms <= shape_terms

  if terms == 0 {
    0
  } else {
    series_in(shape, values, k, terms - 1) + shape[terms - 1] * value_in(values, k, terms - 1)
  }
}

spec fn by_terms(pieces: Pieces, k: Int, a: Int, b: Int) -> Int {
  require 0 <= k < row_size

  pieces[2 * k] * a + pieces[2 * k + 1] * b
}

proof fn two_more_terms(shape: Shape, values: Basis, k: Int, pair: Int) {
  spec a = Int(shape[2 * pair])
  spec b = Int(shape[2 * pair + 1])

  require 0 <= k < row_size, 0 <= pair < shape_terms / 2

  claim series_in(shape, values, k, 2 * pair + 2)
    == series_in(shape, values, k, 2 * pair)
      + 256 * by_terms(values.high[pair], k, a, b)
      + by_terms(values.low[pair], k, a, b)
}

proof fn series_is_plain(
  shape: Shape,
  values: Basis,
  frequencies: Frequencies,
  lead: Phase,
  k: Int,
  terms: Int,
) {
  require is_basis(values, frequencies, lead),
    0 <= k < row_size,
    0 <= terms <= shape_terms,
    frequencies[k] < 1 << 31
  claim series_in(shape, values, k, terms)
    == plain.series(shape, plain.warped(frequencies[k]), lead, terms)

  if terms > 0 {
    term = terms - 1
    series_is_plain(shape, values, frequencies, lead, k, term)
    prove is_pair(
      values.high[term / 2],
      values.low[term / 2],
      angles_of(frequencies),
      lead,
      term / 2,
    )
    prove value_in(values, k, term) == plain.term_sine(plain.warped(frequencies[k]), lead, term)
  }
}

pub proof fn height_is_plain(shape: Shape, cosines: Basis, frequencies: Frequencies, k: Int) {
  require is_basis(cosines, frequencies, 1 << 30), 0 <= k < row_size, frequencies[k] < 1 << 31
  claim heights_at(shape, cosines)[k] == plain.height_at(shape, frequencies[k])

  series_is_plain(shape, cosines, frequencies, 1 << 30, k, shape_terms)
}
