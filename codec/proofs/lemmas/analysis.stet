// Why going from gap to gap adds up the same bins as testing each one.

part of analysis

// The last bin of the band that's before harmonic n's own.
spec fn last_before(n: Int, spacing: Fundamental, low: Int, high: Int) -> Int {
  min(max((n * spacing - spacing / 4 - 1) >> bin_shift, low), high)
}

// Each bin from `start` to `end` is this far past harmonic n's first frequency.
spec fn are_past(
  n: Int,
  spacing: Fundamental,
  start: Int,
  end: Int,
  least: Int,
  most: Int,
) -> Bool {
  start >= end
    or (n * spacing + least <= (start << bin_shift) + spacing / 4
      and ((end - 1) << bin_shift) + spacing / 4 < n * spacing + most)
}

proof fn runs_add_up(
  each: plain_spectrum.Spectrum,
  spacing: Fundamental,
  n: Int,
  start: Int,
  end: Int,
) {
  spec added = gaps_below(each, spacing, end) - gaps_below(each, spacing, start)

  require 0 <= start <= end <= spectrum.bins

  claim if are_past(n, spacing, start, end, 0, spacing / 2) { added == 0 }
  claim if are_past(n, spacing, start, end, spacing / 2, spacing) {
    added == sum_below(each, end) - sum_below(each, start)
  }

  decreases end

  if start < end { runs_add_up(each, spacing, n, start, end - 1) }
}

proof fn one_more_gap(
  each: plain_spectrum.Spectrum,
  spacing: Fundamental,
  n: Int,
  low: Int,
  high: Int,
  before_gap: Int,
) {
  spec (start, end) = (last_before(n, spacing, low, high), last_before(n + 1, spacing, low, high))

  require 0 <= low <= high < spectrum.bins
  require before_gap
    == min(max((n * spacing + spacing / 2 - spacing / 4 - 1) >> bin_shift, low), high)

  claim gaps_below(each, spacing, end + 1) - gaps_below(each, spacing, start + 1)
    == sum_below(each, end + 1) - sum_below(each, before_gap + 1)

  runs_add_up(each, spacing, n, start + 1, before_gap + 1)
  runs_add_up(each, spacing, n, before_gap + 1, end + 1)
}

proof fn last_gap_ends_the_band(
  each: plain_spectrum.Spectrum,
  spacing: Fundamental,
  low: Int,
  high: Int,
) {
  spec n = (high << bin_shift) / spacing + 1

  require 0 <= low <= high < spectrum.bins

  claim gaps_below(each, spacing, last_before(n, spacing, low, high) + 1)
    == gaps_below(each, spacing, high + 1)
}

proof fn parts_are_plain(powers: Spectrum, each: plain_spectrum.Spectrum, pitch: Pitch) {
  spec spacing = fundamental(pitch)

  require powers.has_bins(each)

  claim level_of(powers, spacing) == plain.level_of(each, spacing)
  claim voicing_of(powers, spacing) == plain.voicing_of(each, spacing)
  claim envelope.divides_exactly(spacing)

  envelope.every_pitch_divides_exactly(pitch)
}
