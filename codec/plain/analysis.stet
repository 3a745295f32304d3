// The plain version of ../analysis.stet, which is proved to give the same answers.

must not panic

import ./envelope
import ../fixed { log2 }
import ../frame { Frame, Fundamental, Level, Pitch, Voicing, Window, fundamental, hertz }
import ./spectrum { Spectrum, bin_shift, power_between, sum_below }

// Noise has no harmonics, so it's measured as if it had this pitch, which is 125 Hz.
const pitch_for_noise = 271

// `pitch` is none if the window isn't periodic.
pub fn describe(window: Window, pitch: Pitch?) -> Frame {
  powers = spectrum.measure(window)
  spacing = fundamental(pitch else pitch_for_noise)
  Frame {
    pitch: pitch else pitch_for_noise,
    voicing: if pitch is none { :unvoiced } else { voicing_of(powers, spacing) },
    level: level_of(powers, spacing),
    shape: envelope.fit(powers, spacing),
  }
}

// What's below the first harmonic is left out, or an inaudible rumble would be played as sound.
pub fn level_of(powers: Spectrum, spacing: Fundamental) -> Level {
  mean_square = power_between(powers, spacing / 2, frame.highest_hz * hertz) / spectrum.power_scale

  // The window's taper can make a full-scale signal read slightly over, which gets the top level.
  min(log2(mean_square) / 2, frame.highest_level)
}

// A periodic window is voiced as far up as its highest band that has clear harmonics.
pub fn voicing_of(powers: Spectrum, spacing: Fundamental) -> Voicing {
  if has_harmonics(powers, spacing, above: :middle, up_to: :full) { return :full }
  if has_harmonics(powers, spacing, above: :low, up_to: :middle) { :middle } else { :low }
}

// Half of any band is in the gaps between harmonics, so noise has half of its power there.
pub fn has_harmonics(
  powers: Spectrum,
  spacing: Fundamental,
  above: Voicing,
  up_to: Voicing,
) -> Bool {
  spec start = (above.limit_hz * hertz) >> bin_shift
  spec end = (up_to.limit_hz * hertz) >> bin_shift

  claim if start <= end {
    result
      == (gaps_below(powers, spacing, end) - gaps_below(powers, spacing, start)
        < (sum_below(powers, end) - sum_below(powers, start)) / 3)
  }

  var total = 0, in_gaps = 0
  for bin in (above.limit_hz * hertz) >> bin_shift..(up_to.limit_hz * hertz) >> bin_shift {
    invariant 0 <= in_gaps <= total <= bin << 54
    invariant total == sum_below(powers, bin) - sum_below(powers, start)
    invariant in_gaps == gaps_below(powers, spacing, bin) - gaps_below(powers, spacing, start)

    total += powers[bin]
    if is_in_gap(bin, spacing) { in_gaps += powers[bin] }
  }

  in_gaps < total / 3
}

pub fn is_in_gap(bin: Int, spacing: Fundamental) -> Bool {
  require 0 <= bin < spectrum.bins

  ((bin << bin_shift) + spacing / 4) % spacing >= spacing / 2
}

// Adds up the bins before `end` that are between harmonics.
pub spec fn gaps_below(powers: Spectrum, spacing: Fundamental, end: Int) -> Int {
  require 0 <= end <= spectrum.bins

  if end == 0 { return 0 }
  gaps_below(powers, spacing, end - 1)
    + if is_in_gap(end - 1, spacing) { powers[end - 1] } else { 0 }
}
