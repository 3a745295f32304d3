// Describes a window of samples as a Frame.

must not panic

part proofs/lemmas/analysis

import ./envelope
import ./fixed { log2 }
import ./frame {
  Frame, Frequency, Fundamental, Level, Outline, Pitch, Voicing, Window, fundamental, hertz,
}
import ./plain/analysis as plain { gaps_below }
import ./plain/spectrum as plain_spectrum { sum_below }
import ./spectrum { Bin, Spectrum, bin_shift }

// Noise has no harmonics, so it's measured as if it had this pitch, which is 125 Hz.
const pitch_for_noise = 271

// `pitch` is none if the window isn't periodic.
pub fn describe(window: Window, pitch: Pitch?) -> Frame {
  claim same as plain.describe

  measured(window, pitch else pitch_for_noise, is_voiced: pitch is not none)
}

// The same level and shape, without the cost of measuring the voicing.
pub fn outline(window: Window, pitch: Pitch?) -> Outline {
  claim result.level == plain.describe(window, pitch).level
  claim result.shape == plain.describe(window, pitch).shape

  sound = measured(window, pitch else pitch_for_noise, is_voiced: false)
  Outline { level: sound.level, shape: sound.shape }
}

inline fn measured(window: Window, pitch: Pitch, is_voiced: Bool) -> Frame {
  powers = spectrum.measure(window)
  spacing = fundamental(pitch)
  proof parts_are_plain(powers, plain_spectrum.measure(window), pitch)
  Frame {
    pitch,
    voicing: if is_voiced { voicing_of(powers, spacing) } else { :unvoiced },
    level: level_of(powers, spacing),
    shape: envelope.fit(powers, spacing),
  }
}

// What's below the first harmonic is left out, or an inaudible rumble would be played as sound.
fn level_of(powers: Spectrum, spacing: Fundamental) -> Level {
  power = powers.total_to(bin_of(frame.highest_hz * hertz)) - powers.total_to(bin_of(spacing / 2))

  // The window's taper can make a full-scale signal read slightly over, which gets the top level.
  min(log2(power / spectrum.power_scale) / 2, frame.highest_level)
}

inline fn bin_of(frequency: Frequency) -> Bin { u32(frequency >> bin_shift) }

// A periodic window is voiced as far up as its highest band that has clear harmonics.
inline fn voicing_of(powers: Spectrum, spacing: Fundamental) -> Voicing {
  if has_harmonics(powers, spacing, above: :middle, up_to: :full) { return :full }
  if has_harmonics(powers, spacing, above: :low, up_to: :middle) { :middle } else { :low }
}

// Half of any band is in the gaps between harmonics, so noise has half of its power there.
inline fn has_harmonics(
  powers: Spectrum,
  spacing: Fundamental,
  above: Voicing,
  up_to: Voicing,
) -> Bool {
  proved require above != :unvoiced and above.limit_hz <= up_to.limit_hz
  claim every each: plain_spectrum.Spectrum {
    if powers.has_bins(each) { result == plain.has_harmonics(each, spacing, above, up_to) }
  }

  // The band is the bins above `low`, up to `high`.
  (low, high) =
    (((above.limit_hz * hertz) >> bin_shift) - 1, ((up_to.limit_hz * hertz) >> bin_shift) - 1)
  var in_gaps = i128(0)
  for n in (low << bin_shift) / spacing..(high << bin_shift) / spacing + 1 {
    invariant every each: plain_spectrum.Spectrum {
      if powers.has_bins(each) {
        in_gaps
          == gaps_below(each, spacing, last_before(n, spacing, low, high) + 1)
            - gaps_below(each, spacing, low + 1)
      }
    }

    before_gap = ((n * spacing + spacing / 2 - spacing / 4 - 1) >> bin_shift).clamp(low, high)
    end_of_gap = (((n + 1) * spacing - spacing / 4 - 1) >> bin_shift).clamp(low, high)
    in_gaps += powers.total_to(u32(end_of_gap)) - powers.total_to(u32(before_gap))
    prove every each: plain_spectrum.Spectrum {
      if powers.has_bins(each) {
        gaps_below(each, spacing, end_of_gap + 1)
            - gaps_below(each, spacing, last_before(n, spacing, low, high) + 1)
          == powers.total_to(u32(end_of_gap)) - powers.total_to(u32(before_gap))
      }
    } by {
      one_more_gap(each, spacing, n, low, high, before_gap)
    }
  }

  prove every each: plain_spectrum.Spectrum {
    if powers.has_bins(each) {
      in_gaps == gaps_below(each, spacing, high + 1) - gaps_below(each, spacing, low + 1)
    }
  } by {
    last_gap_ends_the_band(each, spacing, low, high)
  }

  in_gaps < (powers.total_to(u32(high)) - powers.total_to(u32(low))) / 3
}
