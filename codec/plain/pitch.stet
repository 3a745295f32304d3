// The plain version of ../pitch.stet, which is proved to give the same answers.

must not panic

import ../fixed { log2, octave }
import ../frame { Pitch, Window, highest_pitch, largest_glide, window_samples }
import ../proofs/lemmas/vectors { dot, floor_root }
import ../rumble { lowest_within_reach }

// These are the periods of 480 Hz and 60 Hz, with one more at each end to show a peak there.
const shortest_lag = 16
const longest_lag = 135
type Lag = Int where shortest_lag <= it <= longest_lag

const compared_samples = 240

// A correlation is 1024 for a perfect match. It's never more, but the type only has the bound that
// follows from the samples' range, which is enough to rule out overflow.
const perfect = 1024
pub type Correlation = Int where -(1 << 50) <= it <= 1 << 50
pub type Correlations = [Correlation; longest_lag + 1]

// A window that correlates less than this has no pitch. Speech gets the benefit of the doubt where
// it carries on a pitch that was just heard.
const least_to_start = 600
const least_to_continue = 480

// Every multiple of a period matches too, so each octave down has to match better by this much.
const cost_of_lower_octave = 40

// A sudden fall has to match better still. A leap upward is free, since the last pitch may be a
// fraction of the new one, and would then go on matching for as long as the voice lasts.
const cost_of_fall = 50

const smoothed_samples = window_samples - 6
pub type SmoothedSample = i32 where -(1 << 16) <= it <= 1 << 16
pub type Smoothed = [SmoothedSample; smoothed_samples]

// Returns none if the window isn't periodic. `previous` is the answer for 40 ms earlier.
pub fn estimate(window: Window, previous: Pitch?) -> Pitch? {
  claim result == best_pitch(correlate(smooth(window)), previous)

  correlations = correlate(smooth(window))
  var best: Pitch? = none, best_score = 0
  for lag in shortest_lag + 1..longest_lag {
    invariant best_score == score_at(correlations, best_lag(correlations, previous, lag), previous)
    invariant best == pitch_at(correlations, best_lag(correlations, previous, lag))

    peak =
      peak_at(lag, correlations[lag - 1], correlations[lag], correlations[lag + 1]) else continue
    continues = previous is some(pitch) and (peak.pitch - pitch).abs() <= largest_glide
    if peak.height < if continues { least_to_continue } else { least_to_start } { continue }

    falls = previous is some(pitch) and peak.pitch < pitch - largest_glide
    score = fair_height(peak)
      + cost_of_lower_octave * peak.pitch / octave
      - if falls { cost_of_fall } else { 0 }
    if score > best_score { (best, best_score) = (peak.pitch, score) }
  }

  best
}

// A voice also matches itself at every multiple of its period, so the harm to rule out is hearing
// it too low. Whatever came before, a much lower pitch only beats a clear one by matching better.
pub proof fn a_lower_pitch_has_to_match_better(all: Correlations, previous: Pitch?, lag: Lag) {
  claim if peak_in(all, lag) is some(clear) and clear.height >= least_to_start {
    peak_in(all, best_lag(all, previous, longest_lag)) is some(chosen)
      and best_pitch(all, previous) == some(chosen.pitch)
      and (chosen.pitch >= clear.pitch - largest_glide or chosen.height > clear.height)
  }

  prove score_at(all, lag, previous)
    <= score_at(all, best_lag(all, previous, longest_lag), previous)
}

// Removes the rumble, which would outweigh the voice at every lag, and most of what's above 1 kHz,
// where harmonics are less steady.
pub fn smooth(window: Window) -> Smoothed {
  claim every i in 0..smoothed_samples { result[i] == smoothed_at(window, i) }

  offsets = rumble.measure(window)
  var smoothed: Smoothed = [0; smoothed_samples]
  for i in 0..smoothed_samples {
    total = i32(window[i])
      + 2 * i32(window[i + 1])
      + 3 * i32(window[i + 2])
      + 4 * i32(window[i + 3])
      + 3 * i32(window[i + 4])
      + 2 * i32(window[i + 5])
      + i32(window[i + 6])
    smoothed[i] = (total >> 4) - offsets[i + 3]
  }

  smoothed
}

// For each lag, compares two stretches that are that far apart, on either side of the middle.
pub fn correlate(smoothed: Smoothed) -> Correlations {
  claim every lag in shortest_lag..longest_lag + 1 { result[lag] == correlation_at(smoothed, lag) }

  energy = running_energy(smoothed)
  var correlations: Correlations = [0; longest_lag + 1]
  for lag in shortest_lag..longest_lag + 1 {
    invariant every done in shortest_lag..lag {
      correlations[done] == correlation_at(smoothed, done)
    }

    early = (smoothed_samples - compared_samples - lag) / 2
    late = early + lag
    var product = 0
    for i in 0..compared_samples {
      invariant product == dot(smoothed, smoothed, early, late, i)

      product += Int(smoothed[early + i]) * smoothed[late + i]
    }

    proof vectors.dots_join(smoothed, smoothed, 0, 0, early, compared_samples)
    proof vectors.dots_join(smoothed, smoothed, 0, 0, late, compared_samples)

    // The roots are rounded up, so that a faint signal can't seem to match better than it does.
    early_root = (energy[early + compared_samples] - energy[early]).isqrt() + 1
    late_root = (energy[late + compared_samples] - energy[late]).isqrt() + 1
    correlations[lag] = perfect * product / (early_root * late_root)
  }

  correlations
}

type Energy = Int where 0 <= it <= smoothed_samples << 32

// Returns the sum of the squares of the samples before each position.
fn running_energy(smoothed: Smoothed) -> [Energy; smoothed_samples + 1] {
  claim every end in 0..smoothed_samples + 1 { result[end] == dot(smoothed, smoothed, 0, 0, end) }
  claim every end in 0..smoothed_samples + 1 {
    every start in 0..end { result[start] <= result[end] }
  }

  var energy: [Energy; smoothed_samples + 1] = [0; smoothed_samples + 1]
  for i, sample in smoothed { energy[i + 1] = energy[i] + Int(sample) * sample }

  energy
}

pub data Peak { pitch: Pitch, height: Int }

// Gives a high pitch back the part of its mismatch that came from taking the rumble out.
inline fn fair_height(peak: Peak) -> Int {
  if peak.pitch < lowest_within_reach { return peak.height }
  peak.height + (perfect - peak.height.clamp(0, perfect)) / 4
}

// Fits a parabola to three neighboring correlations, if the middle one is the highest.
pub fn peak_at(lag: Lag, before: Correlation, here: Correlation, after: Correlation) -> Peak? {
  if here <= before or here < after { return none }

  // The period is in 256ths of a sample.
  shift = 128 * (after - before) / (2 * here - before - after)
  period = 256 * lag + shift
  pitch = log2(256 * frame.sample_rate / 60) - log2(period)

  // A voice that's just outside the range gets the nearest pitch inside it.
  Peak { pitch: pitch.clamp(0, highest_pitch), height: here + (after - before) * shift / 1024 }
}

// The rest is what these functions and the fast ones are both proved to work out.

pub spec fn smoothed_at(window: Window, i: Int) -> Int {
  require 0 <= i < smoothed_samples

  outer = Int(window[i]) + window[i + 6] + 2 * (Int(window[i + 1]) + window[i + 5])
  inner = 3 * (Int(window[i + 2]) + window[i + 4]) + 4 * Int(window[i + 3])
  ((outer + inner) >> 4) - rumble.mean_around(window, i + 3)
}

pub spec fn correlation_at(smoothed: [Int], lag: Int) -> Int {
  opaque
  early = (smoothed_samples - compared_samples - lag) / 2
  late = early + lag
  early_root = floor_root(dot(smoothed, smoothed, early, early, compared_samples)) + 1
  late_root = floor_root(dot(smoothed, smoothed, late, late, compared_samples)) + 1
  perfect * dot(smoothed, smoothed, early, late, compared_samples) / (early_root * late_root)
}

pub spec fn peak_in(all: Correlations, lag: Int) -> Peak? {
  if shortest_lag < lag < longest_lag {
    peak_at(lag, all[lag - 1], all[lag], all[lag + 1])
  } else {
    none
  }
}

pub spec fn pitch_at(all: Correlations, lag: Int) -> Pitch? {
  opaque
  if peak_in(all, lag) is some(peak) { peak.pitch } else { none }
}

// A lag that can't be the answer scores 0.
pub spec fn score_at(all: Correlations, lag: Int, previous: Pitch?) -> Int {
  opaque

  claim result == 0 or (result > 1 and shortest_lag < lag < longest_lag)

  peak = peak_in(all, lag) else return 0
  continues = previous is some(pitch) and (peak.pitch - pitch).abs() <= largest_glide
  if peak.height < if continues { least_to_continue } else { least_to_start } { return 0 }
  falls = previous is some(pitch) and peak.pitch < pitch - largest_glide
  fair_height(peak)
    + cost_of_lower_octave * peak.pitch / octave
    - if falls { cost_of_fall } else { 0 }
}

// The first lag below `end` that has the best score, or 0 if none scores.
pub spec fn best_lag(all: Correlations, previous: Pitch?, end: Int) -> Int {
  claim result == 0 or (result < end and score_at(all, result, previous) > 0)
  claim every lag in 0..end {
    score_at(all, lag, previous) < score_at(all, result, previous)
      or (score_at(all, lag, previous) == score_at(all, result, previous) and result <= lag)
  }

  decreases end

  if end <= 0 { return 0 }
  earlier = best_lag(all, previous, end - 1)
  if score_at(all, end - 1, previous) > score_at(all, earlier, previous) {
    end - 1
  } else {
    earlier
  }
}

pub spec fn best_pitch(all: Correlations, previous: Pitch?) -> Pitch? {
  pitch_at(all, best_lag(all, previous, longest_lag))
}
