// Finds the pitch of a window, by how well its low frequencies match a delayed copy of themselves.

must not panic

part proofs/lemmas/pitch

import cpu/simd512
import ./correlation {
  Bounds, Correlation, Lag, Smoothed, lag_slots, longest_lag, perfect, shortest_lag,
}
import ./fixed { log2, octave }
import ./frame { Pitch, Window, highest_pitch, largest_glide }
import ./plain/pitch as plain { Correlations, pitch_at, score_at }
import ./proofs/lemmas/vectors
import ./rumble { lowest_within_reach }

// A window that correlates less than this has no pitch. Speech gets the benefit of the doubt where
// it carries on a pitch that was just heard.
const least_to_start = 600
const least_to_continue = 480

// Every multiple of a period matches too, so each octave down has to match better by this much.
const cost_of_lower_octave = 40

// A sudden fall has to match better still. A leap upward is free, since the last pitch may be a
// fraction of the new one, and would then go on matching for as long as the voice lasts.
const cost_of_fall = 50

// Returns none if the window isn't periodic. `previous` is the answer for 40 ms earlier.
//
// The answer is the peak with the best score, or the shortest lag of those that tie. Lags are tried
// from the most promising down, until none that's left could match the best.
pub simd fn estimate(window: Window, previous: Pitch?) -> Pitch? {
  claim same as plain.estimate

  simd512.enable()
  smoothed = correlation.smooth(window)
  spec all = plain.correlate(plain.smooth(window))
  proof same_correlations(smoothed, plain.smooth(window), all)
  var hopes = hopes_of(correlation.bounds(smoothed), previous, proof_only(all)), known = Known {}
  var best: Pitch? = none, best_score = 1, best_lag = 0
  for _tried in 0..lag_slots {
    invariant known.is_right_for(smoothed)
      and are_hopes(hopes)
      and count_hopes(hopes, lag_slots) <= lag_slots - _tried
    invariant best == pitch_at(all, best_lag)
      and best_score == max(score_at(all, best_lag, previous), 1)
      and (best_lag == 0 or best_score > 1)

    // Each lag either still has a hope that's at least its score, or is no better than the best.
    invariant every slot in 0..lag_slots {
      is_covered(
        score_at(all, shortest_lag + slot, previous),
        shortest_lag + slot,
        hopes[slot],
        best_score,
        best_lag,
      )
    }

    spec hoped = hopes
    var top = u32(0)
    for _at, hope in hopes {
      invariant every slot in 0.._at { hopes[slot] <= top }

      top = max(top, hope)
    }

    if top / lag_slots < best_score { break }
    for slot in 0..lag_slots {
      hopes[slot] = if hopes[slot] == top { 0 } else { hopes[slot] }
    }

    proof one_hope_is_gone(hoped, hopes, top, lag_slots)

    // Only the lags in this range have any hope.
    lag = shortest_lag + top % lag_slots
    if not (shortest_lag < lag < longest_lag) { break }
    (before, here, after) =
      (known.at(smoothed, lag - 1), known.at(smoothed, lag), known.at(smoothed, lag + 1))
    prove before == all[lag - 1] and here == all[lag] and after == all[lag + 1]
    proof scores_as_plain(all, lag, previous)
    peak = peak_at(lag, before, here, after) else continue
    continues = previous is some(pitch) and (peak.pitch - pitch).abs() <= largest_glide
    if peak.height < if continues { least_to_continue } else { least_to_start } { continue }

    falls = previous is some(pitch) and peak.pitch < pitch - largest_glide
    score = fair_height(peak) + octave_bonus(peak.pitch) - if falls { cost_of_fall } else { 0 }
    if score > best_score or (score == best_score and lag < best_lag) {
      (best, best_score, best_lag) = (peak.pitch, score, lag)
    }
  }

  proof no_hope_is_left(hopes, lag_slots)
  proof best_is_plain(all, previous, hopes, best_score, best_lag)
  best
}

// Gives a high pitch back the part of its mismatch that came from taking the rumble out.
inline fn fair_height(peak: Peak) -> Int {
  if peak.pitch < lowest_within_reach { return peak.height }
  peak.height + (perfect - peak.height.clamp(0, perfect)) / 4
}

inline fn octave_bonus(pitch: Pitch) -> Int { cost_of_lower_octave * pitch / octave }

// The exact correlations that have been worked out so far.
type Known {
  values: [Correlation; lag_slots] = [0; lag_slots],
  is_known: [Bool; lag_slots] = [false; lag_slots],
}

inline fn Known.at(edit self, smoothed: Smoothed, lag: Lag) -> Correlation {
  claim if (old self).is_right_for(smoothed) {
    @is_right_for(smoothed) and result == plain.correlation_at(smoothed, lag)
  }

  slot = lag - shortest_lag
  if not @is_known[slot] {
    (@values[slot], @is_known[slot]) = (correlation.exact(smoothed, lag), true)
  }

  @values[slot]
}

// Stands in for a missing last pitch, so that the loop below needs no branch for it. It's more than
// a glide below the lowest pitch, so no lag can carry it on or fall from it.
const no_pitch = -2 * largest_glide

// Returns the highest score that each lag could have, or 0 if it can't be the answer. The lag's
// slot is in the low bits.
inline fn hopes_of(
  bounds: Bounds,
  previous: Pitch?,
  all: ProofOnly<Correlations>,
) -> [u32; lag_slots] {
  proved require are_within(all, bounds)
  claim are_hopes(result)
  claim every slot in 0..lag_slots {
    result[slot] / lag_slots >= score_at(all, shortest_lag + slot, previous)
  }

  last = i16(previous else no_pitch)
  var scores = [u16(0); lag_slots]
  for slot in 0..lag_slots {
    invariant every done in 0..slot { is_hope(scores[done], all, done, previous) }

    proof peak_is_bounded(all, slot)
    (before, after) = (max(slot - 1, 0), min(slot + 1, lag_slots - 1))
    high = bounds.high[slot]
    can_peak = (high > bounds.low[before]) & (high >= bounds.low[after])

    // A parabola's top is above its middle point by at most an eighth of its sides' difference.
    spread =
      max(bounds.high[before], bounds.high[after]) - min(bounds.low[before], bounds.low[after])
    height = high + (spread >> 3)
    must_fall = ranges.highest[slot] < last - largest_glide
    can_continue = (not must_fall) & (ranges.lowest[slot] <= last + largest_glide)
    least: i16 = if can_continue { least_to_continue } else { least_to_start }
    can_be_high = ranges.highest[slot] >= lowest_within_reach
    fair = height + if can_be_high { max(perfect - height, 0) / 4 } else { 0 }
    score = fair + ranges.bonuses[slot] - if must_fall { i16(cost_of_fall) } else { 0 }
    scores[slot] = if can_peak & (height >= least) { u16(max(score, 0)) } else { 0 }
  }

  var hopes = [u32(0); lag_slots]
  for slot in 0..lag_slots { hopes[slot] = u32(scores[slot]) * lag_slots + u32(slot) }
  hopes
}

// The pitches that a peak at each lag can have, and the most that they add to its score. A lag
// that can't have a peak has a bonus that cancels any height.
data Ranges { lowest: [i16; lag_slots], highest: [i16; lag_slots], bonuses: [Bonus; lag_slots] }
type Bonus = i16 where -2048 <= it <= 2048

const ranges = make_ranges()

fn make_ranges() -> Ranges {
  var all = Ranges { lowest: [0; lag_slots], highest: [0; lag_slots], bonuses: [-2048; lag_slots] }
  for lag in shortest_lag + 1..longest_lag {
    all.lowest[lag - shortest_lag] = i16(pitch_of(256 * lag + 128))
    all.highest[lag - shortest_lag] = i16(pitch_of(256 * lag - 128))
    all.bonuses[lag - shortest_lag] = i16(octave_bonus(pitch_of(256 * lag - 128)))
  }

  all
}

data Peak { pitch: Pitch, height: Int }

// Fits a parabola to three neighboring correlations, if the middle one is the highest.
fn peak_at(lag: Lag, before: Correlation, here: Correlation, after: Correlation) -> Peak? {
  if here <= before or here < after { return none }

  shift = 128 * (after - before) / (2 * here - before - after)
  Peak { pitch: pitch_of(256 * lag + shift), height: here + (after - before) * shift / 1024 }
}

// The period is in 256ths of a sample. A voice that's just outside the range gets the nearest pitch
// inside it.
inline fn pitch_of(period: Int) -> Pitch {
  (log2(256 * frame.sample_rate / 60) - log2(period)).clamp(0, highest_pitch)
}
