// Why the search finds the plain version's pitch, though it leaves most lags out.

part of pitch

proof fn same_correlations(smoothed: Smoothed, plain_smoothed: plain.Smoothed, all: Correlations) {
  require every i in 0..plain_smoothed.size { smoothed[i] == plain_smoothed[i] }
  require every lag in shortest_lag..longest_lag + 1 {
    all[lag] == plain.correlation_at(plain_smoothed, lag)
  }

  claim every lag in shortest_lag..longest_lag + 1 {
    all[lag] == plain.correlation_at(smoothed, lag)
  } by {
    early = (138 - lag) / 2
    vectors.dot_scales(plain_smoothed, smoothed, 1, 0, early, early, 240)
    vectors.dot_scales(plain_smoothed, smoothed, 1, 0, early, early + lag, 240)
    vectors.dot_scales(plain_smoothed, smoothed, 1, 0, early + lag, early + lag, 240)
  }
}

spec fn Known.is_right_for(self, smoothed: Smoothed) -> Bool {
  every slot in 0..lag_slots {
    not @is_known[slot] or @values[slot] == plain.correlation_at(smoothed, shortest_lag + slot)
  }
}

spec fn are_within(all: Correlations, bounds: Bounds) -> Bool {
  every lag in shortest_lag..longest_lag + 1 {
    bounds.low[lag - shortest_lag] <= all[lag] <= bounds.high[lag - shortest_lag]
  }
}

spec fn can_peak_at(slot: Int) -> Bool { shortest_lag < shortest_lag + slot < longest_lag }

spec fn is_hope(hope: Int, all: Correlations, slot: Int, previous: Pitch?) -> Bool {
  hope >= score_at(all, shortest_lag + slot, previous) and (hope == 0 or can_peak_at(slot))
}

spec fn are_hopes(hopes: [u32; lag_slots]) -> Bool {
  every slot in 0..lag_slots {
    (hopes[slot] == 0 or hopes[slot] % lag_slots == slot)
      and (hopes[slot] < lag_slots or can_peak_at(slot))
  }
}

spec fn is_covered(score: Int, lag: Int, hope: u32, best_score: Int, best_lag: Int) -> Bool {
  score <= hope / lag_slots or score < best_score or (score == best_score and best_lag <= lag)
}

spec fn count_hopes(hopes: [u32; lag_slots], end: Int) -> Int {
  require 0 <= end <= lag_slots
  claim 0 <= result <= end

  if end == 0 {
    0
  } else {
    count_hopes(hopes, end - 1) + if hopes[end - 1] > 0 { 1 } else { 0 }
  }
}

proof fn one_hope_is_gone(before: [u32; lag_slots], after: [u32; lag_slots], top: u32, end: Int) {
  require 0 <= end <= lag_slots, top > 0, before[top % lag_slots] == top
  require every slot in 0..lag_slots {
    after[slot] == if before[slot] == top { 0 } else { before[slot] }
  }

  claim count_hopes(after, end)
    <= count_hopes(before, end) - if top % lag_slots < end { 1 } else { 0 }

  if end > 0 { one_hope_is_gone(before, after, top, end - 1) }
}

proof fn no_hope_is_left(hopes: [u32; lag_slots], end: Int) {
  require 0 <= end <= lag_slots
  claim if count_hopes(hopes, end) == 0 {
    every slot in 0..end { hopes[slot] == 0 }
  }

  if end > 0 { no_hope_is_left(hopes, end - 1) }
}

proof fn best_is_plain(
  all: Correlations,
  previous: Pitch?,
  hopes: [u32; lag_slots],
  best_score: Int,
  best_lag: Int,
) {
  require best_score == max(score_at(all, best_lag, previous), 1), best_lag == 0 or best_score > 1
  require every slot in 0..lag_slots { hopes[slot] / lag_slots < best_score }
  require every slot in 0..lag_slots {
    is_covered(
      score_at(all, shortest_lag + slot, previous),
      shortest_lag + slot,
      hopes[slot],
      best_score,
      best_lag,
    )
  }

  claim best_lag == plain.best_lag(all, previous, longest_lag)
}

proof fn scores_as_plain(all: Correlations, lag: Lag, previous: Pitch?) {
  require shortest_lag < lag < longest_lag
  claim match peak_at(lag, all[lag - 1], all[lag], all[lag + 1]) {
    none => score_at(all, lag, previous) == 0
    some(peak) => pitch_at(all, lag) == some(peak.pitch)
      and score_at(all, lag, previous) == score_of(peak, previous)
  }
}

spec fn score_of(peak: Peak, previous: Pitch?) -> Int {
  continues = previous is some(pitch) and (peak.pitch - pitch).abs() <= largest_glide
  if peak.height < if continues { least_to_continue } else { least_to_start } { return 0 }
  falls = previous is some(pitch) and peak.pitch < pitch - largest_glide
  fair_height(peak) + octave_bonus(peak.pitch) - if falls { cost_of_fall } else { 0 }
}

// The build tries every period that a peak can have.
type CheckedRanges { are_right: Bool }
  claim if @are_right {
    every n in 0..lag_slots * 257 { is_in_range(n / 257, n % 257 - 128) }
  }

const checked_ranges = check_ranges()

fn check_ranges() -> CheckedRanges {
  for n in 0..lag_slots * 257 {
    if not is_in_range(n / 257, n % 257 - 128) { return CheckedRanges { are_right: false } }
  }

  CheckedRanges { are_right: true }
}

fn is_in_range(slot: Int, shift: Int) -> Bool {
  require 0 <= slot < lag_slots, -128 <= shift <= 128

  if not (shortest_lag < shortest_lag + slot < longest_lag) { return ranges.bonuses[slot] == -2048 }
  pitch = pitch_of(256 * (shortest_lag + slot) + shift)
  ranges.lowest[slot] <= pitch <= ranges.highest[slot]
    and octave_bonus(pitch) <= ranges.bonuses[slot]
}

proof fn period_is_in_range(checked: CheckedRanges, slot: Int, shift: Int) {
  require checked.are_right, 0 <= slot < lag_slots, -128 <= shift <= 128
  claim is_in_range(slot, shift)

  n = 257 * slot + shift + 128
  prove is_in_range(n / 257, n % 257 - 128)
}

proof fn parabola_is_bounded(rise: Int, depth: Int) {
  spec shift = 128 * rise / depth

  require depth > 0, -depth <= rise <= depth

  claim -128 <= shift <= 128 and rise * shift / 1024 <= max(rise, -rise) / 8
}

proof fn peak_is_bounded(all: Correlations, slot: Int) {
  spec lag = shortest_lag + slot

  require 0 <= slot < lag_slots

  claim can_peak_at(slot) or ranges.bonuses[slot] == -2048
  claim if plain.peak_in(all, lag) is some(peak) {
    all[lag - 1] < all[lag]
      and all[lag] >= all[lag + 1]
      and peak.height
        <= all[lag] + max(all[lag + 1] - all[lag - 1], all[lag - 1] - all[lag + 1]) / 8
      and ranges.lowest[slot] <= peak.pitch <= ranges.highest[slot]
      and octave_bonus(peak.pitch) <= ranges.bonuses[slot]
  }

  if can_peak_at(slot) and all[lag - 1] < all[lag] and all[lag] >= all[lag + 1] {
    (rise, depth) = (all[lag + 1] - all[lag - 1], 2 * all[lag] - all[lag - 1] - all[lag + 1])
    parabola_is_bounded(rise, depth)
    period_is_in_range(checked_ranges, slot, 128 * rise / depth)
  }
}
