// Measures the rumble in a window, which is what changes too slowly to be a voice.

must not panic

import ./frame { Window, window_samples }

// A mean over these 6 ms has 95% of a wave at 30 Hz, and none of one at 163 Hz. A shorter one would
// take so much of the deepest voices that their formants were heard as the pitch.
const widest_reach = 24
type Reach = Int where 0 <= it <= widest_reach

// From this pitch up, which is 320 Hz, a period is within the mean's reach. Taking the mean out
// makes noise oppose itself at those lags, so it spoils a match more than at lower pitches.
pub const lowest_within_reach = 618

// Near the window's ends the reach is shorter, so that it's still the same on both sides.
pub spec fn mean_around(window: Window, at: Int) -> Int {
  opaque

  require 0 <= at < window_samples

  reach = min(widest_reach, min(at, window_samples - 1 - at))
  total = sum_before(window, at + reach + 1) - sum_before(window, at - reach)
  (total + reach).floor_div(2 * reach + 1)
}

spec fn sum_before(window: Window, end: Int) -> Int {
  require 0 <= end <= window_samples

  if end == 0 { 0 } else { sum_before(window, end - 1) + window[end - 1] }
}

// Returns the rumble at each sample. It includes any constant offset.
pub inline fn measure(window: Window) -> Window {
  claim every at in 0..window_samples { result[at] == mean_around(window, at) }

  totals = running_totals(window)
  var means = [i16(0); window_samples]
  for at in 0..widest_reach { means[at] = mean_of(totals[2 * at + 1], at) }

  for at in widest_reach..window_samples - widest_reach {
    means[at] = mean_of(totals[at + widest_reach + 1] - totals[at - widest_reach], widest_reach)
  }

  for at in window_samples - widest_reach..window_samples {
    reach = window_samples - 1 - at
    means[at] = mean_of(totals[window_samples] - totals[at - reach], reach)
  }

  means
}

type Total = i32 where -(window_samples << 15) <= it <= window_samples << 15
type Totals = [Total; window_samples + 1]

spec fn can_be_total(total: Int, count: Int) -> Bool { -32768 * count <= total <= 32767 * count }

inline fn running_totals(window: Window) -> Totals {
  claim every end in 0..window_samples + 1 { result[end] == sum_before(window, end) }
  claim every end in 0..window_samples + 1 {
    every start in 0..end { can_be_total(result[end] - result[start], end - start) }
  }

  var totals: Totals = [0; window_samples + 1], total = i32(0)
  for at, sample in window {
    // This is why 32 bits are enough: each sample moves the total by at most 2^15.
    invariant total == totals[at] and -(at << 15) <= total <= at << 15

    total += sample
    totals[at + 1] = total
  }

  totals
}

// Divides by multiplying, since a vector would do a `/` in floats. The claim shows that it fits.
inline fn mean_of(total: i32, reach: Reach) -> i16 {
  proved require can_be_total(total, 2 * reach + 1)
  claim result == (total + reach).floor_div(2 * reach + 1)

  i16.wrap((Int(total) * shares[reach] + (1 << (share_bits - 1))) >> share_bits)
}

const share_bits = 30
const shares = make_shares()

fn make_shares() -> [i32; widest_reach + 1] {
  var all = [i32(0); widest_reach + 1]
  for reach in 0..widest_reach + 1 { all[reach] = i32((1 << share_bits) / (2 * reach + 1)) }
  all
}
