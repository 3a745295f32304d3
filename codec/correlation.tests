import random
import ./helpers { Sound, any_window, window_at }
import ./plain/pitch as plain
import ../speech

fn expect_plain_answers(window: Window) {
  expected = plain.correlate(plain.smooth(window))
  smoothed = smooth(window)
  limits = bounds(smoothed)
  for lag in shortest_lag..=longest_lag {
    expect exact(smoothed, lag) == expected[lag]
    expect limits.low[lag - shortest_lag] <= expected[lag] <= limits.high[lag - shortest_lag]
  }
}

test "any window's correlations are the plain version's, and within their bounds" (window: Window) {
  expect_plain_answers(window)
}

test "so are those of all kinds of sound" (seed: u32) {
  var rng = random.new(seed)
  for sound in Sound.all { expect_plain_answers(any_window(sound, edit rng)) }
}

// Loose bounds would give the same answers, but slowly.
test "a vowel's bounds are close together" {
  limits = bounds(smooth(window_at(speech.held_vowel(:had, 120.0, 1000), 700)))
  for slot in 0..=longest_lag - shortest_lag {
    expect limits.low[slot] < 0 or limits.high[slot] - limits.low[slot] < 25
  }
}

test "an inverse root is within 0.1%" {
  var energy = 1
  while energy < 1 << 30 {
    expect (F64(inverse_root(i32(energy))) * F64(energy).sqrt() / F64(1 << 30) - 1.0).abs() < 0.001
    energy += energy / 2000 + 1
  }
}
