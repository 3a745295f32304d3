// Measures how close decoded speech is to the original.
//
// The phases are made up, so comparing waveforms says nothing. This compares what a listener
// notices: the spectrum, the loudness and the pitch. It uses floats, and shares no code with the
// codec, so that it can judge it.

pub module

import math { tau }

const window_samples = 256

// This isn't a multiple of the codec's frame, so the moments between frames are judged too.
const hop_samples = 250

// A moment is a pause if it's this many decibels below the loudest.
const pause_db = 35.0

// A band is masked if it's this many decibels below the strongest at that moment.
const masked_db = 40.0

// The edges of the ear's critical bands from 100 Hz to 3.7 kHz, in bins of 31.25 Hz.
const band_edges = [3, 6, 10, 13, 16, 20, 25, 29, 35, 41, 47, 55, 64, 74, 86, 101, 118]

// Each figure is a mean over the moments at which the original has speech.
pub data Report {
  // The root mean square of the differences between critical bands, in decibels.
  spectral_distance_db: F64,
  // The size of the difference in loudness, in decibels.
  level_error_db: F64,
  // How often a clear pitch comes out within 3%, from 0 to 1. It's none if there was no such pitch.
  pitch_agreement: F64?,
}

// Compares the samples that both have. Returns none if the original has no speech there. A
// constant offset in either recording counts for nothing.
pub fn compare(original: [i16], heard: [i16]) -> Report? {
  var starts = List<Int>()
  for start in 0..=min(original.size, heard.size) - pitch_span by hop_samples { starts.push(start) }

  levels = starts.map(start => level_db(original[start..]))
  loudest = try levels.max()
  starts.retain(start => levels[start / hop_samples] > max(loudest - pause_db, 0.0))
  if starts.is_empty() { return none }

  var distance = 0.0, level_error = 0.0, pitched = 0, agreed = 0
  for start in starts {
    (said, got) = (original[start..], heard[start..])
    distance += spectral_distance_db(said, got)
    level_error += (levels[start / hop_samples] - level_db(got)).abs()
    if period(said, clear_mismatch) is some(meant) {
      pitched += 1
      agreed += Int(
        period(got, rough_mismatch) is some(found) and (found / meant - 1.0).abs() < 0.03
      )
    }
  }

  Report {
    spectral_distance_db: distance / F64(starts.size),
    level_error_db: level_error / F64(starts.size),
    pitch_agreement: if pitched > 0 { F64(agreed) / F64(pitched) } else { none },
  }
}

// This and the functions below look at the moment that their samples start with.
fn level_db(samples: [i16]) -> F64 {
  decibels(1.0 + tapered(samples).sum(x => x * x) / F64(window_samples))
}

fn decibels(power: F64) -> F64 { 10.0 * power.log10() }

// Nobody can hear an offset, so this leaves out the moment's mean. Measuring from the first sample
// keeps an offset out of the rounding too, where it could tip a moment from pause to speech.
fn tapered(samples: [i16]) -> List<F64> {
  var values = List.filled_by(window_samples, i => F64(Int(samples[i]) - samples[0])), total = 0.0
  for i, value in values { total += value * taper(i) }

  // The taper's weights add up to half of its length.
  mean = total / F64(window_samples / 2)
  for i, edit value in values { value = (value - mean) * taper(i) }
  values
}

fn taper(i: Size) -> F64 { 0.5 - 0.5 * turns[i].real }

fn spectral_distance_db(said: [i16], got: [i16]) -> F64 {
  (meant, found) = (bands_db(said), bands_db(got))
  floor = (meant.max() else 0.0) - masked_db
  var total = 0.0
  for band, level in meant {
    total += (max(level, floor) - max(found[band], floor)).powi(2)
  }

  (total / F64(meant.size)).sqrt()
}

fn bands_db(samples: [i16]) -> List<F64> {
  bins = transform(tapered(samples).map(x => Complex { real: x, imaginary: 0.0 }))
  List.filled_by(band_edges.size - 1, band => {
    inside = bins[band_edges[band]..band_edges[band + 1]]
    decibels(1.0 + inside.sum(bin => bin.real * bin.real + bin.imaginary * bin.imaginary))
  })
}

data Complex { real: F64, imaginary: F64 }

const turns = List.filled_by(window_samples, i => {
  angle = tau * F64(i) / F64(window_samples)
  Complex { real: angle.cos(), imaginary: -angle.sin() }
})

// A fast Fourier transform, in Stockham's ordering.
fn transform(take values: List<Complex>) -> List<Complex> {
  var from = values, to = copy from, stride = window_samples / 2
  while stride > 0 {
    for i in 0..window_samples / 2 {
      base = i.round_down(stride)
      (even, odd, turn) = (from[base + i], from[base + i + stride], turns[base])
      real = odd.real * turn.real - odd.imaginary * turn.imaginary
      imaginary = odd.real * turn.imaginary + odd.imaginary * turn.real
      to[i] = Complex { real: even.real + real, imaginary: even.imaginary + imaginary }
      to[window_samples / 2 + i] = Complex {
        real: even.real - real,
        imaginary: even.imaginary - imaginary,
      }
    }

    swap(edit from, edit to)
    stride /= 2
  }

  from
}

const shortest_period = 16
const longest_period = 140
const smoothing = [1.0, 3.0, 6.0, 10.0, 12.0, 12.0, 10.0, 6.0, 3.0, 1.0]
const pitch_span = window_samples + longest_period + smoothing.size
const clear_mismatch = 0.1
const rough_mismatch = 0.3

data Dip { lag: F64, depth: F64 }

// Returns the period in samples, by de Cheveigné and Kawahara's YIN, or none if no lag matches
// better than `allowed`.
fn period(samples: [i16], allowed: F64) -> F64? {
  mismatch = mismatch_by_lag(samples)
  var dips = List<Dip>()
  for lag in shortest_period..longest_period {
    (before, here, after) = (mismatch[lag - 1], mismatch[lag], mismatch[lag + 1])
    if here < before and here <= after {
      shift = 0.5 * (before - after) / (before - 2.0 * here + after)
      dips.push(Dip { lag: F64(lag) + shift, depth: here - 0.25 * (before - after) * shift })
    }
  }

  // Multiples of the period match too, so this takes the first dip that's nearly the deepest.
  deepest = try dips.map(dip => dip.depth).min()
  if deepest > allowed { return none }
  dips.first_where(dip => dip.depth < deepest + 0.05)?.lag
}

// High harmonics would hide a match that's between two lags, so they're smoothed away first.
fn mismatch_by_lag(samples: [i16]) -> [F64; longest_period + 1] {
  var smooth = [0.0; window_samples + longest_period]
  for i, edit value in smooth {
    for k, weight in smoothing { value += weight * F64(samples[i + k]) }
  }

  var mismatch = [1.0; longest_period + 1], total = 1.0
  for lag in 1..=longest_period {
    var squares = 0.0
    for i in 0..window_samples {
      difference = smooth[i] - smooth[i + lag]
      squares += difference * difference
    }

    total += squares
    mismatch[lag] = (1.0 + squares * F64(lag)) / total
  }

  mismatch
}
