// Measures a window's power at each frequency.

must not panic

part proofs/lemmas/spectrum

import math { tau }
import cpu/simd512
import ./fft { Complex, Samples }
import ./fixed { nearest, unit_bits }
import ./frame { Window, window_samples }
import ./lanes { row_size }
import ./plain/spectrum as plain { sum_below }
import ./proofs/lemmas/joining
import ./proofs/models/textbook

// Bin k is at k / 512 of the sampling rate, so a frequency's bin is its top nine bits.
pub const bins = fft.points / 2
pub const bin_shift = 32 - 9

// The bins add up to this many times the window's mean square.
pub const power_scale = 144

const largest_power = 3 << 52
pub type Power = Int where 0 <= it <= largest_power
pub type Total = Int where -(1 << 54) <= it < 1 << 62

// Everything that reads a spectrum wants the sum of some bins, so it's kept as running totals. Each
// row of them has its even bins before its odd ones.
pub type Spectrum { totals: [Total; bins], pub readonly peak: Power }

const half_row = row_size / 2

pub type Bin = u32 where it < bins

// Adds up the bins from the first to this one.
pub inline fn Spectrum.total_to(self, bin: Bin) -> Total {
  @totals[(bin & 0xf0) | ((bin & 1) << 3) | ((bin >> 1) & 7)]
}

// Says that the totals and the peak are those of these bins.
pub spec fn Spectrum.has_bins(self, each: plain.Spectrum) -> Bool {
  @peak == (each.max() else 0)
    and every bin in u32(0)..bins { @total_to(bin) == sum_below(each, bin + 1) }
}

// The harm to rule out is a band whose power is negative, or has wrapped.
pub proof fn a_band_has_a_power_that_fits(window: Window, low: Bin, high: Bin) {
  require low <= high
  claim 0 <= measure(window).total_to(high) - measure(window).total_to(low) <= 1 << 62
}

pub simd fn measure(window: Window) -> Spectrum {
  claim result.has_bins(plain.measure(window))

  simd512.enable()
  values = fft.transform(tapered(window))
  spec each = plain.measure(window)
  proof signal_is_plain(window, tapered(window))
  var totals: [Total; bins] = [0; bins]
  var peaks: [Power; half_row] = [0; half_row], before: Totals = [0; half_row]
  for row in 0..fft.bin_rows {
    invariant before.all(total => 0 <= total <= row * row_size * largest_power)
    invariant every k in 0..half_row { before[k] == sum_below(each, row_size * row) }
    invariant every at in 0..row_size * row { totals[at] == sum_below(each, bin_in(at) + 1) }

    (even, odd) = (powers(values[row], 0, row == 0), powers(values[row], 1, false))
    prove every k in 0..half_row {
      even[k] == each[row_size * row + 2 * k] and odd[k] == each[row_size * row + 2 * k + 1]
    } by {
      power_is_plain(values, plain.signal_of(window), row, 2 * k)
      power_is_plain(values, plain.signal_of(window), row, 2 * k + 1)
    }

    for k in 0..half_row { peaks[k] = max(peaks[k], max(even[k], odd[k])) }

    sums = running_sums(even, odd)
    proof sums_are_plain(each, even, odd, sums, row)
    for k in 0..half_row { totals[row_size * row + k] = before[k] + (sums[k] - odd[k]) }
    for k in 0..half_row { totals[row_size * row + half_row + k] = before[k] + sums[k] }
    for k in 0..half_row { before[k] += sums[half_row - 1] }
  }

  var peak: Power = 0
  for power in peaks { peak = max(peak, power) }
  proof peak_is_plain(peaks, each, peak)
  Spectrum { totals, peak }
}

inline fn tapered(window: Window) -> Samples {
  claim every row in 0..fft.sample_rows {
    every k in 0..row_size { result[row][k] == tapered_at(window, row_size * row + k) }
  }

  offset = frame.mean(window)
  var samples: Samples = [[0; row_size]; fft.sample_rows]
  for row in 0..fft.sample_rows {
    for k in 0..row_size {
      at = row_size * row + k
      product = (i32(window[at]) - offset) * taper[at]
      samples[row][k] = (product + (1 << (unit_bits - 1))) >> unit_bits
    }
  }

  samples
}

type Totals = [Total; half_row]
type Powers = [Power; half_row]

// Returns the powers of every other bin, from `first` on. Bin 0 has no imaginary part of its own.
inline fn powers(values: Complex<fft.bin_limit>, first: Int, has_bin_0: Bool) -> Powers {
  proved require 0 <= first <= 1
  claim every k in 0..half_row {
    result[k] == power_in(values, 2 * k + first, has_bin_0 and k == 0)
  }

  var all: Powers = [0; half_row]
  for k in 0..half_row {
    real = Int(values.real[2 * k + first])
    imaginary = if has_bin_0 and k == 0 { 0 } else { Int(values.imaginary[2 * k + first]) }
    all[k] = (real * real + imaginary * imaginary) >> 8
  }

  all
}

type Sum<n> = Int where 0 <= it <= n * largest_power

// Item k is the sum of both rows' items up to k.
inline fn running_sums(even: Powers, odd: Powers) -> [Sum<16>; half_row] {
  claim are_running_sums(even, odd, result)

  var pairs: [Sum<2>; half_row] = [0; half_row]
  for k in 0..half_row { pairs[k] = even[k] + odd[k] }
  widened(widened(widened(pairs)))
}

// Turns sums of the last n bins into sums of the last 2n.
inline fn widened<n>(sums: [Sum<n>; half_row]) -> [Sum<2 * n>; half_row] {
  var wider: [Sum<2 * n>; half_row] = [0; half_row]
  for k in 0..half_row {
    wider[k] = sums[k] + if k >= n / 2 { sums[k - n / 2] } else { 0 }
  }

  wider
}

type Weight = i32 where 0 <= it < 1 << unit_bits
const taper = make_taper()

// A Hann window.
fn make_taper() -> [Weight; window_samples] {
  var weights: [Weight; window_samples] = [0; window_samples]
  for i in 0..window_samples {
    angle = tau * (F64(i) + 0.5) / F64(window_samples)
    weights[i] = i32(nearest(16384.0 * (1.0 - angle.cos()), 0, (1 << unit_bits) - 1))
  }

  weights
}
