// Measures a window's power at each frequency.

must not panic

import math { tau }
import cpu/simd512
import ./fft { Samples }
import ./fixed { nearest, unit_bits }
import ./frame { Window, window_samples }
import ./waves { row_size }

// Bin k is at k / 512 of the sampling rate, so a frequency's bin is its top nine bits.
pub const bins = fft.points / 2
pub const bin_shift = 32 - 9

// The bins add up to this many times the window's mean square.
pub const power_scale = 144

pub type Power = Int where 0 <= it <= 1 << 54
pub type Spectrum = [Power; bins]

pub simd fn measure(window: Window) -> Spectrum {
  simd512.enable()
  offset = frame.mean(window)
  var samples: Samples = [[0; row_size]; fft.sample_rows]
  for row in 0..fft.sample_rows {
    for k in 0..row_size {
      at = row_size * row + k
      samples[row][k] =
        ((i32(window[at]) - offset) * taper[at] + (1 << (unit_bits - 1))) >> unit_bits
    }
  }

  values = fft.transform(samples)
  var spectrum: Spectrum = [0; bins]
  for row in 0..fft.bin_rows {
    for k in 0..row_size {
      (real, imaginary) = (Int(values[row].real[k]), Int(values[row].imaginary[k]))
      spectrum[row_size * row + k] = (real * real + imaginary * imaginary) >> 8
    }
  }

  spectrum[0] = (Int(values[0].real[0]) * values[0].real[0]) >> 8
  spectrum
}

// Adds up the bins that are above one frequency, and not above another.
pub fn power_between(spectrum: Spectrum, low: Size, high: Size) -> Int {
  claim 0 <= result <= 1 << 62

  var total = 0
  for bin in (low >> bin_shift) + 1..min((high >> bin_shift) + 1, bins) {
    invariant 0 <= total <= bin << 54

    total += spectrum[bin]
  }

  total
}

type Weight = i32 where 0 <= it < 1 << unit_bits
const taper = make_taper()

// A Hann window.
fn make_taper() -> [Weight; window_samples] {
  var weights: [Weight; window_samples] = [0; window_samples]
  for i in 0..window_samples {
    angle = tau * (F64(i) + 0.5) / F64(window_samples)
    weights[i] = i32(nearest(16384.0 * (1.0 - angle.cos()), 0, (1 << unit_bits) - 1))
  }

  weights
}
