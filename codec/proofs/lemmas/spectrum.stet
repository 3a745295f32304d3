// Why the running totals are those of the plain version's bins.

part of spectrum

spec fn tapered_at(window: Window, at: Int) -> Int {
  opaque

  require 0 <= at < window_samples

  ((Int(window[at]) - frame.mean(window)) * taper[at] + (1 << (unit_bits - 1))) >> unit_bits
}

proof fn signal_is_plain(window: Window, samples: Samples) {
  require every row in 0..fft.sample_rows {
    every k in 0..row_size { samples[row][k] == tapered_at(window, row_size * row + k) }
  }

  claim fft.flat(samples) == plain.signal_of(window)

  prove every at in 0..window_samples { fft.flat(samples)[at] == plain.signal_of(window)[at] } by {
    prove samples[at / row_size][at % row_size] == tapered_at(window, at)
  }
}

spec fn power_in(values: Complex<fft.bin_limit>, lane: Int, is_bin_0: Bool) -> Int {
  opaque

  require 0 <= lane < row_size

  point = fft.point_in(values, lane)
  (point.real * point.real + if is_bin_0 { 0 } else { point.imaginary * point.imaginary }) >> 8
}

proof fn power_is_plain(values: fft.Bins, signal: [Int], row: Int, lane: Int) {
  require fft.are_bins(values, signal), 0 <= row < fft.bin_rows, 0 <= lane < row_size
  claim power_in(values[row], lane, row == 0 and lane == 0)
    == textbook.power_of(signal, row_size * row + lane)

  prove fft.point_in(values[row], lane)
    == joining.item_of(signal, 0, bins, row_size * row + lane, 0)

  joining.two_bins_are_real(signal, 0, bins)
}

// The bin whose total is kept at a position.
spec fn bin_in(at: Int) -> Int {
  at - at % row_size + 2 * (at % half_row) + at % row_size / half_row
}

spec fn are_running_sums(even: Powers, odd: Powers, sums: [Sum<16>; half_row]) -> Bool {
  sums[0] == even[0] + odd[0]
    and every k in 1..half_row { sums[k] == sums[k - 1] + even[k] + odd[k] }
}

proof fn sums_are_plain(
  each: plain.Spectrum,
  even: Powers,
  odd: Powers,
  sums: [Sum<16>; half_row],
  row: Int,
) {
  spec start = row_size * row

  require 0 <= row < fft.bin_rows, are_running_sums(even, odd, sums)
  require every k in 0..half_row {
    even[k] == each[start + 2 * k] and odd[k] == each[start + 2 * k + 1]
  }

  claim every k in 0..half_row {
    sum_below(each, start) + sums[k] == sum_below(each, start + 2 * k + 2)
      and sum_below(each, start) + sums[k] - odd[k] == sum_below(each, start + 2 * k + 1)
  }
}

// Each bin so far is at most its lane's peak, and no peak is above all the bins.
spec fn are_peaks(peaks: Powers, each: plain.Spectrum, end: Int) -> Bool {
  opaque
  end <= bins
    and (every bin in 0..end { each[bin] <= peaks[bin % row_size / 2] })
    and every k in 0..half_row { peaks[k] <= (each.max() else 0) }
}

proof fn peak_is_plain(peaks: Powers, each: plain.Spectrum, peak: Int) {
  require are_peaks(peaks, each, bins), every k in 0..half_row { peaks[k] <= peak }
  require peak == 0 or any k in 0..half_row { peaks[k] == peak }
  claim peak == (each.max() else 0)
}
