// Why the rows of sinusoids are the model's.

part of synthesis

spec fn Sound.is_for(self, described: Frame) -> Bool {
  opaque
  @frame == described
    and @harmonic_count == (if described.level == 0 { 0 } else { count_of(described, :harmonic) })
    and @band_count == (if described.level == 0 { 0 } else { count_of(described, :noise) })
    and (every row in 0..harmonic_rows {
      are_amplitudes(@harmonics[row], described, :harmonic, row)
    })
    and (every row in 0..harmonic_rows { are_phases(@phases[row], described, row) })
    and every row in 0..noise_rows { are_amplitudes(@noise[row], described, :noise, row) }
}

spec fn are_amplitudes(
  amplitudes: [Amplitude; row_size],
  described: Frame,
  kind: Kind,
  row: Int,
) -> Bool {
  opaque
  every k in 0..row_size {
    amplitudes[k] == amplitude_of(described, kind, row_size * row + k)
  }
}

spec fn are_phases(phases: [Phase; row_size], described: Frame, row: Int) -> Bool {
  opaque
  every k in 0..row_size {
    amplitude_of(described, :harmonic, row_size * row + k) == 0
      or phases[k] == phase_of(described, row_size * row + k)
  }
}

spec fn row_height(described: Frame, kind: Kind, n: Int) -> Int {
  if is_heard(described, kind, n) { height_of(described, kind, n) } else { absent }
}

spec fn are_heights(heights: Heights, described: Frame, kind: Kind, row: Int) -> Bool {
  opaque
  every k in 0..row_size {
    heights[k] == row_height(described, kind, row_size * row + k)
  }
}

spec fn are_gains(gains: [LaneGain; row_size], described: Frame, kind: Kind, row: Int) -> Bool {
  opaque
  every k in 0..row_size { gains[k] == gain_of(described, kind, row_size * row + k) }
}

// The rows of harmonics come first, and then those of noise.
spec fn kind_in(row: Int, voiced_rows: Int) -> Kind {
  if row < voiced_rows { :harmonic } else { :noise }
}

spec fn row_in(row: Int, voiced_rows: Int) -> Int {
  if row < voiced_rows { row } else { row - voiced_rows }
}

spec fn power_before(described: Frame, row: Int, voiced_rows: Int) -> Int {
  power_of(described, :harmonic, row_size * min(row, voiced_rows))
    + power_of(described, :noise, row_size * max(row - voiced_rows, 0))
}

spec fn squares(gains: [LaneGain], count: Int) -> Int {
  require 0 <= count <= gains.size

  if count == 0 {
    0
  } else {
    squares(gains, count - 1) + Int(gains[count - 1]) * gains[count - 1]
  }
}

proof fn unused_rows_are_silent(described: Frame) {
  claim every row in 0..noise_rows {
    (described.level > 0 and row_size * row < count_of(described, :harmonic))
      or (are_amplitudes([0; row_size], described, :harmonic, row)
        and are_phases([0; row_size], described, row))
  }

  claim every row in 0..noise_rows {
    (described.level > 0 and row_size * row < count_of(described, :noise))
      or are_amplitudes([0; row_size], described, :noise, row)
  }
}

proof fn harmonics_are_right(
  described: Frame,
  row: Int,
  frequencies: Frequencies,
  heights: Heights,
  phases: [Phase; row_size],
) {
  spec spacing = frame.fundamental(described.pitch)
  spec cosines = envelope.cosines_at(frequencies)

  require 0 <= row < harmonic_rows
  require every k in 0..row_size {
    frequencies[k] == u32(row_size * row + k + 1) *% u32(spacing)
  }

  require heights == raised(
    envelope.heights_at(described.shape, cosines),
    log2(spacing) / 2,
    count_of(described, :harmonic) - row_size * row,
  )
  require phases == envelope.phases_at(described.shape, frequencies)

  claim are_heights(heights, described, :harmonic, row) and are_phases(phases, described, row)

  prove every k in 0..row_size {
    n = row_size * row + k
    heights[k] == row_height(described, :harmonic, n)
      and (not is_heard(described, :harmonic, n) or phases[k] == phase_of(described, n))
  } by {
    sounds.heard_below_the_limit(described, row_size * row + k)
    if is_heard(described, :harmonic, row_size * row + k) {
      prove frequencies[k] == sounds.frequency_of(described, :harmonic, row_size * row + k)
      envelope.height_is_plain(described.shape, cosines, frequencies, k)
    }
  }
}

fn middles_of(row: Int) -> Frequencies {
  require 0 <= row < noise_rows

  var middles = [u32(0); row_size]
  for k in 0..row_size {
    middles[k] = bands[row].lowest_steps[k] +% (3 * band_width / 2)
  }

  middles
}

// The build checks the table of cosines.
type CheckedBands { are_right: Bool }
  claim if @are_right {
    every row in 0..noise_rows {
      envelope.is_basis(band_cosines[row], middles_of(row), 1 << 30)
    }
  }

const checked_bands = check_bands()

fn check_bands() -> CheckedBands {
  CheckedBands {
    are_right: every row in 0..noise_rows {
      envelope.has_cosines(band_cosines[row], middles_of(row))
    },
  }
}

proof fn bands_count_down(row: Int, k: Int) {
  require 0 <= row < noise_rows, 0 <= k < row_size, row_size * row + k < noise_bands
  claim bands[row].lowest_steps[k] == band_width * (noise_bands - 1 - row_size * row - k) by {
    cases row
  }
}

proof fn noise_is_right(checked: CheckedBands, described: Frame, row: Int, heights: Heights) {
  require checked.are_right, 0 <= row < noise_rows
  require heights == raised(
    envelope.heights_at(described.shape, band_cosines[row]),
    log2(band_width) / 2,
    count_of(described, :noise) - row_size * row,
  )
  claim are_heights(heights, described, :noise, row)

  prove envelope.is_basis(band_cosines[row], middles_of(row), 1 << 30)
  prove every k in 0..row_size {
    heights[k] == row_height(described, :noise, row_size * row + k)
  } by {
    if is_heard(described, :noise, row_size * row + k) {
      bands_count_down(row, k)
      prove middles_of(row)[k] == sounds.frequency_of(described, :noise, row_size * row + k)
      envelope.height_is_plain(described.shape, band_cosines[row], middles_of(row), k)
    }
  }
}

spec fn is_highest(top: Int, heights: [Heights]) -> Bool {
  (every row in 0..heights.size {
    every k in 0..row_size { heights[row][k] <= top }
  })
    and (top == absent or any row in 0..heights.size {
      any k in 0..row_size { heights[row][k] == top }
    })
}

proof fn highest_is_top(described: Frame, heights: [Heights], voiced_rows: Int, top: Int) {
  require is_highest(top, heights), 0 <= voiced_rows <= heights.size
  require row_size * voiced_rows >= count_of(described, :harmonic),
    row_size * (heights.size - voiced_rows) >= count_of(described, :noise)
  require every row in 0..heights.size {
    are_heights(heights[row], described, kind_in(row, voiced_rows), row_in(row, voiced_rows))
  }

  claim top == sounds.top_of(described)

  prove every n in 0..count_of(described, :harmonic) {
    height_of(described, :harmonic, n) <= top
  } by {
    prove are_heights(heights[n / row_size], described, :harmonic, n / row_size)
    prove heights[n / row_size][n % row_size] == row_height(described, :harmonic, n)
  }

  prove every n in 0..count_of(described, :noise) { height_of(described, :noise, n) <= top } by {
    prove are_heights(heights[voiced_rows + n / row_size], described, :noise, n / row_size)
    prove heights[voiced_rows + n / row_size][n % row_size] == row_height(described, :noise, n)
  }

  sounds.top_is_least(described, top)
  prove every row in 0..heights.size {
    every k in 0..row_size { heights[row][k] <= sounds.top_of(described) }
  } by {
    prove heights[row][k]
      == row_height(described, kind_in(row, voiced_rows), row_size * row_in(row, voiced_rows) + k)
  }
}

proof fn gains_are_right(
  described: Frame,
  kind: Kind,
  row: Int,
  heights: Heights,
  top: Height,
  gains: [LaneGain; row_size],
) {
  require row >= 0, are_heights(heights, described, kind, row), top == sounds.top_of(described)
  require every k in 0..row_size { gains[k] == lane_attenuation((top - heights[k]).abs()) }
  claim are_gains(gains, described, kind, row)
  claim power_of(described, kind, row_size * row + row_size)
    == power_of(described, kind, row_size * row) + squares(gains, row_size)

  prove every k in 0..row_size { gains[k] == gain_of(described, kind, row_size * row + k) } by {
    prove heights[k] == row_height(described, kind, row_size * row + k)
    prove heights[k] <= top
    fixed.lanes_attenuate_alike((top - heights[k]).abs())
  }

  squares_are_powers(described, kind, row_size * row, gains, row_size)
}

proof fn squares_are_powers(
  described: Frame,
  kind: Kind,
  start: Int,
  gains: [LaneGain],
  count: Int,
) {
  require start >= 0,
    0 <= count <= gains.size,
    every k in 0..count { gains[k] == gain_of(described, kind, start + k) }
  claim power_of(described, kind, start + count)
    == power_of(described, kind, start) + squares(gains, count)

  if count > 0 { squares_are_powers(described, kind, start, gains, count - 1) }
}

proof fn power_gives_scale(described: Frame, voiced_rows: Int, used_rows: Int, power: Int) {
  require 0 <= voiced_rows <= used_rows,
    power == power_before(described, used_rows, voiced_rows),
    0 <= power < 1 << 60
  require row_size * voiced_rows >= count_of(described, :harmonic),
    row_size * (used_rows - voiced_rows) >= count_of(described, :noise)
  claim scale_for(described.level, power) == sounds.scale_of(described)

  sounds.the_rest_have_no_power(described, :harmonic, row_size * voiced_rows)
  sounds.the_rest_have_no_power(described, :noise, row_size * (used_rows - voiced_rows))
  prove power == sounds.whole_power_of(described)
  prove vectors.floor_root(power) == fixed.root(power)
}

proof fn gains_scale(
  described: Frame,
  kind: Kind,
  row: Int,
  gains: [LaneGain; row_size],
  scale: LaneGain,
) {
  require described.level > 0,
    are_gains(gains, described, kind, row),
    scale == sounds.scale_of(described)
  claim are_amplitudes(scaled(gains, scale), described, kind, row)

  prove every k in 0..row_size {
    scaled(gains, scale)[k] == amplitude_of(described, kind, row_size * row + k)
  } by {
    sounds.gain_scales(described, kind, row_size * row + k, gains[k], scale)
  }
}
