// Why the rows of sinusoids are the model's, and are played as the model plays them.

part of synthesis

spec fn Sound.is_for(self, described: Frame) -> Bool {
  opaque
  @frame == described
    and @harmonic_count == (if described.level == 0 { 0 } else { count_of(described, :harmonic) })
    and @band_count == (if described.level == 0 { 0 } else { count_of(described, :noise) })
    and (every row in 0..harmonic_rows {
      are_amplitudes(@harmonics[row], described, :harmonic, row)
    })
    and (every row in 0..harmonic_rows { are_phases(@phases[row], described, row) })
    and every row in 0..noise_rows { are_amplitudes(@noise[row], described, :noise, row) }
}

spec fn are_amplitudes(
  amplitudes: [Amplitude; row_size],
  described: Frame,
  kind: Kind,
  row: Int,
) -> Bool {
  opaque
  every k in 0..row_size {
    amplitudes[k] == amplitude_of(described, kind, row_size * row + k)
  }
}

spec fn are_phases(phases: [Phase; row_size], described: Frame, row: Int) -> Bool {
  opaque
  every k in 0..row_size {
    amplitude_of(described, :harmonic, row_size * row + k) == 0
      or phases[k] == phase_of(described, row_size * row + k)
  }
}

spec fn row_height(described: Frame, kind: Kind, n: Int) -> Int {
  if is_heard(described, kind, n) { height_of(described, kind, n) } else { absent }
}

spec fn are_heights(heights: Heights, described: Frame, kind: Kind, row: Int) -> Bool {
  opaque
  every k in 0..row_size {
    heights[k] == row_height(described, kind, row_size * row + k)
  }
}

spec fn are_gains(gains: [LaneGain; row_size], described: Frame, kind: Kind, row: Int) -> Bool {
  opaque
  every k in 0..row_size { gains[k] == gain_of(described, kind, row_size * row + k) }
}

// The rows of harmonics come first, and then those of noise.
spec fn kind_in(row: Int, voiced_rows: Int) -> Kind {
  if row < voiced_rows { :harmonic } else { :noise }
}

spec fn row_in(row: Int, voiced_rows: Int) -> Int {
  if row < voiced_rows { row } else { row - voiced_rows }
}

spec fn power_before(described: Frame, row: Int, voiced_rows: Int) -> Int {
  power_of(described, :harmonic, row_size * min(row, voiced_rows))
    + power_of(described, :noise, row_size * max(row - voiced_rows, 0))
}

spec fn squares(gains: [LaneGain], count: Int) -> Int {
  require 0 <= count <= gains.size

  if count == 0 {
    0
  } else {
    squares(gains, count - 1) + Int(gains[count - 1]) * gains[count - 1]
  }
}

proof fn harmonics_are_right(
  described: Frame,
  row: Int,
  frequencies: Frequencies,
  heights: Heights,
  phases: [Phase; row_size],
) {
  spec spacing = frame.fundamental(described.pitch)
  spec cosines = envelope.cosines_at(frequencies)

  require 0 <= row < harmonic_rows
  require every k in 0..row_size {
    frequencies[k] == u32(row_size * row + k + 1) *% u32(spacing)
  }

  require heights == raised(
    envelope.heights_at(described.shape, cosines),
    log2(spacing) / 2,
    count_of(described, :harmonic) - row_size * row,
  )
  require phases == envelope.phases_at(described.shape, frequencies)

  claim are_heights(heights, described, :harmonic, row) and are_phases(phases, described, row)

  prove every k in 0..row_size {
    n = row_size * row + k
    heights[k] == row_height(described, :harmonic, n)
      and (not is_heard(described, :harmonic, n) or phases[k] == phase_of(described, n))
  } by {
    if is_heard(described, :harmonic, row_size * row + k) {
      envelope.height_is_plain(described.shape, cosines, frequencies, k)
    }
  }
}

fn middles_of(row: Int) -> Frequencies {
  require 0 <= row < noise_rows

  var middles = [u32(0); row_size]
  for k in 0..row_size {
    middles[k] = bands[row].lowest_steps[k] +% (3 * band_width / 2)
  }

  middles
}

// The build checks the table of cosines.
type CheckedBands { are_right: Bool }
  claim if @are_right {
    every row in 0..noise_rows {
      envelope.is_basis(band_cosines[row], middles_of(row), 1 << 30)
    }
  }

const checked_bands = check_bands()

fn check_bands() -> CheckedBands {
  CheckedBands {
    are_right: every row in 0..noise_rows {
      envelope.has_cosines(band_cosines[row], middles_of(row))
    },
  }
}

proof fn bands_count_down(row: Int, k: Int) {
  require 0 <= row < noise_rows, 0 <= k < row_size, row_size * row + k < noise_bands
  claim bands[row].lowest_steps[k] == band_width * (noise_bands - 1 - row_size * row - k)
}

proof fn noise_is_right(checked: CheckedBands, described: Frame, row: Int, heights: Heights) {
  require checked.are_right, 0 <= row < noise_rows
  require heights == raised(
    envelope.heights_at(described.shape, band_cosines[row]),
    log2(band_width) / 2,
    count_of(described, :noise) - row_size * row,
  )
  claim are_heights(heights, described, :noise, row)

  prove envelope.is_basis(band_cosines[row], middles_of(row), 1 << 30)
  prove every k in 0..row_size {
    heights[k] == row_height(described, :noise, row_size * row + k)
  } by {
    if is_heard(described, :noise, row_size * row + k) {
      envelope.height_is_plain(described.shape, band_cosines[row], middles_of(row), k)
    }
  }
}

spec fn is_highest(top: Int, heights: [Heights]) -> Bool {
  (every row in 0..heights.size {
    every k in 0..row_size { heights[row][k] <= top }
  })
    and (top == absent or any row in 0..heights.size {
      any k in 0..row_size { heights[row][k] == top }
    })
}

proof fn highest_is_top(described: Frame, heights: [Heights], voiced_rows: Int, top: Int) {
  require is_highest(top, heights), 0 <= voiced_rows <= heights.size
  require row_size * voiced_rows >= count_of(described, :harmonic),
    row_size * (heights.size - voiced_rows) >= count_of(described, :noise)
  require every row in 0..heights.size {
    are_heights(heights[row], described, kind_in(row, voiced_rows), row_in(row, voiced_rows))
  }

  claim top == sounds.top_of(described)

  prove every n in 0..count_of(described, :harmonic) {
    height_of(described, :harmonic, n) <= top
  } by {
    prove heights[n / row_size][n % row_size] == row_height(described, :harmonic, n)
  }

  prove every n in 0..count_of(described, :noise) { height_of(described, :noise, n) <= top } by {
    prove are_heights(heights[voiced_rows + n / row_size], described, :noise, n / row_size)
  }
}

proof fn gains_are_right(
  described: Frame,
  kind: Kind,
  row: Int,
  heights: Heights,
  top: Height,
  gains: [LaneGain; row_size],
) {
  require row >= 0, are_heights(heights, described, kind, row), top == sounds.top_of(described)
  require every k in 0..row_size { gains[k] == lane_attenuation((top - heights[k]).abs()) }
  claim are_gains(gains, described, kind, row)
  claim power_of(described, kind, row_size * row + row_size)
    == power_of(described, kind, row_size * row) + squares(gains, row_size)

  prove every k in 0..row_size { gains[k] == gain_of(described, kind, row_size * row + k) } by {
    fixed.lanes_attenuate_alike((top - heights[k]).abs())
  }
}

proof fn power_gives_scale(described: Frame, voiced_rows: Int, used_rows: Int, power: Int) {
  require 0 <= voiced_rows <= used_rows,
    power == power_before(described, used_rows, voiced_rows),
    0 <= power < 1 << 60
  require row_size * voiced_rows >= count_of(described, :harmonic),
    row_size * (used_rows - voiced_rows) >= count_of(described, :noise)
  claim scale_for(described.level, power) == sounds.scale_of(described)

  scaling.the_rest_have_no_power(described, :harmonic, row_size * voiced_rows)
  scaling.the_rest_have_no_power(described, :noise, row_size * (used_rows - voiced_rows))
  prove power == sounds.whole_power_of(described)
}

proof fn gains_scale(
  described: Frame,
  kind: Kind,
  row: Int,
  gains: [LaneGain; row_size],
  scale: LaneGain,
) {
  require described.level > 0,
    are_gains(gains, described, kind, row),
    scale == sounds.scale_of(described)
  claim are_amplitudes(scaled(gains, scale), described, kind, row)
}

pub spec fn Synthesizer.state(self) -> State {
  State {
    last: @last.frame,
    cycle: @cycle,
    noise_phases: lowest_first(@noise_phases),
    random: @random,
  }
}

spec fn lowest_first(rows: [[Phase; row_size]; noise_rows]) -> [Phase; noise_bands] {
  opaque

  claim every band in 0..noise_bands {
    result[band] == rows[(noise_bands - 1 - band) / row_size][(noise_bands - 1 - band) % row_size]
  }

  var phases = [u32(0); noise_bands]
  for band in 0..noise_bands {
    phases[band] = rows[(noise_bands - 1 - band) / row_size][(noise_bands - 1 - band) % row_size]
  }

  phases
}

spec fn is_voice(voice: Voice, from: Sound, to: Sound, ends: Ends, cycle: Phase) -> Bool {
  from.is_for(voice.from)
    and to.is_for(voice.to)
    and cycle == voice.cycle
    and voice.is_at_start == (ends != :last)
    and voice.is_at_end == (ends != :first)
}

spec fn is_joined(
  group: Group,
  voice: Voice,
  before: [Phase; row_size],
  after: [Phase; row_size],
  row: Int,
  k: Int,
) -> Bool {
  0 <= row < harmonic_rows
    and 0 <= k < row_size
    and group.partial(k)
      == playing.joined(voice, row_size * row + k, group.from[k], group.to[k], before[k], after[k])
}

proof fn harmonics_are_alike(
  voice: Voice,
  from: Sound,
  to: Sound,
  ends: Ends,
  row: Int,
  group: Group,
  size: Int,
) {
  require is_voice(voice, from, to, ends, voice.cycle)
  require 0 <= row < harmonic_rows, 0 <= size <= row_size, row_size * row + size <= max_harmonics
  require group.from == (if ends != :last { from.harmonics[row] } else { [0; row_size] })
  require group.to == (if ends != :first { to.harmonics[row] } else { [0; row_size] })
  require every k in 0..row_size {
    is_joined(group, voice, from.phases[row], to.phases[row], row, k)
  }

  claim every k in 0..size {
    adding.are_alike(group.first(size)[k], harmonics_of(voice)[row_size * row + k])
  } by {
    prove are_amplitudes(from.harmonics[row], voice.from, :harmonic, row)
      and are_phases(from.phases[row], voice.from, row)
    prove are_amplitudes(to.harmonics[row], voice.to, :harmonic, row)
      and are_phases(to.phases[row], voice.to, row)
    adding.harmonic_is_alike(voice, row_size * row + k, from.phases[row][k], to.phases[row][k])
  }
}

// Band n's factor and term do the work of all the draws up to its own.
proof fn draws_are_skipped(random: u32, n: Int) {
  require 0 <= n < noise_bands
  claim playing.drawn(random, noise_bands - n) == random *% factor_of(n) +% term_of(n)
  decreases noise_bands - n

  if n < noise_bands - 1 {
    draws_are_skipped(random, n + 1)
    jumps_grow(n)
    one_more_draw(random, factor_of(n + 1), term_of(n + 1))
  }
}

spec fn factor_of(n: Int) -> u32 {
  require 0 <= n < noise_bands

  bands[n / row_size].factors[n % row_size]
}

spec fn term_of(n: Int) -> u32 {
  require 0 <= n < noise_bands

  bands[n / row_size].terms[n % row_size]
}

proof fn jumps_grow(n: Int) {
  require 0 <= n < noise_bands - 1
  claim factor_of(n) == factor_of(n + 1) *% 1_664_525
    and term_of(n) == term_of(n + 1) *% 1_664_525 +% 1_013_904_223
}

proof fn one_more_draw(random: u32, factor: u32, term: u32) {
  claim (random *% factor +% term) *% 1_664_525 +% 1_013_904_223
    == random *% (factor *% 1_664_525) +% (term *% 1_664_525 +% 1_013_904_223)
}

spec fn is_noise_step(step: Phase, state: State, n: Int) -> Bool {
  not (0 <= n < noise_bands) or step == playing.noise_step(state, noise_bands - 1 - n)
}

proof fn step_is_right(state: State, row: Int, k: Int, random: u32, step: Phase) {
  require 0 <= row < noise_rows, 0 <= k < row_size
  require random == state.random *% bands[row].factors[k] +% bands[row].terms[k]
  require step == bands[row].lowest_steps[k] +% u32((u64(random) * (3 * band_width)) >> 32)
  claim is_noise_step(step, state, row_size * row + k)

  if row_size * row + k < noise_bands {
    draws_are_skipped(state.random, row_size * row + k)
    bands_count_down(row, k)
  }
}

spec fn are_noise_phases(phases: [Phase; row_size], all: [Phase; noise_bands], row: Int) -> Bool {
  opaque
  every k in 0..row_size {
    not (0 <= row_size * row + k < noise_bands)
      or phases[k] == all[noise_bands - 1 - row_size * row - k]
  }
}

proof fn rows_are_lowest_first(rows: [[Phase; row_size]; noise_rows], all: [Phase; noise_bands]) {
  require every row in 0..noise_rows { are_noise_phases(rows[row], all, row) }
  claim lowest_first(rows) == all
}

proof fn phases_move_on(state: State, row: Int, group: Group, phases: [Phase; row_size]) {
  require 0 <= row < noise_rows, are_noise_phases(group.phase, state.noise_phases, row)
  require every k in 0..row_size { is_noise_step(group.step[k], state, row_size * row + k) }
  require every k in 0..row_size { phases[k] == end_phase(group.phase[k], group.step[k], 0) }
  claim are_noise_phases(phases, playing.noise_phases_after(state), row)
}

proof fn bands_are_alike(
  state: State,
  last: Sound,
  next: Sound,
  row: Int,
  group: Group,
  size: Int,
) {
  spec noise = adding.backward(playing.noise_of(state, next.frame))

  require last.is_for(state.last), next.is_for(next.frame)
  require 0 <= row < noise_rows, 0 <= size <= row_size, row_size * row + size <= noise_bands
  require group.from == last.noise[row], group.to == next.noise[row], group.glide == [0; row_size]
  require are_noise_phases(group.phase, state.noise_phases, row)
  require every k in 0..row_size { is_noise_step(group.step[k], state, row_size * row + k) }

  claim every k in 0..size { group.first(size)[k] == noise[row_size * row + k] } by {
    prove are_amplitudes(group.from, state.last, :noise, row)
      and are_amplitudes(group.to, next.frame, :noise, row)
  }
}

proof fn the_last_bands_are_silent(state: State, last: Sound, next: Sound, count: Int) {
  require last.is_for(state.last),
    next.is_for(next.frame),
    count == max(last.band_count, next.band_count)
  claim every n in count..noise_bands {
    adding.is_silent(adding.backward(playing.noise_of(state, next.frame))[n])
  }
}
