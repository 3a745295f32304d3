// Why the batches of 16-bit products add up to the plain sum of the partials.

part of oscillators

pub spec fn Group.partial(self, k: Int) -> Partial {
  require 0 <= k < row_size

  Partial { from: @from[k], to: @to[k], phase: @phase[k], step: @step[k], glide: @glide[k] }
}

pub spec fn Group.first(self, size: Int) -> [Partial] {
  opaque

  require 0 <= size <= row_size
  claim result.size == size and every k in 0..size { result[k] == @partial(k) }

  range_list(0, size).map(k => @partial(k))
}

spec fn Partials.amplitude(self, end: Int, at: Int) -> Int {
  require 0 <= end < 2, 0 <= at < capacity

  (Int(@highs[end][at]) << low_bits) + @lows[end][at]
}

spec fn Partials.angle(self, at: Int, n: Int) -> Int {
  require 0 <= at < capacity

  sinusoids.angle_at(@phases[at], @steps[at], @glides[at], n)
}

// What the arrays hold is these partials, and then a silent one.
pub spec fn Partials.are(self, partials: [Partial]) -> Bool {
  opaque
  partials.size == @count
    and @amplitude(0, @count) == 0
    and @amplitude(1, @count) == 0
    and every at in 0..@count {
      @amplitude(0, at) == partials[at].from
        and @amplitude(1, at) == partials[at].to
        and @phases[at] == partials[at].phase
        and @steps[at] == partials[at].step
        and @glides[at] == partials[at].glide
    }
}

// A sine comes in two parts: the short sine, and the one that's left out at a crest.
spec fn part_of_sine(angle: Int, is_crest: Bool) -> Int {
  position = u16(wrapped(angle) >> 22)
  if not is_crest { short_sine(position) } else if position == crest { 1 } else { 0 }
}

spec fn Partials.value(self, at: Int, n: Int, is_crest: Bool) -> Int {
  opaque
  if 0 <= at < capacity { part_of_sine(@angle(at, n), is_crest) } else { 0 }
}

spec fn Partials.products(self, piece: Int, pair: Int, first: Int, second: Int) -> Int {
  if not (0 <= piece < 4 and 0 <= pair < max_partials / 2) { return 0 }
  first * @piece(piece, 2 * pair) + second * @piece(piece, 2 * pair + 1)
}

// One piece's sum at sample n, over the pairs from `first` to `end`.
spec fn Partials.piece_sum(self, piece: Int, first: Int, end: Int, n: Int, is_crest: Bool) -> Int {
  decreases end - first

  if end <= first { return 0 }
  @piece_sum(piece, first, end - 1, n, is_crest)
    + @products(piece, end - 1, @value(2 * end - 2, n, is_crest), @value(2 * end - 1, n, is_crest))
}

spec fn Partials.both_sums(self, piece: Int, first: Int, end: Int, crest_end: Int, n: Int) -> Int {
  @piece_sum(piece, first, end, n, false) + @piece_sum(piece, first, crest_end, n, true)
}

// Says that a row has the short sines of the pairs before `end`, and the crests before `crest_end`.
spec fn Partials.has_sums(
  self,
  sums: RowSums,
  row: Int,
  first: Int,
  end: Int,
  crest_end: Int,
) -> Bool {
  opaque
  every piece in 0..4 {
    every k in 0..row_size {
      sums[piece][k] == @both_sums(piece, first, end, crest_end, row_size * row + k)
    }
  }
}

spec fn Partials.is_wave(self, wave: Wave, pair: Int, row: Int, is_crest: Bool) -> Bool {
  opaque
  every k in 0..2 * row_size {
    wave[k] == @value(2 * pair + k % 2, row_size * row + k / 2, is_crest)
  }
}

spec fn Partials.is_mask(self, mask: u32, pair: Int, row: Int) -> Bool {
  opaque
  every k in 0..2 * row_size {
    @value(2 * pair + k % 2, row_size * row + k / 2, true) == if has_bit32(mask, k) { 1 } else { 0 }
  }
}

spec fn Partials.has_products(
  self,
  before: Row,
  after: Row,
  wave: Wave,
  pair: Int,
  piece: Int,
) -> Bool {
  opaque
  every k in 0..row_size {
    after[k] == before[k] + @products(piece, pair, wave[2 * k], wave[2 * k + 1])
  }
}

spec fn Partials.has_wave(self, before: RowSums, after: RowSums, wave: Wave, pair: Int) -> Bool {
  every piece in 0..4 {
    @has_products(before[piece], after[piece], wave, pair, piece)
  }
}

proof fn one_more_wave(
  all: Partials,
  before: RowSums,
  after: RowSums,
  wave: Wave,
  row: Int,
  first: Int,
  end: Int,
  crest_end: Int,
  is_crest: Bool,
) {
  spec pair = if is_crest { crest_end } else { end }
  spec next_end = if is_crest { end } else { end + 1 }
  spec next_crest_end = if is_crest { crest_end + 1 } else { crest_end }

  require first <= pair, all.has_sums(before, row, first, end, crest_end)
  require all.is_wave(wave, pair, row, is_crest), all.has_wave(before, after, wave, pair)

  claim all.has_sums(after, row, first, next_end, next_crest_end)

  prove every piece in 0..4 {
    every k in 0..row_size {
      after[piece][k] == all.both_sums(piece, first, next_end, next_crest_end, row_size * row + k)
    }
  } by {
    prove after[piece][k]
      == before[piece][k] + all.products(piece, pair, wave[2 * k], wave[2 * k + 1])
    unfold all.piece_sum(piece, first, pair + 1, row_size * row + k, is_crest)
  }
}

// Says that the oscillator is that partial's, at this row.
spec fn Partials.is_at_row(self, at: Int, row: Int, oscillator: Oscillator) -> Bool {
  opaque
  0 <= at < capacity and oscillator.glide == @glides[at] *% 256 and every k in 0..row_size {
    n = row_size * row + k
    oscillator.phases[k] == wrapped(@angle(at, n))
      and oscillator.strides[k] == wrapped(16 * Int(@steps[at]) + (16 * n + 120) * @glides[at])
  }
}

proof fn first_row_is_right(all: Partials, at: Int, phases: Phases, strides: Phases) {
  spec step = all.steps[at]
  spec glide = all.glides[at]

  require 0 <= at < capacity
  require every k in 0..row_size {
    phases[k] == all.phases[at] +% step *% u32(k) +% glide *% triangles[k]
  }

  require every k in 0..row_size { strides[k] == step *% row_size +% glide *% u32(16 * k + 120) }

  claim all.is_at_row(at, 0, Oscillator { phases, strides, glide: glide *% 256 })
}

proof fn next_row_is_right(all: Partials, at: Int, row: Int, oscillator: Oscillator) {
  spec next = oscillator.at_next_row()

  require row >= 0, 0 <= at < capacity, all.is_at_row(at, row, oscillator)

  claim all.is_at_row(at, row + 1, next)

  prove every k in 0..row_size {
    n = row_size * (row + 1) + k
    next.phases[k] == wrapped(all.angle(at, n))
      and next.strides[k] == wrapped(16 * Int(all.steps[at]) + (16 * n + 120) * all.glides[at])
  } by {
    stepping.one_more_row(all.phases[at], all.steps[at], all.glides[at], row_size * row + k)
  }
}

proof fn wave_is_right(
  all: Partials,
  pair: Int,
  row: Int,
  first: Oscillator,
  second: Oscillator,
  wave: Wave,
  mask: u32,
) {
  spec positions = positions_of(first.phases, second.phases)

  require 0 <= pair < max_partials / 2
  require all.is_at_row(2 * pair, row, first), all.is_at_row(2 * pair + 1, row, second)
  require every k in 0..2 * row_size {
    wave[k] == short_sine(positions[k]) and has_bit32(mask, k) == (positions[k] == crest)
  }

  claim all.is_wave(wave, pair, row, false) and all.is_mask(mask, pair, row)
}

// Says that the masks are those of the pairs before `end`.
spec fn Partials.has_masks(self, crests: [u32], first: Int, end: Int) -> Bool {
  rows * (end - first) <= crests.size
    and every at in 0..rows * (end - first) { @is_mask(crests[at], first + at / rows, at % rows) }
}

// Says that the masks of `count` pairs are right in the rows before `row`, and those of the first
// `done` pairs in that row too.
spec fn Partials.has_row_masks(
  self,
  crests: [u32],
  first: Int,
  count: Int,
  row: Int,
  done: Int,
) -> Bool {
  crests.size == count * rows and every at in 0..count * rows {
    is_due = at % rows < row or (at % rows == row and at / rows < done)
    if is_due { @is_mask(crests[at], first + at / rows, at % rows) }
  }
}

// Says that the sums have the crests of the masks before `at`.
spec fn Partials.has_crests(self, sums: Sums, first: Int, end: Int, at: Int) -> Bool {
  every row in 0..rows {
    @has_sums(sums[row], row, first, end, min(first + (at + rows - 1 - row) / rows, end))
  }
}

proof fn empty_mask_adds_nothing(
  all: Partials,
  sums: RowSums,
  row: Int,
  first: Int,
  end: Int,
  pair: Int,
) {
  require first <= pair, all.has_sums(sums, row, first, end, pair), all.is_mask(0, pair, row)
  claim all.has_sums(sums, row, first, end, pair + 1)

  one_more_wave(all, sums, sums, [0; 2 * row_size], row, first, end, pair, true)
}

proof fn empty_masks_are_skipped(
  all: Partials,
  sums: Sums,
  crests: Crests,
  first: Int,
  end: Int,
  from: Int,
  to: Int,
) {
  require 0 <= from <= to, all.has_masks(crests, first, end), all.has_crests(sums, first, end, from)
  require every at in from..min(to, rows * (end - first)) { crests[at] == 0 }
  claim all.has_crests(sums, first, end, to)
  decreases to

  if from < to {
    at = to - 1
    empty_masks_are_skipped(all, sums, crests, first, end, from, at)
    if at < rows * (end - first) {
      empty_mask_adds_nothing(all, sums[at % rows], at % rows, first, end, first + at / rows)
    }
  }
}

proof fn one_more_mask(
  all: Partials,
  before: Sums,
  after: Sums,
  crests: Crests,
  ones: Wave,
  first: Int,
  end: Int,
  at: Int,
) {
  require 0 <= at < rows * (end - first),
    all.has_masks(crests, first, end),
    all.has_crests(before, first, end, at)
  require every k in 0..2 * row_size {
    ones[k] == if has_bit32(crests[at], k) { 1 } else { 0 }
  }

  require every row in 0..rows { row == at % rows or after[row] == before[row] }
  require all.has_wave(before[at % rows], after[at % rows], ones, first + at / rows)
  claim all.has_crests(after, first, end, at + 1)

  (pair, row) = (first + at / rows, at % rows)
  one_more_wave(all, before[row], after[row], ones, row, first, end, pair, true)
}

// Says which of a word's masks are left: those from `next` on that aren't empty.
spec fn are_left(found: u64, crests: Crests, word: Int, next: Int) -> Bool {
  0 <= word < batch_pairs * rows / 64 and every k in 0..64 {
    has_bit(found, k) == (64 * word + k >= next and crests[64 * word + k] != 0)
  }
}

spec fn faded(first_high: Int, first_low: Int, last_high: Int, last_low: Int, n: Int) -> Int {
  ((first_high << low_bits) + first_low) * (frame_samples - n)
    + ((last_high << low_bits) + last_low) * n
}

spec fn faded_at(sums: Sums, n: Int) -> Int {
  opaque

  require 0 <= n < frame_samples

  (row, k) = (n / row_size, n % row_size)
  faded(sums[row][0][k], sums[row][1][k], sums[row][2][k], sums[row][3][k], n)
}

// Where sample n's total is kept.
spec fn slot_of(n: Int) -> Int { n - n % row_size + n % 2 * (row_size / 2) + n % row_size / 2 }

spec fn are_faded(totals: [Total; frame_samples], sums: Sums, end: Int) -> Bool {
  end <= frame_samples and every at in 0..end { totals[at] == faded_at(sums, times[at]) }
}

proof fn fifths_round(total: Int, fifths: i32) {
  require -(1 << 60) <= total <= 1 << 60, fifths == to_fifths(total)
  claim from_fifths(fifths) == sinusoids.sample_for(total)
}

spec fn total_before(partials: [Partial], at: Int, n: Int) -> Int {
  sinusoids.total_of(partials[..min(max(at, 0), partials.size)], n)
}

proof fn partial_is_shared(all: Partials, partials: [Partial], at: Int, n: Int) {
  spec sine = all.value(at, n, false) + all.value(at, n, true)

  require all.are(partials), 0 <= at <= all.count

  claim total_before(partials, at + 1, n) - total_before(partials, at, n)
    == faded(all.highs[0][at], all.lows[0][at], all.highs[1][at], all.lows[1][at], n) * sine

  if at < all.count {
    partial = partials[at]
    prove all.amplitude(0, at) == partial.from and all.amplitude(1, at) == partial.to
    waves.parts_make_a_sine(wrapped(all.angle(at, n)))
    prove sine == sinusoids.sine_at(partial, n)
    prove total_before(partials, at + 1, n) - total_before(partials, at, n)
      == sinusoids.share_of(partial, n)
  } else {
    prove all.amplitude(0, at) == 0 and all.amplitude(1, at) == 0
  }
}

spec fn Partials.faded_sums(self, first: Int, end: Int, n: Int) -> Int {
  faded(
    @both_sums(0, first, end, end, n),
    @both_sums(1, first, end, end, n),
    @both_sums(2, first, end, end, n),
    @both_sums(3, first, end, end, n),
    n,
  )
}

proof fn piece_sum_grows(all: Partials, piece: Int, first: Int, end: Int, n: Int) {
  spec at = 2 * end - 2

  require 0 <= piece < 4, 0 <= first < end <= max_partials / 2

  claim all.both_sums(piece, first, end, end, n)
    == all.both_sums(piece, first, end - 1, end - 1, n)
      + (all.value(at, n, false) + all.value(at, n, true)) * all.piece(piece, at)
      + (all.value(at + 1, n, false) + all.value(at + 1, n, true)) * all.piece(piece, at + 1)
}

proof fn pairs_are_shared(all: Partials, partials: [Partial], first: Int, end: Int, n: Int) {
  require all.are(partials), 0 <= first <= end, 2 * end <= all.count + 1
  claim all.faded_sums(first, end, n)
    == total_before(partials, 2 * end, n) - total_before(partials, 2 * first, n)
  decreases end

  if first < end {
    at = 2 * end - 2
    pairs_are_shared(all, partials, first, end - 1, n)
    partial_is_shared(all, partials, at, n)
    partial_is_shared(all, partials, at + 1, n)
    piece_sum_grows(all, 0, first, end, n)
    piece_sum_grows(all, 1, first, end, n)
    piece_sum_grows(all, 2, first, end, n)
    piece_sum_grows(all, 3, first, end, n)
  }
}

proof fn batch_is_shared(
  all: Partials,
  partials: [Partial],
  sums: Sums,
  first: Int,
  end: Int,
  n: Int,
) {
  require all.are(partials), 0 <= first <= end, 2 * end <= all.count + 1, 0 <= n < frame_samples
  require every row in 0..rows { all.has_sums(sums[row], row, first, end, end) }
  claim faded_at(sums, n)
    == total_before(partials, 2 * end, n) - total_before(partials, 2 * first, n)

  prove all.has_sums(sums[n / row_size], n / row_size, first, end, end)

  pairs_are_shared(all, partials, first, end, n)
}
