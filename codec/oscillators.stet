// Adds up sinusoids whose amplitudes and frequencies change steadily over one frame.
//
// The sum fades from the partials at their first amplitudes to the same ones at their last. It's
// exact, and is made from products of 16-bit numbers, for two partials and 16 samples at a time.

must not panic

part proofs/lemmas/oscillators

import masks
import cpu/simd512
import ./fixed { Phase, unit_bits }
import ./frame { frame_samples }
import ./lanes { Phases, row_size }
import ./plain/oscillators as plain { Partial }
import ./proofs/lemmas/stepping
import ./proofs/models/sinusoids { wrapped }
import ./waves { Positions, Wave, crest, positions_of, short_sine }

// An amplitude is in 256ths of a sample's unit, and goes up to twice full scale.
const amplitude_bits = 8
pub type Amplitude = i32 where 0 <= it <= 1 << 24
pub type Amplitudes = [Amplitude; row_size]

// Up to 16 partials. A phase gains `step` in the first sample, and the step gains `glide` in every
// sample.
pub data Group { from: Amplitudes, to: Amplitudes, phase: Phases, step: Phases, glide: Phases }

// Returns the phase at which a sinusoid starts the next frame.
pub inline fn end_phase(phase: Phase, step: Phase, glide: Phase) -> Phase {
  phase +% step *% frame_samples +% glide *% (frame_samples * (frame_samples - 1) / 2)
}

pub const max_partials = 208
const capacity = max_partials + row_size

// An amplitude is split into `(high << low_bits) + low`, so a partial has four pieces.
const low_bits = 10
const largest_low = 1 << (low_bits - 1)
const from_high = 0
const from_low = 1
const to_high = 2
const to_low = 3
type High = i16 where 0 <= it <= 1 << 14
type Low = i16 where -largest_low <= it <= largest_low

pub type Partials {
  // Each of these is at the frame's start, and then at its end.
  highs: [[High; capacity]; 2] = [[0; capacity]; 2],
  lows: [[Low; capacity]; 2] = [[0; capacity]; 2],
  phases: [Phase; capacity] = [0; capacity],
  steps: [Phase; capacity] = [0; capacity],
  glides: [Phase; capacity] = [0; capacity],
  pub readonly count: Size = 0,
  pub readonly all: ProofOnly<List<Partial>> = proof_only([]),
} where count <= max_partials

pub spec fn Partials.is_valid(self) -> Bool { @are(@all) }

pub inline fn Partials.new() -> Partials {
  claim result.count == 0 and result.all == [] and result.is_valid()

  Partials {}
}

// Adds the group's first `size` partials.
pub inline fn Partials.add(edit self, group: Group, size: Size) {
  require size <= row_size, @count + size <= max_partials
  claim @count == old @count + size and @all == old @all + group.first(size)
  claim if (old self).is_valid() { @is_valid() }

  at = @count
  for k in 0..row_size { @highs[0][at + k] = high_piece(group.from[k]) }
  for k in 0..row_size { @lows[0][at + k] = low_piece(group.from[k]) }
  for k in 0..row_size { @highs[1][at + k] = high_piece(group.to[k]) }
  for k in 0..row_size { @lows[1][at + k] = low_piece(group.to[k]) }
  for k in 0..row_size { @phases[at + k] = group.phase[k] }
  for k in 0..row_size { @steps[at + k] = group.step[k] }
  for k in 0..row_size { @glides[at + k] = group.glide[k] }
  @count += size
  @all = proof_only(@all + group.first(size))

  // An odd last partial is paired with this one.
  for end in 0..2 { (@highs[end][@count], @lows[end][@count]) = (0, 0) }
}

inline fn high_piece(amplitude: Amplitude) -> High { i16((amplitude + largest_low) >> low_bits) }

inline fn low_piece(amplitude: Amplitude) -> Low {
  i16(((amplitude + largest_low) & ((1 << low_bits) - 1)) - largest_low)
}

inline fn Partials.piece(self, piece: Size, at: Size) -> i16 {
  if piece % 2 == 0 { @highs[piece / 2][at] } else { @lows[piece / 2][at] }
}

const rows = frame_samples / row_size

// Writes the sum of the partials. Made-up phases can peak higher than the original sound did, so
// whatever is beyond 16 bits is clipped.
pub simd fn Partials.render(self, edit output: [i16]) {
  require output.size == frame_samples
  proved require @is_valid()
  claim sinusoids.is_sound_of(output, @all)

  prove @all.size == @count
  simd512.enable()
  if @count == 0 { return output.fill(0) }

  var pair: Size = 0, totals = [0; frame_samples]
  while 2 * pair < @count {
    invariant pair <= max_partials and totals.all(total => -(pair << 50) <= total <= pair << 50)
    invariant every n in 0..frame_samples { totals[slot_of(n)] == total_before(@all, 2 * pair, n) }
    decreases max_partials - pair

    var sums: Sums = [[[0; row_size]; 4]; rows], crests = [u32(0); batch_pairs * rows]
    next = @add_batch(pair, edit sums, edit crests)
    @add_crests(pair, next, crests, edit sums)
    batch = fade(sums)
    prove every n in 0..frame_samples {
      batch[slot_of(n)] == total_before(@all, 2 * next, n) - total_before(@all, 2 * pair, n)
    } by {
      batch_is_shared(self, @all, sums, pair, next, n)
    }

    for n in 0..frame_samples { totals[n] += batch[n] }
    pair = next
  }

  prove every n in 0..frame_samples { totals[slot_of(n)] == sinusoids.total_of(@all, n) }
  for row in 0..rows {
    invariant output.size == frame_samples
      and every n in 0..row_size * row { output[n] == sinusoids.sample_for(totals[slot_of(n)]) }

    var wide = [0; row_size], fifths = [i32(0); row_size]
    for k in 0..row_size { wide[k] = to_fifths(totals[row_size * row + k]) }
    for k in 0..row_size / 2 {
      fifths[2 * k] = i32(wide[k])
      fifths[2 * k + 1] = i32(wide[row_size / 2 + k])
    }

    prove every k in 0..row_size {
      from_fifths(fifths[k]) == sinusoids.sample_for(totals[slot_of(row_size * row + k)])
    } by {
      prove fifths[k] == to_fifths(totals[slot_of(row_size * row + k)]) by { cases k }
      fifths_round(totals[slot_of(row_size * row + k)], fifths[k])
    }

    for k in 0..row_size { output[row_size * row + k] = from_fifths(fifths[k]) }
  }
}

const fraction_bits = amplitude_bits + unit_bits

// A total has to be divided by 160 toward zero, and then rounded to a whole sample. This does all
// of that but a division by 5, which is quicker in 32 bits.
inline fn to_fifths(total: Int) -> Int {
  toward_zero = if total < 0 { frame_samples - 1 } else { 0 }
  (total + toward_zero + (frame_samples << (fraction_bits - 1))) >> (fraction_bits + 5)
}

inline fn from_fifths(fifths: i32) -> i16 {
  i16(i32(u32(fifths.clamp(-5 * 32768, 5 * 32767) + 5 * 32768) / 5) - 32768)
}

// For each row of samples and each piece, the sums of that piece times its partial's sine.
type Sums = [RowSums; rows]
type RowSums = [Row; 4]
type Row = [i32; row_size]
type Total = Int where -(1 << 50) <= it <= 1 << 50

// Returns 160 times each sample. Each row has its even samples before its odd ones.
inline fn fade(sums: Sums) -> [Total; frame_samples] {
  claim every n in 0..frame_samples { result[slot_of(n)] == faded_at(sums, n) }

  var totals: [Total; frame_samples] = [0; frame_samples]
  for row in 0..rows {
    pieces = sums[row]
    for odd in 0..2 {
      for k in 0..row_size / 2 {
        invariant are_faded(totals, sums, row_size * row + row_size / 2 * odd + k)

        (at, lane) = (row_size * row + row_size / 2 * odd + k, 2 * k + odd)
        (left, done) = (frame_samples - Int(times[at]), Int(times[at]))
        high = Int(pieces[from_high][lane]) * left + Int(pieces[to_high][lane]) * done
        low = Int(pieces[from_low][lane]) * left + Int(pieces[to_low][lane]) * done
        prove times[at] == row_size * row + lane
        totals[at] = (high << low_bits) + low
      }
    }
  }

  prove every n in 0..frame_samples { times[slot_of(n)] == n }
  totals
}

type Time = u8 where it < frame_samples
const times = make_times()

fn make_times() -> [Time; frame_samples] {
  var all: [Time; frame_samples] = [0; frame_samples]
  for n in 0..frame_samples {
    all[n.round_down(row_size) + n % 2 * (row_size / 2) + n % row_size / 2] = u8(n)
  }

  all
}

// A partial's weight is at least the size of each of its pieces. A batch has as many pairs of
// partials as are sure to add up in 32 bits, which is nearly always all of them.
const heaviest_batch = 64_512
const batch_pairs = 64

inline fn Partials.weight(self, pair: Pair) -> Int {
  (from, to) = (@highs[0], @highs[1])
  max(max(Int(from[2 * pair]), to[2 * pair]), largest_low)
    + max(max(Int(from[2 * pair + 1]), to[2 * pair + 1]), largest_low)
}

type Pair = Int where 0 <= it < max_partials / 2

// A short sine is at most this large, so a pair adds at most this many times its weight to a sum.
const largest_sine = 1 << unit_bits

// This leaves room for every row of every pair to have a crest.
const largest_batch_sum = largest_sine * heaviest_batch
const heaviest_pair = 1 << 15

spec fn is_within(sums: Row, limit: Int) -> Bool {
  every k in 0..row_size { -limit <= sums[k] <= limit }
}

spec fn are_within(sums: RowSums, limit: Int) -> Bool {
  every piece in 0..4 { is_within(sums[piece], limit) }
}

// For each of a batch's pairs and then each row, a bit for each lane whose sine was one short.
type Crests = [u32; batch_pairs * rows]

// Adds one batch of pairs, and returns the first pair that it left out. The sums are a slice so
// that the loop over their rows stays a loop, which is quicker than spilling them.
simd fn Partials.add_batch(self, first: Pair, edit sums: [RowSums], edit crests: Crests) -> Size {
  require 2 * first < @count, sums.size <= rows
  proved require every row in 0..sums.size { are_within(sums[row], 0) }
  proved require sums.size == rows and every row in 0..rows { sums[row] == [[0; row_size]; 4] }
  claim 2 * result <= @count + 1 and @has_masks(crests, first, result)
  claim sums.size == rows
    and every row in 0..rows { @has_sums(sums[row], row, first, result, first) }
  claim first < result <= min(first + batch_pairs, max_partials / 2)
  claim every row in 0..sums.size { are_within(sums[row], largest_batch_sum) }

  simd512.enable()
  var weight = 0, pair: Size = first
  while 2 * pair < @count {
    invariant first <= pair <= max_partials / 2 and (pair > first or weight == 0)
    invariant 2 * largest_low * (pair - first) <= weight <= heaviest_batch
    invariant every row in 0..sums.size { are_within(sums[row], largest_sine * weight) }
    invariant 2 * pair <= @count + 1 and @has_masks(crests, first, pair)
    invariant sums.size == rows
      and every row in 0..rows { @has_sums(sums[row], row, first, pair, first) }
    decreases max_partials - pair

    with_one = weight + @weight(pair)
    if with_one > heaviest_batch { break }

    // Two pairs at once load and store the sums half as often.
    has_two = 2 * pair + 2 < @count and not @has_glide(pair) and not @has_glide(pair + 1)
    if has_two and with_one + @weight(pair + 1) <= heaviest_batch {
      @add_pairs<2>(
        pair,
        false,
        edit sums,
        edit crests[rows * (pair - first)..][..2 * rows],
        proof_only(weight),
        proof_only(first),
      )
      (weight, pair) = (with_one + @weight(pair + 1), pair + 2)
    } else {
      @add_pairs<1>(
        pair,
        true,
        edit sums,
        edit crests[rows * (pair - first)..][..rows],
        proof_only(weight),
        proof_only(first),
      )
      (weight, pair) = (with_one, pair + 1)
    }
  }

  pair
}

inline fn Partials.has_glide(self, pair: Pair) -> Bool {
  @glides[2 * pair] | @glides[2 * pair + 1] != 0
}

// Adds n pairs of partials to the sums, a row at a time, and marks their crests.
inline fn Partials.add_pairs<n>(
  self,
  first: Pair,
  may_glide: Bool,
  edit sums: [RowSums],
  edit crests: [u32],
  weight: ProofOnly<Int>,
  batch_start: ProofOnly<Int>,
) {
  spec before = largest_sine * weight
  spec after =
    before + largest_sine * (@weight(first) + if n == 2 { @weight(first + 1) } else { 0 })

  proved require 0 <= weight and first + n <= max_partials / 2 and after <= largest_batch_sum
  proved require every row in 0..sums.size { are_within(sums[row], before) }
  claim every row in 0..sums.size { are_within(sums[row], after) }
  proved require batch_start <= first and sums.size == rows and crests.size == n * rows
  proved require may_glide or every i in 0..2 * n { @glides[2 * first + i] == 0 }
  proved require every row in 0..rows { @has_sums(sums[row], row, batch_start, first, batch_start) }
  claim every row in 0..rows {
    @has_sums(sums[row], row, batch_start, first + n, batch_start)
  }

  claim @has_masks(crests, first, first + n)

  var oscillators = [Oscillator {}; 2 * n]
  for i in 0..2 * n {
    invariant every done in 0..i { @is_at_row(2 * first + done, 0, oscillators[done]) }

    oscillators[i] = @oscillator(2 * first + i, may_glide)
  }

  for row in 0..sums.size {
    // The rows so far have these pairs and their masks, and the oscillators have reached this one.
    invariant every left in row..sums.size { are_within(sums[left], before) }
    invariant every i in 0..2 * n { @is_at_row(2 * first + i, row, oscillators[i]) }
    invariant every each in 0..rows {
      @has_sums(
        sums[each],
        each,
        batch_start,
        if each < row { first + n } else { first },
        batch_start,
      )
    }

    invariant @has_row_masks(crests, first, n, row, 0)

    waves = @waves_of<n>(oscillators, row, edit crests, proof_only(first))
    @advance<n>(edit oscillators, proof_only(row), proof_only(first))
    sums[row] =
      @with_waves<n>(sums[row], waves, first, proof_only(before), proof_only(row), batch_start)
  }
}

// A partial's phases in one row of samples. Each phase gains its stride by the next row, and each
// stride gains `glide`.
data Oscillator {
  phases: Phases = [0; row_size],
  strides: Phases = [0; row_size],
  glide: Phase = 0,
}

// Starts a partial at the first row.
inline fn Partials.oscillator(self, at: Size, may_glide: Bool) -> Oscillator {
  require at < max_partials
  proved require may_glide or @glides[at] == 0
  claim @is_at_row(at, 0, result)

  (phase, step) = (@phases[at], @steps[at])
  glide = if may_glide { @glides[at] } else { 0 }
  var phases = [u32(0); row_size], strides = [u32(0); row_size]
  for k in 0..row_size { phases[k] = phase +% step *% u32(k) +% glide *% triangles[k] }

  // A stride is the 16 steps from sample k on, which have gained k, k + 1, … and k + 15 glides.
  // That's 16k of them, and 0 + 1 + … + 15 = 120 more.
  for k in 0..row_size { strides[k] = step *% row_size +% glide *% u32(16 * k + 120) }

  proof first_row_is_right(self, at, phases, strides)
  Oscillator { phases, strides, glide: glide *% (row_size * row_size) }
}

// Item k is how many glides a phase has gained by sample k.
const triangles: [u32; row_size] = [0, 0, 1, 3, 6, 10, 15, 21, 28, 36, 45, 55, 66, 78, 91, 105]

// Returns each pair's short sines for this row, and marks their crests.
inline fn Partials.waves_of<n>(
  self,
  oscillators: [Oscillator; 2 * n],
  row: Size,
  edit crests: [u32],
  first: ProofOnly<Pair>,
) -> [Wave; n] {
  proved require row < rows and first + n <= max_partials / 2
  proved require every i in 0..2 * n { @is_at_row(2 * first + i, row, oscillators[i]) }
  proved require @has_row_masks(crests, first, n, row, 0)

  claim every i in 0..n { @is_wave(result[i], first + i, row, false) }
  claim @has_row_masks(crests, first, n, row + 1, 0)

  var waves = [[i16(0); 2 * row_size]; n]
  for i in 0..n {
    invariant @has_row_masks(crests, first, n, row, i)

    (one, other) = (oscillators[2 * i], oscillators[2 * i + 1])
    positions = positions_of(one.phases, other.phases)
    (waves[i], crests[rows * i + row]) = sines_at(positions)
    proof wave_is_right(self, first + i, row, one, other, waves[i], crests[rows * i + row])
  }

  waves
}

inline fn sines_at(positions: Positions) -> (Wave, u32) {
  claim every k in 0..2 * row_size { result.0[k] == short_sine(positions[k]) }
  claim every k in 0..2 * row_size { has_bit32(result.1, k) == (positions[k] == crest) }

  var wave = [i16(0); 2 * row_size]
  for k in 0..2 * row_size { wave[k] = short_sine(positions[k]) }
  (wave, masks.bitmask_x32(k => positions[k] == crest))
}

inline fn Partials.advance<n>(
  self,
  edit oscillators: [Oscillator; 2 * n],
  row: ProofOnly<Size>,
  first: ProofOnly<Pair>,
) {
  proved require every i in 0..2 * n { @is_at_row(2 * first + i, row, oscillators[i]) }
  claim every i in 0..2 * n { @is_at_row(2 * first + i, row + 1, oscillators[i]) }

  for i in 0..2 * n {
    proof next_row_is_right(self, 2 * first + i, row, oscillators[i])
    oscillators[i] = oscillators[i].at_next_row()
  }
}

inline fn Oscillator.at_next_row(self) -> Oscillator {
  Oscillator {
    phases: advanced(@phases, @strides),
    strides: advanced(@strides, [@glide; row_size]),
    glide: @glide,
  }
}

inline fn advanced(phases: Phases, gains: Phases) -> Phases {
  claim every k in 0..row_size { result[k] == phases[k] +% gains[k] }

  var next = [u32(0); row_size]
  for k in 0..row_size { next[k] = phases[k] +% gains[k] }
  next
}

// Adds the waves of one pair or two to a row's sums.
inline fn Partials.with_waves<n>(
  self,
  sums: RowSums,
  waves: [Wave; n],
  first: Pair,
  limit: ProofOnly<Int>,
  row: ProofOnly<Int>,
  batch_start: ProofOnly<Int>,
) -> RowSums {
  spec next_limit =
    limit + largest_sine * (@weight(first) + if n == 2 { @weight(first + 1) } else { 0 })

  proved require batch_start <= first and first + n <= max_partials / 2
  proved require are_within(sums, limit) and next_limit <= largest_batch_sum
  proved require @has_sums(sums, row, batch_start, first, batch_start)
  proved require every i in 0..n { @is_wave(waves[i], first + i, row, false) }

  claim are_within(result, next_limit)
  claim @has_sums(result, row, batch_start, first + n, batch_start)

  one = @with_wave(sums, waves[0], first, limit)
  proof one_more_wave(self, sums, one, waves[0], row, batch_start, first, batch_start, false)
  if n == 1 { return one }

  two = @with_wave(one, waves[n - 1], first + 1, proof_only(limit + largest_sine * @weight(first)))
  proof one_more_wave(self, one, two, waves[n - 1], row, batch_start, first + 1, batch_start, false)
  two
}

// Adds what the short sines left out, in the few rows that have a crest.
inline fn Partials.add_crests(self, first: Pair, end: Size, crests: Crests, edit sums: Sums) {
  proved require first < end <= min(first + batch_pairs, max_partials / 2)
  proved require every row in 0..rows { are_within(sums[row], largest_batch_sum) }
  proved require @has_masks(crests, first, end)
    and every row in 0..rows { @has_sums(sums[row], row, first, end, first) }
  claim every row in 0..rows { @has_sums(sums[row], row, first, end, end) }

  for word in 0..(rows * (end - first)).ceil_div(64) {
    invariant @has_crests(sums, first, end, 64 * word)

    var found = u64(0)
    for part in 0..4 {
      found |= u64(masks.bitmask_x16(k => crests[64 * word + 16 * part + k] != 0)) << (16 * part)
    }

    spec var next = 64 * word
    for done in 0..64 {
      invariant 64 * word + done <= next <= 64 * word + 64 and are_left(found, crests, word, next)

      proof if found == 0 {
        empty_masks_are_skipped(self, sums, crests, first, end, next, 64 * word + 64)
      }

      if found == 0 { break }
      at = 64 * word + masks.first_set_bit(found)

      found = masks.clear_first_set_bit(found)

      var ones = [i16(0); 2 * row_size]
      for k in 0..2 * row_size {
        ones[k] = if (crests[at] >> k) & 1 == 1 { 1 } else { 0 }
      }

      (pair, row) = (first + at / rows, at % rows)
      proof empty_masks_are_skipped(
        self,
        sums,
        crests,
        first,
        end,
        next,
        if pair >= end { 64 * word + 64 } else { at },
      )
      if pair >= end { break }
      spec before = sums
      sums[row] = @with_wave(
        sums[row],
        ones,
        pair,
        proof_only(largest_batch_sum + heaviest_pair * (64 * word + done)),
      )
      proof one_more_mask(self, before, sums, crests, ones, first, end, at)
      spec next = at + 1
    }
  }
}

// The most that a pair's wave can add to a sum.
spec fn Partials.growth(self, wave: Wave, pair: Pair) -> Int {
  if every k in 0..2 * row_size { 0 <= wave[k] <= 1 } {
    @weight(pair)
  } else {
    largest_sine * @weight(pair)
  }
}

inline fn Partials.with_wave(
  self,
  sums: RowSums,
  wave: Wave,
  pair: Pair,
  limit: ProofOnly<Int>,
) -> RowSums {
  proved require are_within(sums, limit) and limit + @growth(wave, pair) < 1 << 31
  claim are_within(result, limit + @growth(wave, pair))
  claim @has_wave(sums, result, wave, pair)

  [
    @with_products(sums[0], wave, pair, 0, limit),
    @with_products(sums[1], wave, pair, 1, limit),
    @with_products(sums[2], wave, pair, 2, limit),
    @with_products(sums[3], wave, pair, 3, limit),
  ]
}

inline fn Partials.with_products(
  self,
  sums: Row,
  wave: Wave,
  pair: Pair,
  piece: Size,
  limit: ProofOnly<Int>,
) -> Row {
  proved require piece < 4 and is_within(sums, limit) and limit + @growth(wave, pair) < 1 << 31
  claim is_within(result, limit + @growth(wave, pair))
  claim @has_products(sums, result, wave, pair, piece)

  (a, b) = (i32(@piece(piece, 2 * pair)), i32(@piece(piece, 2 * pair + 1)))
  var more = [i32(0); row_size]
  for k in 0..row_size {
    more[k] = fixed.add_in_range(sums[k], i32(wave[2 * k]) * a + i32(wave[2 * k + 1]) * b)
  }

  more
}
