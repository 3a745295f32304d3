// Measures how well a window's low frequencies match a delayed copy of themselves.
//
// An exact correlation needs 64-bit sums, two square roots and a division. So `bounds` first works
// out a narrow range for every lag at once, in 16 bits, and few lags then need the exact one.

must not panic

part proofs/lemmas/bounds, proofs/lemmas/correlation

import cpu/simd512
import ./fixed { add_in_range, nearest, root }
import ./frame { Window, window_samples }
import ./lanes { row_size }
import ./plain/pitch as plain
import ./proofs/lemmas/angles
import ./proofs/lemmas/vectors { dot, item, pair }
import ./rumble

// These are the periods of 480 Hz and 60 Hz, with one more at each end to show a peak there.
pub const shortest_lag = 16
pub const longest_lag = 135
pub type Lag = Int where shortest_lag <= it <= longest_lag

// In an array of these, item n is for the lag `shortest_lag + n`. The last few are of no use.
pub const lag_slots = 128

const compared_samples = 240

// A correlation is 1024 for a perfect match. It's never more, but the type only has the bound that
// follows from the samples' range, which is enough to rule out overflow.
pub const perfect = 1024
pub type Correlation = Int where -(1 << 50) <= it <= 1 << 50

// Zeros fill out the last row.
const smoothed_samples = window_samples - 6
type SmoothedSample = i32 where -(1 << 16) < it < 1 << 16
pub type Smoothed = [SmoothedSample; window_samples]

// Removes the rumble, which would outweigh the voice at every lag, and most of what's above 1 kHz,
// where harmonics are less steady.
pub inline fn smooth(window: Window) -> Smoothed {
  claim every i in 0..smoothed_samples { result[i] == plain.smoothed_at(window, i) }

  offsets = rumble.measure(window)
  var smoothed: Smoothed = [0; window_samples]
  for block in 0..window_samples / (2 * row_size) {
    invariant every i in 0..min(2 * row_size * block, smoothed_samples) {
      smoothed[i] == plain.smoothed_at(window, i)
    }

    start = min(2 * row_size * block, smoothed_samples - 2 * row_size)
    even = filtered(window, start, [1, 2, 3, 4, 3, 2, 1, 0])
    odd = filtered(window, start, [0, 1, 2, 3, 4, 3, 2, 1])

    for k in 0..2 * row_size {
      mean = if k % 2 == 0 { even[k / 2] } else { odd[k / 2] }
      smoothed[start + k] = mean - offsets[start + k + 3]
    }
  }

  smoothed
}

// Item k is the mean of the eight samples from `start + 2k` on, by weights that add up to 16.
inline fn filtered(window: Window, start: Size, weights: [i32; 8]) -> [i32; row_size] {
  var means = [i32(0); row_size]
  for k in 0..row_size {
    at = start + 2 * k
    total = (i32(window[at]) * weights[0] + i32(window[at + 1]) * weights[1])
      + (i32(window[at + 2]) * weights[2] + i32(window[at + 3]) * weights[3])
      + (i32(window[at + 4]) * weights[4] + i32(window[at + 5]) * weights[5])
      + (i32(window[at + 6]) * weights[6] + i32(window[at + 7]) * weights[7])
    means[k] = total >> 4
  }

  means
}

// Two stretches are compared that are `lag` apart, on either side of the middle.
inline fn early_start(lag: Lag) -> Size { (smoothed_samples - compared_samples - lag) / 2 }

pub simd fn exact(smoothed: Smoothed, lag: Lag) -> Correlation {
  claim result == plain.correlation_at(smoothed, lag)

  simd512.enable()
  early = early_start(lag)
  late = early + lag
  var products = [0; row_size / 2]
  var early_energies = [0; row_size / 2]
  var late_energies = [0; row_size / 2]
  for row in 0..compared_samples / row_size {
    invariant lane_total(products) == dot(smoothed, smoothed, early, late, row_size * row)
    invariant lane_total(early_energies) == dot(smoothed, smoothed, early, early, row_size * row)
    invariant lane_total(late_energies) == dot(smoothed, smoothed, late, late, row_size * row)

    proof one_more_row(smoothed, early, late, row_size * row)
    proof one_more_row(smoothed, early, early, row_size * row)
    proof one_more_row(smoothed, late, late, row_size * row)
    var a: [SmoothedSample; row_size] = [0; row_size], b: [SmoothedSample; row_size] = [0; row_size]
    for k in 0..row_size { a[k] = smoothed[early + row_size * row + k] }
    for k in 0..row_size { b[k] = smoothed[late + row_size * row + k] }
    for k in 0..row_size / 2 {
      products[k] += Int(a[2 * k]) * b[2 * k] + Int(a[2 * k + 1]) * b[2 * k + 1]
    }

    for k in 0..row_size / 2 {
      early_energies[k] += Int(a[2 * k]) * a[2 * k] + Int(a[2 * k + 1]) * a[2 * k + 1]
    }

    for k in 0..row_size / 2 {
      late_energies[k] += Int(b[2 * k]) * b[2 * k] + Int(b[2 * k + 1]) * b[2 * k + 1]
    }
  }

  var product = 0, early_energy = 0, late_energy = 0
  for k in 0..row_size / 2 { product += products[k] }
  for k in 0..row_size / 2 { early_energy += early_energies[k] }
  for k in 0..row_size / 2 { late_energy += late_energies[k] }

  prove product == dot(smoothed, smoothed, early, late, compared_samples)

  // The roots are rounded up, so that a faint signal can't seem to match better than it does.
  perfect * product / ((root(early_energy) + 1) * (root(late_energy) + 1))
}

// Each lag's exact correlation is from `low` to `high`.
pub data Bounds { low: [Bound; lag_slots], high: [Bound; lag_slots] }
pub type Bound = i16 where -perfect <= it <= perfect

// The samples are rounded to 12 bits, so that their products add up in 32. There are zeros on
// either side of them.
const coarse_bits = 11
const margin = 32
type CoarseSample = i16 where -(1 << coarse_bits) <= it <= 1 << coarse_bits
type Coarse = [CoarseSample; window_samples + 2 * margin]

// A correlation is about the cosine of the angle between two stretches. The estimate of that can
// be off by this much, from its two inverse roots and from rounding down.
const estimate_error = 5

// Each stretch adds to the error of the cosine, by one of these divided by its length. Rounding the
// samples moves it by at most sqrt(240) / 2, which costs twice that. Rounding its root up costs at
// most 1 more, or a half if they were scaled, and only moves the cosine toward zero.
const error_from_rounding = 16
const error_from_roots = 1

pub inline fn bounds(smoothed: Smoothed) -> Bounds {
  claim every lag in shortest_lag..longest_lag + 1 {
    result.low[lag - shortest_lag]
      <= plain.correlation_at(smoothed, lag)
      <= result.high[lag - shortest_lag]
  }

  shift = shift_for(smoothed)
  coarse = coarsened(smoothed, shift)
  products = products_of(coarse)
  inverses = inverse_lengths(coarse)

  var all = Bounds { low: [0; lag_slots], high: [0; lag_slots] }
  for block in 0..blocks {
    invariant every slot in 0..2 * row_size * block {
      holds_for(smoothed, slot, all.low[slot], all.high[slot])
    }

    even = row_bounds(products[0][block], inverses, shift, block, 0)
    odd = row_bounds(products[1][block], inverses, shift, block, 1)
    proof row_is_bounded(smoothed, coarse, shift, products[0][block], inverses, block, 0, even)
    proof row_is_bounded(smoothed, coarse, shift, products[1][block], inverses, block, 1, odd)

    (lows, highs) = (interleaved(even.low, odd.low), interleaved(even.high, odd.high))
    for k in 0..2 * row_size { all.low[2 * row_size * block + k] = lows[k] }
    for k in 0..2 * row_size { all.high[2 * row_size * block + k] = highs[k] }
  }

  all
}

// How many low bits the samples have to lose, for the loudest to fit in a coarse one.
type Shift = Int where 0 <= it <= 5

inline fn shift_for(smoothed: Smoothed) -> Shift {
  claim fits(smoothed, result)

  var loudest = u32(0)
  for sample in smoothed { loudest = max(loudest, sample.abs()) }
  max(loudest.bit_width() - coarse_bits, 0)
}

inline fn coarsened(smoothed: Smoothed, shift: Shift) -> Coarse {
  proved require fits(smoothed, shift)
  claim is_rounded(result, smoothed, shift)

  var coarse: Coarse = [0; window_samples + 2 * margin]
  for i in 0..window_samples {
    invariant every done in 0..i {
      -((1 << shift) / 2)
        <= (1 << shift) * Int(coarse[margin + done]) - smoothed[done]
        <= (1 << shift) / 2
    }

    proof rounds_to_nearest(smoothed[i], shift)

    // The shift already brings every sample within the limit, so this clips none.
    rounded = (smoothed[i] + (i32(1) << shift) / 2) >> shift
    coarse[margin + i] = i16(rounded.clamp(-(1 << coarse_bits), 1 << coarse_bits))
  }

  coarse
}

data RowBounds { low: Cosines, high: Cosines }

// Estimates the cosines of a block's even lags, or of its odd ones, and allows for their errors.
inline fn row_bounds(
  products: Row,
  inverses: Inverses,
  shift: Shift,
  block: Size,
  odd: Size,
) -> RowBounds {
  require block < blocks, odd < 2
  claim is_estimated(result, products, inverses, shift, block, odd)

  var early: [Inverse; row_size] = [0; row_size], late: [Inverse; row_size] = [0; row_size]
  for k in 0..row_size {
    early[k] = inverses[row_size + first_early - odd - row_size * block - k]
  }

  for k in 0..row_size {
    late[k] = inverses[row_size + first_late + row_size * block + k]
  }

  cosines = normalised(products, early, late)
  (above, below) = if shift > 0 {
    (error_from_rounding, error_from_rounding)
  } else {
    (0, error_from_roots)
  }

  var low: Cosines = [0; row_size], high: Cosines = [0; row_size]
  for k in 0..row_size {
    per_unit = (early[k] >> 8) + (late[k] >> 8)
    low[k] = max(cosines[k] - estimate_error - ((per_unit * i32(below)) >> 12), -perfect)
    high[k] = min(max(cosines[k], 0) + estimate_error + ((per_unit * i32(above)) >> 12), perfect)
  }

  RowBounds { low, high }
}

// Puts a block's lags in order.
inline fn interleaved(even: Cosines, odd: Cosines) -> [Bound; 2 * row_size] {
  claim every k in 0..2 * row_size {
    result[k] == if k % 2 == 0 { even[k / 2] } else { odd[k / 2] }
  }

  var both: [Bound; 2 * row_size] = [0; 2 * row_size]
  for k in 0..row_size { (both[2 * k], both[2 * k + 1]) = (i16(even[k]), i16(odd[k])) }
  both
}

// Returns 1024 times each product over the two lengths, which is a cosine.
inline fn normalised(
  products: Row,
  early: [Inverse; row_size],
  late: [Inverse; row_size],
) -> Cosines {
  claim every k in 0..row_size { result[k] == cosine_of(products[k], early[k], late[k]) }

  var cosines: Cosines = [0; row_size]
  for k in 0..row_size {
    // This is at most the late stretch's length, in units of 2^-14, so the limit changes nothing.
    along = i32(((Int(products[k]) * early[k]) >> 16).clamp(-(1 << 30), 1 << 30))
    cosines[k] = (i32((Int(along) * late[k]) >> 32) >> 2).clamp(-perfect, perfect)
  }

  cosines
}

type Cosine = i32 where -perfect <= it <= perfect
type Cosines = [Cosine; row_size]

// A block is 32 lags, as a row of even ones and a row of odd ones. From lane to lane, the early
// stretch starts one sample sooner, and the late one starts one later.
const blocks = lag_slots / (2 * row_size)
const first_early = (smoothed_samples - compared_samples - shortest_lag) / 2
const first_late = first_early + shortest_lag

type Row = [i32; row_size]
type Sums = [Row; 2 * blocks]
type Products = [[Row; blocks]; 2]
type Late = [CoarseSample; 2 * row_size]

// Each step multiplies two early samples by the late ones that they meet in each lane. A block's
// lanes come in over its first eight steps, and drop out over its last eight.
const edge_steps = row_size / 2
const steps = compared_samples / 2

// No step adds more than this to a sum, so all of them together fit in 32 bits.
const largest_step = 2 << (2 * coarse_bits)

spec fn is_within(row: Row, step_count: Int) -> Bool {
  every k in 0..row_size { row[k].abs() <= step_count * largest_step }
}

// Says that the blocks before `split` have taken one step more than the rest.
spec fn have_taken(sums: Sums, step_count: Int, split: Int) -> Bool {
  every at in 0..2 * blocks {
    is_within(sums[at], if at < 2 * split { step_count + 1 } else { step_count })
  }
}

simd fn products_of(coarse: Coarse) -> Products {
  claim every at in 0..2 * blocks { is_partial(result[at % 2][at / 2], coarse, at, block_steps) }

  simd512.enable()
  var sums = [[i32(0); row_size]; 2 * blocks]
  for entering in 0..blocks {
    invariant have_taken(sums, edge_steps * entering, 0)
      and are_partial(sums, coarse, edge_steps * entering, 0)

    for edge in 0..edge_steps {
      step = edge_steps * entering + edge
      late = late_at(coarse, step)
      for block in 0..entering { add_step(edit sums, block, coarse, step, late) }

      add_step(edit sums, entering, coarse, step, masked(late, edge, true))
    }
  }

  for step in edge_steps * blocks..steps {
    // This is why no sum overflows: there are only 152 steps in all.
    invariant have_taken(sums, step, 0)

    late = late_at(coarse, step)
    for block in 0..blocks { add_step(edit sums, block, coarse, step, late) }
  }

  for leaving in 0..blocks {
    invariant have_taken(sums, steps + edge_steps * leaving, 0)
    invariant are_partial(sums, coarse, steps + edge_steps * leaving, 0)

    for edge in 0..edge_steps {
      invariant have_taken(sums, steps + edge_steps * leaving + edge, 0)
        and are_partial(sums, coarse, steps + edge_steps * leaving + edge, 0)

      step = steps + edge_steps * leaving + edge
      late = late_at(coarse, step)
      add_step(edit sums, leaving, coarse, step, masked(late, edge, false))
      for block in leaving + 1..blocks { add_step(edit sums, block, coarse, step, late) }
    }
  }

  // Returning `sums` itself would have every step store them.
  [[sums[0], sums[2], sums[4], sums[6]], [sums[1], sums[3], sums[5], sums[7]]]
}

inline fn late_start(step: Size) -> Size { margin + first_late - (row_size - 1) + 2 * step }

inline fn late_at(coarse: Coarse, step: Size) -> Late {
  var late: Late = [0; 2 * row_size]
  for k in 0..2 * row_size { late[k] = coarse[late_start(step) + k] }
  late
}

// Keeps the lanes that have passed a stretch's edge, or those that haven't.
inline fn masked(late: Late, edge: Size, has_passed: Bool) -> Late {
  var kept: Late = [0; 2 * row_size]
  for k in 0..2 * row_size {
    kept[k] = if (i16((k + 1) / 2) >= i16(row_size - 1 - 2 * edge)) == has_passed {
      late[k]
    } else {
      0
    }
  }

  kept
}

inline fn add_step(edit sums: Sums, block: Size, coarse: Coarse, step: Size, late: Late) {
  proved require block < blocks
    and step < steps + edge_steps * blocks
    and have_taken(sums, step, block)
  proved require are_partial(sums, coarse, step, block)
    and is_late_for(late, coarse, step - edge_steps * block, block)
  claim have_taken(sums, step, block + 1) and are_partial(sums, coarse, step, block + 1)

  spec before = sums
  at = late_start(step) - (shortest_lag + 2 * row_size * block)
  sums[2 * block] =
    with_products(sums[2 * block], late, coarse[at], coarse[at + 1], proof_only(step))
  sums[2 * block + 1] =
    with_products(sums[2 * block + 1], late, coarse[at - 1], coarse[at], proof_only(step))
  proof one_more_step(
    before[2 * block],
    sums[2 * block],
    coarse,
    late,
    2 * block,
    step - edge_steps * block,
  )
  proof one_more_step(
    before[2 * block + 1],
    sums[2 * block + 1],
    coarse,
    late,
    2 * block + 1,
    step - edge_steps * block,
  )
}

inline fn with_products(
  sums: Row,
  late: Late,
  a: CoarseSample,
  b: CoarseSample,
  step: ProofOnly<Int>,
) -> Row {
  proved require step < 255 and is_within(sums, step)
  claim is_within(result, step + 1)
  claim has_added(sums, result, late, a, b)

  var more = [i32(0); row_size]
  for k in 0..row_size {
    more[k] = add_in_range(sums[k], i32(late[2 * k]) * i32(a) + i32(late[2 * k + 1]) * i32(b))
  }

  more
}

// About 2^30 over a stretch's length, which is the root of its energy.
type Inverse = i32 where 0 <= it <= 1 << 30
const start_rows = 9

// Item 16 + n is for the stretch that starts at n.
type Inverses = [Inverse; row_size * (start_rows + 1)]

inline fn inverse_lengths(coarse: Coarse) -> Inverses {
  claim every n in 0..row_size * start_rows {
    is_inverse(result[row_size + n], energy_at(coarse, n))
  }

  // This starts with the stretch at -1.
  var first = i32(0)
  for i in 0..compared_samples {
    invariant first == dot(coarse, coarse, margin - 1, margin - 1, i)

    first += i32(coarse[margin - 1 + i]) * coarse[margin - 1 + i]
  }

  var inverses: Inverses = [0; row_size * (start_rows + 1)]
  var before = [first; row_size]
  for row in 0..start_rows {
    invariant before.all(energy => -(row << 26) <= energy <= (15 + row) << 26)
    invariant every k in 0..row_size { before[k] == energy_at(coarse, row_size * row - 1) }

    var changes: [Change<1>; row_size] = [0; row_size]
    for k in 0..row_size {
      at = margin - 1 + row_size * row + k
      (lost, gained) = (i32(coarse[at]), i32(coarse[at + compared_samples]))
      changes[k] = gained * gained - lost * lost
    }

    prove every k in 0..row_size {
      changes[k]
        == energy_at(coarse, row_size * row + k) - energy_at(coarse, row_size * row + k - 1)
    } by {
      energy_slides(coarse, row_size * row + k)
    }

    sums = running_sums(changes)
    prove every k in 0..row_size { before[k] + sums[k] == energy_at(coarse, row_size * row + k) }
    for k in 0..row_size {
      inverses[row_size * (row + 1) + k] = inverse_root(before[k] + sums[k])
    }

    for k in 0..row_size { before[k] += sums[row_size - 1] }
  }

  inverses
}

type Change<n> = i32 where -(n << 22) <= it <= n << 22

inline fn running_sums(changes: [Change<1>; row_size]) -> [Change<16>; row_size] {
  claim result[0] == changes[0]
    and every k in 1..row_size { result[k] == result[k - 1] + changes[k] }

  widened(widened(widened(widened(changes))))
}

// Turns sums of the last n changes into sums of the last 2n.
inline fn widened<n>(sums: [Change<n>; row_size]) -> [Change<2 * n>; row_size] {
  var wider: [Change<2 * n>; row_size] = [0; row_size]
  for k in 0..row_size {
    wider[k] = sums[k] + if k >= n { sums[k - n] } else { 0 }
  }

  wider
}

// Returns 2^30 over the root, to within 0.1%. Zero is treated as one.
inline fn inverse_root(energy: i32) -> Inverse {
  claim if energy <= 1 << 30 { is_inverse(result, energy) }

  bits = u32(max(energy, 1))
  halvings = u32(bits.leading_zeros()) >> 1
  scaled = bits <<% Int((2 * halvings) & 31)
  proof scaled_line_is_inverse(scaled, bits, halvings)
  on_root_line(scaled) << Int(halvings & 15)
}

inline fn on_root_line(scaled: u32) -> i32 {
  piece = scaled >> 27
  rest = i32(~(scaled >> 12) & 0x7fff)
  root_lines.ends[piece] + ((root_lines.falls[piece] * rest) >> 15)
}

// For each 32nd of the u32s, a line that's close to the inverse root, as where it ends and how far
// it has fallen.
data Lines { ends: [LineEnd; 32], falls: [Fall; 32] }
type LineEnd = i32 where 0 <= it <= 30_880
type Fall = i32 where 0 <= it <= 1880

const root_lines = make_root_lines()

fn make_root_lines() -> Lines {
  var lines = Lines { ends: [0; 32], falls: [0; 32] }
  for i in 8..32 {
    (start, middle, end) = (root_at(F64(i)), root_at(F64(i) + 0.5), root_at(F64(i) + 1.0))
    sag = (start + end) / 2.0 - middle
    lines.ends[i] = i32(nearest(end - sag / 2.0, 0, 30_880))
    lines.falls[i] = i32(nearest(start - end, 0, 1880))
  }

  lines
}

fn root_at(position: F64) -> F64 { F64(1 << 30) / (position * F64(1 << 27)).sqrt() }
