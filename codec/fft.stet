// An integer fast Fourier transform of 512 real samples.
//
// Its answers are exactly those of the textbook transform by decimation in time, in which each
// butterfly rounds its product. A real signal's upper bins mirror its lower ones, so only one side
// is worked out. But a product that's exactly halfway is rounded up on both sides, which spoils the
// mirror. That happens in about one window in 30, and then both sides are worked out.

must not panic

part proofs/lemmas/fft

import cpu/simd512
import ./fixed { unit_bits }
import ./lanes { row_size }
import ./proofs/lemmas/joining { item_of }
import ./proofs/models/textbook { Point, conjugate, minus, plus }

pub const points = 512
pub const bin_rows = points / 2 / row_size

// This is why nothing overflows: a value's type has its limit, in units of 2^16, and a stage takes
// a limit of n to one of 3n + 1. These are the limits for 32 samples, and for all of them.
pub type Value<n> = i32 where -(n << 16) <= it <= n << 16
const column_limit = 202
pub const bin_limit = 16_402

pub type Row<n> = [Value<n>; row_size]
pub data Complex<n> { real: Row<n>, imaginary: Row<n> }

// The samples past these are zero.
pub const sample_rows = 24
pub type Samples = [Row<1>; sample_rows]

pub type Bins = [Complex<bin_limit>; bin_rows]

// A transform of 2m samples has m items. Item k is bin k, except that item 0 has the real bins 0
// and m as its two parts. If there's a second side, it has the conjugate of bin 2m - k.
type Items<n, m, sides> = [[Complex<n>; sides]; m]

// The samples, which the proofs follow through the stages.
type Signal = ProofOnly<List<Int>>

// How far above halfway each lane's nearest product has been.
type Margins = [i32; row_size]

// Returns bins 0 to 255, in order. Bin 0 has bin 256 as its imaginary part.
pub inline fn transform(samples: Samples) -> Bins {
  claim are_bins(result, flat(samples))

  var margins = [i32(1); row_size], least = i32(1)
  bins = all_stages<1>(samples, edit margins)
  for margin in margins { least = min(least, margin) }
  if least > 0 { bins } else { transform_both_sides(samples) }
}

simd fn transform_both_sides(samples: Samples) -> Bins {
  claim are_bins(result, flat(samples))

  simd512.enable()
  var margins = [i32(1); row_size]
  all_stages<2>(samples, edit margins)
}

inline fn all_stages<sides>(samples: Samples, edit margins: Margins) -> Bins {
  claim if is_exact(margins, sides) { are_bins(result, flat(samples)) }

  signal: Signal = proof_only(flat(samples))

  // Lane r transforms the samples r, r + 16, r + 32 and so on.
  columns = join_columns(
    columns_16<sides>(samples, 0, edit margins),
    columns_16<sides>(samples, 1, edit margins),
    edit margins,
    signal,
    proof_only(0),
  )

  // Then each of those transforms becomes a row, with an item in each lane, and the rows are
  // joined.
  rows = transposed(columns)
  proof if is_exact(margins, sides) { columns_become_rows(rows, columns, signal) }
  (even, odd) = (rows_8(rows, 0, edit margins, signal), rows_8(rows, 1, edit margins, signal))
  in_order(join_rows(even, odd, edit margins, signal, proof_only(0)), signal)
}

// Each of these transforms that many rows of samples, which are evenly spaced from `first` on.
inline fn columns_16<sides>(
  samples: Samples,
  first: Size,
  edit margins: Margins,
) -> Items<67, 8, sides> {
  proved require first < 2
  claim if is_exact(margins, sides) {
    is_exact(old margins, sides) and are_columns(result, flat(samples), first)
  }

  even = columns_8<sides>(samples, first, edit margins)
  odd = columns_8<sides>(samples, first + 2, edit margins)
  join_columns(even, odd, edit margins, proof_only(flat(samples)), proof_only(first))
}

inline fn columns_8<sides>(
  samples: Samples,
  first: Size,
  edit margins: Margins,
) -> Items<22, 4, sides> {
  proved require first < 4
  claim if is_exact(margins, sides) {
    is_exact(old margins, sides) and are_columns(result, flat(samples), first)
  }

  (even, odd) = (columns_4<sides>(samples, first), columns_4<sides>(samples, first + 4))
  join_columns(even, odd, edit margins, proof_only(flat(samples)), proof_only(first))
}

// The fourth row is past the samples.
inline fn columns_4<sides>(samples: Samples, first: Size) -> Items<7, 2, sides> {
  proved require first < 8
  claim are_columns(result, flat(samples), first)

  (a, b, c) = (samples[first], samples[first + 8], samples[first + 16])
  var rows: [Row<7>; 4] = [[0; row_size]; 4]
  for k in 0..row_size { rows[0][k] = a[k] + c[k] + b[k] }
  for k in 0..row_size { rows[1][k] = a[k] + c[k] - b[k] }
  for k in 0..row_size { rows[2][k] = a[k] - c[k] }
  for k in 0..row_size { rows[3][k] = -b[k] }
  prove every k in 0..row_size {
    every side in 0..2 {
      item_of(flat(samples), row_size * first + k, 2, 0, side)
          == Point { real: rows[0][k], imaginary: rows[1][k] }
        and item_of(flat(samples), row_size * first + k, 2, 1, side)
          == Point { real: rows[2][k], imaginary: rows[3][k] }
    }
  } by {
    four_samples_join(samples, first, k, side)
  }

  [
    [Complex { real: rows[0], imaginary: rows[1] }; sides],
    [Complex { real: rows[2], imaginary: rows[3] }; sides],
  ]
}

// One stage, for transforms that have a lane each.
inline fn join_columns<n, m, sides>(
  even: Items<n, m, sides>,
  odd: Items<n, m, sides>,
  edit margins: Margins,
  signal: Signal,
  first: ProofOnly<Int>,
) -> Items<3 * n + 1, 2 * m, sides> {
  proved require if is_exact(margins, sides) {
    are_columns(even, signal, first) and are_columns(odd, signal, first + 8 / m)
  }

  claim if is_exact(margins, sides) {
    is_exact(old margins, sides) and are_columns(result, signal, first)
  }

  var items = [[zero<3 * n + 1>(); sides]; 2 * m]
  (lowest, middle) = join_real_bins(even[0][0], odd[0][0])
  items[0] = [lowest; sides]
  items[m] = [middle; sides]
  proof if is_exact(margins, sides) {
    real_columns_join(even[0][0], odd[0][0], lowest, middle, signal, first, m, sides)
  }

  for item in 1..m {
    invariant if is_exact(margins, sides) {
      is_exact(old margins, sides) and has_columns(items, signal, first, item, 0)
    }

    twiddle = column_twiddle(item * (8 / m))
    for side in 0..sides {
      invariant if is_exact(margins, sides) {
        is_exact(old margins, sides) and has_columns(items, signal, first, item, side)
      }

      (sum, mirrored) = butterfly(even[item][side], odd[item][side], twiddle, side, edit margins)
      proof if is_exact(margins, sides) {
        columns_join(
          even[item][side],
          odd[item][side],
          side,
          sides,
          sum,
          mirrored,
          signal,
          first,
          m,
          item,
          twiddle,
        )
      }

      items[item][side] = sum
      items[2 * m - item][sides - 1 - side] = mirrored
    }
  }

  items
}

type Rows<sides> = Items<column_limit, row_size, sides>

// Each of these joins that many rows' transforms, which are evenly spaced from `first` on.
inline fn rows_8<sides>(
  rows: Rows<sides>,
  first: Size,
  edit margins: Margins,
  signal: Signal,
) -> Items<5467, 8, sides> {
  proved require first < 2
  proved require if is_exact(margins, sides) { are_single_rows(rows, signal) }
  claim if is_exact(margins, sides) {
    is_exact(old margins, sides) and are_rows(result, signal, first)
  }

  even = rows_4(rows, first, edit margins, signal)
  odd = rows_4(rows, first + 2, edit margins, signal)
  join_rows(even, odd, edit margins, signal, proof_only(first))
}

inline fn rows_4<sides>(
  rows: Rows<sides>,
  first: Size,
  edit margins: Margins,
  signal: Signal,
) -> Items<1822, 4, sides> {
  proved require first < 4
  proved require if is_exact(margins, sides) { are_single_rows(rows, signal) }
  claim if is_exact(margins, sides) {
    is_exact(old margins, sides) and are_rows(result, signal, first)
  }

  even = join_rows([rows[first]], [rows[first + 8]], edit margins, signal, proof_only(first))
  odd = join_rows(
    [rows[first + 4]],
    [rows[first + 12]],
    edit margins,
    signal,
    proof_only(first + 4),
  )
  join_rows(even, odd, edit margins, signal, proof_only(first))
}

// One stage, for transforms of m rows each. `lane_items` says which item each lane has.
inline fn join_rows<n, m, sides>(
  even: Items<n, m, sides>,
  odd: Items<n, m, sides>,
  edit margins: Margins,
  signal: Signal,
  first: ProofOnly<Int>,
) -> Items<3 * n + 1, 2 * m, sides> {
  proved require if is_exact(margins, sides) {
    are_rows(even, signal, first) and are_rows(odd, signal, first + 8 / m)
  }

  claim if is_exact(margins, sides) {
    is_exact(old margins, sides) and are_rows(result, signal, first)
  }

  var items = [[zero<3 * n + 1>(); sides]; 2 * m]
  (lowest, middle) = join_real_bins(even[0][0], odd[0][0])
  proof if is_exact(margins, sides) {
    real_rows_join(even[0][0], odd[0][0], lowest, middle, signal, first, m, sides)
  }

  for row in 0..m {
    invariant if is_exact(margins, sides) {
      is_exact(old margins, sides) and has_rows(items, signal, first, row, 0)
    }

    for side in 0..sides {
      invariant if is_exact(margins, sides) {
        is_exact(old margins, sides) and has_rows(items, signal, first, row, side)
      }

      (sum, mirrored) =
        butterfly(even[row][side], odd[row][side], row_twiddles[m + row], side, edit margins)
      low = if row == 0 { with_first_lane(sum, lowest) } else { sum }
      high = if row == 0 { with_first_lane(mirrored, middle) } else { mirrored }
      proof if is_exact(margins, sides) {
        rows_join(
          even[row][side],
          odd[row][side],
          side,
          sides,
          sum,
          mirrored,
          low,
          high,
          lowest,
          middle,
          signal,
          first,
          m,
          row,
        )
      }

      items[row][side] = low
      items[2 * m - 1 - row][sides - 1 - side] = high
    }
  }

  items
}

inline fn zero<n>() -> Complex<n> { Complex { real: [0; row_size], imaginary: [0; row_size] } }

inline fn with_first_lane<n>(rest: Complex<n>, first: Complex<n>) -> Complex<n> {
  claim has_first_lane(result, rest, first)

  var real = rest.real, imaginary = rest.imaginary
  for k in 0..row_size {
    real[k] = if k == 0 { first.real[k] } else { real[k] }
  }

  for k in 0..row_size {
    imaginary[k] = if k == 0 { first.imaginary[k] } else { imaginary[k] }
  }

  Complex { real, imaginary }
}

// Joins two items 0, whose turns need no multiplying. Returns the new item 0, and the middle one.
inline fn join_real_bins<n>(
  even: Complex<n>,
  odd: Complex<n>,
) -> (Complex<3 * n + 1>, Complex<3 * n + 1>) {
  claim are_real_bins(even, odd, result.0, result.1)

  var rows: [Row<3 * n + 1>; 4] = [[0; row_size]; 4]
  for k in 0..row_size { rows[0][k] = even.real[k] + odd.real[k] }
  for k in 0..row_size { rows[1][k] = even.real[k] - odd.real[k] }
  for k in 0..row_size { rows[2][k] = even.imaginary[k] }
  for k in 0..row_size { rows[3][k] = -odd.imaginary[k] }
  (Complex { real: rows[0], imaginary: rows[1] }, Complex { real: rows[2], imaginary: rows[3] })
}

const half = 1 << (unit_bits - 1)
const fraction_mask = (1 << unit_bits) - 1

// Turns `odd`. Returns `even` plus that, and the conjugate of `even` minus that.
inline fn butterfly<n>(
  even: Complex<n>,
  odd: Complex<n>,
  twiddle: Twiddle,
  side: Int,
  edit margins: Margins,
) -> (Complex<3 * n + 1>, Complex<3 * n + 1>) {
  proved require 0 <= side <= 1
  claim is_butterfly(even, odd, twiddle, side, result.0, result.1)

  // Unless a product is exactly halfway, the other side would round it the same way.
  claim if is_exact(margins, 1) {
    is_exact(old margins, 1) and is_butterfly(even, odd, twiddle, 1, result.0, result.1)
  }

  // Each part is split into `(high << 15) + low`, so that it's multiplied in 16 bits.
  var high: [High<n>; 2 * row_size] = [0; 2 * row_size], ends = [i16(0); 2 * row_size]
  for k in 0..row_size {
    high[2 * k] = i16(odd.real[k] >> unit_bits)

    // This is the same shift. Doubling puts the answer in the upper half of its 32-bit lane, where
    // it belongs, so one blend joins the two parts.
    high[2 * k + 1] = i16((2 * odd.imaginary[k]) >> 16)
  }

  for k in 0..row_size {
    ends[2 * k] = i16.wrap(odd.real[k])
    ends[2 * k + 1] = i16.wrap(odd.imaginary[k])
  }

  var low: [Low; 2 * row_size] = [0; 2 * row_size]
  for k in 0..2 * row_size { low[k] = ends[k] & fraction_mask }

  // The second side's real product is negated, so it's rounded the other way.
  var real_low = [i32(0); row_size]
  var real: Row<2 * n + 1> = [0; row_size]
  var imaginary: Row<2 * n + 1> = [0; row_size]
  for k in 0..row_size {
    real_low[k] = half - i32(side) + dot(low, twiddle.to_real, k)
  }

  for k in 0..row_size { margins[k] = min(margins[k], real_low[k] & fraction_mask) }
  for k in 0..row_size {
    real[k] = (real_low[k] >> unit_bits) + dot(high, twiddle.to_real, k)
  }

  for k in 0..row_size {
    imaginary[k] =
      ((half + dot(low, twiddle.to_imaginary, k)) >> unit_bits) + dot(high, twiddle.to_imaginary, k)
  }

  prove every k in 0..row_size {
    high[2 * k] == odd.real[k] >> unit_bits
      and high[2 * k + 1] == odd.imaginary[k] >> unit_bits
      and low[2 * k] == odd.real[k] & fraction_mask
      and low[2 * k + 1] == odd.imaginary[k] & fraction_mask
  }

  prove every k in 0..row_size {
    turned_by(point_in(odd, k), twiddle, k, side)
        == Point { real: real[k], imaginary: imaginary[k] }
      and (margins[k] <= 0
        or turned_by(point_in(odd, k), twiddle, k, 1)
          == turned_by(point_in(odd, k), twiddle, k, side))
  } by {
    halves_turn(
      point_in(odd, k),
      twiddle,
      k,
      side,
      high[2 * k],
      high[2 * k + 1],
      low[2 * k],
      low[2 * k + 1],
    )
  }

  sums_and_mirrors(even, real, imaginary)
}

inline fn sums_and_mirrors<n>(
  even: Complex<n>,
  real: Row<2 * n + 1>,
  imaginary: Row<2 * n + 1>,
) -> (Complex<3 * n + 1>, Complex<3 * n + 1>) {
  claim every k in 0..row_size {
    turned = Point { real: real[k], imaginary: imaginary[k] }
    point_in(result.0, k) == plus(point_in(even, k), turned)
      and point_in(result.1, k) == conjugate(minus(point_in(even, k), turned))
  }

  var rows: [Row<3 * n + 1>; 4] = [[0; row_size]; 4]
  for k in 0..row_size { rows[0][k] = even.real[k] + real[k] }
  for k in 0..row_size { rows[1][k] = even.imaginary[k] + imaginary[k] }
  for k in 0..row_size { rows[2][k] = even.real[k] - real[k] }
  for k in 0..row_size { rows[3][k] = imaginary[k] - even.imaginary[k] }
  (Complex { real: rows[0], imaginary: rows[1] }, Complex { real: rows[2], imaginary: rows[3] })
}

type High<n> = i16 where -2 * n <= it <= 2 * n
type Low = i16 where it >= 0

inline fn dot(parts: [i16], factors: Factors, k: Int) -> i32 {
  i32(parts[2 * k]) * i32(factors[2 * k]) + i32(parts[2 * k + 1]) * i32(factors[2 * k + 1])
}

inline fn transposed<sides>(columns: Rows<sides>) -> Rows<sides> {
  claim every side in 0..sides { is_transposed(result, columns, side) }

  var rows = columns
  for side in 0..sides {
    invariant every done in 0..side {
      every row in 0..row_size {
        every lane in 0..row_size {
          point_in(rows[row][done], lane) == point_in(columns[lane][done], row)
        }
      }
    }

    var real: Square = [[0; row_size]; row_size], imaginary: Square = [[0; row_size]; row_size]
    for i in 0..row_size {
      (real[i], imaginary[i]) = (columns[i][side].real, columns[i][side].imaginary)
    }

    real = flipped(real)
    imaginary = flipped(imaginary)
    for i in 0..row_size {
      rows[i][side] = Complex { real: real[i], imaginary: imaginary[i] }
    }
  }

  rows
}

type Square = [Row<column_limit>; row_size]

inline fn flipped(rows: Square) -> Square {
  claim every i in 0..row_size {
    every k in 0..row_size { result[i][k] == rows[k][i] }
  }

  zipped(zipped(zipped(zipped(rows))))
}

// Interleaves each row of the top half with one of the bottom half. Four of these transpose.
inline fn zipped(rows: Square) -> Square {
  claim every i in 0..row_size {
    every k in 0..row_size { result[i][k] == rows[i / 2 + k % 2 * 8][i % 2 * 8 + k / 2] }
  }

  var mixed: Square = [[0; row_size]; row_size]
  for i in 0..row_size {
    (top, bottom) = (rows[i / 2], rows[i / 2 + row_size / 2])
    for k in 0..row_size {
      lane = i % 2 * (row_size / 2) + k / 2
      mixed[i][k] = if k % 2 == 0 { top[lane] } else { bottom[lane] }
    }
  }

  mixed
}

// Odd rows run backward, and first lanes are in other rows.
inline fn in_order<sides>(items: Items<bin_limit, bin_rows, sides>, signal: Signal) -> Bins {
  claim if are_rows(items, signal, 0) { are_bins(result, signal) }

  var bins = [zero<bin_limit>(); bin_rows]
  for row in 0..bin_rows {
    (rest, first) = (items[row][0], items[first_lane_rows[row]][0])
    var real: Row<bin_limit> = [0; row_size], imaginary: Row<bin_limit> = [0; row_size]
    for k in 0..row_size {
      lane = if row % 2 == 0 { k } else { (row_size - k) % row_size }
      real[k] = if k == 0 { first.real[0] } else { rest.real[lane] }
      imaginary[k] = if k == 0 { first.imaginary[0] } else { rest.imaginary[lane] }
    }

    bins[row] = Complex { real, imaginary }
  }

  proof if are_rows(items, signal, 0) { bins_are_placed(items, bins, signal) }
  bins
}

// The item that's in each lane of each row. A stage keeps the rows that it had, and adds their
// mirror images, last first.
const lane_items = make_lane_items()

// Item n is the row whose first lane has bin 16n.
const first_lane_rows = make_first_lane_rows()

fn make_lane_items() -> [[u8; row_size]; bin_rows] {
  var items = [[u8(0); row_size]; bin_rows]
  for k in 0..row_size { items[0][k] = u8(k) }
  for row in 1..bin_rows {
    rows = rows_after(row)
    for k, item in copy items[rows - 1 - row] {
      items[row][k] = if item == 0 {
        u8(row_size * rows / 2)
      } else {
        u8.wrap(row_size * rows) -% item
      }
    }
  }

  items
}

// Returns how many rows there are after the stage that adds this one.
table rows_after(row: RowNumber) -> Int {
  0..=1 => 2
  2..=3 => 4
  4..=7 => 8
  else  => 16
}

type RowNumber = Int where 0 <= it < bin_rows

fn make_first_lane_rows() -> [RowNumber; bin_rows] {
  var rows: [RowNumber; bin_rows] = [0; bin_rows]
  for row in 0..bin_rows { rows[lane_items[row][0] / row_size] = row }
  rows
}

// For each lane, what a value's two parts are multiplied by to make each part of the turned value.
data Twiddle { to_real: Factors, to_imaginary: Factors }
type Factor = i16 where it > -(1 << unit_bits)
type Factors = [Factor; 2 * row_size]

// Item n is for n 32nds of a turn.
inline fn column_twiddle(n: Int) -> Twiddle {
  var to_real: Factors = [0; 2 * row_size], to_imaginary: Factors = [0; 2 * row_size]
  for k in 0..2 * row_size { to_real[k] = column_factors[n][k % 2] }
  for k in 0..2 * row_size { to_imaginary[k] = column_factors[n][2 + k % 2] }
  Twiddle { to_real, to_imaginary }
}

const column_factors = make_column_factors()

// Joining transforms of m rows uses items m to 2m - 1.
const row_twiddles = make_row_twiddles()

fn make_column_factors() -> [[Factor; 4]; 8] {
  var all: [[Factor; 4]; 8] = [[0; 4]; 8]
  for n in 1..8 { all[n] = factors_for(n * (points / 32)) }
  all
}

fn make_row_twiddles() -> [Twiddle; bin_rows] {
  var all = [Twiddle { to_real: [0; 2 * row_size], to_imaginary: [0; 2 * row_size] }; bin_rows]
  for at in 1..bin_rows {
    rows = rows_after(at) / 2
    for k, item in lane_items[at - rows] {
      factors = factors_for(Int(item) * (bin_rows / 2 / rows))
      for part in 0..2 {
        all[at].to_real[2 * k + part] = factors[part]
        all[at].to_imaginary[2 * k + part] = factors[2 + part]
      }
    }
  }

  all
}

// The angle is in 512ths of a turn. Only item 0's cosine would be too large, and it isn't used.
fn factors_for(angle: Int) -> [Factor; 4] {
  phase = u32.wrap(angle) <<% 23
  cosine = i16(fixed.cosine(phase).clamp(-32767, 32767))
  sine = i16(fixed.sine(phase).clamp(-32767, 32767))
  [cosine, sine, -sine, cosine]
}
