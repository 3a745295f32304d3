// Why the rows and columns of items add up to the textbook transform.

part of fft

// The samples, in one list.
pub spec fn flat(samples: Samples) -> [Int] {
  opaque

  claim result.size == sample_rows * row_size
  claim every i in 0..result.size { result[i] == samples[i / row_size][i % row_size] }

  range_list(0, sample_rows * row_size).map(i => Int(samples[i / row_size][i % row_size]))
}

pub spec fn point_in<n>(values: Complex<n>, lane: Int) -> Point {
  require 0 <= lane < row_size

  Point { real: values.real[lane], imaginary: values.imaginary[lane] }
}

// With one side, the answers are only right while no product has been exactly halfway.
spec fn is_exact(margins: Margins, sides: Int) -> Bool {
  opaque
  sides == 2 or every k in 0..row_size { margins[k] > 0 }
}

// Where there's only one side, it stands for both.
spec fn is_item(
  point: Point,
  signal: [Int],
  first: Int,
  count: Int,
  k: Int,
  side: Int,
  sides: Int,
) -> Bool {
  point == item_of(signal, first, count, k, side)
    and (sides == 2 or point == item_of(signal, first, count, k, 1))
}

spec fn is_column<n>(
  values: Complex<n>,
  signal: [Int],
  first: Int,
  count: Int,
  k: Int,
  side: Int,
  sides: Int,
) -> Bool {
  opaque
  every lane in 0..row_size {
    is_item(point_in(values, lane), signal, row_size * first + lane, count, k, side, sides)
  }
}

spec fn are_columns<n, m, sides>(items: Items<n, m, sides>, signal: [Int], first: Int) -> Bool {
  every k in 0..m {
    every side in 0..sides { is_column(items[k][side], signal, first, m, k, side, sides) }
  }
}

// Says that a stage has made the items before `item`, that one's sides before `side`, and their
// mirrors.
spec fn has_columns<n, m, sides>(
  items: Items<n, m, sides>,
  signal: [Int],
  first: Int,
  item: Int,
  side: Int,
) -> Bool {
  every k in 0..m {
    every each in 0..sides {
      is_made = k < item
        or 2 * k == m
        or k > m - item
        or (k == item and each < side)
        or (k == m - item and each >= sides - side)
      if is_made { is_column(items[k][each], signal, first, m, k, each, sides) }
    }
  }
}

spec fn is_row<n>(
  values: Complex<n>,
  signal: [Int],
  first: Int,
  rows: Int,
  row: Int,
  side: Int,
  sides: Int,
) -> Bool {
  opaque
  0 <= row < bin_rows and every lane in 0..row_size {
    is_item(
      point_in(values, lane),
      signal,
      first,
      row_size * rows,
      lane_items[row][lane],
      side,
      sides,
    )
  }
}

spec fn are_rows<n, m, sides>(items: Items<n, m, sides>, signal: [Int], first: Int) -> Bool {
  every row in 0..m {
    every side in 0..sides { is_row(items[row][side], signal, first, m, row, side, sides) }
  }
}

spec fn has_rows<n, m, sides>(
  items: Items<n, m, sides>,
  signal: [Int],
  first: Int,
  row: Int,
  side: Int,
) -> Bool {
  every k in 0..m {
    every each in 0..sides {
      is_made = k < row
        or k > m - 1 - row
        or (k == row and each < side)
        or (k == m - 1 - row and each >= sides - side)
      if is_made { is_row(items[k][each], signal, first, m, k, each, sides) }
    }
  }
}

// Each row is the transform that starts at that sample.
spec fn are_single_rows<sides>(rows: Rows<sides>, signal: [Int]) -> Bool {
  every first in 0..row_size {
    every side in 0..sides { is_row(rows[first][side], signal, first, 1, 0, side, sides) }
  }
}

pub spec fn are_bins(bins: Bins, signal: [Int]) -> Bool {
  opaque
  every row in 0..bin_rows {
    every lane in 0..row_size {
      point_in(bins[row], lane) == item_of(signal, 0, points / 2, row_size * row + lane, 0)
    }
  }
}

// What a lane's factors make of a point.
spec fn turned_by(point: Point, twiddle: Twiddle, lane: Int, side: Int) -> Point {
  require 0 <= lane < row_size

  Point {
    real: (
      point.real * twiddle.to_real[2 * lane]
        + point.imaginary * twiddle.to_real[2 * lane + 1]
        + half
        - side
    ) >> unit_bits,
    imaginary: (
      point.real * twiddle.to_imaginary[2 * lane]
        + point.imaginary * twiddle.to_imaginary[2 * lane + 1]
        + half
    ) >> unit_bits,
  }
}

spec fn is_butterfly<n>(
  even: Complex<n>,
  odd: Complex<n>,
  twiddle: Twiddle,
  side: Int,
  sum: Complex<3 * n + 1>,
  mirrored: Complex<3 * n + 1>,
) -> Bool {
  opaque
  every lane in 0..row_size {
    turned = turned_by(point_in(odd, lane), twiddle, lane, side)
    point_in(sum, lane) == plus(point_in(even, lane), turned)
      and point_in(mirrored, lane) == conjugate(minus(point_in(even, lane), turned))
  }
}

spec fn are_real_bins<n>(
  even: Complex<n>,
  odd: Complex<n>,
  lowest: Complex<3 * n + 1>,
  middle: Complex<3 * n + 1>,
) -> Bool {
  opaque
  every lane in 0..row_size {
    (a, b) = (point_in(even, lane), point_in(odd, lane))
    point_in(lowest, lane) == Point { real: a.real + b.real, imaginary: a.real - b.real }
      and point_in(middle, lane) == Point { real: a.imaginary, imaginary: -b.imaginary }
  }
}

spec fn has_first_lane<n>(values: Complex<n>, rest: Complex<n>, first: Complex<n>) -> Bool {
  opaque
  every lane in 0..row_size {
    point_in(values, lane) == point_in(if lane == 0 { first } else { rest }, lane)
  }
}

fn has_angle(twiddle: Twiddle, lane: Int, angle: Int) -> Bool {
  require 0 <= lane < row_size

  (cosine, sine) = (textbook.cosine_at(angle), textbook.sine_at(angle))
  twiddle.to_real[2 * lane] == cosine
    and twiddle.to_real[2 * lane + 1] == sine
    and twiddle.to_imaginary[2 * lane] == -sine
    and twiddle.to_imaginary[2 * lane + 1] == cosine
}

// The build checks the tables of factors, and of where the items are.
type CheckedTables { are_right: Bool }
  claim if @are_right {
    every row in 0..bin_rows {
      every lane in 0..row_size { is_tabled(row, lane) }
    }
  }

const checked_tables = check_tables()

fn check_tables() -> CheckedTables {
  CheckedTables {
    are_right: every row in 0..bin_rows {
      every lane in 0..row_size { is_tabled(row, lane) }
    },
  }
}

fn is_tabled(row: Int, lane: Int) -> Bool {
  require 0 <= row < bin_rows, 0 <= lane < row_size

  lane_items[0][lane] == lane
    and (not (1 <= row < 8) or has_angle(column_twiddle(row), lane, row_size * row))
    and is_paired(1, row, lane)
    and is_paired(2, row, lane)
    and is_paired(4, row, lane)
    and is_paired(8, row, lane)
    and if lane == 0 {
      lane_items[first_lane_rows[row]][0] == row_size * row
    } else {
      lane_items[row][if row % 2 == 0 { lane } else { row_size - lane }] == row_size * row + lane
    }
}

fn is_paired(rows: Int, row: Int, lane: Int) -> Bool {
  require 1 <= rows <= 8, 0 <= row < bin_rows, 0 <= lane < row_size

  if row >= rows { return true }
  (item, mirror) = (Int(lane_items[row][lane]), Int(lane_items[2 * rows - 1 - row][lane]))
  if row == 0 and lane == 0 { return item == 0 and mirror == row_size * rows }
  0 < item < row_size * rows
    and mirror == 2 * row_size * rows - item
    and has_angle(row_twiddles[rows + row], lane, item * (8 / rows))
}

proof fn tables_are_right(checked: CheckedTables, row: Int, lane: Int) {
  require checked.are_right, 0 <= row < bin_rows, 0 <= lane < row_size
  claim is_tabled(row, lane)
}

// Multiplying the high and the low halves apart gives the whole product.
proof fn halves_turn(
  point: Point,
  twiddle: Twiddle,
  lane: Int,
  side: Int,
  real_high: Int,
  imaginary_high: Int,
  real_low: Int,
  imaginary_low: Int,
) {
  spec (a, b) = (Int(twiddle.to_real[2 * lane]), Int(twiddle.to_real[2 * lane + 1]))
  spec (c, d) = (Int(twiddle.to_imaginary[2 * lane]), Int(twiddle.to_imaginary[2 * lane + 1]))
  spec low = half - side + real_low * a + imaginary_low * b
  spec turned = turned_by(point, twiddle, lane, side)

  require 0 <= lane < row_size, 0 <= side <= 1
  require point.real == (real_high << unit_bits) + real_low,
    point.imaginary == (imaginary_high << unit_bits) + imaginary_low

  claim turned.real == (low >> unit_bits) + real_high * a + imaginary_high * b
  claim turned.imaginary
    == ((half + real_low * c + imaginary_low * d) >> unit_bits) + real_high * c + imaginary_high * d
  claim if low & fraction_mask > 0 { turned_by(point, twiddle, lane, 1) == turned }
}

spec fn is_joined<n>(
  even: Complex<n>,
  odd: Complex<n>,
  twiddle: Twiddle,
  side: Int,
  sides: Int,
  sum: Complex<3 * n + 1>,
  mirrored: Complex<3 * n + 1>,
) -> Bool {
  0 <= side < sides <= 2
    and is_butterfly(even, odd, twiddle, side, sum, mirrored)
    and (sides == 2 or is_butterfly(even, odd, twiddle, 1, sum, mirrored))
}

proof fn lane_joins<n>(
  even: Complex<n>,
  odd: Complex<n>,
  twiddle: Twiddle,
  side: Int,
  sides: Int,
  sum: Complex<3 * n + 1>,
  mirrored: Complex<3 * n + 1>,
  lane: Int,
  signal: [Int],
  first: Int,
  count: Int,
  k: Int,
) {
  require 0 <= lane < row_size, joining.is_half(count), 0 < k < count < 256
  require is_joined(even, odd, twiddle, side, sides, sum, mirrored),
    has_angle(twiddle, lane, k * (128 / count))
  require is_item(point_in(even, lane), signal, first, count, k, side, sides)
  require is_item(point_in(odd, lane), signal, first + 128 / count, count, k, side, sides)
  claim is_item(point_in(sum, lane), signal, first, 2 * count, k, side, sides)
  claim is_item(
    point_in(mirrored, lane),
    signal,
    first,
    2 * count,
    2 * count - k,
    sides - 1 - side,
    sides,
  )

  factors_turn(point_in(odd, lane), twiddle, lane, k * (128 / count), side)
  factors_turn(point_in(odd, lane), twiddle, lane, k * (128 / count), 1)
  joining.items_join(signal, first, count, k, side)
  joining.items_join(signal, first, count, k, 1)
}

proof fn factors_turn(point: Point, twiddle: Twiddle, lane: Int, angle: Int, side: Int) {
  require 0 <= lane < row_size, 0 <= angle < 512, has_angle(twiddle, lane, angle)
  claim turned_by(point, twiddle, lane, side)
    == textbook.turned(point, textbook.cosine_at(angle), textbook.sine_at(angle), side)
}

proof fn real_lane_joins<n>(
  even: Complex<n>,
  odd: Complex<n>,
  lowest: Complex<3 * n + 1>,
  middle: Complex<3 * n + 1>,
  lane: Int,
  signal: [Int],
  first: Int,
  count: Int,
) {
  require 0 <= lane < row_size,
    joining.is_half(count),
    count < 256,
    are_real_bins(even, odd, lowest, middle)
  require point_in(even, lane) == item_of(signal, first, count, 0, 0)
  require point_in(odd, lane) == item_of(signal, first + 128 / count, count, 0, 0)
  claim every side in 0..2 {
    point_in(lowest, lane) == item_of(signal, first, 2 * count, 0, side)
      and point_in(middle, lane) == item_of(signal, first, 2 * count, count, side)
  }

  joining.real_bins_join(signal, first, count, 0)
  joining.real_bins_join(signal, first, count, 1)
}

proof fn four_samples_join(samples: Samples, first: Int, lane: Int, side: Int) {
  spec at = row_size * first + lane
  spec (a, b, c) =
    (Int(samples[first][lane]), Int(samples[first + 8][lane]), Int(samples[first + 16][lane]))

  require 0 <= first < 8, 0 <= lane < row_size

  claim item_of(flat(samples), at, 2, 0, side) == Point { real: a + c + b, imaginary: a + c - b }
  claim item_of(flat(samples), at, 2, 1, side) == Point { real: a - c, imaginary: -b }

  joining.two_samples_join(flat(samples), at, 0)
  joining.two_samples_join(flat(samples), at + 128, 0)
  joining.real_bins_join(flat(samples), at, 1, side)
}

proof fn real_columns_join<n>(
  even: Complex<n>,
  odd: Complex<n>,
  lowest: Complex<3 * n + 1>,
  middle: Complex<3 * n + 1>,
  signal: [Int],
  first: Int,
  count: Int,
  sides: Int,
) {
  require count is 2 | 4 | 8, 1 <= sides <= 2, are_real_bins(even, odd, lowest, middle)
  require is_column(even, signal, first, count, 0, 0, sides),
    is_column(odd, signal, first + 8 / count, count, 0, 0, sides)
  claim every side in 0..sides {
    is_column(lowest, signal, first, 2 * count, 0, side, sides)
      and is_column(middle, signal, first, 2 * count, count, side, sides)
  }

  prove every lane in 0..row_size {
    every side in 0..2 {
      point_in(lowest, lane) == item_of(signal, row_size * first + lane, 2 * count, 0, side)
        and point_in(middle, lane)
          == item_of(signal, row_size * first + lane, 2 * count, count, side)
    }
  } by {
    real_lane_joins(even, odd, lowest, middle, lane, signal, row_size * first + lane, count)
  }
}

proof fn columns_join<n>(
  even: Complex<n>,
  odd: Complex<n>,
  side: Int,
  sides: Int,
  sum: Complex<3 * n + 1>,
  mirrored: Complex<3 * n + 1>,
  signal: [Int],
  first: Int,
  count: Int,
  k: Int,
  twiddle: Twiddle,
) {
  require count is 2 | 4 | 8,
    0 < k < count,
    0 < k * (8 / count) < 8,
    twiddle == column_twiddle(k * (8 / count))
  require is_joined(even, odd, twiddle, side, sides, sum, mirrored)
  require is_column(even, signal, first, count, k, side, sides),
    is_column(odd, signal, first + 8 / count, count, k, side, sides)
  claim is_column(sum, signal, first, 2 * count, k, side, sides)
  claim is_column(mirrored, signal, first, 2 * count, 2 * count - k, sides - 1 - side, sides)

  prove 128 / count == row_size * (8 / count) and k * (128 / count) == row_size * (k * (8 / count))

  prove every lane in 0..row_size {
    is_item(point_in(sum, lane), signal, row_size * first + lane, 2 * count, k, side, sides)
      and is_item(
        point_in(mirrored, lane),
        signal,
        row_size * first + lane,
        2 * count,
        2 * count - k,
        sides - 1 - side,
        sides,
      )
  } by {
    lane_joins(
      even,
      odd,
      twiddle,
      side,
      sides,
      sum,
      mirrored,
      lane,
      signal,
      row_size * first + lane,
      count,
      k,
    )
  }
}

proof fn lane_is_paired(rows: Int, row: Int, lane: Int) {
  require rows is 1 | 2 | 4 | 8, 0 <= row < rows, 0 <= lane < row_size
  claim is_paired(rows, row, lane)

  tables_are_right(checked_tables, row, lane)
}

// `low` and `high` are the rows that are stored, once the first lane of row 0 is mended.
proof fn rows_join<n>(
  even: Complex<n>,
  odd: Complex<n>,
  side: Int,
  sides: Int,
  sum: Complex<3 * n + 1>,
  mirrored: Complex<3 * n + 1>,
  low: Complex<3 * n + 1>,
  high: Complex<3 * n + 1>,
  lowest: Complex<3 * n + 1>,
  middle: Complex<3 * n + 1>,
  signal: [Int],
  first: Int,
  rows: Int,
  row: Int,
) {
  require rows is 1 | 2 | 4 | 8, 0 <= row < rows
  require is_joined(even, odd, row_twiddles[rows + row], side, sides, sum, mirrored)
  require is_row(even, signal, first, rows, row, side, sides),
    is_row(odd, signal, first + 8 / rows, rows, row, side, sides)
  require if row == 0 {
    has_first_lane(low, sum, lowest) and has_first_lane(high, mirrored, middle)
  } else {
    low == sum and high == mirrored
  }

  require starts_rows(lowest, middle, signal, first, rows)
  claim is_row(low, signal, first, 2 * rows, row, side, sides)
  claim is_row(high, signal, first, 2 * rows, 2 * rows - 1 - row, sides - 1 - side, sides)

  prove every lane in 0..row_size {
    is_item(
      point_in(low, lane),
      signal,
      first,
      row_size * (2 * rows),
      lane_items[row][lane],
      side,
      sides,
    )
      and is_item(
        point_in(high, lane),
        signal,
        first,
        row_size * (2 * rows),
        lane_items[2 * rows - 1 - row][lane],
        sides - 1 - side,
        sides,
      )
  } by {
    lane_is_paired(rows, row, lane)
    if row > 0 or lane > 0 {
      lane_joins(
        even,
        odd,
        row_twiddles[rows + row],
        side,
        sides,
        sum,
        mirrored,
        lane,
        signal,
        first,
        row_size * rows,
        lane_items[row][lane],
      )
    }
  }
}

spec fn starts_rows<n>(
  lowest: Complex<n>,
  middle: Complex<n>,
  signal: [Int],
  first: Int,
  rows: Int,
) -> Bool {
  every side in 0..2 {
    point_in(lowest, 0) == item_of(signal, first, 2 * row_size * rows, 0, side)
      and point_in(middle, 0) == item_of(signal, first, 2 * row_size * rows, row_size * rows, side)
  }
}

proof fn real_rows_join<n>(
  even: Complex<n>,
  odd: Complex<n>,
  lowest: Complex<3 * n + 1>,
  middle: Complex<3 * n + 1>,
  signal: [Int],
  first: Int,
  rows: Int,
  sides: Int,
) {
  require rows is 1 | 2 | 4 | 8, are_real_bins(even, odd, lowest, middle)
  require is_row(even, signal, first, rows, 0, 0, sides),
    is_row(odd, signal, first + 8 / rows, rows, 0, 0, sides)
  claim starts_rows(lowest, middle, signal, first, rows)

  real_lane_joins(even, odd, lowest, middle, 0, signal, first, row_size * rows)
}

spec fn is_transposed<sides>(rows: Rows<sides>, columns: Rows<sides>, side: Int) -> Bool {
  opaque
  0 <= side < sides and every row in 0..row_size {
    every lane in 0..row_size {
      point_in(rows[row][side], lane) == point_in(columns[lane][side], row)
    }
  }
}

proof fn columns_become_rows<sides>(rows: Rows<sides>, columns: Rows<sides>, signal: [Int]) {
  require are_columns(columns, signal, 0),
    every side in 0..sides { is_transposed(rows, columns, side) }
  claim are_single_rows(rows, signal)

  prove every first in 0..row_size {
    every side in 0..sides { is_row(rows[first][side], signal, first, 1, 0, side, sides) }
  } by {
    column_becomes_row(rows, columns, signal, first, side)
  }
}

proof fn column_becomes_row<sides>(
  rows: Rows<sides>,
  columns: Rows<sides>,
  signal: [Int],
  first: Int,
  side: Int,
) {
  require 0 <= first < row_size,
    0 <= side < sides,
    are_columns(columns, signal, 0),
    is_transposed(rows, columns, side)
  claim is_row(rows[first][side], signal, first, 1, 0, side, sides)
}

// The row and the lane that have a bin, before they're put in order.
proof fn bin_is_placed<sides>(
  items: Items<bin_limit, bin_rows, sides>,
  signal: [Int],
  row: Int,
  lane: Int,
) {
  require 0 <= row < bin_rows, 0 <= lane < row_size, sides >= 1, are_rows(items, signal, 0)
  claim placed(items, row, lane) == item_of(signal, 0, points / 2, row_size * row + lane, 0)

  tables_are_right(checked_tables, row, lane)
  prove is_row(items[row][0], signal, 0, bin_rows, row, 0, sides)
  prove is_row(items[first_lane_rows[row]][0], signal, 0, bin_rows, first_lane_rows[row], 0, sides)
}

spec fn placed<sides>(items: Items<bin_limit, bin_rows, sides>, row: Int, lane: Int) -> Point {
  require 0 <= row < bin_rows, 0 <= lane < row_size, sides >= 1

  if lane == 0 { return point_in(items[first_lane_rows[row]][0], 0) }
  point_in(items[row][0], if row % 2 == 0 { lane } else { row_size - lane })
}

proof fn bins_are_placed<sides>(
  items: Items<bin_limit, bin_rows, sides>,
  bins: Bins,
  signal: [Int],
) {
  require sides >= 1, are_rows(items, signal, 0)
  require every row in 0..bin_rows {
    every lane in 0..row_size { point_in(bins[row], lane) == placed(items, row, lane) }
  }

  claim are_bins(bins, signal)

  prove every row in 0..bin_rows {
    every lane in 0..row_size {
      point_in(bins[row], lane) == item_of(signal, 0, points / 2, row_size * row + lane, 0)
    }
  } by {
    bin_is_placed(items, signal, row, lane)
  }
}
