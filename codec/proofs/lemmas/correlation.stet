// Why the vectors' sums are the correlations' dot products.

part of correlation

spec fn lane_total(lanes: [Int; row_size / 2]) -> Int {
  lanes[0] + lanes[1] + lanes[2] + lanes[3] + lanes[4] + lanes[5] + lanes[6] + lanes[7]
}

proof fn one_more_row(xs: [Int], i: Int, j: Int, n: Int) {
  require n >= 0
  claim dot(xs, xs, i, j, n + row_size)
    == dot(xs, xs, i, j, n)
      + pair(xs, i + n, j + n)
      + pair(xs, i + n + 2, j + n + 2)
      + pair(xs, i + n + 4, j + n + 4)
      + pair(xs, i + n + 6, j + n + 6)
      + pair(xs, i + n + 8, j + n + 8)
      + pair(xs, i + n + 10, j + n + 10)
      + pair(xs, i + n + 12, j + n + 12)
      + pair(xs, i + n + 14, j + n + 14)
}

// A block takes this many steps, from its first lane's coming in to its last one's dropping out.
const block_steps = steps + edge_steps

// How many samples of its stretches a lane has met, after some of its block's steps.
spec fn met(k: Int, taken: Int) -> Int {
  min(max(2 * taken + k - (row_size - 1), 0), compared_samples)
}

spec fn lane_sum(coarse: Coarse, at: Int, k: Int, taken: Int) -> Int {
  lane = row_size * (at / 2) + k
  dot(
    coarse,
    coarse,
    margin + first_early - at % 2 - lane,
    margin + first_late + lane,
    met(k, taken),
  )
}

spec fn is_partial(row: Row, coarse: Coarse, at: Int, taken: Int) -> Bool {
  opaque
  every k in 0..row_size { row[k] == lane_sum(coarse, at, k, taken) }
}

// Says that the sums are right so far. The blocks before `split` are one step ahead.
spec fn are_partial(sums: Sums, coarse: Coarse, step: Int, split: Int) -> Bool {
  every at in 0..2 * blocks {
    taken = step - edge_steps * (at / 2) + if at < 2 * split { 1 } else { 0 }
    is_partial(sums[at], coarse, at, min(max(taken, 0), block_steps))
  }
}

// Says that these are a step's late samples, with zeros for those outside their lane's stretch.
spec fn is_late_for(late: Late, coarse: Coarse, taken: Int, block: Int) -> Bool {
  0 <= taken < block_steps and every i in 0..2 * row_size {
    is_inside = 0 <= 2 * taken + (i + 1) / 2 - (row_size - 1) < compared_samples
    late[i] == if is_inside { item(coarse, first_read(taken, block) + i) } else { 0 }
  }
}

spec fn first_read(taken: Int, block: Int) -> Int {
  margin + first_late - (row_size - 1) + 2 * (taken + edge_steps * block)
}

spec fn has_added(before: Row, after: Row, late: Late, a: Int, b: Int) -> Bool {
  opaque
  every k in 0..row_size {
    after[k] == before[k] + Int(late[2 * k]) * a + Int(late[2 * k + 1]) * b
  }
}

proof fn one_more_step(before: Row, after: Row, coarse: Coarse, late: Late, at: Int, taken: Int) {
  spec read = first_read(taken, at / 2) - shortest_lag - 2 * row_size * (at / 2) - at % 2

  require 0 <= at < 2 * blocks,
    is_partial(before, coarse, at, taken),
    is_late_for(late, coarse, taken, at / 2)
  require has_added(before, after, late, item(coarse, read), item(coarse, read + 1))

  claim is_partial(after, coarse, at, taken + 1)
}

spec fn energy_at(coarse: Coarse, start: Int) -> Int {
  dot(coarse, coarse, margin + start, margin + start, compared_samples)
}

proof fn energy_slides(coarse: Coarse, start: Int) {
  spec lost = item(coarse, margin + start - 1)
  spec gained = item(coarse, margin + start - 1 + compared_samples)

  claim energy_at(coarse, start) == energy_at(coarse, start - 1) + gained * gained - lost * lost
  claim 0 <= energy_at(coarse, start) <= 1 << 30

  at = margin + start - 1
  vectors.dots_join(coarse, coarse, at, at, 1, compared_samples)
  vectors.energy_is_bounded(coarse, at + 1, compared_samples, 1 << coarse_bits)
}

// An inverse times its root is within 0.08% of 2^30.
const least_product = (1 << 30) - (1 << 30) / 1250
const most_product = (1 << 30) + (1 << 30) / 1250

spec fn is_inverse(inverse: Int, energy: Int) -> Bool {
  opaque
  least_product * least_product <= inverse * inverse * max(energy, 1) <= most_product * most_product
}

// A line only reads a number's top 20 bits, so the build can try them all.
type CheckedLines { are_close: Bool }
  claim if @are_close {
    every top in 1 << 18..1 << 20 { is_line_close(top) }
  }

const checked_lines = check_lines()

fn check_lines() -> CheckedLines {
  for top in 1 << 18..1 << 20 {
    if not is_line_close(top) { return CheckedLines { are_close: false } }
  }

  CheckedLines { are_close: true }
}

proof fn line_is_close(checked: CheckedLines, top: Int) {
  require checked.are_close, 1 << 18 <= top < 1 << 20
  claim is_line_close(top)
}

fn is_line_close(top: Int) -> Bool {
  require 0 <= top < 1 << 20

  value = Int(on_root_line(u32(top << 12)))
  least_product * least_product <= value * value * (top << 12)
    and value * value * ((top + 1) << 12) <= most_product * most_product
}

proof fn scaled_line_is_inverse(scaled: u32, energy: Int, halvings: Int) {
  require scaled >= 1 << 30, energy >= 1, 0 <= halvings < 16, scaled == energy << (2 * halvings)
  claim is_inverse(Int(on_root_line(scaled)) << halvings, energy)

  top = Int(scaled >> 12)
  value = Int(on_root_line(scaled))
  line_is_close(checked_lines, top)
  mul_monotonic(top << 12, scaled, value * value)
  prove (value << halvings) * (value << halvings) * energy == value * value * scaled
}
