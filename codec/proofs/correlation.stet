// Why the vectors' sums are the correlations' dot products.

part of correlation

spec fn lane_total(lanes: [Int; row_size / 2]) -> Int {
  lanes[0] + lanes[1] + lanes[2] + lanes[3] + lanes[4] + lanes[5] + lanes[6] + lanes[7]
}

proof fn one_more_row(xs: [Int], i: Int, j: Int, n: Int) {
  require n >= 0
  claim dot(xs, xs, i, j, n + row_size)
    == dot(xs, xs, i, j, n)
      + pair(xs, i + n, j + n)
      + pair(xs, i + n + 2, j + n + 2)
      + pair(xs, i + n + 4, j + n + 4)
      + pair(xs, i + n + 6, j + n + 6)
      + pair(xs, i + n + 8, j + n + 8)
      + pair(xs, i + n + 10, j + n + 10)
      + pair(xs, i + n + 12, j + n + 12)
      + pair(xs, i + n + 14, j + n + 14)

  vectors.one_more_pair(xs, i, j, n)
  vectors.one_more_pair(xs, i, j, n + 2)
  vectors.one_more_pair(xs, i, j, n + 4)
  vectors.one_more_pair(xs, i, j, n + 6)
  vectors.one_more_pair(xs, i, j, n + 8)
  vectors.one_more_pair(xs, i, j, n + 10)
  vectors.one_more_pair(xs, i, j, n + 12)
  vectors.one_more_pair(xs, i, j, n + 14)
}
