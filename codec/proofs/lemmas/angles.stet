// How far the cosine of the angle between two stretches can move when their samples are rounded.

import ./vectors { dot, dot_is_symmetric, item }

// Says that `length` is the root of `energy`, rounded up by at most `slack`.
pub spec fn is_length(length: Int, energy: Int, slack: Int) -> Bool {
  length > 0
    and energy <= length * length
    and (length <= slack or (length - slack) * (length - slack) <= energy)
}

pub proof fn cancel(a: Int, b: Int, factor: Int) {
  require factor > 0
  claim if a * factor <= b * factor { a <= b }
  claim if a * factor < b * factor { a < b }
}

pub proof fn product_is_bounded(a: Int, b: Int, a_limit: Int, b_limit: Int) {
  require -a_limit <= a <= a_limit, -b_limit <= b <= b_limit
  claim -(a_limit * b_limit) <= a * b <= a_limit * b_limit
}

proof fn squares_bound_products(a: [Int], b: [Int], i: Int, j: Int, n: Int, s: Int, t: Int) {
  claim 2 * s * t * dot(a, b, i, j, n) <= t * t * dot(a, a, i, i, n) + s * s * dot(b, b, j, j, n)
  decreases n

  if n > 0 {
    (x, y) = (item(a, i + n - 1), item(b, j + n - 1))
    squares_bound_products(a, b, i, j, n - 1, s, t)
    one_more_square(
      dot(a, b, i, j, n - 1),
      dot(a, a, i, i, n - 1),
      dot(b, b, j, j, n - 1),
      x,
      y,
      s,
      t,
    )
  }
}

proof fn one_more_square(ab: Int, aa: Int, bb: Int, x: Int, y: Int, s: Int, t: Int) {
  require 2 * s * t * ab <= t * t * aa + s * s * bb
  claim 2 * s * t * (ab + x * y) <= t * t * (aa + x * x) + s * s * (bb + y * y)
}

// This is the Cauchy-Schwarz inequality.
pub proof fn lengths_bound_dot(a: [Int], b: [Int], i: Int, j: Int, n: Int, p: Int, q: Int) {
  require p >= 0, q > 0, dot(a, a, i, i, n) <= p * p, dot(b, b, j, j, n) <= q * q
  claim -(p * q) <= dot(a, b, i, j, n) <= p * q

  (s, t) = if p > 0 { (p, q) } else { (1, q * q) }
  squares_bound_products(a, b, i, j, n, s, t)
  squares_bound_products(a, b, i, j, n, -s, t)
  squares_bound_one(dot(a, b, i, j, n), dot(a, a, i, i, n), dot(b, b, j, j, n), p, q, s, t)
  squares_bound_one(-dot(a, b, i, j, n), dot(a, a, i, i, n), dot(b, b, j, j, n), p, q, s, t)
}

proof fn squares_bound_one(ab: Int, aa: Int, bb: Int, p: Int, q: Int, s: Int, t: Int) {
  require p >= 0, q > 0, aa <= p * p, bb <= q * q
  require if p > 0 { s == p and t == q } else { s == 1 and t == q * q }
  require 2 * s * t * ab <= t * t * aa + s * s * bb
  claim ab <= p * q

  mul_monotonic(aa, p * p, t * t)
}

pub spec fn is_difference(d: [Int], x: [Int], a: [Int]) -> Bool {
  d.size == x.size and a.size == x.size and every at in 0..d.size { d[at] == x[at] - a[at] }
}

proof fn dot_subtracts(d: [Int], x: [Int], a: [Int], w: [Int], i: Int, j: Int, n: Int) {
  require is_difference(d, x, a)
  claim dot(d, w, i, j, n) == dot(x, w, i, j, n) - dot(a, w, i, j, n)
  decreases n

  if n > 0 { dot_subtracts(d, x, a, w, i, j, n - 1) }
}

// This is the triangle inequality.
proof fn lengths_are_close(
  a: [Int],
  x: [Int],
  d: [Int],
  i: Int,
  n: Int,
  true_length: Int,
  length: Int,
  moved: Int,
  slack: Int,
) {
  require is_difference(d, x, a), moved >= 0, slack >= 0, dot(d, d, i, i, n) <= moved * moved
  require is_length(true_length, dot(a, a, i, i, n), slack),
    is_length(length, dot(x, x, i, i, n), slack)
  claim -(moved + slack) <= length - true_length <= moved + slack

  dot_subtracts(d, x, a, d, i, i, n)
  dot_subtracts(d, x, a, a, i, i, n)
  dot_subtracts(d, x, a, x, i, i, n)
  dot_is_symmetric(a, d, i, i, n)
  dot_is_symmetric(x, d, i, i, n)
  dot_is_symmetric(a, x, i, i, n)
  lengths_bound_dot(d, a, i, i, n, moved, true_length)
  lengths_bound_dot(d, x, i, i, n, moved, length)
  prove dot(x, x, i, i, n) <= (true_length + moved) * (true_length + moved)
}

// One of the two stretches is rounded, and the other has the length `other`.
proof fn one_side_moves(
  before: Int,
  after: Int,
  true_length: Int,
  length: Int,
  other: Int,
  moved: Int,
  slack: Int,
) {
  spec limit = true_length * other * (2 * moved + slack)

  require true_length > 0, -(moved + slack) <= length - true_length <= moved + slack
  require -(true_length * other) <= before <= true_length * other
  require -(moved * other) <= after - before <= moved * other

  claim -limit <= before * length - after * true_length <= limit
}

// The stretches of `a` at i and j have the lengths u and v, and those of `x` have p and q. Each has
// moved by at most `moved`. Then the two cosines differ by at most (2 moved + slack) (1/p + 1/q).
pub proof fn cosines_are_close(
  a: [Int],
  x: [Int],
  d: [Int],
  i: Int,
  j: Int,
  n: Int,
  u: Int,
  v: Int,
  p: Int,
  q: Int,
  moved: Int,
  slack: Int,
) {
  spec limit = u * v * (2 * moved + slack) * (p + q)

  require is_difference(d, x, a), moved >= 0, slack >= 0
  require dot(d, d, i, i, n) <= moved * moved, dot(d, d, j, j, n) <= moved * moved
  require is_length(u, dot(a, a, i, i, n), slack), is_length(v, dot(a, a, j, j, n), slack)
  require is_length(p, dot(x, x, i, i, n), slack), is_length(q, dot(x, x, j, j, n), slack)

  claim -limit <= dot(a, a, i, j, n) * p * q - dot(x, x, i, j, n) * u * v <= limit

  (ab, ay, xy) = (dot(a, a, i, j, n), dot(a, x, i, j, n), dot(x, x, i, j, n))
  lengths_are_close(a, x, d, j, n, v, q, moved, slack)
  lengths_bound_dot(a, a, i, j, n, u, v)
  lengths_bound_dot(d, a, j, i, n, moved, u)
  dot_subtracts(d, x, a, a, j, i, n)
  dot_is_symmetric(a, a, i, j, n)
  one_side_moves(ab, ay, v, q, u, moved, slack)

  lengths_are_close(a, x, d, i, n, u, p, moved, slack)
  lengths_bound_dot(a, x, i, j, n, u, q)
  lengths_bound_dot(d, x, i, j, n, moved, q)
  dot_subtracts(d, x, a, x, i, j, n)
  one_side_moves(ay, xy, u, p, q, moved, slack)
}
