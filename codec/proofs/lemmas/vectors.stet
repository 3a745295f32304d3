// Dot products of stretches of samples, for proofs.

pub spec fn item(xs: [Int], at: Int) -> Int {
  if 0 <= at < xs.size { xs[at] } else { 0 }
}

// Multiplies the n items of `a` from i on by those of `b` from j on, and adds them up.
pub spec fn dot(a: [Int], b: [Int], i: Int, j: Int, n: Int) -> Int {
  opaque

  decreases n

  if n <= 0 {
    0
  } else {
    dot(a, b, i, j, n - 1) + item(a, i + n - 1) * item(b, j + n - 1)
  }
}

// Two terms of a dot product, which one instruction works out.
pub spec fn pair(xs: [Int], i: Int, j: Int) -> Int {
  item(xs, i) * item(xs, j) + item(xs, i + 1) * item(xs, j + 1)
}

pub spec fn floor_root(n: Int) -> Int {
  opaque

  claim 0 <= result
  claim if 0 <= n < 1 << 62 { result * result <= n < (result + 1) * (result + 1) }

  if 0 <= n < 1 << 62 { n.isqrt() } else { 0 }
}

pub proof fn one_more_term(a: [Int], b: [Int], i: Int, j: Int, n: Int) {
  require n >= 0
  claim dot(a, b, i, j, n + 1) == dot(a, b, i, j, n) + item(a, i + n) * item(b, j + n)
  claim dot(a, b, i, j, 0) == 0
}

pub proof fn one_more_pair(xs: [Int], i: Int, j: Int, n: Int) {
  require n >= 0
  claim dot(xs, xs, i, j, n + 2) == dot(xs, xs, i, j, n) + pair(xs, i + n, j + n)
}

pub proof fn dots_join(a: [Int], b: [Int], i: Int, j: Int, m: Int, n: Int) {
  require m >= 0, n >= 0
  claim dot(a, b, i, j, m + n) == dot(a, b, i, j, m) + dot(a, b, i + m, j + m, n)
  decreases n

  if n > 0 { dots_join(a, b, i, j, m, n - 1) }
}

pub proof fn dot_is_symmetric(a: [Int], b: [Int], i: Int, j: Int, n: Int) {
  claim dot(a, b, i, j, n) == dot(b, a, j, i, n)
  decreases n

  if n > 0 { dot_is_symmetric(a, b, i, j, n - 1) }
}

// `scaled` is `factor` times `xs`, without its first `skipped` items.
pub proof fn dot_scales(
  scaled: [Int],
  xs: [Int],
  factor: Int,
  skipped: Int,
  i: Int,
  j: Int,
  n: Int,
) {
  require i >= 0, j >= 0
  require every at in 0..max(i, j) + n { item(scaled, at) == factor * item(xs, skipped + at) }
  claim dot(scaled, scaled, i, j, n) == factor * factor * dot(xs, xs, skipped + i, skipped + j, n)
  decreases n

  if n > 0 { dot_scales(scaled, xs, factor, skipped, i, j, n - 1) }
}

pub proof fn energy_is_bounded(xs: [Int], i: Int, n: Int, limit: Int) {
  require n >= 0, every at in i..i + n { -limit <= item(xs, at) <= limit }
  claim 0 <= dot(xs, xs, i, i, n) <= n * (limit * limit)
  decreases n

  if n > 0 { energy_is_bounded(xs, i, n - 1, limit) }
}
