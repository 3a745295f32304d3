// Why the margins in `bounds` are wide enough.
//
// A coarse stretch's length is kept in 2^-14ths, so that rounding it costs next to nothing, and a
// cosine is kept in 2^-30ths.

part of correlation

const fine = 1 << 14
const whole = 1 << 30

// An inverse times its length is within this of `fine * whole`.
const inverse_error = fine * whole / 1150

spec fn fits(smoothed: Smoothed, shift: Shift) -> Bool {
  every i in 0..window_samples { -(2048 << shift) < smoothed[i] < 2048 << shift }
}

spec fn is_rounded(coarse: Coarse, smoothed: Smoothed, shift: Int) -> Bool {
  opaque
  0 <= shift <= 5 and every i in 0..window_samples {
    -((1 << shift) / 2) <= (1 << shift) * Int(coarse[margin + i]) - smoothed[i] <= (1 << shift) / 2
  }
}

spec fn cosine_of(product: Int, early: Int, late: Int) -> Int {
  opaque
  along = min(max((product * early) >> 16, -(1 << 30)), 1 << 30)
  min(max(((along * late) >> 32) >> 2, -perfect), perfect)
}

// What `row_bounds` works out for one lag.
spec fn bounds_around(cosine: Int, early: Int, late: Int, shift: Int) -> (Int, Int) {
  per_unit = (early >> 8) + (late >> 8)
  above = if shift > 0 { (per_unit * error_from_rounding) >> 12 } else { 0 }
  below = if shift > 0 { above } else { (per_unit * error_from_roots) >> 12 }
  (
    max(cosine - estimate_error - below, -perfect),
    min(max(cosine, 0) + estimate_error + above, perfect),
  )
}

spec fn are_bounds(exact: Int, cosine: Int, early: Int, late: Int, shift: Int) -> Bool {
  (low, high) = bounds_around(cosine, early, late, shift)
  low <= exact <= high
}

// The inverse lengths of the early and the late stretch that one of a row's lanes compares.
spec fn inverses_for(inverses: Inverses, block: Int, odd: Int, k: Int) -> (Inverse, Inverse) {
  require 0 <= block < blocks, 0 <= odd < 2, 0 <= k < row_size

  lane = row_size * block + k
  (inverses[row_size + first_early - odd - lane], inverses[row_size + first_late + lane])
}

spec fn is_estimated(
  row: RowBounds,
  products: Row,
  inverses: Inverses,
  shift: Int,
  block: Int,
  odd: Int,
) -> Bool {
  opaque
  0 <= block < blocks and 0 <= odd < 2 and every k in 0..row_size {
    (early, late) = inverses_for(inverses, block, odd, k)
    (low, high) = bounds_around(cosine_of(products[k], early, late), early, late, shift)
    row.low[k] == low and row.high[k] == high
  }
}

spec fn holds_for(smoothed: Smoothed, slot: Int, low: Int, high: Int) -> Bool {
  opaque
  shortest_lag + slot > longest_lag
    or low <= plain.correlation_at(smoothed, shortest_lag + slot) <= high
}

spec fn is_quotient(quotient: Int, above: Int, below: Int) -> Bool {
  quotient * below <= above < (quotient + 1) * below
}

spec fn floored(above: Int, below: Int) -> Int {
  opaque

  require below > 0
  claim is_quotient(result, above, below)

  if above % below < 0 { above / below - 1 } else { above / below }
}

spec fn times(xs: [Int], skipped: Int, factor: Int) -> [Int] {
  opaque

  claim result.size == window_samples
  claim every at in 0..window_samples { result[at] == factor * item(xs, skipped + at) }

  range_list(0, window_samples).map(at => factor * item(xs, skipped + at))
}

// The cosine is `product / (u v)`, and the coarse one is `coarse_product fine^2 / (p q)`.
spec fn are_close(
  product: Int,
  u: Int,
  v: Int,
  coarse_product: Int,
  p: Int,
  q: Int,
  error: Int,
) -> Bool {
  limit = u * v * error * fine * (p + q)
  -limit <= product * p * q - coarse_product * fine * fine * u * v <= limit
}

spec fn error_for(shift: Int) -> Int {
  if shift > 0 { error_from_rounding } else { error_from_roots }
}

spec fn true_length(smoothed: Smoothed, start: Int) -> Int {
  vectors.floor_root(dot(smoothed, smoothed, start, start, compared_samples)) + 1
}

spec fn fine_length(coarse: Coarse, start: Int) -> Int {
  vectors.floor_root(fine * fine * energy_at(coarse, start)) + 1
}

proof fn rounded_stretch(smoothed: Smoothed, coarse: Coarse, shift: Int, d: [Int], start: Int) {
  spec a = times(smoothed, 0, fine)
  spec x = times(coarse, margin, fine * (1 << shift))
  spec moved = 31 * (fine / 2) * ((1 << shift) / 2)

  require 0 <= shift <= 5, is_rounded(coarse, smoothed, shift), angles.is_difference(d, x, a)
  require 0 <= start <= window_samples - compared_samples

  claim dot(d, d, start, start, compared_samples) <= moved * moved
  claim angles.is_length(
    fine * true_length(smoothed, start),
    dot(a, a, start, start, compared_samples),
    fine,
  )
  claim angles.is_length(
    (1 << shift) * fine_length(coarse, start),
    dot(x, x, start, start, compared_samples),
    fine,
  )

  // Each sample moves by at most half a unit, and the root of 240 is under 31 / 2.
  most = fine * ((1 << shift) / 2)
  vectors.energy_is_bounded(d, start, compared_samples, most)

  vectors.energy_is_bounded(smoothed, start, compared_samples, 1 << 16)
  vectors.dot_scales(a, smoothed, fine, 0, start, start, compared_samples)

  energy_slides(coarse, start)
  vectors.dot_scales(x, coarse, fine * (1 << shift), margin, start, start, compared_samples)
}

proof fn rounding_keeps_cosine(smoothed: Smoothed, coarse: Coarse, shift: Int, i: Int, j: Int) {
  spec product = dot(smoothed, smoothed, i, j, compared_samples)
  spec coarse_product = dot(coarse, coarse, margin + i, margin + j, compared_samples)
  spec (u, v) = (true_length(smoothed, i), true_length(smoothed, j))
  spec (p, q) = (fine_length(coarse, i), fine_length(coarse, j))

  require 0 <= shift <= 5,
    is_rounded(coarse, smoothed, shift),
    0 <= i <= j <= window_samples - compared_samples

  claim are_close(product, u, v, coarse_product, p, q, error_for(shift))

  unit = 1 << shift
  (a, x) = (times(smoothed, 0, fine), times(coarse, margin, fine * unit))
  d = range_list(0, window_samples).map(at => item(x, at) - item(a, at))
  moved = 31 * (fine / 2) * (unit / 2)
  rounded_stretch(smoothed, coarse, shift, d, i)
  rounded_stretch(smoothed, coarse, shift, d, j)
  angles.cosines_are_close(
    a,
    x,
    d,
    i,
    j,
    compared_samples,
    fine * u,
    fine * v,
    unit * p,
    unit * q,
    moved,
    fine,
  )
  vectors.dot_scales(a, smoothed, fine, 0, i, j, compared_samples)
  vectors.dot_scales(x, coarse, fine * unit, margin, i, j, compared_samples)
}

proof fn coarse_cosine_is_bounded(coarse: Coarse, i: Int, j: Int) {
  spec limit = fine_length(coarse, i) * fine_length(coarse, j)

  require 0 <= i <= j <= window_samples - compared_samples

  claim -limit
    <= dot(coarse, coarse, margin + i, margin + j, compared_samples) * fine * fine
    <= limit

  x = times(coarse, margin, fine)
  energy_slides(coarse, i)
  energy_slides(coarse, j)
  vectors.dot_scales(x, coarse, fine, margin, i, i, compared_samples)
  vectors.dot_scales(x, coarse, fine, margin, j, j, compared_samples)
  vectors.dot_scales(x, coarse, fine, margin, i, j, compared_samples)
  angles.lengths_bound_dot(
    x,
    x,
    i,
    j,
    compared_samples,
    fine_length(coarse, i),
    fine_length(coarse, j),
  )
}

spec fn inverts(inverse: Int, length: Int) -> Bool {
  0 <= inverse <= whole
    and 0 < length <= (1 << 29) + 1
    and -inverse_error <= inverse * length - fine * whole <= inverse_error
}

proof fn inverse_inverts(inverse: Int, energy: Int, length: Int) {
  require 0 <= inverse <= whole, 1 <= energy <= 1 << 30, is_inverse(inverse, energy), length >= 1
  require (length - 1) * (length - 1) <= fine * fine * energy < length * length
  claim inverts(inverse, length)

  mul_monotonic((length - 1) * (length - 1), fine * fine * energy, inverse * inverse)
}

// The two inverses put the estimate off by at most 1/574.
proof fn estimate_is_close(product: Int, early: Int, late: Int, p: Int, q: Int, cosine: Int) {
  spec error = whole * whole / 574

  require inverts(early, p), inverts(late, q), -(p * q) <= product * fine * fine <= p * q
  require is_quotient(cosine, whole * product * fine * fine, p * q)

  claim cosine * whole - error <= product * early * late <= (cosine + 1) * whole + error
  claim -(1 << 46) <= product * early <= 1 << 46

  off = early * p * late * q - fine * whole * fine * whole
  angles.product_is_bounded(product * fine * fine, off, p * q, error * fine * fine)
  angles.cancel(cosine * whole - error, product * early * late, p * q)
  angles.cancel(product * early * late, (cosine + 1) * whole + error, p * q)
}

proof fn rounded_estimate_is_close(product: Int, early: Int, late: Int) {
  spec cosine = cosine_of(product, early, late)

  require -(1 << 46) <= product * early <= 1 << 46, 0 <= late <= whole

  claim cosine == -perfect or cosine << 50 <= product * early * late
  claim cosine == perfect or product * early * late < ((cosine + 1) << 50) + (1 << 46)

  along = (product * early) >> 16
  mul_monotonic(along << 16, product * early, late)
}

// Returns about `whole` over a length, which an inverse is never far below.
spec fn true_inverse(inverse: Int, length: Int) -> Int {
  opaque

  require inverts(inverse, length)
  claim result * length >= fine * whole and 1149 * (result - 1) <= 1150 * inverse

  quotient = floored(fine * whole, length)
  angles.cancel(1149 * quotient, 1150 * inverse, length)
  quotient + 1
}

// Divides `are_close` through by all four lengths, for one side of the inequality.
proof fn quotients_are_close(
  first: Int,
  first_below: Int,
  second: Int,
  p: Int,
  q: Int,
  error: Int,
  low: Int,
  high: Int,
  early: Int,
  late: Int,
) {
  require first_below > 0, p > 0, q > 0, error >= 0
  require first * p * q - second * first_below <= first_below * error * fine * (p + q)
  require low * first_below <= whole * first, whole * second <= high * (p * q)
  require early * p >= fine * whole, late * q >= fine * whole
  claim low <= high + error * (early + late)

  mul_monotonic(fine * whole * (p + q), (early + late) * (p * q), error)
  angles.cancel(low * (p * q), whole * second + error * fine * whole * (p + q), first_below)
}

proof fn exact_is_truncated(product: Int, below: Int, cosine: Int) {
  spec exact = perfect * product / below

  require below > 0, -below <= product <= below, is_quotient(cosine, whole * product, below)

  claim -perfect <= exact <= perfect and cosine >> 20 <= exact <= max(cosine >> 20, 0)
}

// Without any rounding of samples, the exact cosine has the same product over longer lengths.
proof fn longer_lengths_lower_cosine(
  product: Int,
  u: Int,
  v: Int,
  p: Int,
  q: Int,
  cosine: Int,
  coarse_cosine: Int,
) {
  require 0 < p <= fine * u, 0 < q <= fine * v
  require is_quotient(cosine, whole * product, u * v),
    is_quotient(coarse_cosine, whole * product * fine * fine, p * q)
  claim cosine <= max(coarse_cosine, 0)

  if cosine > 0 { mul_monotonic(p * q, fine * fine * u * v, cosine) }
}

// The errors add up to under `estimate_error`.
proof fn margins_are_enough(
  exact: Int,
  cosine: Int,
  coarse_cosine: Int,
  estimate: Int,
  rounded: Int,
  early: Int,
  late: Int,
  inverses: Int,
  shift: Int,
) {
  spec error = whole * whole / 574

  require 0 <= early <= whole, 0 <= late <= whole, 1149 * (inverses - 2) <= 1150 * (early + late)
  require -perfect <= exact <= perfect, cosine >> 20 <= exact <= max(cosine >> 20, 0)
  require if shift > 0 {
    cosine <= coarse_cosine + 1 + error_from_rounding * inverses
  } else {
    cosine <= max(coarse_cosine, 0)
  }

  require coarse_cosine
    <= cosine
      + 1
      + if shift > 0 { error_from_rounding * inverses } else { error_from_roots * inverses }
  require coarse_cosine * whole - error <= estimate <= (coarse_cosine + 1) * whole + error
  require -perfect <= rounded <= perfect, rounded == -perfect or rounded << 50 <= estimate
  require rounded == perfect or estimate < ((rounded + 1) << 50) + (1 << 46)

  claim are_bounds(exact, rounded, early, late, shift)
}

proof fn close_cosines_are_bounded(
  product: Int,
  u: Int,
  v: Int,
  coarse_product: Int,
  p: Int,
  q: Int,
  early: Int,
  late: Int,
  shift: Int,
) {
  require u > 0, v > 0, inverts(early, p), inverts(late, q)
  require -(u * v) <= product <= u * v, -(p * q) <= coarse_product * fine * fine <= p * q
  require are_close(product, u, v, coarse_product, p, q, error_for(shift))
  require shift > 0 or (product == coarse_product and p <= fine * u and q <= fine * v)
  claim u * v > 0
    and are_bounds(
      perfect * product / (u * v),
      cosine_of(coarse_product, early, late),
      early,
      late,
      shift,
    )

  scaled = coarse_product * fine * fine
  (cosine, coarse_cosine) = (floored(whole * product, u * v), floored(whole * scaled, p * q))
  (first, second) = (true_inverse(early, p), true_inverse(late, q))
  quotients_are_close(
    product,
    u * v,
    scaled,
    p,
    q,
    error_for(shift),
    cosine,
    coarse_cosine + 1,
    first,
    second,
  )
  quotients_are_close(
    -product,
    u * v,
    -scaled,
    p,
    q,
    error_for(shift),
    -cosine - 1,
    -coarse_cosine,
    first,
    second,
  )
  if shift <= 0 {
    longer_lengths_lower_cosine(product, u, v, p, q, cosine, coarse_cosine)
  }

  exact_is_truncated(product, u * v, cosine)
  estimate_is_close(coarse_product, early, late, p, q, coarse_cosine)
  rounded_estimate_is_close(coarse_product, early, late)

  // Each error has a bound by now, and together they fit in the margins.
  margins_are_enough(
    perfect * product / (u * v),
    cosine,
    coarse_cosine,
    coarse_product * early * late,
    cosine_of(coarse_product, early, late),
    early,
    late,
    first + second,
    shift,
  )
}

// A silent stretch has no angle. Either the bounds are as wide as can be, or both products are 0.
proof fn silence_is_bounded(exact: Int, early: Int, late: Int, shift: Int) {
  require early >= 0, late >= 0, is_inverse(early, 0) or is_inverse(late, 0)
  require -perfect <= exact <= perfect, shift > 0 or exact == 0
  claim are_bounds(exact, cosine_of(0, early, late), early, late, shift)
}

proof fn unrounded_is_the_same(smoothed: Smoothed, coarse: Coarse, i: Int, j: Int) {
  require is_rounded(coarse, smoothed, 0), 0 <= i <= j <= window_samples - compared_samples
  claim dot(smoothed, smoothed, i, j, compared_samples)
    == dot(coarse, coarse, margin + i, margin + j, compared_samples)
  claim fine_length(coarse, i) <= fine * true_length(smoothed, i)

  vectors.dot_scales(smoothed, coarse, 1, margin, i, i, compared_samples)
  energy_slides(coarse, i)
}

proof fn lag_is_bounded(
  smoothed: Smoothed,
  coarse: Coarse,
  shift: Int,
  lag: Lag,
  early: Inverse,
  late: Inverse,
) {
  spec i = early_start(lag)
  spec coarse_product = dot(coarse, coarse, margin + i, margin + i + lag, compared_samples)

  require 0 <= shift <= 5, is_rounded(coarse, smoothed, shift)
  require is_inverse(early, energy_at(coarse, i)), is_inverse(late, energy_at(coarse, i + lag))

  claim are_bounds(
    plain.correlation_at(smoothed, lag),
    cosine_of(coarse_product, early, late),
    early,
    late,
    shift,
  )

  j = i + lag
  product = dot(smoothed, smoothed, i, j, compared_samples)
  (u, v, p, q) = (
    true_length(smoothed, i),
    true_length(smoothed, j),
    fine_length(coarse, i),
    fine_length(coarse, j),
  )
  vectors.energy_is_bounded(smoothed, i, compared_samples, 1 << 16)
  vectors.energy_is_bounded(smoothed, j, compared_samples, 1 << 16)
  angles.lengths_bound_dot(smoothed, smoothed, i, j, compared_samples, u, v)
  energy_slides(coarse, i)
  energy_slides(coarse, j)
  if shift == 0 {
    unrounded_is_the_same(smoothed, coarse, i, j)
    unrounded_is_the_same(smoothed, coarse, j, j)
  }

  if energy_at(coarse, i) > 0 and energy_at(coarse, j) > 0 {
    rounding_keeps_cosine(smoothed, coarse, shift, i, j)
    coarse_cosine_is_bounded(coarse, i, j)
    inverse_inverts(early, energy_at(coarse, i), p)
    close_cosines_are_bounded(product, u, v, coarse_product, p, q, early, late, shift)
  } else {
    if energy_at(coarse, i) == 0 {
      angles.lengths_bound_dot(coarse, coarse, margin + i, margin + j, compared_samples, 0, 1 << 15)
    } else {
      angles.lengths_bound_dot(coarse, coarse, margin + j, margin + i, compared_samples, 0, 1 << 15)
      vectors.dot_is_symmetric(coarse, coarse, margin + i, margin + j, compared_samples)
    }

    silence_is_bounded(perfect * product / (u * v), early, late, shift)
  }
}

proof fn lane_is_bounded(
  smoothed: Smoothed,
  coarse: Coarse,
  shift: Int,
  products: Row,
  at: Int,
  k: Int,
  early: Inverse,
  late: Inverse,
) {
  spec lane = row_size * (at / 2) + k
  spec lag = shortest_lag + 2 * lane + at % 2

  require 0 <= shift <= 5,
    is_rounded(coarse, smoothed, shift),
    at >= 0,
    0 <= k < row_size,
    lag <= longest_lag
  require is_partial(products, coarse, at, block_steps)
  require is_inverse(early, energy_at(coarse, first_early - at % 2 - lane)),
    is_inverse(late, energy_at(coarse, first_late + lane))

  claim are_bounds(
    plain.correlation_at(smoothed, lag),
    cosine_of(products[k], early, late),
    early,
    late,
    shift,
  )

  lag_is_bounded(smoothed, coarse, shift, lag, early, late)
}

proof fn row_is_bounded(
  smoothed: Smoothed,
  coarse: Coarse,
  shift: Shift,
  products: Row,
  inverses: Inverses,
  block: Int,
  odd: Int,
  row: RowBounds,
) {
  require 0 <= block < blocks, 0 <= odd < 2, is_rounded(coarse, smoothed, shift)
  require is_partial(products, coarse, 2 * block + odd, block_steps)
  require every n in 0..row_size * start_rows {
    is_inverse(inverses[row_size + n], energy_at(coarse, n))
  }

  require is_estimated(row, products, inverses, shift, block, odd)

  claim every k in 0..row_size {
    holds_for(smoothed, 2 * (row_size * block + k) + odd, row.low[k], row.high[k])
  } by {
    (early, late) = inverses_for(inverses, block, odd, k)
    if shortest_lag + 2 * (row_size * block + k) + odd <= longest_lag {
      lane_is_bounded(smoothed, coarse, shift, products, 2 * block + odd, k, early, late)
    }
  }
}

proof fn rounds_to_nearest(sample: Int, shift: Int) {
  spec unit = 1 << shift
  spec rounded = (sample + unit / 2) >> shift

  require 0 <= shift <= 5, -(2048 << shift) < sample < 2048 << shift

  claim -2048 <= rounded <= 2048 and -(unit / 2) <= unit * rounded - sample <= unit / 2
}
