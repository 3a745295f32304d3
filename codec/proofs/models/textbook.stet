// The textbook transform by decimation in time, which both FFTs are proved to work out.

import ../../fixed { Unit }
import ../lemmas/vectors { item }

pub spec data Point { real: Int, imaginary: Int }

// An angle is in 512ths of a turn.
pub fn cosine_at(angle: Int) -> Unit { fixed.cosine(u32.wrap(angle) <<% 23) }

pub fn sine_at(angle: Int) -> Unit { fixed.sine(u32.wrap(angle) <<% 23) }

// Turns a point clockwise, and rounds it. A real part that's halfway goes down if `side` is 1.
pub spec fn turned(point: Point, cosine: Int, sine: Int, side: Int) -> Point {
  Point {
    real: (point.real * cosine + point.imaginary * sine + (1 << 14) - side) >> 15,
    imaginary: (point.imaginary * cosine - point.real * sine + (1 << 14)) >> 15,
  }
}

pub spec fn plus(a: Point, b: Point) -> Point {
  Point { real: a.real + b.real, imaginary: a.imaginary + b.imaginary }
}

pub spec fn minus(a: Point, b: Point) -> Point {
  Point { real: a.real - b.real, imaginary: a.imaginary - b.imaginary }
}

pub spec fn conjugate(a: Point) -> Point { Point { real: a.real, imaginary: -a.imaginary } }

// Bin k of the transform of `size` samples, which are evenly spaced through 512 from `first` on.
pub spec fn bin_of(signal: [Int], first: Int, size: Int, k: Int) -> Point {
  opaque

  require size <= 512, 0 <= k < 512
  decreases max(size, 0)

  if size <= 1 { return Point { real: item(signal, first), imaginary: 0 } }
  (half, stride) = (size / 2, 512 / size)
  low = if k < half { k } else { k - half }
  even = bin_of(signal, first, half, low)
  odd = turned(
    bin_of(signal, first + stride, half, low),
    cosine_at(low * stride),
    sine_at(low * stride),
    0,
  )
  if k < half { plus(even, odd) } else { minus(even, odd) }
}

pub spec fn power_of(signal: [Int], bin: Int) -> Int {
  opaque

  require 0 <= bin < 256

  point = bin_of(signal, 0, 512, bin)
  (point.real * point.real + point.imaginary * point.imaginary) >> 8
}
