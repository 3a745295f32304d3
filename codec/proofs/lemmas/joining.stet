// How the textbook transform of some samples is joined from those of their two halves.

import ../models/textbook { Point, bin_of, conjugate, cosine_at, minus, plus, sine_at, turned }
import ./vectors { item }

// The sizes of the transforms that get joined to others.
pub spec fn is_half(size: Int) -> Bool { size is 1 | 2 | 4 | 8 | 16 | 32 | 64 | 128 | 256 }

pub proof fn halves_join(signal: [Int], first: Int, half: Int, k: Int) {
  spec stride = 256 / half
  spec even = bin_of(signal, first, half, k)
  spec odd =
    turned(bin_of(signal, first + stride, half, k), cosine_at(k * stride), sine_at(k * stride), 0)

  require is_half(half), 0 <= k < half

  claim bin_of(signal, first, 2 * half, k) == plus(even, odd)
  claim bin_of(signal, first, 2 * half, half + k) == minus(even, odd)
}

// The fast transform keeps `count` items for `2 * count` samples. Item k is bin k on side 0, and on
// side 1 the conjugate of its mirror image. Item 0 has the two real bins.
pub spec fn item_of(signal: [Int], first: Int, count: Int, k: Int, side: Int) -> Point {
  opaque
  if not (0 <= k < count <= 256) { return Point { real: 0, imaginary: 0 } }
  if k == 0 {
    return Point {
      real: bin_of(signal, first, 2 * count, 0).real,
      imaginary: bin_of(signal, first, 2 * count, count).real,
    }
  }

  if side == 0 {
    bin_of(signal, first, 2 * count, k)
  } else {
    conjugate(bin_of(signal, first, 2 * count, 2 * count - k))
  }
}

fn is_mirrored(angle: u8) -> Bool {
  cosine_at(256 - Int(angle)) == -cosine_at(angle) and sine_at(256 - Int(angle)) == sine_at(angle)
}

proof fn turn_is_mirrored(point: Point, angle: Int) {
  spec mirrored = turned(conjugate(point), cosine_at(angle), sine_at(angle), 1)

  require 0 <= angle < 256

  claim turned(point, cosine_at(256 - angle), sine_at(256 - angle), 0)
    == Point { real: -mirrored.real, imaginary: mirrored.imaginary }

  prove is_mirrored(u8(angle))
}

pub proof fn two_bins_are_real(signal: [Int], first: Int, half: Int) {
  require is_half(half)
  claim bin_of(signal, first, 2 * half, 0).imaginary == 0
  claim bin_of(signal, first, 2 * half, half).imaginary == 0
  decreases half

  halves_join(signal, first, half, 0)
  if half > 1 {
    two_bins_are_real(signal, first, half / 2)
    two_bins_are_real(signal, first + 256 / half, half / 2)
  }
}

pub proof fn two_samples_join(signal: [Int], first: Int, side: Int) {
  spec (a, b) = (item(signal, first), item(signal, first + 256))

  claim item_of(signal, first, 1, 0, side) == Point { real: a + b, imaginary: a - b }
}

pub proof fn real_bins_join(signal: [Int], first: Int, count: Int, side: Int) {
  spec even = item_of(signal, first, count, 0, 0)
  spec odd = item_of(signal, first + 128 / count, count, 0, 0)

  require is_half(count), count < 256

  claim item_of(signal, first, 2 * count, 0, side)
    == Point { real: even.real + odd.real, imaginary: even.real - odd.real }
  claim item_of(signal, first, 2 * count, count, side)
    == Point { real: even.imaginary, imaginary: -odd.imaginary }

  second = first + 128 / count
  prove 256 / (2 * count) == 128 / count and count * (128 / count) == 128
  halves_join(signal, first, 2 * count, 0)
  halves_join(signal, first, 2 * count, count)
  two_bins_are_real(signal, first, count)
  two_bins_are_real(signal, second, count)
}

pub proof fn items_join(signal: [Int], first: Int, count: Int, k: Int, side: Int) {
  spec angle = k * (128 / count)
  spec even = item_of(signal, first, count, k, side)
  spec odd = turned(
    item_of(signal, first + 128 / count, count, k, side),
    cosine_at(angle),
    sine_at(angle),
    side,
  )

  require is_half(count), 0 < k < count < 256, 0 <= side <= 1

  claim item_of(signal, first, 2 * count, k, side) == plus(even, odd)
  claim item_of(signal, first, 2 * count, 2 * count - k, 1 - side) == conjugate(minus(even, odd))

  prove 256 / (2 * count) == 128 / count
    and 0 < angle < 128
    and (2 * count - k) * (128 / count) == 256 - angle

  if side == 0 {
    halves_join(signal, first, 2 * count, k)
  } else {
    halves_join(signal, first, 2 * count, 2 * count - k)
    turn_is_mirrored(bin_of(signal, first + 128 / count, 2 * count, 2 * count - k), angle)
  }
}
