// Why the stages in Pease's ordering add up to the textbook transform.

part of spectrum

// The samples that are transformed.
pub spec fn signal_of(window: Window) -> [Int] {
  opaque

  claim result.size == window_samples
  claim every i in 0..window_samples {
    result[i] == ((Int(window[i]) - frame.mean(window)) * taper[i] + (1 << 14)) >> 15
  }

  range_list(0, window_samples)
    .map(i => ((Int(window[i]) - frame.mean(window)) * taper[i] + (1 << 14)) >> 15)
}

type Stage = Int where 0 <= it <= stages

// After some stages, each position has a bin of the transform that starts at some sample.
fn first_at(position: Position, stage: Stage) -> Int {
  Int(((position << 7) <<% stage).reverse_bits())
}

fn bin_at(position: Position, stage: Stage) -> Position { position >> (stages - stage) }

spec fn Signal.point(self, position: Position) -> Point {
  Point { real: @real[position], imaginary: @imaginary[position] }
}

spec fn expected(samples: [Int], position: Position, stage: Stage) -> Point {
  opaque
  textbook.bin_of(samples, first_at(position, stage), 1 << stage, bin_at(position, stage))
}

spec fn Signal.is_transform(self, samples: [Int], stage: Stage) -> Bool {
  opaque
  every position in u16(0)..points { @point(position) == expected(samples, position, stage) }
}

spec fn Signal.has_butterfly(self, from: Signal, stage: Int, i: Int) -> Bool {
  require 0 <= stage < stages, 0 <= i < half

  even = from.point(u16(2 * i))
  odd = textbook.turned(
    from.point(u16(2 * i + 1)),
    twiddles[stage].cosines[i],
    twiddles[stage].sines[i],
    0,
  )
  @point(u16(i)) == textbook.plus(even, odd) and @point(u16(half + i)) == textbook.minus(even, odd)
}

// The build checks the tables, and where each butterfly's inputs and outputs are.
type CheckedOrder { is_right: Bool }
  claim if @is_right {
    every stage in 0..stages {
      every i in 0..half { is_in_order(stage, i) }
    }
  }

const checked_order = check_order()

fn check_order() -> CheckedOrder {
  CheckedOrder {
    is_right: every stage in 0..stages {
      every i in 0..half { is_in_order(stage, i) }
    },
  }
}

fn is_in_order(stage: Int, i: Int) -> Bool {
  require 0 <= stage < stages, 0 <= i < half

  (even, odd, low, high) = (u16(2 * i), u16(2 * i + 1), u16(i), u16(half + i))
  (first, k, stride) = (first_at(even, stage), Int(bin_at(even, stage)), 256 / (1 << stage))
  k < 1 << stage
    and first_at(odd, stage) == first + stride
    and bin_at(odd, stage) == k
    and first_at(low, stage + 1) == first
    and bin_at(low, stage + 1) == k
    and first_at(high, stage + 1) == first
    and bin_at(high, stage + 1) == (1 << stage) + k
    and twiddles[stage].cosines[i] == textbook.cosine_at(k * stride)
    and twiddles[stage].sines[i] == textbook.sine_at(k * stride)
}

fn is_reversed(i: Position) -> Bool {
  first = first_at(i, 0)
  first_at(i, stages) == 0
    and (i >= window_samples or first_at(bit_reversed[i], 0) == i)
    and (first >= window_samples or bit_reversed[first] == i)
}

proof fn one_butterfly(
  checked: CheckedOrder,
  samples: [Int],
  from: Signal,
  to: Signal,
  stage: Int,
  i: Int,
) {
  require checked.is_right, 0 <= stage < stages, 0 <= i < half
  require from.is_transform(samples, stage), to.has_butterfly(from, stage, i)
  claim to.point(u16(i)) == expected(samples, u16(i), stage + 1)
  claim to.point(u16(half + i)) == expected(samples, u16(half + i), stage + 1)

  prove is_in_order(stage, i)
  prove from.point(u16(2 * i)) == expected(samples, u16(2 * i), stage)
  prove from.point(u16(2 * i + 1)) == expected(samples, u16(2 * i + 1), stage)

  joining.halves_join(samples, first_at(u16(2 * i), stage), 1 << stage, bin_at(u16(2 * i), stage))
}

proof fn one_stage(samples: [Int], from: Signal, to: Signal, stage: Int) {
  require 0 <= stage < stages, from.is_transform(samples, stage)
  require every i in 0..half { to.has_butterfly(from, stage, i) }
  claim to.is_transform(samples, stage + 1)

  prove every position in u16(0)..points {
    to.point(position) == expected(samples, position, stage + 1)
  } by {
    one_butterfly(checked_order, samples, from, to, stage, position % half)
  }
}

proof fn position_is_reversed(i: Position) { claim is_reversed(i) }

spec fn Signal.has_samples(self, samples: [Int], count: Int) -> Bool {
  every position in u16(0)..points {
    first = first_at(position, 0)
    @imaginary[position] == 0
      and @real[position] == if first < count { vectors.item(samples, first) } else { 0 }
  }
}

proof fn one_more_sample(samples: [Int], before: Signal, after: Signal, i: Int) {
  require 0 <= i < window_samples,
    before.has_samples(samples, i),
    after.imaginary == before.imaginary
  require every position in 0..points {
    after.real[position]
      == if position == bit_reversed[i] { vectors.item(samples, i) } else { before.real[position] }
  }

  claim after.has_samples(samples, i + 1)

  position_is_reversed(u16(i))
  prove every position in u16(0)..points {
    (first_at(position, 0) == i) == (position == bit_reversed[i])
  } by {
    position_is_reversed(position)
  }
}

proof fn samples_are_transforms(samples: [Int], signal: Signal) {
  require samples.size == window_samples, signal.has_samples(samples, window_samples)
  claim signal.is_transform(samples, 0)
}

proof fn bins_are_in_order(samples: [Int], signal: Signal, k: Int) {
  require signal.is_transform(samples, stages), 0 <= k < bins
  claim signal.point(u16(k)) == textbook.bin_of(samples, 0, points, k)
}

pub proof fn sums_grow(spectrum: Spectrum, low: Int, high: Int) {
  spec between = sum_below(spectrum, high) - sum_below(spectrum, low)

  require low >= 0

  claim if low <= high { 0 <= between <= (min(high, bins) - min(low, bins)) << 54 }

  decreases high

  if low < high { sums_grow(spectrum, low, high - 1) }
}
