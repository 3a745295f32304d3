// The sum of some partials, which both versions of the oscillators are proved to work out.

import ../../fixed { Phase }
import ../../frame { frame_samples }
import ../../plain/oscillators { Partial }

pub spec fn wrapped(angle: Int) -> Phase {
  if angle % (1 << 32) < 0 { u32(angle % (1 << 32) + (1 << 32)) } else { u32(angle % (1 << 32)) }
}

// The sum of the numbers below n.
pub spec fn triangle(n: Int) -> Int {
  claim result >= 0
  decreases n

  if n <= 0 { 0 } else { triangle(n - 1) + n - 1 }
}

pub spec fn angle_at(phase: Int, step: Int, glide: Int, n: Int) -> Int {
  opaque
  phase + n * step + triangle(n) * glide
}

pub spec fn sine_at(partial: Partial, n: Int) -> Int {
  opaque
  fixed.sine(wrapped(angle_at(partial.phase, partial.step, partial.glide, n)))
}

// This is 160 times what a partial adds to sample n.
pub spec fn share_of(partial: Partial, n: Int) -> Int {
  opaque
  (Int(partial.from) * (frame_samples - n) + Int(partial.to) * n) * sine_at(partial, n)
}

pub spec fn total_of(partials: [Partial], n: Int) -> Int {
  if partials.size == 0 { return 0 }
  total_of(partials[..partials.size - 1], n) + share_of(partials[partials.size - 1], n)
}

pub spec fn sample_for(total: Int) -> Int {
  min(max((total / frame_samples + (1 << 22)) >> 23, -32768), 32767)
}

pub spec fn is_sound_of(output: [i16], partials: [Partial]) -> Bool {
  output.size == frame_samples
    and every n in 0..frame_samples { output[n] == sample_for(total_of(partials, n)) }
}

pub proof fn one_more_sample(phase: Int, step: Int, glide: Int, n: Int) {
  require n >= 0
  claim angle_at(phase, step, glide, 0) == phase
  claim angle_at(phase, step, glide, n + 1) == angle_at(phase, step, glide, n) + step + n * glide
}

pub proof fn one_more_row(phase: Int, step: Int, glide: Int, n: Int) {
  require n >= 0
  claim angle_at(phase, step, glide, n + 16)
    == angle_at(phase, step, glide, n) + 16 * step + (16 * n + 120) * glide
}

// The plain version keeps two sums for each sample, at the first amplitudes and at the last.
pub proof fn one_more_share(
  partials: [Partial],
  first: Int,
  last: Int,
  next_first: Int,
  next_last: Int,
  n: Int,
) {
  spec partial = partials[partials.size - 1]

  require partials.size > 0,
    first * (frame_samples - n) + last * n == total_of(partials[..partials.size - 1], n)
  require next_first == first + partial.from * sine_at(partial, n),
    next_last == last + partial.to * sine_at(partial, n)

  claim next_first * (frame_samples - n) + next_last * n == total_of(partials, n)
}
