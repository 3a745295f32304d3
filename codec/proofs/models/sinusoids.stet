// The sum of some partials, which both versions of the oscillators are proved to work out.

import ../../fixed { Phase }
import ../../frame { frame_samples }
import ../../plain/oscillators { Partial }

pub spec fn wrapped(angle: Int) -> Phase {
  if angle % (1 << 32) < 0 { u32(angle % (1 << 32) + (1 << 32)) } else { u32(angle % (1 << 32)) }
}

// The sum of the numbers below n.
pub spec fn triangle(n: Int) -> Int {
  claim result >= 0
  decreases n

  if n <= 0 { 0 } else { triangle(n - 1) + n - 1 }
}

pub spec fn angle_at(phase: Int, step: Int, glide: Int, n: Int) -> Int {
  opaque
  phase + n * step + triangle(n) * glide
}

pub spec fn sine_at(partial: Partial, n: Int) -> Int {
  opaque
  fixed.sine(wrapped(angle_at(partial.phase, partial.step, partial.glide, n)))
}

// This is 160 times what a partial adds to sample n.
pub spec fn share_of(partial: Partial, n: Int) -> Int {
  opaque
  (Int(partial.from) * (frame_samples - n) + Int(partial.to) * n) * sine_at(partial, n)
}

pub spec fn total_of(partials: [Partial], n: Int) -> Int {
  if partials.size == 0 { return 0 }
  total_of(partials[..partials.size - 1], n) + share_of(partials[partials.size - 1], n)
}

pub spec fn sample_for(total: Int) -> Int {
  min(max((total / frame_samples + (1 << 22)) >> 23, -32768), 32767)
}

pub spec fn is_sound_of(output: [i16], partials: [Partial]) -> Bool {
  output.size == frame_samples
    and every n in 0..frame_samples { output[n] == sample_for(total_of(partials, n)) }
}
