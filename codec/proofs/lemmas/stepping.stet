// Why the sum of some partials can be worked out a sample, a row or a partial at a time.

import ../../frame { frame_samples }
import ../../plain/oscillators { Partial }
import ../models/sinusoids { angle_at, sine_at, total_of }

pub proof fn one_more_sample(phase: Int, step: Int, glide: Int, n: Int) {
  require n >= 0
  claim angle_at(phase, step, glide, 0) == phase
  claim angle_at(phase, step, glide, n + 1) == angle_at(phase, step, glide, n) + step + n * glide
}

pub proof fn one_more_row(phase: Int, step: Int, glide: Int, n: Int) {
  require n >= 0
  claim angle_at(phase, step, glide, n + 16)
    == angle_at(phase, step, glide, n) + 16 * step + (16 * n + 120) * glide
}

// The plain version keeps two sums for each sample, at the first amplitudes and at the last.
pub proof fn one_more_share(
  partials: [Partial],
  first: Int,
  last: Int,
  next_first: Int,
  next_last: Int,
  n: Int,
) {
  spec partial = partials[partials.size - 1]

  require partials.size > 0,
    first * (frame_samples - n) + last * n == total_of(partials[..partials.size - 1], n)
  require next_first == first + partial.from * sine_at(partial, n),
    next_last == last + partial.to * sine_at(partial, n)

  claim next_first * (frame_samples - n) + next_last * n == total_of(partials, n)
}
