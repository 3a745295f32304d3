// The plain version of ../oscillators.stet, which is proved to give the same answers.

must not panic

import ../fixed { Phase, Unit, sine, unit_bits }
import ../frame { frame_samples }
import ../proofs/lemmas/stepping
import ../proofs/models/sinusoids { angle_at, sine_at, total_of, wrapped }

// An amplitude is in 256ths of a sample's unit, and goes up to twice full scale.
const amplitude_bits = 8
pub type Amplitude = i32 where 0 <= it <= 1 << 24

// The phase gains `step` in the first sample, and the step gains `glide` in every sample.
pub data Partial { from: Amplitude, to: Amplitude, phase: Phase, step: Phase, glide: Phase }

pub const max_partials = 256

// Returns the phase at which a sinusoid starts the next frame.
pub fn end_phase(phase: Phase, step: Phase, glide: Phase) -> Phase {
  phase +% step *% frame_samples +% glide *% (frame_samples * (frame_samples - 1) / 2)
}

// Writes the sum of the partials. Made-up phases can peak higher than the original sound did, so
// whatever is beyond 16 bits is clipped.
pub fn render(partials: [Partial], edit output: [i16]) {
  require partials.size <= max_partials, output.size == frame_samples
  claim sinusoids.is_sound_of(output, partials)

  // The sum fades from the partials at their first amplitudes to the same ones at their last.
  var first = [0; frame_samples], last = [0; frame_samples]
  for _at, partial in partials {
    invariant every n in 0..frame_samples {
      first[n] * (frame_samples - n) + last[n] * n == total_of(partials[.._at], n)
    }

    var wave: [Unit; frame_samples] = [0; frame_samples]
    var phase = partial.phase, step = partial.step
    for n in 0..frame_samples {
      invariant phase == wrapped(angle_at(partial.phase, partial.step, partial.glide, n))
        and step == wrapped(partial.step + n * partial.glide)
      invariant every done in 0..n { wave[done] == sine_at(partial, done) }

      proof stepping.one_more_sample(partial.phase, partial.step, partial.glide, n)
      wave[n] = sine(phase)
      phase = phase +% step
      step = step +% partial.glide
    }

    spec (first_before, last_before) = (first, last)
    for n in 0..frame_samples {
      first[n] += Int(partial.from) * wave[n]
      last[n] += Int(partial.to) * wave[n]
    }

    prove every n in 0..frame_samples {
      first[n] * (frame_samples - n) + last[n] * n == total_of(partials[.._at + 1], n)
    } by {
      stepping.one_more_share(
        partials[.._at + 1],
        first_before[n],
        last_before[n],
        first[n],
        last[n],
        n,
      )
    }
  }

  for n in 0..frame_samples {
    total = (first[n] * (frame_samples - n) + last[n] * n) / frame_samples
    rounded = (total + (1 << (fraction_bits - 1))) >> fraction_bits
    output[n] = i16(rounded.clamp(-32768, 32767))
  }
}

const fraction_bits = amplitude_bits + unit_bits
