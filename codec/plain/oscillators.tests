// The plain version of ../oscillators.stet, which the tests compare it with.

import ../fixed { Phase, Unit, sine, unit_bits }
import ../frame { frame_samples }

// An amplitude is in 256ths of a sample's unit, and goes up to twice full scale.
const amplitude_bits = 8
pub type Amplitude = i32 where 0 <= it <= 1 << 24

// The phase gains `step` in the first sample, and the step gains `glide` in every sample.
pub data Partial { from: Amplitude, to: Amplitude, phase: Phase, step: Phase, glide: Phase }

pub const max_partials = 256

// Returns the phase at which a sinusoid starts the next frame.
pub fn end_phase(phase: Phase, step: Phase, glide: Phase) -> Phase {
  phase +% step *% frame_samples +% glide *% (frame_samples * (frame_samples - 1) / 2)
}

// Writes the sum of the partials. Made-up phases can peak higher than the original sound did, so
// whatever is beyond 16 bits is clipped.
pub fn render(partials: [Partial], edit output: [i16]) {
  require partials.size <= max_partials, output.size == frame_samples

  // The sum fades from the partials at their first amplitudes to the same ones at their last.
  var first = [0; frame_samples], last = [0; frame_samples]
  for partial in partials {
    var wave: [Unit; frame_samples] = [0; frame_samples]
    var phase = partial.phase, step = partial.step
    for n in 0..frame_samples {
      wave[n] = sine(phase)
      phase = phase +% step
      step = step +% partial.glide
    }

    for n in 0..frame_samples {
      first[n] += Int(partial.from) * wave[n]
      last[n] += Int(partial.to) * wave[n]
    }
  }

  for n in 0..frame_samples {
    total = (first[n] * (frame_samples - n) + last[n] * n) / frame_samples
    rounded = (total + (1 << (fraction_bits - 1))) >> fraction_bits
    output[n] = i16(rounded.clamp(-32768, 32767))
  }
}

const fraction_bits = amplitude_bits + unit_bits
