// What playing a frame does, which both synthesizers are proved to do.

import ../../fixed { Phase }
import ../../frame { Frame, frame_samples, max_harmonics, silence }
import ../../plain/oscillators { Partial, end_phase }
import ./sinusoids { sample_for, total_of }
import ./sounds { amplitude_of, band_width, noise_bands, phase_of }

// The bands of noise count up from the lowest.
pub data State { last: Frame, cycle: Phase, noise_phases: [Phase; noise_bands], random: u32 }

pub const start = State { last: silence, cycle: 0, noise_phases: [0; noise_bands], random: 1 }

// Sample n of the 20 ms that lead to the next frame.
pub spec fn sample_of(state: State, next: Frame, n: Int) -> i16 {
  opaque
  i16(
    sample_for(
      total_of(fading_out(state, next), n)
        + total_of(harmonics_of(main_voice(state, next)), n)
        + total_of(noise_of(state, next), n)
    )
  )
}

pub spec fn is_played(output: [i16], state: State, next: Frame) -> Bool {
  output.size == frame_samples
    and every n in 0..frame_samples { output[n] == sample_of(state, next, n) }
}

pub spec fn state_after(state: State, next: Frame) -> State {
  claim result.last == next

  State {
    last: next,
    cycle: cycle_after(main_voice(state, next)),
    noise_phases: noise_phases_after(state),
    random: drawn(state.random, noise_bands),
  }
}

// Harmonics that lead from one frame's to another's. They may be muted at either end.
pub data Voice { from: Frame, to: Frame, is_at_start: Bool, is_at_end: Bool, cycle: Phase }

pub spec fn main_voice(state: State, next: Frame) -> Voice {
  glides = frame.glides(state.last, next)
  Voice {
    from: if glides { state.last } else { next },
    to: next,
    is_at_start: glides,
    is_at_end: true,
    cycle: state.cycle,
  }
}

pub spec fn old_voice(state: State) -> Voice {
  Voice {
    from: state.last,
    to: state.last,
    is_at_start: true,
    is_at_end: false,
    cycle: state.cycle,
  }
}

pub spec fn fading_out(state: State, next: Frame) -> [Partial] {
  if frame.glides(state.last, next) { [] } else { harmonics_of(old_voice(state)) }
}

pub spec fn step_of(voice: Voice) -> Phase { u32(frame.fundamental(voice.from.pitch)) }

pub spec fn glide_of(voice: Voice) -> Phase {
  u32.wrap(
    (frame.fundamental(voice.to.pitch) - frame.fundamental(voice.from.pitch)) / frame_samples
  )
}

pub spec fn cycle_after(voice: Voice) -> Phase {
  end_phase(voice.cycle, step_of(voice), glide_of(voice))
}

// Joins harmonic n's amplitudes and phases at the two ends.
pub spec fn joined(
  voice: Voice,
  n: Int,
  from: Int,
  to: Int,
  before: Phase,
  after: Phase,
) -> Partial {
  opaque

  require 0 <= n < 64, 0 <= from <= 1 << 24, 0 <= to <= 1 << 24
  claim result.from == from and result.to == to

  first = if from > 0 { before } else { after }
  turn = if to > 0 { i32.wrap(after -% first) } else { 0 }
  Partial {
    from: i32(from),
    to: i32(to),
    phase: u32(n + 1) *% voice.cycle +% first,
    step: u32(n + 1) *% step_of(voice) +% u32.wrap(turn / frame_samples),
    glide: u32(n + 1) *% glide_of(voice),
  }
}

pub spec fn first_amplitude(voice: Voice, n: Int) -> Int {
  if voice.is_at_start { amplitude_of(voice.from, :harmonic, n) } else { 0 }
}

pub spec fn last_amplitude(voice: Voice, n: Int) -> Int {
  if voice.is_at_end { amplitude_of(voice.to, :harmonic, n) } else { 0 }
}

pub spec fn harmonic(voice: Voice, n: Int) -> Partial {
  require 0 <= n < max_harmonics

  joined(
    voice,
    n,
    first_amplitude(voice, n),
    last_amplitude(voice, n),
    phase_of(voice.from, n),
    phase_of(voice.to, n),
  )
}

pub spec fn harmonics_of(voice: Voice) -> [Partial] {
  opaque

  claim result.size == max_harmonics
    and every n in 0..max_harmonics { result[n] == harmonic(voice, n) }

  range_list(0, max_harmonics).map(n => harmonic(voice, n))
}

// The generator's number after `count` draws.
pub spec fn drawn(random: u32, count: Int) -> u32 {
  decreases count

  if count <= 0 { random } else { drawn(random, count - 1) *% 1_664_525 +% 1_013_904_223 }
}

pub spec fn noise_step(state: State, band: Int) -> Phase {
  opaque

  require 0 <= band < noise_bands

  u32(band_width * band + ((3 * band_width * Int(drawn(state.random, band + 1))) >> 32))
}

pub spec fn noise_in(state: State, next: Frame, band: Int) -> Partial {
  require 0 <= band < noise_bands

  Partial {
    from: i32(amplitude_of(state.last, :noise, noise_bands - 1 - band)),
    to: i32(amplitude_of(next, :noise, noise_bands - 1 - band)),
    phase: state.noise_phases[band],
    step: noise_step(state, band),
    glide: 0,
  }
}

pub spec fn noise_of(state: State, next: Frame) -> [Partial] {
  opaque

  claim result.size == noise_bands
    and every band in 0..noise_bands { result[band] == noise_in(state, next, band) }

  range_list(0, noise_bands).map(band => noise_in(state, next, band))
}

pub spec fn noise_phases_after(state: State) -> [Phase; noise_bands] {
  opaque

  claim every band in 0..noise_bands {
    result[band] == end_phase(state.noise_phases[band], noise_step(state, band), 0)
  }

  var phases = [u32(0); noise_bands]
  for band in 0..noise_bands {
    phases[band] = end_phase(state.noise_phases[band], noise_step(state, band), 0)
  }

  phases
}
