// Plays a series of frames as a sum of sinusoids.
//
// Below a frame's voicing limit they're the harmonics of its pitch, and their phases carry on
// smoothly from the last frame. Above it they're 50 Hz apart, and their phases are scattered.

must not panic

import cpu/simd512
import ./envelope { height_at, phase_at }
import ./fixed { Gain, Phase, attenuation, gain_bits, log2, octave }
import ./frame {
  Frame, Frequency, Fundamental, Level, frame_samples, harmonic_count, hertz, max_harmonics,
  silence,
}
import ./oscillators { Amplitude, Group, Partials, end_phase }
import ./waves { row_size }

// Noise band n is the 50 Hz from 50 (n + 1) Hz up. In each frame, its sinusoid is anywhere in that
// band or the two beside it, which leaves it at a random phase. If it kept to its own band, the
// noise would hum at 50 Hz.
const band_width = frame.sample_rate / frame_samples * hertz
const noise_bands = frame.highest_hz * hertz / band_width - 1

// The arrays are filled out with silence to whole rows.
const harmonic_slots = 64
const noise_slots = 96

pub type Synthesizer {
  last: Sound = Sound {},
  cycle: Phase = 0,  // The fundamental's phase.
  noise_phases: [Phase; noise_slots] = [0; noise_slots],
  random: u32 = 1,
}

pub fn Synthesizer.new() -> Synthesizer { Synthesizer {} }

// Writes the 20 ms that lead from the last frame to this one.
pub fn Synthesizer.play(edit self, next: Frame, edit output: [i16]) {
  require output.size == frame_samples

  sound = Sound.of(next)
  var partials = Partials.new()
  if frame.glides(@last.frame, next) {
    @cycle = add_harmonics(edit partials, @last, sound, @cycle)
  } else {
    // The old voice fades out at its own pitch, while the new one fades in at its own.
    _ = add_harmonics(edit partials, @last, @last.muted(), @cycle)
    @cycle = add_harmonics(edit partials, sound.muted(), sound, @cycle)
  }

  @add_noise(edit partials, sound)
  partials.render(edit output)
  @last = sound
}

// Every band's phase moves on, whether it's heard or not.
simd fn Synthesizer.add_noise(edit self, edit partials: Partials, next: Sound) {
  require partials.count <= 2 * max_harmonics

  simd512.enable()
  var steps = [u32(0); noise_slots]
  for band in 0..noise_slots {
    random = @random *% leaps.factors[band] +% leaps.terms[band]
    steps[band] = u32(band_width * band) + u32((u64(random) * (3 * band_width)) >> 32)
  }

  lowest = min(@last.lowest_band, next.lowest_band)
  for start in lowest..noise_bands by row_size {
    invariant partials.count <= 2 * max_harmonics + start

    var group = empty_group
    for k in 0..row_size {
      group.from[k] = @last.noise[start + k]
      group.to[k] = next.noise[start + k]
      group.phase[k] = @noise_phases[start + k]
      group.step[k] = steps[start + k]
    }

    partials.add(group, min(noise_bands - start, row_size))
  }

  for band in 0..noise_slots {
    @noise_phases[band] = end_phase(@noise_phases[band], steps[band], 0)
  }

  @random = @random *% leaps.factors[noise_bands - 1] +% leaps.terms[noise_bands - 1]
}

// Item n takes the random number generator n + 1 steps on at once.
data Leaps { factors: [u32; noise_slots], terms: [u32; noise_slots] }

const leaps = make_leaps()

fn make_leaps() -> Leaps {
  var all = Leaps { factors: [0; noise_slots], terms: [0; noise_slots] }
  var factor = u32(1), term = u32(0)
  for band in 0..noise_slots {
    (factor, term) = (factor *% 1_664_525, term *% 1_664_525 +% 1_013_904_223)
    (all.factors[band], all.terms[band]) = (factor, term)
  }

  all
}

// A frame's sinusoids. Item n of `harmonics` and `phases` is for n + 1 times the fundamental.
type Sound {
  frame: Frame = silence,
  harmonics: [Amplitude; harmonic_slots] = [0; harmonic_slots],
  phases: [Phase; harmonic_slots] = [0; harmonic_slots],
  noise: [Amplitude; noise_slots] = [0; noise_slots],
  harmonic_count: HarmonicCount = 0,
  lowest_band: Band = noise_bands,
}

type HarmonicCount = Int where 0 <= it <= max_harmonics
type Band = Int where 0 <= it <= noise_bands

fn Sound.muted(self) -> Sound {
  Sound { ..self, harmonics: [0; harmonic_slots], harmonic_count: 0 }
}

fn Sound.of(described: Frame) -> Sound {
  var sound = Sound { frame: described }
  if described.level == 0 { return sound }

  spacing = frame.fundamental(described.pitch)
  limit = described.voicing.limit_hz * hertz
  var heights: Heights = [absent; max_harmonics + noise_bands]

  // The shape is of power per hertz, so a sinusoid that stands for more hertz is larger.
  for n in 0..harmonic_count(spacing) {
    frequency = (n + 1) * spacing
    if frequency > limit { break }
    heights[n] = height_at(described.shape, frequency) + log2(spacing) / 2
    sound.harmonic_count = n + 1
    sound.phases[n] = phase_at(described.shape, frequency)
  }

  for band in 0..noise_bands {
    frequency = band_width * (band + 1) + band_width / 2
    if frequency <= limit { continue }
    sound.lowest_band = min(sound.lowest_band, band)
    heights[max_harmonics + band] = height_at(described.shape, frequency) + log2(band_width) / 2
  }

  amplitudes = amplitudes_at(described.level, heights)
  sound.harmonics[..max_harmonics].copy_from(amplitudes[..max_harmonics])
  sound.noise[..noise_bands].copy_from(amplitudes[max_harmonics..])
  sound
}

// The logarithms of the harmonics' amplitudes and then the noise's, on any common scale.
type Heights = [Height; max_harmonics + noise_bands]
type Height = Int where absent <= it <= -absent
const absent = -2 * envelope.tallest

// Scales sinusoids so that they add up to a level, however roughly their shape was quantised.
fn amplitudes_at(level: Level, heights: Heights) -> [Amplitude; max_harmonics + noise_bands] {
  var highest = 0
  for i, height in heights {
    if height > heights[highest] { highest = i }
  }

  // These gains are relative to the highest sinusoid, whose own power starts the sum.
  var gains: [Gain; max_harmonics + noise_bands] = [0; max_harmonics + noise_bands]
  var power = 1 << (2 * gain_bits)
  for i, height in heights {
    gains[i] = attenuation(heights[highest] - height)
    if i != highest { power += gains[i] * gains[i] }
  }

  // One sinusoid alone would be half an octave above the level. The largest is 16 octaves.
  alone = attenuation(16 * octave - (level + octave / 2))
  scale: Gain = (alone << gain_bits) / power.isqrt()

  var amplitudes: [Amplitude; max_harmonics + noise_bands] = [0; max_harmonics + noise_bands]
  for i, gain in gains { amplitudes[i] = i32((gain * scale) >> gain_bits) }
  amplitudes
}

const empty_group = Group {
  from: [0; row_size],
  to: [0; row_size],
  phase: [0; row_size],
  step: [0; row_size],
  glide: [0; row_size],
}

// Joins each harmonic of one sound to the same one of the next, so that it leaves the first and
// reaches the second at that sound's phase. Returns the fundamental's phase at the end.
simd fn add_harmonics(edit partials: Partials, from: Sound, to: Sound, cycle: Phase) -> Phase {
  require partials.count <= max_harmonics
  claim partials.count <= old partials.count + max_harmonics

  simd512.enable()
  first_step = frame.fundamental(from.frame.pitch)
  step = u32(first_step)
  glide = u32.wrap((frame.fundamental(to.frame.pitch) - first_step) / frame_samples)
  count = max(from.harmonic_count, to.harmonic_count)
  for first in 0..count by row_size {
    invariant partials.count <= old partials.count + first

    var group = empty_group
    for k in 0..row_size {
      // A harmonic that's only at one end keeps that end's phase. Any other turns the short way.
      n = first + k
      (before, after) = (from.phases[n], to.phases[n])
      start = if from.harmonics[n] > 0 { before } else { after }
      turn = if to.harmonics[n] > 0 { i32.wrap(after -% start) } else { 0 }
      multiple = u32(n + 1)
      group.from[k] = from.harmonics[n]
      group.to[k] = to.harmonics[n]
      group.phase[k] = multiple *% cycle +% start
      group.step[k] = multiple *% step +% u32.wrap(turn / frame_samples)
      group.glide[k] = multiple *% glide
    }

    partials.add(group, min(count - first, row_size))
  }

  end_phase(cycle, step, glide)
}
