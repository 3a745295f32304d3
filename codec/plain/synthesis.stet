// The plain version of ../synthesis.stet, which is proved to give the same answers.
//
// It plays a series of frames as a sum of sinusoids. Below a frame's voicing limit they're the
// harmonics of its pitch, and their phases carry on smoothly from the last frame. Above it they're
// 50 Hz apart, and their phases are scattered.

must not panic

part proofs/synthesis

import ../fixed { Gain, Phase, attenuation, gain_bits, log2, octave }
import ../frame { Frame, Level, frame_samples, harmonic_count, hertz, max_harmonics, silence }
import ../proofs/lemmas/adding { adds }
import ../proofs/lemmas/scaling
import ../proofs/lemmas/vectors
import ../proofs/models/playing { State, Voice, harmonics_of }
import ../proofs/models/sounds {
  Kind, amplitude_of, count_of, gain_of, height_of, is_heard, phase_of, power_of,
}
import ./envelope { height_at, phase_at }
import ./oscillators { Amplitude, Partial, end_phase }

// Noise band n is the 50 Hz from 50 (n + 1) Hz up. In each frame, its sinusoid is anywhere in that
// band or the two beside it, which leaves it at a random phase. If it kept to its own band, the
// noise would hum at 50 Hz.
const band_width = frame.sample_rate / frame_samples * hertz
const noise_bands = frame.highest_hz * hertz / band_width - 1

pub type Synthesizer {
  last: Sound = Sound {},
  cycle: Phase = 0,  // The fundamental's phase.
  noise_phases: [Phase; noise_bands] = [0; noise_bands],
  random: u32 = 1,
}
  claim @last.is_for(@last.frame, true)

pub fn Synthesizer.new() -> Synthesizer {
  claim result.state() == playing.start

  Synthesizer {}
}

// Writes the 20 ms that lead from the last frame to this one.
pub fn Synthesizer.play(edit self, next: Frame, edit output: [i16]) {
  require output.size == frame_samples
  claim playing.is_played(output, (old self).state(), next)
  claim @state() == playing.state_after((old self).state(), next)

  spec state = @state()
  sound = Sound.of(next)
  var partials = Partials {}
  glides = frame.glides(@last.frame, next)

  // Unless it glides, the old voice fades out at its own pitch, and the new one fades in at its
  // own.
  if not glides {
    _ = partials.add_harmonics(@last, @last.muted(), @cycle, proof_only(playing.old_voice(state)))
  }

  spec faded = partials.all()
  @cycle = partials.add_harmonics(
    if glides { @last } else { sound.muted() },
    sound,
    @cycle,
    proof_only(playing.main_voice(state, next)),
  )
  spec voiced = partials.all()

  proof adding.none_added(voiced, playing.noise_of(state, next))
  for band in 0..noise_bands {
    invariant @random == playing.drawn(state.random, band)
    invariant adds(partials.all(), voiced, playing.noise_of(state, next), band)
    invariant every each in 0..noise_bands {
      @noise_phases[each]
        == if each < band {
          playing.noise_phases_after(state)[each]
        } else {
          state.noise_phases[each]
        }
    }

    @random = @random *% 1_664_525 +% 1_013_904_223
    step = u32(band_width * band + ((3 * band_width * Int(@random)) >> 32))
    (from, to) = (@last.noise[band], sound.noise[band])
    partial = Partial { from, to, phase: @noise_phases[band], step, glide: 0 }
    prove step == playing.noise_step(state, band)
    proof adding.one_added(partials.all(), voiced, playing.noise_of(state, next), band, partial)
    partials.add(partial)
    @noise_phases[band] = end_phase(@noise_phases[band], step, 0)
  }

  oscillators.render(partials.items[..partials.count], edit output)
  proof adding.all_are_played(output, state, next, faded, voiced, partials.all())
  @last = sound
}

// A frame's sinusoids. Item n of `harmonics` and `phases` is for n + 1 times the fundamental.
type Sound {
  frame: Frame = silence,
  harmonics: [Amplitude; max_harmonics] = [0; max_harmonics],
  phases: [Phase; max_harmonics] = [0; max_harmonics],
  noise: [Amplitude; noise_bands] = [0; noise_bands],
}

fn Sound.muted(self) -> Sound {
  claim if @is_for(@frame, true) { result.is_for(@frame, false) }

  Sound { ..self, harmonics: [0; max_harmonics] }
}

fn Sound.of(described: Frame) -> Sound {
  claim result.frame == described and result.is_for(described, true)

  var sound = Sound { frame: described }
  if described.level == 0 { return sound }

  spacing = frame.fundamental(described.pitch)
  limit = described.voicing.limit_hz * hertz
  var heights: Heights = [absent; max_harmonics + noise_bands]

  // The shape is of power per hertz, so a sinusoid that stands for more hertz is larger.
  prove count_of(described, :harmonic) <= harmonic_count(spacing)
  for n in 0..harmonic_count(spacing) {
    invariant n <= count_of(described, :harmonic) and sound.frame == described
    invariant every i in 0..heights.size {
      heights[i] == if i < n { listed_height(described, i) } else { absent }
    }

    invariant every i in 0..n { sound.phases[i] == phase_of(described, i) }

    proof scaling.heard_below_the_limit(described, n)
    frequency = (n + 1) * spacing
    if frequency > limit { break }
    heights[n] = height_at(described.shape, frequency) + log2(spacing) / 2
    sound.phases[n] = phase_at(described.shape, frequency)
  }

  for band in 0..noise_bands {
    invariant every i in 0..heights.size {
      heights[i] == if i < max_harmonics + band { listed_height(described, i) } else { absent }
    }

    proof scaling.heard_below_the_limit(described, noise_bands - 1 - band)
    frequency = band_width * (band + 1) + band_width / 2
    if frequency <= limit { continue }
    heights[max_harmonics + band] = height_at(described.shape, frequency) + log2(band_width) / 2
  }

  amplitudes = amplitudes_at(described.level, heights, proof_only(described))
  sound.harmonics[..].copy_from(amplitudes[..max_harmonics])
  sound.noise[..].copy_from(amplitudes[max_harmonics..])
  sound
}

// The logarithms of the harmonics' amplitudes and then the noise's, on any common scale.
type Heights = [Height; max_harmonics + noise_bands]
type Height = Int where absent <= it <= -absent
const absent = -2 * envelope.tallest

// Scales sinusoids so that they add up to a level, however roughly their shape was quantised.
fn amplitudes_at(
  level: Level,
  heights: Heights,
  described: ProofOnly<Frame>,
) -> [Amplitude; max_harmonics + noise_bands] {
  proved require level == described.level and level > 0 and are_heights(heights, described)
  claim every i in 0..result.size {
    result[i] == amplitude_of(described, kind_at(i), number_at(i))
  }

  var highest = 0
  for i, height in heights {
    if height > heights[highest] { highest = i }
  }

  proof highest_is_top(heights, described, highest)

  // These gains are relative to the highest sinusoid, whose own power starts the sum.
  var gains: [Gain; max_harmonics + noise_bands] = [0; max_harmonics + noise_bands]
  var power = 1 << (2 * gain_bits)
  for i, height in heights {
    invariant every done in 0..i { gains[done] == listed_gain(described, done) }
    invariant power
      == listed_power(described, i) + if highest >= i { 1 << (2 * gain_bits) } else { 0 }
    invariant 1 << (2 * gain_bits) <= power <= (i + 1) << (2 * gain_bits)

    proof one_more_gain(described, i)
    gains[i] = attenuation(heights[highest] - height)
    if i != highest { power += gains[i] * gains[i] }
  }

  proof power_gives_scale(described, power)

  // One sinusoid alone would be half an octave above the level. The largest is 16 octaves.
  alone = attenuation(16 * octave - (level + octave / 2))
  scale: Gain = (alone << gain_bits) / power.isqrt()

  var amplitudes: [Amplitude; max_harmonics + noise_bands] = [0; max_harmonics + noise_bands]
  for i, gain in gains {
    invariant every done in 0..i {
      amplitudes[done] == amplitude_of(described, kind_at(done), number_at(done))
    }

    proof scaling.gain_scales(described, kind_at(i), number_at(i), gain, scale)
    amplitudes[i] = i32((gain * scale) >> gain_bits)
  }

  amplitudes
}

const most_partials = 2 * max_harmonics + noise_bands

type Partials {
  items: [Partial; most_partials] =
    [Partial { from: 0, to: 0, phase: 0, step: 0, glide: 0 }; most_partials],
  count: Size = 0,
} where count <= most_partials

// Leaves out a partial that's silent throughout.
fn Partials.add(edit self, partial: Partial) {
  require @count < most_partials
  claim @count <= old @count + 1
  claim @all()
    == if adding.is_silent(partial) { (old self).all() } else { (old self).all() + [partial] }

  if partial.from == 0 and partial.to == 0 { return }
  @items[@count] = partial
  @count += 1
}

// Joins each harmonic of one sound to the same one of the next, so that it leaves the first and
// reaches the second at that sound's phase. Returns the fundamental's phase at the end.
fn Partials.add_harmonics(
  edit self,
  from: Sound,
  to: Sound,
  cycle: Phase,
  voice: ProofOnly<Voice>,
) -> Phase {
  require @count + max_harmonics <= most_partials
  proved require from.is_for(voice.from, voice.is_at_start)
    and to.is_for(voice.to, voice.is_at_end)
    and cycle == voice.cycle
  claim @count <= old @count + max_harmonics
  claim adds(@all(), (old self).all(), harmonics_of(voice), max_harmonics)
  claim result == playing.cycle_after(voice)

  first_step = frame.fundamental(from.frame.pitch)
  step = u32(first_step)
  glide = u32.wrap((frame.fundamental(to.frame.pitch) - first_step) / frame_samples)
  spec before = @all()
  proof adding.none_added(before, harmonics_of(voice))
  prove step == playing.step_of(voice) and glide == playing.glide_of(voice)
  for n in 0..max_harmonics {
    invariant adds(@all(), before, harmonics_of(voice), n)

    // A harmonic that's only at one end keeps that end's phase. Any other turns the short way.
    start = if from.harmonics[n] > 0 { from.phases[n] } else { to.phases[n] }
    turn = if to.harmonics[n] > 0 { i32.wrap(to.phases[n] -% start) } else { 0 }
    multiple = u32(n + 1)
    partial = Partial {
      from: from.harmonics[n],
      to: to.harmonics[n],
      phase: multiple *% cycle +% start,
      step: multiple *% step +% u32.wrap(turn / frame_samples),
      glide: multiple *% glide,
    }

    prove partial
      == playing.joined(voice, n, from.harmonics[n], to.harmonics[n], from.phases[n], to.phases[n])
    proof adding.harmonic_is_alike(voice, n, from.phases[n], to.phases[n])
    proof adding.one_added(@all(), before, harmonics_of(voice), n, partial)
    @add(partial)
  }

  end_phase(cycle, step, glide)
}
