// Plays a series of frames as a sum of sinusoids.
//
// Below a frame's voicing limit they're the harmonics of its pitch, and their phases carry on
// smoothly from the last frame. Above it they're 50 Hz apart, and their phases are scattered.

must not panic

part proofs/lemmas/synthesis

import cpu/simd
import cpu/simd512
import ./envelope { Basis, Frequencies }
import ./fixed { LaneGain, Phase, attenuation, gain_bits, lane_attenuation, log2, octave }
import ./frame { Frame, Level, frame_samples, hertz, max_harmonics, silence }
import ./lanes { row_size }
import ./oscillators { Amplitude, Group, Partials, end_phase }
import ./plain/oscillators as plain_oscillators { Partial }
import ./proofs/lemmas/adding { adds }
import ./proofs/lemmas/scaling
import ./proofs/models/playing { State, Voice, harmonics_of }
import ./proofs/models/sounds {
  Kind, amplitude_of, count_of, gain_of, height_of, is_heard, phase_of, power_of,
}

// Each noise band is 50 Hz wide. In each frame, its sinusoid is anywhere in that band or the two
// beside it, which leaves it at a random phase. If it kept to its own band, the noise would hum at
// 50 Hz.
const band_width = frame.sample_rate / frame_samples * hertz
const noise_bands = frame.highest_hz * hertz / band_width - 1

// Harmonics count up from the fundamental, and bands count down from the highest, so a frame uses
// the first few of each. Their arrays are filled out to whole rows.
const harmonic_rows = 4
const noise_rows = 5
type HarmonicCount = Int where 0 <= it <= max_harmonics
type BandCount = Int where 0 <= it <= noise_bands

pub type Synthesizer {
  last: Sound = Sound {},
  cycle: Phase = 0,  // The fundamental's phase.
  noise_phases: [[Phase; row_size]; noise_rows] = [[0; row_size]; noise_rows],
  random: u32 = 1,
}
  claim @last.is_for(@last.frame)

pub fn Synthesizer.new() -> Synthesizer {
  claim result.state() == playing.start

  Synthesizer {}
}

// Writes the 20 ms that lead from the last frame to this one.
pub simd fn Synthesizer.play(edit self, next: Frame, edit output: [i16]) {
  require output.size == frame_samples
  claim playing.is_played(output, (old self).state(), next)
  claim @state() == playing.state_after((old self).state(), next)

  simd512.enable()
  spec state = @state()
  sound = Sound.of(next)
  var partials = Partials.new()
  spec main = playing.main_voice(state, next)
  var faded: ProofOnly<List<Partial>> = proof_only([])
  if frame.glides(@last.frame, next) {
    @cycle = add_harmonics(edit partials, @last, sound, :both, @cycle, proof_only(main))
  } else {
    // The old voice fades out at its own pitch, while the new one fades in at its own.
    _ = add_harmonics(
      edit partials,
      @last,
      @last,
      :first,
      @cycle,
      proof_only(playing.old_voice(state)),
    )
    faded = partials.all
    @cycle = add_harmonics(edit partials, sound, sound, :last, @cycle, proof_only(main))
  }

  spec voiced = partials.all
  @add_noise(edit partials, sound, proof_only(state))
  partials.render(edit output)
  proof adding.all_are_played(output, state, next, faded, voiced, partials.all)
  @last = sound
}

// The ends of a frame at which a voice is heard.
type Ends = first | last | both

// Joins each harmonic of one sound to the same one of the next, so that it leaves the first and
// reaches the second at that sound's phase. Returns the fundamental's phase at the end.
inline fn add_harmonics(
  edit partials: Partials,
  from: Sound,
  to: Sound,
  ends: Ends,
  cycle: Phase,
  voice: ProofOnly<Voice>,
) -> Phase {
  require partials.count <= max_harmonics
  proved require is_voice(voice, from, to, ends, cycle)
  claim adds(partials.all, old partials.all, harmonics_of(voice), max_harmonics)
  claim result == playing.cycle_after(voice)
  claim partials.count <= old partials.count + max_harmonics
  claim if (old partials).is_valid() { partials.is_valid() }

  first_step = frame.fundamental(from.frame.pitch)
  step = u32(first_step)
  glide = u32.wrap((frame.fundamental(to.frame.pitch) - first_step) / frame_samples)
  count = max(from.harmonic_count, to.harmonic_count)
  spec earlier = partials.all
  prove step == playing.step_of(voice) and glide == playing.glide_of(voice)
  for row in 0..count.ceil_div(row_size) {
    // A user's release doesn't have proofs/found, and needs these two invariants to find the proof.
    invariant adds(partials.all, earlier, harmonics_of(voice), min(row_size * row, count))

    var group = silent_group
    if ends != :last { group.from = from.harmonics[row] }
    if ends != :first { group.to = to.harmonics[row] }
    for k in 0..row_size {
      // The harmonics so far are the model's.
      invariant every done in 0..k {
        is_joined(group, voice, from.phases[row], to.phases[row], row, done)
      }

      // A harmonic that's only at one end keeps that end's phase. Any other turns the short way.
      (before, after) = (from.phases[row][k], to.phases[row][k])
      start = if group.from[k] > 0 { before } else { after }
      turn = if group.to[k] > 0 { i32.wrap(after -% start) } else { 0 }
      multiple = u32(row_size * row) + u32(k + 1)
      group.phase[k] = multiple *% cycle +% start
      group.step[k] = multiple *% step +% u32.wrap(turn / frame_samples)
      group.glide[k] = multiple *% glide
    }

    spec size = min(count - row_size * row, row_size)
    proof harmonics_are_alike(voice, from, to, ends, row, group, size)
    proof adding.some_added(
      partials.all,
      earlier,
      harmonics_of(voice),
      row_size * row,
      group.first(size),
    )
    partials.add(group, min(count - row_size * row, row_size))
  }

  proof adding.the_rest_are_silent(partials.all, earlier, harmonics_of(voice), count)
  end_phase(cycle, step, glide)
}

// Every band's phase moves on, whether it's heard or not.
inline fn Synthesizer.add_noise(
  edit self,
  edit partials: Partials,
  next: Sound,
  state: ProofOnly<State>,
) {
  require partials.count <= 2 * max_harmonics
  proved require next.is_for(next.frame) and state.last == @last.frame and state.random == @random
  proved require state.noise_phases == lowest_first(@noise_phases)
  claim adds(partials.all, old partials.all, playing.noise_of(state, next.frame), noise_bands)
  claim lowest_first(@noise_phases) == playing.noise_phases_after(state)
  claim @random == playing.drawn(state.random, noise_bands)
  claim if (old partials).is_valid() { partials.is_valid() }

  count = max(@last.band_count, next.band_count)
  spec earlier = partials.all
  spec noise = adding.backward(playing.noise_of(state, next.frame))
  for row in 0..noise_rows {
    invariant adds(partials.all, earlier, noise, min(row_size * row, count))
    invariant every each in 0..noise_rows {
      are_noise_phases(
        @noise_phases[each],
        if each < row { playing.noise_phases_after(state) } else { state.noise_phases },
        each,
      )
    }

    var group = Group {
      ..silent_group,
      from: @last.noise[row],
      to: next.noise[row],
      phase: @noise_phases[row],
    }

    for k in 0..row_size {
      random = @random *% bands[row].factors[k] +% bands[row].terms[k]
      group.step[k] = bands[row].lowest_steps[k] +% u32((u64(random) * (3 * band_width)) >> 32)
      proof step_is_right(state, row, k, random, group.step[k])
    }

    for k in 0..row_size {
      @noise_phases[row][k] = end_phase(group.phase[k], group.step[k], 0)
    }

    proof phases_move_on(state, row, group, @noise_phases[row])
    if count > row_size * row {
      spec size = min(count - row_size * row, row_size)
      proof bands_are_alike(state, @last, next, row, group, size)
      proof adding.some_added(partials.all, earlier, noise, row_size * row, group.first(size))
      partials.add(group, min(count - row_size * row, row_size))
    }
  }

  proof the_last_bands_are_silent(state, @last, next, count)
  proof adding.the_rest_are_silent(partials.all, earlier, noise, count)
  proof adding.order_is_free(partials.all, earlier, playing.noise_of(state, next.frame))
  proof rows_are_lowest_first(@noise_phases, playing.noise_phases_after(state))
  proof draws_are_skipped(@random, 0)
  @random = @random *% bands[0].factors[0] +% bands[0].terms[0]
}

const silent_group = Group {
  from: [0; row_size],
  to: [0; row_size],
  phase: [0; row_size],
  step: [0; row_size],
  glide: [0; row_size],
}

// A row of bands. They draw a random number each, from the lowest band up, and a band's factor and
// term take the generator straight to its number.
data Bands { lowest_steps: [Phase; row_size], factors: [u32; row_size], terms: [u32; row_size] }

const bands = make_bands()
const band_cosines = make_band_cosines()

fn make_bands() -> [Bands; noise_rows] {
  var all = [Bands {
    lowest_steps: [0; row_size],
    factors: [0; row_size],
    terms: [0; row_size],
  }; noise_rows]

  var factor = u32(1), term = u32(0)
  for below in 0..noise_bands {
    (factor, term) = (factor *% 1_664_525, term *% 1_664_525 +% 1_013_904_223)
    band = noise_bands - 1 - below
    edit row = all[band / row_size]
    row.lowest_steps[band % row_size] = u32(band_width * below)
    row.factors[band % row_size] = factor
    row.terms[band % row_size] = term
  }

  all
}

fn make_band_cosines() -> [Basis; noise_rows] {
  var all = [envelope.cosines_at([0; row_size]); noise_rows]
  for row in 0..noise_rows {
    var middles = [u32(0); row_size]
    for k in 0..row_size {
      middles[k] = bands[row].lowest_steps[k] +% (3 * band_width / 2)
    }

    all[row] = envelope.cosines_at(middles)
  }

  all
}

// A frame's sinusoids. Those past the counts are silent.
type Sound {
  harmonics: [[Amplitude; row_size]; harmonic_rows] = [[0; row_size]; harmonic_rows],
  phases: [[Phase; row_size]; harmonic_rows] = [[0; row_size]; harmonic_rows],
  noise: [[Amplitude; row_size]; noise_rows] = [[0; row_size]; noise_rows],
  harmonic_count: HarmonicCount = 0,
  band_count: BandCount = 0,
  frame: Frame = silence,
}

// The logarithms of the sinusoids' amplitudes, on any common scale.
type Height = i32 where absent <= it <= -absent
type Heights = [Height; row_size]
const absent = -2 * envelope.tallest

simd fn Sound.of(described: Frame) -> Sound {
  claim result.frame == described and result.is_for(described)

  simd512.enable()
  simd.enable_gathers()
  var sound = Sound { frame: described }
  if described.level == 0 { return sound }

  spacing = frame.fundamental(described.pitch)
  limit = described.voicing.limit_hz * hertz
  harmonic_count = limit / spacing
  band_count = noise_bands - max(limit - band_width / 2, 0) / band_width
  (sound.harmonic_count, sound.band_count) = (harmonic_count, band_count)
  prove harmonic_count == count_of(described, :harmonic)
    and band_count == count_of(described, :noise)
  voiced_rows = harmonic_count.ceil_div(row_size)
  used_rows = voiced_rows + band_count.ceil_div(row_size)

  // The shape is of power per hertz, so a sinusoid that stands for more hertz is larger.
  var heights: [Heights; harmonic_rows + noise_rows] =
    [[absent; row_size]; harmonic_rows + noise_rows]
  for row in 0..voiced_rows {
    invariant every done in 0..row { are_heights(heights[done], described, :harmonic, done) }
    invariant every each in 0..harmonic_rows {
      row <= each < voiced_rows or are_phases(sound.phases[each], described, each)
    }

    var frequencies = [u32(0); row_size]
    for k in 0..row_size {
      frequencies[k] = (u32(row_size * row) + u32(k + 1)) *% u32(spacing)
    }

    curve = envelope.heights_at(described.shape, envelope.cosines_at(frequencies))
    heights[row] = raised(curve, log2(spacing) / 2, harmonic_count - row_size * row)
    sound.phases[row] = envelope.phases_at(described.shape, frequencies)
    proof harmonics_are_right(described, row, frequencies, heights[row], sound.phases[row])
  }

  for row in 0..used_rows - voiced_rows {
    invariant every done in 0..voiced_rows + row {
      are_heights(heights[done], described, kind_in(done, voiced_rows), row_in(done, voiced_rows))
    }

    curve = envelope.heights_at(described.shape, band_cosines[row])
    heights[voiced_rows + row] = raised(curve, log2(band_width) / 2, band_count - row_size * row)
    proof noise_is_right(checked_bands, described, row, heights[voiced_rows + row])
  }

  // These gains are relative to the highest sinusoid.
  top = highest(heights[..used_rows])
  proof highest_is_top(described, heights[..used_rows], voiced_rows, top)
  var gains: [[LaneGain; row_size]; harmonic_rows + noise_rows] =
    [[0; row_size]; harmonic_rows + noise_rows]
  var power = 0
  for row in 0..used_rows {
    invariant power == power_before(described, row, voiced_rows)
    invariant every done in 0..row {
      are_gains(gains[done], described, kind_in(done, voiced_rows), row_in(done, voiced_rows))
    }

    gains[row] = gains_below(top, heights[row])
    proof gains_are_right(
      described,
      kind_in(row, voiced_rows),
      row_in(row, voiced_rows),
      heights[row],
      top,
      gains[row],
    )
    power += sum_of_squares(gains[row])
  }

  scale = scale_for(described.level, power)
  proof power_gives_scale(described, voiced_rows, used_rows, power)
  for row in 0..voiced_rows {
    proof gains_scale(described, :harmonic, row, gains[row], scale)
    sound.harmonics[row] = scaled(gains[row], scale)
  }

  for row in 0..used_rows - voiced_rows {
    proof gains_scale(described, :noise, row, gains[voiced_rows + row], scale)
    sound.noise[row] = scaled(gains[voiced_rows + row], scale)
  }

  sound
}

// Raises a curve's first few heights, and leaves out the rest.
inline fn raised(curve: envelope.Heights, rise: Int, count: Int) -> Heights {
  claim every k in 0..row_size {
    result[k] == if k < count { curve[k] + rise } else { absent }
  }

  var heights: Heights = [0; row_size]
  for k in 0..row_size {
    heights[k] = if i32(k) < i32(count) { curve[k] + i32(rise) } else { absent }
  }

  heights
}

inline fn highest(heights: [Heights]) -> Height {
  claim is_highest(result, heights)

  var tops: Heights = [absent; row_size], top: Height = absent
  for _at, row in heights {
    invariant every done in 0.._at {
      every k in 0..row_size { heights[done][k] <= tops[k] }
    }

    for k in 0..row_size { tops[k] = max(tops[k], row[k]) }
  }

  for k in 0..row_size { top = max(top, tops[k]) }
  top
}

inline fn gains_below(top: Height, heights: Heights) -> [LaneGain; row_size] {
  claim every k in 0..row_size { result[k] == lane_attenuation((top - heights[k]).abs()) }

  var gains: [LaneGain; row_size] = [0; row_size]
  for k in 0..row_size { gains[k] = lane_attenuation((top - heights[k]).abs()) }
  gains
}

inline fn sum_of_squares(gains: [LaneGain; row_size]) -> Int {
  claim 0 <= result <= 1 << 52
  claim result == squares(gains, row_size)

  var total = 0
  for gain in gains { total += Int(gain) * gain }
  total
}

// Returns the gain that makes sinusoids add up to a level, however roughly their shape was
// quantised. Their power is never less than the highest one's, whose gain is 1.
inline fn scale_for(level: Level, power: Int) -> LaneGain {
  // One sinusoid alone would be half an octave above the level. The largest is 16 octaves.
  alone = attenuation(16 * octave - (level + octave / 2))
  u32((alone << gain_bits) / max(fixed.root(power), 1 << gain_bits))
}

inline fn scaled(gains: [LaneGain; row_size], scale: LaneGain) -> [Amplitude; row_size] {
  claim every k in 0..row_size { result[k] == (Int(gains[k]) * scale) >> gain_bits }

  var amplitudes: [Amplitude; row_size] = [0; row_size]
  for k in 0..row_size { amplitudes[k] = i32((u64(gains[k]) * scale) >> gain_bits) }
  amplitudes
}
