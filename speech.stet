// Makes up speech-like signals, at 8,000 samples a second, for trying the codec.
//
// A buzz and a hiss pass through resonators, as they do in a throat. That's deliberately not how
// the decoder makes sound, so the two can't share a mistake. This module is no part of either end
// of the link, so it's free to use floats and the heap.

pub module

import math { pi, tau }
import random

const sample_rate = 8000.0

// The resonators are retuned after each tick of 5 ms.
const tick_samples = 40

// A shorter throat has higher formants.
pub table Voice | pitch_hz: F64 | formant_scale: F64 {
  bass          | 85.0          | 0.95
  tenor         | 125.0         | 1.0
  alto          | 200.0         | 1.12
  child         | 290.0         | 1.2
}

// Each is named for a word that has it. The formants are Peterson and Barney's, for men, in hertz.
pub table Vowel | first: F64 | second: F64 | third: F64 {
  heed          | 270.0      | 2290.0      | 3010.0
  head          | 530.0      | 1840.0      | 2480.0
  had           | 660.0      | 1720.0      | 2410.0
  hod           | 730.0      | 1090.0      | 2440.0
  hawed         | 570.0      | 840.0       | 2410.0
  hoot          | 300.0      | 870.0       | 2240.0
  heard         | 490.0      | 1350.0      | 1690.0
}

pub type PitchHz = F64 where 20.0 <= it <= 1000.0

pub type Speech { pub readonly samples: List<i16>, pitches: List<F64?> }

// Returns the pitch that the talker had at a sample, or none where there was no voice.
pub fn Speech.pitch_hz_at(self, sample: Size) -> F64? { try @pitches.get(sample / tick_samples) }

// Returns `size` samples of phrases and pauses. The same seed gives the same speech.
pub fn talk(voice: Voice, size: Size, seed: Int) -> Speech {
  var talker = Talker.new(voice.pitch_hz, seed)
  while talker.speech.samples.size < size { talker.say_phrase(voice) }
  talker.finish(size)
}

// Returns one vowel, held at a steady pitch.
pub fn held_vowel(vowel: Vowel, pitch_hz: PitchHz, size: Size) -> List<i16> {
  hold(Pose { formants: formants_of(vowel, 1.0), pitch_hz, buzz: 1.0 }, size)
}

// Returns a steady "sh".
pub fn held_hiss(size: Size) -> List<i16> {
  hold(Pose { formants: formants_of(:heard, 1.0), pitch_hz: 100.0, hiss: 1.0 }, size)
}

fn hold(pose: Pose, size: Size) -> List<i16> {
  var talker = Talker.new(pose.pitch_hz, 0)
  talker.pose = pose
  talker.move_to(pose, size.ceil_div(tick_samples))
  talker.finish(size).samples
}

// How the throat and the mouth are set. The buzz and the hiss are at their usual loudness at 1.
data Pose {
  formants: [F64; 3],
  pitch_hz: F64,
  buzz: F64 = 0.0,
  hiss: F64 = 0.0,
  hiss_hz: F64 = 2700.0,
}

fn formants_of(vowel: Vowel, scale: F64) -> [F64; 3] {
  [vowel.first * scale, vowel.second * scale, vowel.third * scale]
}

type Talker {
  rng: random.Rng,
  pose: Pose,
  cycle: F64 = 0.0,  // How far the vocal folds are through their cycle, from 0 to 1.
  jitter: F64 = 1.0,
  softened_buzz: F64 = 0.0,
  throat: [Resonator; 4] = [Resonator {}; 4],
  teeth: Resonator = Resonator {},
  speech: Speech = Speech { samples: [], pitches: [] },
}

fn Talker.new(pitch_hz: F64, seed: Int) -> Talker {
  Talker { rng: random.new(seed), pose: Pose { formants: formants_of(:heard, 1.0), pitch_hz } }
}

fn Talker.finish(take self, size: Size) -> Speech {
  var speech = take @speech
  speech.samples.truncate(size)
  speech.pitches.truncate(size.ceil_div(tick_samples))
  speech
}

// A phrase's pitch drifts down from its first syllable to its last, and a pause follows it.
fn Talker.say_phrase(edit self, voice: Voice) {
  syllables = @rng.between(3, 8)
  for syllable in 0..syllables {
    stress = @rng.float()
    intonation = 1.1 - 0.3 * F64(syllable) / F64(syllables) + 0.2 * stress
    vowel = Pose {
      formants: formants_of(Vowel.all[@rng.below(Vowel.all.size)], voice.formant_scale),
      pitch_hz: voice.pitch_hz * intonation,
      buzz: 0.5 + 0.7 * stress,
    }

    @say_consonant(vowel)
    @move_to(vowel, @rng.between(20, 45))
  }

  @move_to(Pose { ..@pose, buzz: 0.0 }, @rng.between(40, 100))
}

type Consonant = fricative | voiced_fricative | stop | nasal | glide

fn Talker.say_consonant(edit self, vowel: Pose) {
  closed = Pose { ..vowel, buzz: 0.0, hiss_hz: 1800.0 + 1700.0 * @rng.float() }
  match Consonant.all[@rng.below(Consonant.all.size)] {
    :fricative => @move_to(Pose { ..closed, hiss: 1.0 }, @rng.between(16, 26))
    :voiced_fricative => @move_to(Pose { ..closed, buzz: 0.25, hiss: 0.5 }, @rng.between(12, 20))
    :stop => {
      @move_to(closed, @rng.between(10, 16))
      @move_to(Pose { ..closed, hiss: 1.5 }, 5)
    }
    :nasal => @move_to(Pose { ..vowel, formants: [250.0, 1100.0, 2400.0], buzz: 0.4 }, 14)
    :glide => @move_to(Pose { ..vowel, formants: [320.0, 750.0, 2300.0], buzz: 0.6 }, 14)
  }
}

// Speaks for some ticks, while the mouth moves toward a pose.
fn Talker.move_to(edit self, target: Pose, ticks: Int) {
  for _ in 0..ticks {
    for i in 0..3 {
      @pose.formants[i] += 0.2 * (target.formants[i] - @pose.formants[i])
    }

    @pose.pitch_hz += 0.06 * (target.pitch_hz - @pose.pitch_hz)
    @pose.hiss_hz = target.hiss_hz

    @throat[0].tune(@pose.formants[0], 80.0)
    @throat[1].tune(@pose.formants[1], 110.0)
    @throat[2].tune(@pose.formants[2], 200.0)
    @throat[3].tune(3700.0, 900.0)
    @teeth.tune(@pose.hiss_hz, 900.0)

    for _ in 0..tick_samples {
      @pose.buzz += 0.015 * (target.buzz - @pose.buzz)
      @pose.hiss += 0.025 * (target.hiss - @pose.hiss)
      sample = @next_sample()
      @speech.samples.push(sample)
    }

    @speech.pitches.push(if @pose.buzz > 0.1 { @pose.pitch_hz } else { none })
  }
}

fn Talker.next_sample(edit self) -> i16 {
  @cycle += @pose.pitch_hz * @jitter / sample_rate
  if @cycle >= 1.0 {
    @cycle -= 1.0
    @jitter = 1.0 + 0.003 * @rng.normal()
  }

  // The buzz falls by 6 dB an octave, and has a little breath in it.
  @softened_buzz = 0.9 * @softened_buzz + pulse(@cycle, @pose.pitch_hz)
  var voiced = @pose.buzz * (@softened_buzz + 0.004 * @rng.normal())
  for edit resonator in @throat { voiced = resonator.pass(voiced) }

  hiss = @teeth.pass(@pose.hiss * @rng.normal())
  i16((2800.0 * voiced + 130.0 * hiss).round().to_int_clamped(-32768, 32767))
}

// Returns the mean of the harmonics below 4 kHz, so that the pulses have no aliases.
fn pulse(cycle: F64, pitch_hz: F64) -> F64 {
  harmonics = (3900.0 / pitch_hz).floor()
  below = (pi * cycle).sin()
  if below.abs() < 1e-9 { return 1.0 }
  (((2.0 * harmonics + 1.0) * pi * cycle).sin() / below - 1.0) / (2.0 * harmonics)
}

// A filter with two poles, which leaves the lowest frequencies as they are.
type Resonator { feedback: [F64; 2] = [0.0, 0.0], recent: [F64; 2] = [0.0, 0.0] }

fn Resonator.tune(edit self, center_hz: F64, width_hz: F64) {
  radius = (-pi * width_hz / sample_rate).exp()
  @feedback = [2.0 * radius * (tau * center_hz / sample_rate).cos(), -radius * radius]
}

fn Resonator.pass(edit self, input: F64) -> F64 {
  output = input + @feedback[0] * (@recent[0] - input) + @feedback[1] * (@recent[1] - input)
  @recent = [output, @recent[0]]
  output
}
