import math { tau }
import random
import ../speech { Voice, Vowel }
import ./frame { window_samples }
import ./helpers { Sound, any_window, hz_of, root_mean_square, window_at, with_noise }
import ./plain/pitch as plain

test "a pitch stands for the frequency that it should" (pitch: Pitch) {
  expect (F64(frame.fundamental(pitch)) / F64(frame.hertz) - hz_of(pitch)).abs() < 0.001
}

test "a held vowel's pitch is found to 1%, across the range" {
  vowel = each(Vowel.all)
  for step in 0..=24 {
    hz = 60.5 * (F64(step) / 8.1).exp2()
    pitch = estimate(window_at(speech.held_vowel(vowel, hz, 1000), 700), none)
    expect pitch is some(found) and (hz_of(found) / hz - 1.0).abs() < 0.01
  }
}

test "and it's found whatever pitch came before" (vowel: Vowel, pitch: Pitch, previous: Pitch) {
  window = window_at(speech.held_vowel(vowel, hz_of(pitch), 1000), 700)
  for before in [previous, max(pitch - octave, 0), min(pitch + octave, highest_pitch)] {
    expect estimate(window, before) is some(found)
      and (hz_of(found) / hz_of(pitch) - 1.0).abs() < 0.01
  }
}

type RumbleHz = Int where 0 <= it <= 30

test "and under a rumble that's twice as loud" (
  vowel: Vowel,
  pitch: Pitch,
  hz: RumbleHz,
  start: u8,
) {
  voice = window_at(speech.held_vowel(vowel, hz_of(pitch), 1000), 700)
  gain = 2000.0 / root_mean_square(voice)
  var window = [i16(0); window_samples]
  for i, sample in voice {
    rumble = 4000.0 * F64(2).sqrt() * (tau * (F64(start) / 256.0 + F64(hz * i) / 8000.0)).sin()
    window[i] = i16(fixed.nearest(gain * F64(sample) + rumble, -32768, 32767))
  }

  expect estimate(window, none) is some(found) and (hz_of(found) / hz_of(pitch) - 1.0).abs() < 0.01
}

test "no pitch in the range is easily lost in noise that's half as loud" {
  pitch = 32 * each(0..=highest_pitch / 32)
  var tried = 0, wrong = 0
  for vowel in Vowel.all {
    voice = speech.held_vowel(vowel, hz_of(pitch), 7000)
    samples = with_noise(voice, share: 0.5, seed: pitch + Int(vowel))
    var found: Pitch? = none
    for middle in 400..6800 by 320 {
      found = estimate(window_at(samples, middle), found)
      tried += 1
      wrong += Int(not (found is some(heard) and (hz_of(heard) / hz_of(pitch) - 1.0).abs() < 0.03))
    }
  }

  expect wrong * 100 < tried * 3
}

test "the deepest hum isn't taken for rumble" {
  hz = each(60.5, 70.0, 90.0)
  hum = List.filled_by(
    1000,
    i => i16(fixed.nearest(3000.0 * (tau * hz * F64(i) / 8000.0).sin(), -3000, 3000)),
  )
  for middle in 200..340 by 7 {
    expect estimate(window_at(hum, middle), none) is some(found)
      and (hz_of(found) / hz - 1.0).abs() < 0.03
  }
}

test "a voice just below the range isn't heard at its formant" {
  samples = speech.held_vowel(each(Vowel.all), each(45.0, 55.0, 59.0), 3000)
  for middle in 700..2800 by 160 {
    expect hz_of(estimate(window_at(samples, middle), none) else 0) < 75.0
  }
}

test "talk is tracked, also through noise and an offset" {
  voice = each(Voice.all)
  noise = each(0, 300)
  talk = speech.talk(voice, 160_000, 7)
  var rng = random.new(1)
  samples = talk.samples.map(sample => i16(Int(sample) + 5 * noise + rng.between(-noise, noise)))

  var previous: Pitch? = none
  var voiced = 0, missed = 0, wrong = 0
  for middle in 320..159_000 by 320 {
    previous = estimate(window_at(samples, middle), previous)
    hz = talk.pitch_hz_at(middle) else continue
    voiced += 1
    match previous {
      none => missed += 1
      some(pitch) => wrong += Int((hz_of(pitch) / hz - 1.0).abs() > 0.05)
    }
  }

  expect missed * 100 < voiced * 8 and wrong * 100 < voiced * 2
}

test "silence, a constant and hiss have no pitch" {
  expect estimate([each(i16(0), 9, -32768); window_samples], none) is none
  hiss = speech.held_hiss(20_000)
  for middle in 320..19_000 by 320 { expect estimate(window_at(hiss, middle), none) is none }
}

test "any window has exactly the plain version's pitch" (window: Window, previous: Pitch?) {
  expect estimate(window, previous) == plain.estimate(window, previous)
}

test "so do all kinds of sound, whatever came before" (seed: u32, previous: Pitch) {
  var rng = random.new(seed)
  for sound in Sound.all {
    window = any_window(sound, edit rng)
    expect estimate(window, none) == plain.estimate(window, none)
    expect estimate(window, previous) == plain.estimate(window, previous)
  }
}
