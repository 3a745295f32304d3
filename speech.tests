test "the same seed gives the same speech, of the size that was asked for" (
  voice: Voice,
  seed: Int,
) {
  speech = talk(voice, 1001, seed)
  expect speech.samples.size == 1001
  expect speech.samples == talk(voice, 1001, seed).samples
  expect speech.pitch_hz_at(5000) is none
}

test "talk has voice, hiss and pauses, and doesn't clip" {
  voice = each(Voice.all)
  speech = talk(voice, 80_000, 1)
  var voiced = 0, hissing = 0, silent = 0
  for at in 0..80_000 by 400 {
    peak = speech.samples[at..at + 40].map(sample => Int(sample).abs()).max() else 0
    if speech.pitch_hz_at(at) is some(hz) {
      expect 0.75 * voice.pitch_hz < hz < 1.35 * voice.pitch_hz
      voiced += 1
    } else if peak > 500 {
      hissing += 1
    } else if peak == 0 {
      silent += 1
    }
  }

  expect voiced > 100 and hissing > 3 and silent > 10
  expect speech.samples.all(sample => -32768 < sample < 32767)
}

test "a held vowel repeats at its pitch" {
  samples = held_vowel(each(Vowel.all), 100.0, 2000)
  mismatch = List.filled_by(100, i => difference_at(samples, 20 + i))
  expect mismatch.find_min_by(total => total) == 80 - 20
}

fn difference_at(samples: [i16], lag: Int) -> Int {
  var total = 0
  for i in 500..1500 { total += (Int(samples[i]) - samples[i + lag]).abs() }
  total
}
