import ./speech { Voice }

fn offset_by(samples: [i16], offset: i16) -> List<i16> { samples.map(sample => sample + offset) }

// Distances

test "a signal is perfectly close to itself, and to its negative" {
  samples = speech.talk(:alto, 8000, 1).samples
  perfect = Report { spectral_distance_db: 0.0, level_error_db: 0.0, pitch_agreement: 1.0 }
  expect compare(samples, samples) == perfect
  expect compare(samples, samples.map(sample => -sample)) == perfect
}

test "half the amplitude is 6 dB off" {
  samples = speech.held_hiss(4000)
  expect compare(samples, samples.map(sample => sample / 2)) is some(report)
    and (report.level_error_db - 6.02).abs() < 0.02
    and (report.spectral_distance_db - 6.02).abs() < 0.1
    and report.pitch_agreement is none
}

test "a wrong pitch and a wrong vowel are noticed" {
  said = speech.held_vowel(:heed, 100.0, 4000)
  expect compare(said, speech.held_vowel(:heed, each(105.0, 200.0), 4000))?.pitch_agreement == 0.0
  expect compare(said, speech.held_vowel(:hod, 100.0, 4000)) is some(report)
    and report.spectral_distance_db > 10.0
    and report.pitch_agreement == 1.0
}

test "a tone is in its own band" {
  tone = List.filled_by(
    256,
    i => i16((9000.0 * (tau * 1180.0 * F64(i) / 8000.0).sin()).to_int_clamped(-9000, 9000)),
  )
  expect bands_db(tone).find_max_by(level => level) == 8
}

// Offsets

test "talk is as close as can be to itself with an offset" {
  talk = speech.talk(:tenor, 80_000, seed: 1).samples
  (original, heard) = each((talk, offset_by(talk, 100)), (offset_by(talk, 100), talk))
  report = compare(original, heard) else panic("talk has speech in it")
  expect report.level_error_db <= 0.01 and report.spectral_distance_db <= 0.01
}

test "a constant that's added to either recording changes no figure" (
  voices: (Voice, Voice),
  seed: Int,
  halvings: u8,
  offsets: (i16, i16),
) {
  // These are anything from loud to silent, and leave room for half of any offset.
  divisor = i16(2) << (halvings % 14)
  original = speech.talk(voices.0, 1500, seed).samples.map(sample => sample / divisor)
  heard = speech.talk(voices.1, 1500, seed).samples.map(sample => sample / divisor)
  expect compare(offset_by(original, offsets.0 / 2), offset_by(heard, offsets.1 / 2))
    == compare(original, heard)
}

// Nothing to measure

test "there's nothing to measure in silence, or in too few samples" {
  expect compare([0; 4000], [9; 4000]) is none
  expect compare(speech.held_hiss(4000), [9; 399]) is none
}

test "there's nothing to measure in a constant" {
  expect compare([100; 8000], speech.held_hiss(8000)) is none
}
