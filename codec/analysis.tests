import math { tau }
import random
import ./pitch
import ../speech { Vowel }
import ./helpers { window_at }
import ./plain/analysis as plain

fn described(samples: [i16]) -> Frame {
  window = window_at(samples, 700)
  describe(window, pitch.estimate(window, none))
}

test "a clear vowel is voiced all the way up" {
  frame =
    described(speech.held_vowel(each(Vowel.heed, :head, :had), each(90.0, 160.0, 330.0), 1000))
  expect frame.voicing == :full
}

test "hiss is unvoiced" {
  expect described(speech.held_hiss(1000)).voicing == :unvoiced
}

test "harmonics with noise above them are voiced up to where the noise starts" {
  voicing = each(Voicing.low, :middle, :full)
  var rng = random.new(3)
  var mixed = [0.0; 1000]
  for hz in 10..3800 by 10 {
    size = if hz > voicing.limit_hz { 30.0 } else if hz % 140 == 0 { 500.0 } else { 0.0 }
    start = tau * rng.float()
    for i in 0..1000 {
      mixed[i] += size * (start + tau * F64(hz * i) / 8000.0).sin()
    }
  }

  expect described(mixed.map(x => i16(fixed.nearest(x, -32768, 32767)))).voicing == voicing
}

test "the level is the logarithm of the root mean square, whatever the offset" {
  doublings = each(3..15)
  offset = each(0, -5000)
  size = F64(1 << doublings) * F64(2).sqrt()
  tone = List.filled_by(1000, i => i16(offset + fixed.nearest(size * F64(i).sin(), -32768, 32767)))
  expect (described(tone).level - 256 * doublings).abs() <= 3
}

test "silence has no level" { expect described([0; 1000]).level == 0 }

test "a rumble below any voice doesn't count toward the level" {
  rumble = List.filled_by(
    1000,
    i => i16(fixed.nearest(4000.0 * (tau * F64(i) / 800.0).sin(), -4000, 4000)),
  )
  expect described(rumble).level < 7 * 256
}

test "any window is described exactly as the plain version has it" (window: Window, pitch: Pitch?) {
  expect describe(window, pitch) == plain.describe(window, pitch)
}

test "so is talk, at every pitch" {
  set_time_limit(120s)
  samples = speech.talk(:tenor, 24_000, 8).samples
  for pitch in 0..=frame.highest_pitch {
    window = window_at(samples, 200 + 30 * pitch)
    expect describe(window, pitch) == plain.describe(window, pitch)
  }
}
