import random
import ../speech
import ./helpers { window_at }
import ./plain/spectrum as plain

fn powers_of(window: Window) -> [Int; bins] {
  spectrum = measure(window)
  var all = [0; bins]
  for bin in u32(0)..bins {
    all[bin] = spectrum.total_to(bin) - if bin == 0 { 0 } else { spectrum.total_to(bin - 1) }
  }

  expect all.max() == spectrum.peak
  all
}

// The definition of the transform, in floats. Returns a bin's amplitude on the Spectrum's scale.
fn plain_amplitude(window: Window, bin: Int) -> F64 {
  offset = F64(window.sum(sample => Int(sample))) / 384.0
  var real = 0.0, imaginary = 0.0
  for i, sample in window {
    tapered = (F64(sample) - offset) * (tau * (F64(i) + 0.5) / 768.0).sin().powi(2)
    real += tapered * (tau * F64(i * bin) / 512.0).cos()
    imaginary += tapered * (tau * F64(i * bin) / 512.0).sin()
  }

  (real * real + imaginary * imaginary).sqrt() / 16.0
}

// The lowest bins see the offset being rounded, which leaves up to 192 / 16.
fn expect_plain_answer(window: Window) {
  spectrum = powers_of(window)
  expect spectrum[..] == plain.measure(window)[..]

  allowed = 4.0 + F64(spectrum.max() else 0).sqrt() / 10_000.0
  for bin, power in spectrum {
    error = (F64(power).sqrt() - plain_amplitude(window, bin)).abs()
    expect error < allowed + if bin < 3 { 12.0 } else { 0.0 }
  }
}

test "any window's spectrum matches the plain transform" (window: Window) {
  expect_plain_answer(window)
}

test "so do a vowel's, and those of the loudest square waves" {
  expect_plain_answer(window_at(speech.held_vowel(:had, 110.0, 1000), 700))
  for width in [1, 2, 7, 64, 192] {
    square = List.filled_by(384, i => if i / width % 2 == 0 { i16(32767) } else { -32768 })
    expect_plain_answer(window_at(square, 192))
  }
}

test "the bins add up to the mean square, times the scale" {
  tone = List.filled_by(384, i => i16(nearest(1000.0 * F64(i).sin(), -1000, 1000)))
  total = powers_of(window_at(tone, 192)).sum()
  expect (total / power_scale - 500_000).abs() < 1000
}

// About one in 30 of these has a product that's exactly halfway, and needs both sides.
test "hundreds of noisy windows give exactly the plain integer transform's powers" {
  var rng = random.new(6)
  loudest = each(2, 100, 32767)
  for _ in 0..150 {
    window = window_at(List.filled_by(384, _ => i16(rng.between(-loudest, loudest))), 192)
    expect powers_of(window)[..] == plain.measure(window)[..]
  }
}
