import ./analysis
import ./frame { Voicing }
import ./helpers { root_mean_square, window_at }
import ./pitch
import ./plain/synthesis as plain
import ./packet { Segment }
import ./quantiser

const vowel = Frame {
  pitch: 256,
  voicing: :full,
  level: 11 * octave,
  shape: [400, -150, 100, 0, -120, 60, 0, 50, -40, 0, 30, -20],
}

fn played(frames: [Frame]) -> List<i16> {
  var synthesizer = Synthesizer.new(), samples = List.filled(160 * frames.size, i16(0))
  for i, next in frames { synthesizer.play(next, edit samples[160 * i..160 * (i + 1)]) }
  samples
}

test "a frame is played at its level, whatever its pitch and voicing" {
  held = Frame {
    ..vowel,
    pitch: each(0, 256, 762),
    voicing: each(Voicing.all),
    level: each(768, 2816),
  }

  measured = root_mean_square(played([held; 51])[160..])
  expect (measured / (F64(held.level) / 256.0).exp2() - 1.0).abs() < 0.03
}

test "a frame that's played is described as itself" {
  held = Frame { ..vowel, voicing: each(Voicing.all) }
  window = window_at(played([held; 8]), 800)
  heard = analysis.describe(window, pitch.estimate(window, none))
  expect heard.voicing == held.voicing
  expect held.voicing == :unvoiced or (heard.pitch - held.pitch).abs() <= 2
  for term, size in heard.shape { expect (size - held.shape[term]).abs() < 60 }
}

// This shape leaves little but the lowest harmonics, so a click would stand out from the waveform.
test "there's no click between frames, through glides, jumps and changes of shape" {
  dull = Frame { ..vowel, shape: [1500, 300, 0, 0, 0, 0, 0, 0, 0, 0, 0, 0] }
  samples = played([
    dull,
    Frame { ..dull, pitch: 300 },
    Frame { ..dull, pitch: 250, shape: [1400, 500, 0, -90, 0, 0, 0, 0, 0, 0, 0, 0] },
    Frame { ..dull, pitch: 500 },
    Frame { ..dull, voicing: :unvoiced },
    dull,
    silence,
  ])

  var at_joins = 0, elsewhere = 0
  for n in 2..samples.size - 2 {
    bend = (Int(samples[n - 1]) - 2 * Int(samples[n]) + samples[n + 1]).abs()
    if n % 160 is 0 | 159 {
      at_joins = max(at_joins, bend)
    } else {
      elsewhere = max(elsewhere, bend)
    }
  }

  // Where a fade in meets a fade out, the corner bends the waveform by this much more.
  corner = 2 * Int(samples.max() else 0) / 160
  expect at_joins <= elsewhere + corner
}

test "noise doesn't repeat from frame to frame" {
  samples = played([Frame { ..vowel, voicing: :unvoiced, shape: [0; 12] }; 100])
  energy = samples.sum(sample => Int(sample) * sample)
  for lag in [80, 160, 320] {
    var product = 0
    for n in lag..samples.size { product += Int(samples[n]) * samples[n - lag] }
    expect product.abs() < energy / 20
  }
}

test "any frames can be played, and two silent ones give silence" (frames: [Frame; 3]) {
  expect played(frames.list() + [silence, silence])[640..] == [0; 160]
}

fn expect_plain_answer(frames: [Frame]) {
  var synthesizer = plain.Synthesizer.new(), expected = List.filled(160 * frames.size, i16(0))
  for i, next in frames {
    synthesizer.play(next, edit expected[160 * i..160 * (i + 1)])
  }

  expect played(frames) == expected
}

test "any frames give exactly the plain version's samples" (frames: [Frame; 3]) {
  expect_plain_answer(frames)
}

test "so do those that a packet can hold, gliding or not" (segments: [Segment; 3], rise: u8) {
  expect_plain_answer(segments.flat_map(segment => {
    key = quantiser.key_frame(segment)
    [key, Frame { ..key, pitch: min(key.pitch + rise % 80, frame.highest_pitch) }].list()
  }))
}

test "so does every pitch" {
  set_time_limit(120s)
  voicing = each(Voicing.low, :middle, :full)
  expect_plain_answer(List.filled_by(frame.highest_pitch + 1, pitch => Frame {
    ..vowel,
    pitch,
    voicing,
  }))
}
