import math { tau }

fn rendered(partials: [Partial]) -> [i16; frame_samples] {
  var output = [i16(0); frame_samples]
  render(partials, edit output)
  output
}

// The sum in floats, from each sample's phase and amplitude.
fn plain_sample(partials: [Partial], n: Int) -> F64 {
  var total = 0.0
  for partial in partials {
    phase = (Int(partial.phase) + n * partial.step + n * (n - 1) / 2 * partial.glide) % (1 << 32)
    amplitude = F64(partial.from) + F64(partial.to - partial.from) * F64(n) / 160.0
    total += amplitude / 256.0 * (tau * F64(phase) / F64(1 << 32)).sin()
  }

  total.clamp(-32768.0, 32767.0)
}

type FewPartials = List<Partial> where it.size <= 8

// A step of the sine table is 0.62% of a partial's amplitude.
test "the sum matches a plain one" (partials: FewPartials) {
  allowed = 0.51 + 0.0062 * F64(partials.sum(partial => Int(max(partial.from, partial.to)))) / 256.0
  for n, sample in rendered(partials) {
    expect (F64(sample) - plain_sample(partials, n)).abs() <= allowed
  }
}

test "the end phase is where one more sample would be" (phase: Phase, step: Phase, glide: Phase) {
  expect end_phase(phase, step, glide)
    == (Int(phase) + 160 * Int(step) + 12_720 * Int(glide)) % (1 << 32)
}

test "the largest possible sum clips, and doesn't wrap" {
  crest = Partial { from: 1 << 24, to: 1 << 24, phase: 1 << 30, step: 0, glide: 0 }
  expect rendered([crest; max_partials]) == [32767; frame_samples]
  expect rendered([Partial { ..crest, phase: 3 << 30 }; max_partials]) == [-32768; frame_samples]
}
