import math { tau }
import random
import ./plain/oscillators as plain { Partial }

fn rendered(partials: [Partial]) -> [i16; frame_samples] {
  var all = Partials.new(), output = [i16(0); frame_samples]
  for some_partials in partials.chunks(row_size) {
    // What's past the group's size must be ignored, so it isn't silent.
    var group = Group {
      from: [9999; 16],
      to: [9999; 16],
      phase: [1; 16],
      step: [1 << 27; 16],
      glide: [1; 16],
    }

    for k, partial in some_partials {
      (group.from[k], group.to[k]) = (partial.from, partial.to)
      (group.phase[k], group.step[k], group.glide[k]) = (partial.phase, partial.step, partial.glide)
    }

    all.add(group, some_partials.size)
  }

  all.render(edit output)
  output
}

fn expect_plain_answer(partials: [Partial]) {
  var expected = [i16(0); frame_samples]
  plain.render(partials, edit expected)
  expect rendered(partials) == expected
}

test "a few partials give exactly the plain version's samples" (partials: FewPartials) {
  expect_plain_answer(partials)
}

// The loudest take several batches, and nearly cancel, so that few samples are clipped.
test "so do many, however loud they are" (seed: u32, count: u8) {
  var rng = random.new(seed), partials = List<Partial>()
  loudest = 1 << each(9, 17, 24)
  for _ in 0..count % (max_partials / 2) + 1 {
    partial = Partial {
      from: i32(rng.between(0, loudest)),
      to: i32(rng.between(0, loudest)),
      phase: u32(rng.below(1 << 32)),
      step: u32(rng.below(1 << 32)),
      glide: if rng.chance(0.5) { u32(rng.below(1 << 32)) } else { 0 },
    }

    partials.push(partial)
    partials.insert(0, Partial { ..partial, phase: partial.phase +% (513 << 22) })
  }

  expect_plain_answer(partials[seed % 2..])
}

test "a sum that's about halfway between two samples is rounded as the plain one is" {
  phase = each(u32(1) << 30, 3 << 30, 1 << 22, 513 << 22)
  for from in [i32(127), 128, 129, 20_866, 20_867] {
    expect_plain_answer([Partial { from, to: from + each(-1, 0, 1), phase, step: 0, glide: 0 }])
  }
}

// The sum in floats, from each sample's phase and amplitude.
fn plain_sample(partials: [Partial], n: Int) -> F64 {
  var total = 0.0
  for partial in partials {
    phase = (Int(partial.phase) + n * partial.step + n * (n - 1) / 2 * partial.glide) % (1 << 32)
    amplitude = F64(partial.from) + F64(partial.to - partial.from) * F64(n) / 160.0
    total += amplitude / 256.0 * (tau * F64(phase) / F64(1 << 32)).sin()
  }

  total.clamp(-32768.0, 32767.0)
}

type FewPartials = List<Partial> where it.size <= 8

// A step of the sine table is 0.62% of a partial's amplitude.
test "the sum matches a plain one" (partials: FewPartials) {
  allowed = 0.51 + 0.0062 * F64(partials.sum(partial => Int(max(partial.from, partial.to)))) / 256.0
  for n, sample in rendered(partials) {
    expect (F64(sample) - plain_sample(partials, n)).abs() <= allowed
  }
}

test "the end phase is where one more sample would be" (phase: Phase, step: Phase, glide: Phase) {
  expect end_phase(phase, step, glide)
    == (Int(phase) + 160 * Int(step) + 12_720 * Int(glide)) % (1 << 32)
}

test "the largest possible sum clips, and doesn't wrap" {
  peak = Partial { from: 1 << 24, to: 1 << 24, phase: 1 << 30, step: 0, glide: 0 }
  expect rendered([peak; max_partials]) == [32767; frame_samples]
  expect rendered([Partial { ..peak, phase: 3 << 30 }; max_partials]) == [-32768; frame_samples]
}
