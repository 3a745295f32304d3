// Why a synthesizer's partials sound like the model's, though it leaves out silent ones and may add
// them in another order.

import ../../fixed { Phase }
import ../../frame { Frame, frame_samples, max_harmonics }
import ../../plain/oscillators { Partial }
import ../models/playing {
  State, Voice, first_amplitude, harmonics_of, is_played, joined, last_amplitude, main_voice,
  noise_of, old_voice, sample_of,
}
import ../models/sinusoids { total_of }
import ../models/sounds { noise_bands, phase_of }

pub spec fn is_silent(partial: Partial) -> Bool { partial.from == 0 and partial.to == 0 }

pub spec fn are_alike(a: Partial, b: Partial) -> Bool { a == b or (is_silent(a) and is_silent(b)) }

// A harmonic's phase at an end where it's silent makes no difference.
pub proof fn harmonic_is_alike(voice: Voice, n: Int, before: Phase, after: Phase) {
  spec from = first_amplitude(voice, n)
  spec to = last_amplitude(voice, n)

  require 0 <= n < max_harmonics
  require from == 0 or before == phase_of(voice.from, n), to == 0 or after == phase_of(voice.to, n)

  claim are_alike(joined(voice, n, from, to, before, after), harmonics_of(voice)[n])

  unfold joined(voice, n, from, to, before, after)
}

// Says that `after` sounds like `before` and the first `count` of `more` together.
pub spec fn adds(after: [Partial], before: [Partial], more: [Partial], count: Int) -> Bool {
  opaque
  0 <= count <= more.size and every n in 0..frame_samples {
    total_of(after, n) == total_of(before, n) + total_of(more[..count], n)
  }
}

pub proof fn none_added(before: [Partial], more: [Partial]) { claim adds(before, before, more, 0) }

// A partial that's silent may be left out.
pub proof fn one_added(
  after: [Partial],
  before: [Partial],
  more: [Partial],
  count: Int,
  partial: Partial,
) {
  require adds(after, before, more, count), 0 <= count < more.size, are_alike(partial, more[count])
  claim adds(after + [partial], before, more, count + 1)
  claim if is_silent(partial) { adds(after, before, more, count + 1) }
}

pub proof fn some_added(
  after: [Partial],
  before: [Partial],
  more: [Partial],
  count: Int,
  group: [Partial],
) {
  require adds(after, before, more, count), 0 <= count <= more.size - group.size
  require every k in 0..group.size { are_alike(group[k], more[count + k]) }
  claim adds(after + group, before, more, count + group.size)

  if group.size > 0 {
    last = group.size - 1
    some_added(after, before, more, count, group[..last])
  }
}

pub proof fn the_rest_are_silent(after: [Partial], before: [Partial], more: [Partial], count: Int) {
  require adds(after, before, more, count), 0 <= count <= more.size
  require every k in count..more.size { is_silent(more[k]) }
  claim adds(after, before, more, more.size)
  decreases more.size - count

  if count < more.size { the_rest_are_silent(after, before, more, count + 1) }
}

pub spec fn backward(partials: [Partial]) -> [Partial] {
  opaque

  claim result.size == partials.size
    and every k in 0..partials.size { result[k] == partials[partials.size - 1 - k] }

  range_list(0, partials.size).map(k => partials[partials.size - 1 - k])
}

proof fn ends_make_the_whole(partials: [Partial], count: Int, n: Int) {
  require 0 <= count <= partials.size
  claim total_of(backward(partials)[..count], n) + total_of(partials[..partials.size - count], n)
    == total_of(partials, n)
  decreases count

  if count > 0 { ends_make_the_whole(partials, count - 1, n) }
}

pub proof fn order_is_free(after: [Partial], before: [Partial], more: [Partial]) {
  require adds(after, before, backward(more), more.size)
  claim adds(after, before, more, more.size)

  prove every n in 0..frame_samples {
    total_of(after, n) == total_of(before, n) + total_of(more[..more.size], n)
  } by {
    ends_make_the_whole(more, more.size, n)
  }
}

// The three lists are a synthesizer's partials after the old voice, the main one and the noise.
pub proof fn all_are_played(
  output: [i16],
  state: State,
  next: Frame,
  faded: [Partial],
  voiced: [Partial],
  all: [Partial],
) {
  require if frame.glides(state.last, next) {
    faded.size == 0
  } else {
    adds(faded, [], harmonics_of(old_voice(state)), max_harmonics)
  }

  require adds(voiced, faded, harmonics_of(main_voice(state, next)), max_harmonics)
  require adds(all, voiced, noise_of(state, next), noise_bands)
  require sinusoids.is_sound_of(output, all)
  claim is_played(output, state, next)

  prove harmonics_of(old_voice(state))[..max_harmonics] == harmonics_of(old_voice(state))
  prove noise_of(state, next)[..noise_bands] == noise_of(state, next)
  prove every n in 0..frame_samples { output[n] == sample_of(state, next, n) }
}
