// Why the plain synthesizer works out the model's sinusoids, and plays them as the model does.

part of synthesis

pub spec fn Synthesizer.state(self) -> State {
  State { last: @last.frame, cycle: @cycle, noise_phases: @noise_phases, random: @random }
}

spec fn Partials.all(self) -> [Partial] { @items[..@count] }

// Says that these are a frame's sinusoids, though its harmonics may be muted.
spec fn Sound.is_for(self, described: Frame, is_voiced: Bool) -> Bool {
  opaque
  @frame == described
    and (every n in 0..max_harmonics {
      @harmonics[n] == if is_voiced { amplitude_of(described, :harmonic, n) } else { 0 }
    })
    and (every n in 0..max_harmonics {
      amplitude_of(described, :harmonic, n) == 0 or @phases[n] == phase_of(described, n)
    })
    and every band in 0..noise_bands {
      @noise[band] == amplitude_of(described, :noise, noise_bands - 1 - band)
    }
}

spec fn kind_at(i: Int) -> Kind {
  if i < max_harmonics { :harmonic } else { :noise }
}

spec fn number_at(i: Int) -> Int {
  if i < max_harmonics { i } else { max_harmonics + noise_bands - 1 - i }
}

spec fn listed_height(described: Frame, i: Int) -> Int {
  if is_heard(described, kind_at(i), number_at(i)) {
    height_of(described, kind_at(i), number_at(i))
  } else {
    absent
  }
}

spec fn are_heights(heights: Heights, described: Frame) -> Bool {
  every i in 0..max_harmonics + noise_bands { heights[i] == listed_height(described, i) }
}

spec fn listed_gain(described: Frame, i: Int) -> Int {
  gain_of(described, kind_at(i), number_at(i))
}

// The power of the list's first `count` items.
spec fn listed_power(described: Frame, count: Int) -> Int {
  if count <= max_harmonics { return power_of(described, :harmonic, count) }
  power_of(described, :harmonic, max_harmonics)
    + power_of(described, :noise, noise_bands)
    - power_of(described, :noise, max_harmonics + noise_bands - count)
}

proof fn highest_is_top(heights: Heights, described: Frame, highest: Int) {
  require are_heights(heights, described), 0 <= highest < heights.size
  require every i in 0..heights.size { heights[i] <= heights[highest] }
  claim heights[highest] == sounds.top_of(described)
    and listed_gain(described, highest) == 1 << gain_bits

  prove every n in 0..count_of(described, :harmonic) {
    height_of(described, :harmonic, n) <= heights[highest]
  } by {
    prove heights[n] <= heights[highest]
  }

  prove every n in 0..count_of(described, :noise) {
    height_of(described, :noise, n) <= heights[highest]
  } by {
    prove heights[max_harmonics + noise_bands - 1 - n] <= heights[highest]
  }

  scaling.top_is_least(described, heights[highest])
}

proof fn one_more_gain(described: Frame, i: Int) {
  spec drop = sounds.top_of(described) - listed_height(described, i)

  require 0 <= i < max_harmonics + noise_bands

  claim drop >= 0 and attenuation(drop) == listed_gain(described, i)
  claim listed_power(described, i + 1)
    == listed_power(described, i) + listed_gain(described, i) * listed_gain(described, i)
}

proof fn power_gives_scale(described: Frame, power: Int) {
  require power == listed_power(described, max_harmonics + noise_bands),
    1 << (2 * gain_bits) <= power < 1 << 60
  claim (attenuation(16 * octave - (described.level + octave / 2)) << gain_bits) / power.isqrt()
    == sounds.scale_of(described)

  scaling.the_rest_have_no_power(described, :harmonic, max_harmonics)
  scaling.the_rest_have_no_power(described, :noise, noise_bands)
  prove power == sounds.whole_power_of(described)
  prove vectors.floor_root(power) == power.isqrt() and power.isqrt() >= 1 << gain_bits
}
