// Which of a frame's sinusoids are heard, and how their gains scale to its level.

import ../../fixed { gain_bits }
import ../../frame { Frame, hertz }
import ../models/sounds {
  Kind, amplitude_of, count_of, frequency_of, gain_of, height_of, lowest_height, noise_bands,
  power_of, scale_of, top_of,
}

pub proof fn heard_below_the_limit(sound: Frame, n: Int) {
  spec limit = sound.voicing.limit_hz * hertz

  require n >= 0

  claim (n < count_of(sound, :harmonic)) == (frequency_of(sound, :harmonic, n) <= limit)
  claim n >= noise_bands
    or (n < count_of(sound, :noise)) == (frequency_of(sound, :noise, n) > limit)
  claim frequency_of(sound, :harmonic, n) > 0
}

pub proof fn top_is_least(sound: Frame, limit: Int) {
  require every n in 0..count_of(sound, :harmonic) { height_of(sound, :harmonic, n) <= limit }
  require every n in 0..count_of(sound, :noise) { height_of(sound, :noise, n) <= limit }
  claim lowest_height <= top_of(sound) <= limit
}

pub proof fn the_rest_have_no_power(sound: Frame, kind: Kind, count: Int) {
  require count >= count_of(sound, kind)
  claim power_of(sound, kind, count) == power_of(sound, kind, count_of(sound, kind))
  decreases count

  if count > count_of(sound, kind) { the_rest_have_no_power(sound, kind, count - 1) }
}

pub proof fn gain_scales(sound: Frame, kind: Kind, n: Int, gain: Int, scale: Int) {
  require sound.level > 0,
    gain == gain_of(sound, kind, n),
    scale == scale_of(sound),
    0 <= scale <= 1 << gain_bits
  claim amplitude_of(sound, kind, n) == (gain * scale) >> gain_bits
}
