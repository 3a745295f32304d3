// A frame's sinusoids, which both synthesizers are proved to work out.
//
// A frame has harmonics, which count up from the fundamental, and bands of noise, which count down
// from the highest.

import ../../fixed { attenuation, gain_bits, log2, octave }
import ../../frame { Frame, hertz }
import ../../plain/envelope
import ../lemmas/vectors

pub const band_width = 50 * hertz
pub const noise_bands = 75

pub type Kind = harmonic | noise

// How many of a kind are heard.
pub spec fn count_of(sound: Frame, kind: Kind) -> Int {
  claim 0 <= result <= if kind == :noise { noise_bands } else { frame.max_harmonics }

  limit = sound.voicing.limit_hz * hertz
  match kind {
    :harmonic => limit / frame.fundamental(sound.pitch)
    :noise => noise_bands - max(limit - band_width / 2, 0) / band_width
  }
}

pub spec fn frequency_of(sound: Frame, kind: Kind, n: Int) -> Int {
  match kind {
    :harmonic => (n + 1) * frame.fundamental(sound.pitch)
    :noise => band_width * (noise_bands - n) + band_width / 2
  }
}

pub spec fn is_heard(sound: Frame, kind: Kind, n: Int) -> Bool { 0 <= n < count_of(sound, kind) }

pub const lowest_height = -envelope.tallest
pub const highest_height = envelope.tallest + 32 * octave

pub spec fn height_of(sound: Frame, kind: Kind, n: Int) -> Int {
  opaque

  claim lowest_height <= result <= highest_height

  frequency = frequency_of(sound, kind, n)
  if not (0 <= frequency < 1 << 31) { return 0 }
  width = if kind == :noise { band_width } else { frame.fundamental(sound.pitch) }
  envelope.height_at(sound.shape, frequency) + log2(width) / 2
}

spec fn highest_of(sound: Frame, kind: Kind, count: Int) -> Int {
  claim every n in 0..count { height_of(sound, kind, n) <= result }
  claim if count > 0 {
    any n in 0..count { height_of(sound, kind, n) == result }
  } else {
    result == lowest_height
  }

  decreases count

  if count <= 0 {
    lowest_height
  } else {
    max(highest_of(sound, kind, count - 1), height_of(sound, kind, count - 1))
  }
}

pub spec fn top_of(sound: Frame) -> Int {
  opaque

  claim every n in 0..count_of(sound, :harmonic) { height_of(sound, :harmonic, n) <= result }
  claim every n in 0..count_of(sound, :noise) { height_of(sound, :noise, n) <= result }
  claim lowest_height <= result <= highest_height

  max(
    highest_of(sound, :harmonic, count_of(sound, :harmonic)),
    highest_of(sound, :noise, count_of(sound, :noise)),
  )
}

pub spec fn gain_of(sound: Frame, kind: Kind, n: Int) -> Int {
  opaque

  claim 0 <= result <= 1 << gain_bits

  if is_heard(sound, kind, n) {
    attenuation(max(top_of(sound) - height_of(sound, kind, n), 0))
  } else {
    0
  }
}

// The power of the first `count` of a kind.
pub spec fn power_of(sound: Frame, kind: Kind, count: Int) -> Int {
  claim 0 <= result <= max(count, 0) << (2 * gain_bits)
  decreases count

  if count <= 0 { return 0 }
  power_of(sound, kind, count - 1)
    + gain_of(sound, kind, count - 1) * gain_of(sound, kind, count - 1)
}

pub spec fn whole_power_of(sound: Frame) -> Int {
  power_of(sound, :harmonic, count_of(sound, :harmonic))
    + power_of(sound, :noise, count_of(sound, :noise))
}

pub spec fn scale_of(sound: Frame) -> Int {
  opaque
  alone = attenuation(16 * octave - (sound.level + octave / 2))
  (alone << gain_bits) / max(vectors.floor_root(whole_power_of(sound)), 1 << gain_bits)
}

pub spec fn amplitude_of(sound: Frame, kind: Kind, n: Int) -> Int {
  opaque

  claim 0 <= result <= 1 << 24
  claim result == 0 or (sound.level > 0 and is_heard(sound, kind, n))

  if sound.level == 0 or not is_heard(sound, kind, n) { return 0 }
  min(max((gain_of(sound, kind, n) * scale_of(sound)) >> gain_bits, 0), 1 << 24)
}

pub spec fn phase_of(sound: Frame, n: Int) -> fixed.Phase {
  opaque
  frequency = frequency_of(sound, :harmonic, n)
  if 0 <= frequency < 1 << 31 { envelope.phase_at(sound.shape, frequency) } else { 0 }
}
