// What the codec knows about one moment of speech. Frames are 20 ms apart.

must not panic

import ./fixed { attenuation, gain_bits, octave }
import ./packet { shape_terms }

pub const sample_rate = 8000
pub const frame_samples = 160
pub const packet_samples = 4 * frame_samples

// A frame is measured from the 48 ms around it, which hold nearly three of the longest periods.
pub const window_samples = 384
pub type Window = [i16; window_samples]

// Nothing above this is measured or played.
pub const highest_hz = 3800

// The logarithm of the fundamental frequency, from 0 for 60 Hz up to 480 Hz.
pub const highest_pitch = 3 * octave
pub type Pitch = Int where 0 <= it <= highest_pitch

// The logarithm of the samples' root mean square, except that 0 is silence.
pub const highest_level = 15 * octave
pub type Level = Int where 0 <= it <= highest_level

// A frame is harmonics up to some frequency, and noise above it.
pub table Voicing | limit_hz: Int {
  unvoiced        | 0
  low             | 1000
  middle          | 2200
  full            | 3800
}

// The logarithm of the spectrum's amplitude, as a series of cosines. envelope.stet has the details.
pub type ShapeTerm = i16 where -64 * octave <= it <= 64 * octave
pub type Shape = [ShapeTerm; shape_terms]

pub data Frame { pitch: Pitch, voicing: Voicing, level: Level, shape: Shape }

// The parts of a frame that a blend can match.
pub data Outline { level: Level, shape: Shape }

pub spec fn Outline.as_frame(self) -> Frame { Frame { ..silence, level: @level, shape: @shape } }

pub const silence = Frame { pitch: 0, voicing: :unvoiced, level: 0, shape: [0; shape_terms] }

// A change of pitch up to this is one voice moving. Any more is a new sound.
pub const largest_glide = octave / 4

pub fn glides(from: Frame, to: Frame) -> Bool {
  from.voicing != :unvoiced
    and to.voicing != :unvoiced
    and (from.pitch - to.pitch).abs() <= largest_glide
}

// A frequency is kept as the phase that it gains in one sample, so this is one hertz.
pub const hertz = 536_871  // 2^32 / sample_rate
pub type Frequency = Int where 0 <= it < 1 << 31
pub type Fundamental = Int where 60 * hertz <= it <= 480 * hertz

pub fn fundamental(pitch: Pitch) -> Fundamental {
  (480 * hertz * attenuation(highest_pitch - pitch)) >> gain_bits
}

pub fn mean(window: Window) -> i16 {
  var total = 0
  for sample in window { total += sample }
  i16(total / window_samples)
}

pub const max_harmonics = highest_hz / 60

pub fn harmonic_count(spacing: Fundamental) -> Int {
  claim 1 <= result <= max_harmonics and result * spacing <= highest_hz * hertz

  highest_hz * hertz / spacing
}
