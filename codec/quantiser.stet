// Turns frames into a segment's codes, and back.
//
// A segment covers two frames. The second is its key frame, which is sent in full. The first is
// sent as a blend of the key frames on either side of it. A key frame depends on nothing but its
// own segment, so the loss of one packet can't spoil those of the next.

must not panic

part proofs/lemmas/quantiser

import ./frame { Frame, Level, Outline, Pitch, Shape, Voicing, highest_level }
import ./packet { BlendCode, LevelCode, PitchCode, Segment, ShapeCodes, shape_bits, shape_terms }
import ./plain/quantiser as plain

const pitch_step = 6    // 1.6%
const level_step = 102  // 2.4 dB

// Each term of a shape has evenly spaced values around its usual one. The steps are a little wider
// than would suit the made-up speech best, since real voices vary more.
type Step = i16 where 1 <= it <= 256
type Center = i16 where -512 <= it <= 512
const shape_steps: [Step; shape_terms] = [126, 144, 100, 80, 110, 90, 70, 76, 60, 56, 50, 46]
const shape_centers: [Center; shape_terms] = [330, 60, -30, -40, 10, 0, 0, 0, 0, 0, 0, 0]

// `previous` is the last key frame, as the decoder will have it.
pub inline fn quantise(previous: Frame, middle: Outline, key: Frame) -> Segment {
  // The pitch is kept to within 0.9%, and any level that isn't nearly silent to within 1.2 dB.
  claim if key.pitch <= 765 { (key_frame(result).pitch - key.pitch).abs() <= 3 }
  claim if key.level >= 730 { (key_frame(result).level - key.level).abs() <= 51 }
  claim key_frame(result).voicing == key.voicing
  claim result == plain.quantise(previous, middle.as_frame(), key)

  segment = Segment {
    pitch: pitch_code(key.pitch),
    voicing: u8(Int(key.voicing)),
    level: level_code(key.level),
    blend: 0,
    shape: shape_codes(key.shape),
  }

  Segment { ..segment, blend: best_blend(previous, middle, key_frame(segment)) }
}

pub inline fn key_frame(segment: Segment) -> Frame {
  claim same as plain.key_frame

  Frame {
    pitch: pitch_step * Int(segment.pitch),
    voicing: Voicing.all[segment.voicing],
    level: if segment.level == 0 {
      0
    } else {
      highest_level - level_step * (31 - Int(segment.level))
    },
    shape: shape_of(segment.shape),
  }
}

// Returns the frame between two key frames. `blend` says how many thirds of the way its level and
// shape have moved, which keeps the start and the end of a sound sharp.
pub inline fn middle_frame(previous: Frame, next: Frame, blend: BlendCode) -> Frame {
  claim same as plain.middle_frame

  level = mix_levels(previous.level, next.level, blend)

  // Silence has no pitch or shape to blend with.
  if previous.level == 0 { return Frame { ..next, level } }
  if next.level == 0 { return Frame { ..previous, level } }

  shape = mix_shapes(previous.shape, next.shape, blend)
  nearer = if blend < 2 { previous } else { next }
  pitch = if frame.glides(previous, next) {
    (previous.pitch + next.pitch) / 2
  } else {
    nearer.pitch
  }

  Frame { pitch, voicing: nearer.voicing, level, shape }
}

inline fn mix_levels(from: Level, to: Level, thirds: BlendCode) -> Level {
  from + (to - from) * Int(thirds) / 3
}

inline fn mix_shapes(from: Shape, to: Shape, thirds: BlendCode) -> Shape {
  claim every term in 0..shape_terms {
    result[term] == from[term] + (to[term] - from[term]) * thirds / 3
  }

  var shape: Shape = [0; shape_terms]
  for term in 0..shape_terms {
    shape[term] = i16(i32(from[term]) + (i32(to[term]) - from[term]) * i32(thirds) / 3)
  }

  shape
}

// An error is twice the mean squared difference between two logarithmic spectra. Next to silence,
// every blend has the same shape.
inline fn best_blend(previous: Frame, middle: Outline, next: Frame) -> BlendCode {
  claim result == plain.best_blend(previous, middle.as_frame(), next)

  var errors = [0; 4]
  if previous.level > 0 and next.level > 0 {
    errors = [
      distance(previous.shape, middle.shape),
      distance(mix_shapes(previous.shape, next.shape, 1), middle.shape),
      distance(mix_shapes(previous.shape, next.shape, 2), middle.shape),
      distance(next.shape, middle.shape),
    ]
  }

  // The plain version's errors are these, and one more amount that's the same for every blend.
  spec all = plain.errors_of(previous, middle.as_frame(), next)
  spec left_out = if previous.level > 0 and next.level > 0 {
    0
  } else {
    plain.squared_gap(mixed_shape(previous, next, 0), middle.shape, shape_terms)
  }

  prove every blend in u8(0)..4 {
    errors[blend] + left_out
      == plain.squared_gap(mixed_shape(previous, next, blend), middle.shape, shape_terms)
  } by {
    cases blend
  }

  proof plain_errors(previous, middle.as_frame(), next)

  var best: BlendCode = 0, least = Int.max_value()
  for blend in u8(0)..4 {
    invariant if blend == 0 {
      least == Int.max_value()
    } else {
      plain.is_first_least(all, best, blend) and least + left_out == all[best]
    }

    difference = mix_levels(previous.level, next.level, blend) - middle.level
    error = errors[blend] + 2 * difference * difference
    best = if error < least { blend } else { best }
    least = min(least, error)
  }

  best
}

inline fn distance(a: Shape, b: Shape) -> Int {
  claim result == plain.squared_gap(a, b, shape_terms)

  var total = 0
  for term in 0..shape_terms {
    difference = i32(a[term]) - b[term]
    total += Int(difference) * difference
  }

  total
}

fn pitch_code(pitch: Pitch) -> PitchCode { u8(min((pitch + pitch_step / 2) / pitch_step, 127)) }

pub fn is_silent(level: Level) -> Bool { level_code(level) == 0 }

fn level_code(level: Level) -> LevelCode {
  u8(max(31 - (highest_level - level + level_step / 2) / level_step, 0))
}

// A term beyond the outermost values gets the nearer of them.
inline fn shape_codes(shape: Shape) -> ShapeCodes {
  claim same as plain.shape_codes

  var codes = [u8(0); shape_terms]
  for term in 0..shape_terms {
    // Multiplying by a step's reciprocal divides exactly, as far up as any term has values.
    height = (i32(shape[term]) - shape_floors[term]).clamp(0, 4095)
    codes[term] = u8(min((height * step_reciprocals[term]) >> 20, last_codes[term]))
  }

  codes
}

inline fn shape_of(codes: ShapeCodes) -> Shape {
  claim same as plain.shape_of

  var shape: Shape = [0; shape_terms]
  for term in 0..shape_terms {
    shape[term] = shape_floors[term] + shape_steps[term] / 2 + i16(codes[term]) * shape_steps[term]
  }

  shape
}

// A term's lowest value is half a step above its floor.
const shape_floors = make_shape_floors()
const step_reciprocals = make_step_reciprocals()
const last_codes = make_last_codes()

fn make_shape_floors() -> [i16; shape_terms] {
  var floors = [i16(0); shape_terms]
  for term, step in shape_steps {
    floors[term] = shape_centers[term] - (step << (shape_bits[term] - 1))
  }

  floors
}

fn make_step_reciprocals() -> [i32; shape_terms] {
  var reciprocals = [i32(0); shape_terms]
  for term, step in shape_steps { reciprocals[term] = (1 << 20) / i32(step) + 1 }
  reciprocals
}

fn make_last_codes() -> [i32; shape_terms] {
  var codes = [i32(0); shape_terms]
  for term, bits in shape_bits { codes[term] = (i32(1) << bits) - 1 }
  codes
}
