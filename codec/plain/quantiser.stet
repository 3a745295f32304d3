// The plain version of ../quantiser.stet, which is proved to give the same answers.

must not panic

import ../frame { Frame, Level, Pitch, Shape, Voicing, highest_level }
import ../packet { BlendCode, LevelCode, PitchCode, Segment, ShapeCodes, shape_bits, shape_terms }

const pitch_step = 6    // 1.6%
const level_step = 102  // 2.4 dB

// Each term of a shape has evenly spaced values around its usual one. The steps are a little wider
// than would suit the made-up speech best, since real voices vary more.
type Step = Int where 1 <= it <= 256
type Center = Int where -512 <= it <= 512
const shape_steps: [Step; shape_terms] = [126, 144, 100, 80, 110, 90, 70, 76, 60, 56, 50, 46]
const shape_centers: [Center; shape_terms] = [330, 60, -30, -40, 10, 0, 0, 0, 0, 0, 0, 0]

// `previous` is the last key frame, as the decoder will have it.
pub fn quantise(previous: Frame, middle: Frame, key: Frame) -> Segment {
  segment = Segment {
    pitch: pitch_code(key.pitch),
    voicing: u8(Int(key.voicing)),
    level: level_code(key.level),
    blend: 0,
    shape: shape_codes(key.shape),
  }

  Segment { ..segment, blend: best_blend(previous, middle, key_frame(segment)) }
}

pub fn key_frame(segment: Segment) -> Frame {
  Frame {
    pitch: pitch_step * Int(segment.pitch),
    voicing: Voicing.all[segment.voicing],
    level: if segment.level == 0 {
      0
    } else {
      highest_level - level_step * (31 - Int(segment.level))
    },
    shape: shape_of(segment.shape),
  }
}

// Returns the frame between two key frames. `blend` says how many thirds of the way its level and
// shape have moved, which keeps the start and the end of a sound sharp.
pub fn middle_frame(previous: Frame, next: Frame, blend: BlendCode) -> Frame {
  level = mix(previous.level, next.level, blend)

  // Silence has no pitch or shape to blend with.
  if previous.level == 0 { return Frame { ..next, level } }
  if next.level == 0 { return Frame { ..previous, level } }

  var shape: Shape = [0; shape_terms]
  for term in 0..shape_terms {
    shape[term] = i16(mix(previous.shape[term], next.shape[term], blend))
  }

  nearer = if blend < 2 { previous } else { next }
  pitch = if frame.glides(previous, next) {
    (previous.pitch + next.pitch) / 2
  } else {
    nearer.pitch
  }

  Frame { pitch, voicing: nearer.voicing, level, shape }
}

inline fn mix(from: Int, to: Int, thirds: BlendCode) -> Int { from + (to - from) * Int(thirds) / 3 }

pub fn best_blend(previous: Frame, middle: Frame, next: Frame) -> BlendCode {
  claim is_first_least(errors_of(previous, middle, next), result, 4)

  var best: BlendCode = 0, least = Int.max_value()
  for blend in u8(0)..4 {
    invariant if blend == 0 {
      least == Int.max_value()
    } else {
      is_first_least(errors_of(previous, middle, next), best, blend)
        and least == errors_of(previous, middle, next)[best]
    }

    error = distance(middle_frame(previous, next, blend), middle)
    if error < least { (best, least) = (blend, error) }
  }

  best
}

// Returns twice the mean squared difference between two frames' logarithmic spectra.
fn distance(a: Frame, b: Frame) -> Int {
  claim result
    == 2 * (a.level - b.level) * (a.level - b.level) + squared_gap(a.shape, b.shape, shape_terms)

  var total = 2 * (a.level - b.level) * (a.level - b.level)
  for term in 0..shape_terms {
    difference = Int(a.shape[term]) - b.shape[term]
    total += difference * difference
  }

  total
}

pub spec fn squared_gap(a: Shape, b: Shape, terms: Int) -> Int {
  require 0 <= terms <= shape_terms
  claim 0 <= result <= terms << 30

  if terms == 0 { return 0 }
  squared_gap(a, b, terms - 1) + (a[terms - 1] - b[terms - 1]) * (a[terms - 1] - b[terms - 1])
}

pub spec fn errors_of(previous: Frame, middle: Frame, next: Frame) -> [Int] {
  [
    distance(middle_frame(previous, next, 0), middle),
    distance(middle_frame(previous, next, 1), middle),
    distance(middle_frame(previous, next, 2), middle),
    distance(middle_frame(previous, next, 3), middle),
  ]
}

pub spec fn is_first_least(errors: [Int], best: Int, count: Int) -> Bool {
  0 <= best < count <= errors.size and every other in 0..count {
    errors[best] < errors[other] or (errors[best] == errors[other] and best <= other)
  }
}

fn pitch_code(pitch: Pitch) -> PitchCode { u8(min((pitch + pitch_step / 2) / pitch_step, 127)) }

fn level_code(level: Level) -> LevelCode {
  u8(max(31 - (highest_level - level + level_step / 2) / level_step, 0))
}

// A term beyond the outermost values gets the nearer of them.
pub fn shape_codes(shape: Shape) -> ShapeCodes {
  var codes: ShapeCodes = [0; shape_terms]
  for term in 0..shape_terms {
    values = 1 << shape_bits[term]
    steps_up = (shape[term] - shape_centers[term]).floor_div(shape_steps[term])
    codes[term] = u8((steps_up + values / 2).clamp(0, values - 1))
  }

  codes
}

pub fn shape_of(codes: ShapeCodes) -> Shape {
  var shape: Shape = [0; shape_terms]
  for term in 0..shape_terms {
    half_steps = 2 * Int(codes[term]) + 1 - (1 << shape_bits[term])
    shape[term] = i16(shape_centers[term] + half_steps * shape_steps[term] / 2)
  }

  shape
}
