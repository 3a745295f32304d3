// The error of each blend, as the plain version works it out.

part of quantiser

spec fn mixed_shape(previous: Frame, next: Frame, blend: BlendCode) -> Shape {
  if previous.level == 0 { return next.shape }
  if next.level == 0 or blend == 0 { return previous.shape }
  if blend == 3 { next.shape } else { mix_shapes(previous.shape, next.shape, blend) }
}

proof fn plain_blend(previous: Frame, next: Frame, blend: BlendCode) {
  spec mixed = plain.middle_frame(previous, next, blend)

  claim mixed.shape == mixed_shape(previous, next, blend)
  claim mixed.level == mix_levels(previous.level, next.level, blend)
}

proof fn plain_errors(previous: Frame, middle: Frame, next: Frame) {
  claim every blend in u8(0)..4 {
    difference = mix_levels(previous.level, next.level, blend) - middle.level
    plain.errors_of(previous, middle, next)[blend]
      == 2 * difference * difference
        + plain.squared_gap(mixed_shape(previous, next, blend), middle.shape, shape_terms)
  } by {
    plain_blend(previous, next, blend)
  }
}

// Only a middle frame's outline is read, and between two silences not even that.
pub proof fn only_outline_matters(previous: Frame, middle: Outline, whole: Frame, key: Frame) {
  require (previous.level == 0 and is_silent(key.level))
    or (middle.level == whole.level and middle.shape == whole.shape)
  claim plain.quantise(previous, middle.as_frame(), key) == plain.quantise(previous, whole, key)
}

// Before the first segment, the plain encoder has another silent frame than the fast one.
pub proof fn silences_are_alike(one: Frame, other: Frame, middle: Frame, key: Frame) {
  require one.level == 0, other.level == 0
  claim plain.quantise(one, middle, key) == plain.quantise(other, middle, key)
}
