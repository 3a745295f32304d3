// The error of each blend, as the plain version works it out.

part of quantiser

spec fn mixed_shape(previous: Frame, next: Frame, blend: BlendCode) -> Shape {
  if previous.level == 0 { return next.shape }
  if next.level == 0 or blend == 0 { return previous.shape }
  if blend == 3 { next.shape } else { mix_shapes(previous.shape, next.shape, blend) }
}

proof fn plain_blend(previous: Frame, next: Frame, blend: BlendCode) {
  spec mixed = plain.middle_frame(previous, next, blend)

  claim mixed.shape == mixed_shape(previous, next, blend)
  claim mixed.level == mix_levels(previous.level, next.level, blend)

  prove mixed == middle_frame(previous, next, blend)
  prove mix_shapes(previous.shape, next.shape, 0) == previous.shape
  prove mix_shapes(previous.shape, next.shape, 3) == next.shape
}

proof fn plain_errors(previous: Frame, middle: Frame, next: Frame) {
  claim every blend in u8(0)..4 {
    difference = mix_levels(previous.level, next.level, blend) - middle.level
    plain.errors_of(previous, middle, next)[blend]
      == 2 * difference * difference
        + plain.squared_gap(mixed_shape(previous, next, blend), middle.shape, shape_terms)
  } by {
    plain_blend(previous, next, blend)
    cases blend
  }
}
