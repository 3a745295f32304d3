const vowel = Frame { pitch: 300, voicing: :full, level: 3000, shape: [200; shape_terms] }
const hiss = Frame { pitch: 271, voicing: :unvoiced, level: 2100, shape: [-100; shape_terms] }

test "a decoded key frame is quantised to the codes that it came from" (segment: Segment) {
  again = quantise(silence, silence, key_frame(segment))
  expect Segment { ..again, blend: segment.blend } == segment
}

test "each term of a shape gets its nearest value" (sizes: [i8; shape_terms]) {
  var shape: Shape = [0; shape_terms]
  for term, size in sizes { shape[term] = i16((12 - term) * Int(size)) }

  chosen = shape_of(shape_codes(shape))
  for term in 0..shape_terms {
    for code in 0..1 << shape_bits[term] {
      var other: ShapeCodes = [0; shape_terms]
      other[term] = u8(code)
      expect (chosen[term] - shape[term]).abs() <= (shape_of(other)[term] - shape[term]).abs()
    }
  }
}

test "silence and the faintest sounds are sent as silence" {
  expect key_frame(quantise(vowel, vowel, Frame { ..vowel, level: each(0, 729) })).level == 0
}

test "the middle frame keeps a change where it happened" {
  expect quantise(hiss, hiss, vowel).blend == 0
  expect quantise(hiss, vowel, vowel).blend == 3
  expect middle_frame(hiss, vowel, 0) == hiss and middle_frame(hiss, vowel, 3) == vowel
  expect middle_frame(hiss, vowel, 2) == Frame { ..vowel, level: 2700, shape: [100; shape_terms] }
  expect middle_frame(silence, vowel, 1) == Frame { ..vowel, level: 1000 }
}

test "the middle frame's pitch is halfway through a glide, but not through a jump" {
  expect middle_frame(vowel, Frame { ..vowel, pitch: 340 }, 0).pitch == 320
  expect middle_frame(vowel, Frame { ..vowel, pitch: 556 }, 1).pitch == 300
}
