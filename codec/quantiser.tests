import ./frame { silence }
import ./plain/quantiser as plain

const vowel = Frame { pitch: 300, voicing: :full, level: 3000, shape: [200; shape_terms] }
const hiss = Frame { pitch: 271, voicing: :unvoiced, level: 2100, shape: [-100; shape_terms] }

fn outline_of(whole: Frame) -> Outline { Outline { level: whole.level, shape: whole.shape } }

test "a decoded key frame is quantised to the codes that it came from" (segment: Segment) {
  again = quantise(silence, outline_of(silence), key_frame(segment))
  expect Segment { ..again, blend: segment.blend } == segment
}

test "each term of a shape gets its nearest value" (sizes: [i8; shape_terms]) {
  var shape: Shape = [0; shape_terms]
  for term, size in sizes { shape[term] = i16((12 - term) * Int(size)) }

  chosen = shape_of(shape_codes(shape))
  for term in 0..shape_terms {
    for code in 0..1 << shape_bits[term] {
      var other: ShapeCodes = [0; shape_terms]
      other[term] = u8(code)
      expect (chosen[term] - shape[term]).abs() <= (shape_of(other)[term] - shape[term]).abs()
    }
  }
}

test "silence and the faintest sounds are sent as silence" {
  expect key_frame(quantise(vowel, outline_of(vowel), Frame { ..vowel, level: each(0, 729) })).level
    == 0
}

test "the middle frame keeps a change where it happened" {
  expect quantise(hiss, outline_of(hiss), vowel).blend == 0
  expect quantise(hiss, outline_of(vowel), vowel).blend == 3
  expect middle_frame(hiss, vowel, 0) == hiss and middle_frame(hiss, vowel, 3) == vowel
  expect middle_frame(hiss, vowel, 2) == Frame { ..vowel, level: 2700, shape: [100; shape_terms] }
  expect middle_frame(silence, vowel, 1) == Frame { ..vowel, level: 1000 }
}

test "the middle frame's pitch is halfway through a glide, but not through a jump" {
  expect middle_frame(vowel, Frame { ..vowel, pitch: 340 }, 0).pitch == 320
  expect middle_frame(vowel, Frame { ..vowel, pitch: 556 }, 1).pitch == 300
}

test "any frames get exactly the plain version's codes" (
  previous: Frame,
  middle: Frame,
  key: Frame,
) {
  segment = quantise(previous, outline_of(middle), key)
  expect segment == plain.quantise(previous, middle, key)
  expect key_frame(segment) == plain.key_frame(segment)
  expect middle_frame(previous, key, segment.blend)
    == plain.middle_frame(previous, key, segment.blend)
}

test "so does every value of a term that's anywhere near its steps" {
  for size in i16(-5000)..5000 {
    key = Frame { ..vowel, shape: [size; shape_terms] }
    expect quantise(hiss, outline_of(vowel), key) == plain.quantise(hiss, vowel, key)
  }
}
