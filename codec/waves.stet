// The sines of fixed.stet, for 32 phases at once.
//
// A vector can't read a table of 1,024 entries quickly, but with AVX-512 it can read one of 32. So
// each run of 16 entries is computed from a parabola.

must not panic

import ./fixed { Phase }
import ./lanes { Phases, row_size }

// A position in the table of sines, which is a phase's top ten bits.
pub type Position = u16 where it < 1024

// Two sinusoids take turns in these, which suits the instruction that multiplies and adds pairs.
pub type Positions = [Position; 2 * row_size]
pub type Wave = [i16; 2 * row_size]

// The sine here is 2^15, which is one too many for 16 bits. `short_sine` leaves that one out, and
// its callers have to add it.
pub const crest = 256

pub inline fn positions_of(first: Phases, second: Phases) -> Positions {
  claim every k in 0..2 * row_size {
    result[k] == (if k % 2 == 0 { first[k / 2] } else { second[k / 2] }) >> 22
  }

  var tops = [u16(0); 2 * row_size], positions: Positions = [0; 2 * row_size]
  for k in 0..row_size {
    tops[2 * k] = u16(first[k] >> 16)
    tops[2 * k + 1] = u16(second[k] >> 16)
  }

  for k in 0..2 * row_size { positions[k] = tops[k] >> 6 }
  positions
}

pub inline fn short_sine(position: Position) -> i16 {
  claim result == short_sines[position]
  claim never panics
  claim terminates

  // Narrower vectors are quicker with the table. An unverified build of a package answers no to
  // both questions whatever the processor, and so gets the parabolas.
  if has_vectors() and not has_avx512() { return short_sines[position] }

  // Trying every position is quick. A search for a reason gives up, and then a user's release
  // fails.
  prove every each in u16(0)..1024 { parabola_at(each) == short_sines[each] }
  parabola_at(position)
}

inline fn parabola_at(position: Position) -> i16 {
  // These sums are modulo 2^16, since a parabola may leave 16 bits outside its own run.
  run = (position >> 4) & 31
  x = i16.wrap(position <<% 8)
  slope = slopes[run] +% i16((i32(x) * i32(bends[run])) >> 16)
  negative = bases[run] -% i16.wrap((i32(x) * i32(slope) + (1 << 14)) >> 15)
  if position & 512 != 0 { negative } else { i16(0).saturating_sub(negative) }
}

pub proof fn parts_make_a_sine(phase: Phase) {
  spec position = u16(phase >> 22)

  claim fixed.sine(phase) == short_sine(position) + if position == crest { 1 } else { 0 }
}

// Each parabola was found by trying the bends near the true one, and the slopes that go with them,
// until all 16 entries came out exactly.
const bases: [i16; 32] = [
  0, 15, 77, 204, 432, 747, 1232, 1847,
  31613, 32111, 32432, 32608, 32709, 32752, -32768, -32768,
  -32768, -32768, 32761, 32713, 32620, 32439, 32128, 31656,
  1877, 1263, 801, 451, 215, 82, 17, 0,
]

const slopes: [i16; 32] = [
  25756, 25995, 26492, 27176, 28091, 29119, 30416, 31818,
  3292, 2167, 1312, 747, 356, 133, 7, 0,
  0, -6, -77, -336, -709, -1289, -2117, -3200,
  -31883, -30492, -29265, -28155, -27226, -26521, -26017, -25758,
]

const bends: [i16; 32] = [
  -930, -2905, -4908, -6753, -8588, -10265, -12000, -13599,
  -14923, -16194, -17333, -18243, -19007, -19592, -20101, -20187,
  -20193, -20101, -19757, -19051, -18300, -17367, -16263, -15019,
  -13672, -12095, -10464, -8699, -6869, -4995, -3027, -1002,
]

const short_sines = make_short_sines()

fn make_short_sines() -> [i16; 1024] {
  var values = [i16(0); 1024]
  for i in 0..1024 { values[i] = i16(min(fixed.sine(u32(i) << 22), 32767)) }
  values
}
