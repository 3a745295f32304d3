import ./frame { hertz, highest_pitch }
import ./helpers { window_at }
import ./plain/envelope as plain

const known_shape: Shape = [400, -150, 100, 0, -120, 60, 0, 50, -40, 0, 30, -20]

// The series at the top of envelope.stet, in floats. Returns the height, and the phase in radians.
fn plain_response(shape: Shape, hz: F64) -> (F64, F64) {
  w = 2.0 * (1.35 / 0.65 * (pi * hz / 8000.0).tan()).atan()
  var height = 0.0, phase = 0.0
  for term, size in shape {
    height += F64(size) * (F64(term + 1) * w).cos()
    phase -= F64(size) / 256.0 * F64(2).ln() * (F64(term + 1) * w).sin()
  }

  (height, phase)
}

test "heights and phases follow the series" {
  for hz in 60..3800 by 7 {
    (height, phase) = plain_response(known_shape, F64(hz))
    expect (F64(heights_at(known_shape, cosines_at([u32(hz * hertz); 16]))[0]) - height).abs()
      < 20.0
    expect (
      tau * F64(phases_at(known_shape, [u32(hz * hertz); 16])[0]) / F64(1 << 32) - phase
    ).cos() > 0.998
  }
}

test "heights and phases are exactly the plain version's, at every frequency" (shape: Shape) {
  for row in 0..512 / row_size {
    var frequencies = [u32(0); row_size]
    for k in 0..row_size { frequencies[k] = u32(row_size * row + k) << 22 }
    heights = heights_at(shape, cosines_at(frequencies))
    phases = phases_at(shape, frequencies)
    for k, frequency in frequencies {
      expect heights[k] == plain.height_at(shape, frequency)
      expect phases[k] == plain.phase_at(shape, frequency)
    }
  }
}

test "harmonics of a known shape give that shape back" {
  pitch_hz = each(62, 100, 150)
  samples = List.filled_by(384, i => {
    var total = 0.0
    for n in 1..=3900 / pitch_hz {
      hz = F64(n * pitch_hz)
      (height, phase) = plain_response(known_shape, hz)
      total += 200.0 * (height / 256.0).exp2() * (tau * hz * F64(i) / 8000.0 + phase).sin()
    }

    i16(nearest(total, -32768, 32767))
  })

  shape = fit(spectrum.measure(window_at(samples, 192)), pitch_hz * hertz)
  for term, size in shape { expect (size - known_shape[term]).abs() < 16 }
}

test "silence is flat" (spacing: Fundamental) {
  expect fit(spectrum.measure([0; 384]), spacing) == [0; shape_terms]
}

test "every pitch's points and harmonics are where exact arithmetic puts them" {
  for pitch in 0..=highest_pitch {
    spacing = frame.fundamental(pitch)
    count = harmonic_count(spacing)
    for point, position in positions_of_points(spacing) {
      expect position == (256 * Int(point_frequencies[point]) / spacing).clamp(256, 256 * count)
    }

    // A harmonic's bins start where the last one's end.
    for n in 1..=count {
      expect last_bin(u32(n - 1), u32(spacing)) == (n * spacing - spacing / 2) >> bin_shift
      expect last_bin(u32(n), u32(spacing)) == min((n * spacing + spacing / 2) >> bin_shift, 255)
    }
  }
}
