// The plain version of ../encoder.stet, which the tests compare it with.

import ./analysis
import ./pitch
import ../frame { Pitch, frame_samples, packet_samples, silence, window_samples }
import ../helpers { window_at }
import ../packet { Packet, Payload, Segment, pack }
import ./quantiser

pub fn encode(samples: [i16]) -> List<Packet> {
  padded =
    List.filled(window_samples / 2, i16(0)) + samples + List.filled(2 * packet_samples, i16(0))
  var segments = List<Segment>(), last_key = silence, last_pitch: Pitch? = none
  for n in 0..2 * samples.size.ceil_div(packet_samples) {
    middle_at = window_samples / 2 + (2 * n + 1) * frame_samples
    key_window = window_at(padded, middle_at + frame_samples)
    key_pitch = pitch.estimate(key_window, last_pitch)
    middle = analysis.describe(window_at(padded, middle_at), key_pitch else last_pitch)
    segment = quantiser.quantise(last_key, middle, analysis.describe(key_window, key_pitch))
    segments.push(segment)
    (last_key, last_pitch) = (quantiser.key_frame(segment), key_pitch)
  }

  List.filled_by(segments.size / 2, n => pack(Payload {
    first: segments[2 * n],
    second: segments[2 * n + 1],
  }))
}
