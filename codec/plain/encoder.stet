// The plain version of ../encoder.stet, which is proved to give the same answers.

import ./analysis
import ./pitch
import ../encoder as fast
import ../frame { Frame, Pitch, Window, frame_samples, packet_samples, silence, window_samples }
import ../packet { Packet, Payload, Segment, pack }
import ./quantiser

pub fn encode(samples: [i16]) -> List<Packet> {
  claim result == fast.packets_for(samples)

  var segments = List<Segment>(), last_key = silence, last_pitch: Pitch? = none
  for n in 0..2 * samples.size.ceil_div(packet_samples) {
    invariant segments.size == n and every done in 0..n {
      segments[done] == fast.coded_after(samples, done + 1).segment
    }

    invariant last_pitch == fast.coded_after(samples, n).pitch

    middle_at = (2 * n + 1) * frame_samples
    (middle, key) =
      (window_around(samples, middle_at), window_around(samples, middle_at + frame_samples))
    proof fast.segment_is_plain(samples, n, last_key, middle, key)
    (segment, key_pitch) = encode_segment(last_key, last_pitch, middle, key)
    segments.push(segment)
    (last_key, last_pitch) = (quantiser.key_frame(segment), key_pitch)
  }

  List.filled_by(segments.size / 2, n => pack(Payload {
    first: segments[2 * n],
    second: segments[2 * n + 1],
  }))
}

// Returns a segment, and the pitch that was heard at its end.
pub fn encode_segment(
  last_key: Frame,
  last_pitch: Pitch?,
  middle_window: Window,
  key_window: Window,
) -> (Segment, Pitch?) {
  key_pitch = pitch.estimate(key_window, last_pitch)
  middle = analysis.describe(middle_window, key_pitch else last_pitch)
  (quantiser.quantise(last_key, middle, analysis.describe(key_window, key_pitch)), key_pitch)
}

// The recording has silence on either side.
fn window_around(samples: [i16], middle: Size) -> Window {
  claim every i in 0..window_samples {
    result[i] == (samples.get(middle - window_samples / 2 + i) else 0)
  }

  var window = [i16(0); window_samples]
  for i in 0..window_samples {
    window[i] = samples.get(middle - window_samples / 2 + i) else 0
  }

  window
}
