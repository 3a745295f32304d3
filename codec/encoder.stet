// The sending end, which turns a stream of samples into packets.

must not panic

import ./analysis
import ./frame { Frame, Pitch, Window, frame_samples, packet_samples, silence, window_samples }
import ./packet { Packet, Payload, Segment, packet_bytes }
import ./pitch
import ./quantiser

// A packet's four frames are centered 20, 40, 60 and 80 ms after its start, so their windows reach
// a little before it, and further past its end.
const history = window_samples / 2 - frame_samples
pub const lookahead_samples = window_samples / 2
const span = packet_samples + lookahead_samples

pub type Encoder {
  buffer: [i16; history + span] = [0; history + span],
  // How many samples have come in that no packet covers yet.
  pub readonly waiting: Size = 0,
  last_key: Frame = silence,
  last_pitch: Pitch? = none,
} where waiting < span

pub fn Encoder.new() -> Encoder {
  claim result.waiting == 0

  Encoder {}
}

// Takes any number of samples, and calls `send` with each packet that they complete. If `send`
// fails, the rest of these samples are left out, and the encoder can carry on with later ones.
pub fn Encoder.push<E>(edit self, samples: [i16], send: fn(Packet) fails E) fails E {
  // Each packet stands for exactly 80 ms, and no sample is left out.
  claim if succeeds {
    old @waiting + samples.size == packet_samples * packet.pack.calls.size + @waiting
  }

  // Each sample is taken alone, so nothing can depend on where a call ends.
  for sample in samples {
    if @add(sample) is some(packet) { send(packet) }
  }
}

// Ends the stream, by sending the samples that are waiting as if silence followed them. That takes
// up to two packets. The encoder is then as good as new.
pub fn Encoder.finish<E>(edit self, send: fn(Packet) fails E) fails E {
  claim if succeeds {
    packet.pack.calls.size == (old @waiting).ceil_div(packet_samples) and @waiting == 0
  }

  while @waiting > 0 {
    invariant packet.pack.calls.size + @waiting.ceil_div(packet_samples)
      == (old @waiting).ceil_div(packet_samples)

    send(@flush())
  }

  self = Encoder {}
}

pub fn encode_whole(samples: [i16]) -> List<u8> {
  claim result.size == packet_bytes * samples.size.ceil_div(packet_samples)

  var encoder = Encoder.new(), bytes = List<u8>()
  for done, sample in samples {
    invariant packet_samples * bytes.size == packet_bytes * (done - encoder.waiting)
    invariant bytes.size % packet_bytes == 0

    if encoder.add(sample) is some(packet) { bytes.extend(packet) }
  }

  while encoder.waiting > 0 {
    invariant bytes.size / packet_bytes + encoder.waiting.ceil_div(packet_samples)
      == samples.size.ceil_div(packet_samples)
    invariant bytes.size % packet_bytes == 0

    bytes.extend(encoder.flush())
  }

  bytes
}

inline fn Encoder.add(edit self, sample: i16) -> Packet? {
  @buffer[history + @waiting] = sample
  if @waiting + 1 < span {
    @waiting += 1
    return none
  }

  @waiting = lookahead_samples
  @next_packet()
}

// Returns the next packet without waiting for the rest of its samples.
fn Encoder.flush(edit self) -> Packet {
  @buffer[history + @waiting..].fill(0)
  @waiting = max(@waiting - packet_samples, 0)
  @next_packet()
}

// Encodes the full buffer, and moves what the next packet needs to its start.
fn Encoder.next_packet(edit self) -> Packet {
  claim @waiting == old @waiting

  first = @next_segment(0)
  second = @next_segment(2 * frame_samples)
  @buffer.copy_items(packet_samples, 0, history + lookahead_samples)
  packet.pack(Payload { first, second })
}

fn Encoder.next_segment(edit self, start: Size) -> Segment {
  require start <= 2 * frame_samples

  // The middle frame's pitch isn't sent, so a neighbor's is close enough to measure it by.
  key_window = @window_from(start + frame_samples)
  key_pitch = pitch.estimate(key_window, @last_pitch)
  middle = analysis.describe(@window_from(start), key_pitch else @last_pitch)
  segment = quantiser.quantise(@last_key, middle, analysis.describe(key_window, key_pitch))

  @last_key = quantiser.key_frame(segment)
  @last_pitch = key_pitch
  segment
}

fn Encoder.window_from(self, start: Size) -> Window {
  require start <= 3 * frame_samples

  var window = [i16(0); window_samples]
  window[..].copy_from(@buffer[start..start + window_samples])
  window
}
