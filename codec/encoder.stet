// The sending end, which turns a stream of samples into packets.

must not panic

import cpu/simd512
import ./analysis
import ./frame { Outline, Pitch, Window, frame_samples, packet_samples, window_samples }
import ./packet { Packet, Payload, Segment, packet_bytes }
import ./pitch
import ./quantiser

// A segment's two frames are centered 20 and 40 ms after its start, so their windows reach a little
// before it, and further past its end.
const history = window_samples / 2 - frame_samples
pub const lookahead_samples = window_samples / 2
const segment_samples = 2 * frame_samples

// A segment is encoded as soon as its samples have come, which is when this many are waiting.
const first_is_due = segment_samples + lookahead_samples
const second_is_due = packet_samples + lookahead_samples

pub type Encoder {
  // The samples of the segment that's next.
  buffer: [i16; history + first_is_due] = [0; history + first_is_due],
  // How many samples have come in that no packet covers yet.
  pub readonly waiting: Size = 0,
  // The last segment that was encoded.
  last: Segment = silent_segment,
  last_pitch: Pitch? = none,
} where waiting < second_is_due

const silent_segment = Segment {
  pitch: 0,
  voicing: 0,
  level: 0,
  blend: 0,
  shape: [0; packet.shape_terms],
}

pub fn Encoder.new() -> Encoder {
  claim result.waiting == 0

  Encoder {}
}

// Takes any number of samples, and calls `send` with each packet that they complete. If `send`
// fails, the rest of these samples are left out, and the encoder can carry on with later ones.
pub fn Encoder.push<E>(edit self, samples: [i16], send: fn(Packet) fails E) fails E {
  // Each packet stands for exactly 80 ms, and no sample is left out.
  claim if succeeds {
    old @waiting + samples.size == packet_samples * packet.pack.calls.size + @waiting
  }

  var done: Size = 0
  while done < samples.size {
    // Every sample so far is either in a packet or waiting for one.
    invariant old @waiting + done == packet_samples * packet.pack.calls.size + @waiting
    decreases samples.size - done

    piece = samples[done..].first_items(@room())
    done += piece.size
    if @add(piece) is some(packet) { send(packet) }
  }
}

// Ends the stream, by sending the samples that are waiting as if silence followed them. That takes
// up to two packets. The encoder is then as good as new.
pub fn Encoder.finish<E>(edit self, send: fn(Packet) fails E) fails E {
  claim if succeeds {
    packet.pack.calls.size == (old @waiting).ceil_div(packet_samples) and @waiting == 0
  }

  while @waiting > 0 {
    invariant packet.pack.calls.size + @waiting.ceil_div(packet_samples)
      == (old @waiting).ceil_div(packet_samples)

    send(@flush())
  }

  self = Encoder {}
}

pub fn encode_whole(samples: [i16]) -> List<u8> {
  claim result.size == packet_bytes * samples.size.ceil_div(packet_samples)

  var encoder = Encoder.new(), bytes = List<u8>(), done: Size = 0
  while done < samples.size {
    invariant packet_samples * bytes.size == packet_bytes * (done - encoder.waiting)
    invariant bytes.size % packet_bytes == 0
    decreases samples.size - done

    piece = samples[done..].first_items(encoder.room())
    done += piece.size
    if encoder.add(piece) is some(packet) { bytes.extend(packet) }
  }

  while encoder.waiting > 0 {
    invariant bytes.size / packet_bytes + encoder.waiting.ceil_div(packet_samples)
      == samples.size.ceil_div(packet_samples)
    invariant bytes.size % packet_bytes == 0

    bytes.extend(encoder.flush())
  }

  bytes
}

// Returns how many samples of the buffer are in use.
inline fn Encoder.filled(self) -> Size {
  history + if @waiting < first_is_due { @waiting } else { @waiting - segment_samples }
}

// Returns how many more samples the next segment needs.
inline fn Encoder.room(self) -> Size { @buffer.size - @filled() }

inline fn Encoder.add(edit self, samples: [i16]) -> Packet? {
  require samples.size <= @room()

  @buffer[@filled()..@filled() + samples.size].copy_from(samples)
  if samples.size < @room() {
    @waiting += samples.size
  } else if @waiting < first_is_due {
    @waiting = first_is_due
    @encode_segment()
  } else {
    @waiting = lookahead_samples
    return @complete_packet()
  }

  none
}

// Returns the next packet without waiting for the rest of its samples.
fn Encoder.flush(edit self) -> Packet {
  @buffer[@filled()..].fill(0)
  if @waiting < first_is_due {
    @encode_segment()
    @buffer[history + lookahead_samples..].fill(0)
  }

  @waiting = max(@waiting - packet_samples, 0)
  @complete_packet()
}

fn Encoder.complete_packet(edit self) -> Packet {
  claim @waiting == old @waiting

  first = @last
  @encode_segment()
  packet.pack(Payload { first, second: @last })
}

// Encodes the full buffer, and moves what the next segment needs to its start.
simd fn Encoder.encode_segment(edit self) {
  claim @waiting == old @waiting

  simd512.enable()
  key_window = @window_from(frame_samples)
  key_pitch = pitch.estimate(key_window, @last_pitch)
  (previous, key) = (quantiser.key_frame(@last), analysis.describe(key_window, key_pitch))

  // The middle frame's pitch isn't sent, so a neighbor's is close enough to measure it by. Between
  // two silences every blend is the same, so it isn't measured at all.
  middle = if previous.level == 0 and quantiser.is_silent(key.level) {
    Outline { level: 0, shape: key.shape }
  } else {
    analysis.outline(@window_from(0), key_pitch else @last_pitch)
  }

  @last = quantiser.quantise(previous, middle, key)
  @last_pitch = key_pitch
  @buffer[..history + lookahead_samples].copy_from(key_window[segment_samples - frame_samples..])
}

inline fn Encoder.window_from(self, start: Size) -> Window {
  require start <= frame_samples

  var window = [i16(0); window_samples]
  for i in 0..window_samples { window[i] = @buffer[start + i] }
  window
}
