// The sending end, which turns a stream of samples into packets.

must not panic

part proofs/models/encoder, proofs/lemmas/encoder

import cpu/simd512
import ./analysis
import ./frame { Outline, Pitch, Window, frame_samples, packet_samples, window_samples }
import ./packet { Packet, Payload, Segment, packet_bytes }
import ./pitch
import ./plain/analysis as plain_analysis
import ./plain/encoder as plain
import ./plain/pitch as plain_pitch
import ./plain/quantiser as plain_quantiser
import ./quantiser

// A segment's two frames are centered 20 and 40 ms after its start, so their windows reach a little
// before it, and further past its end.
const history = window_samples / 2 - frame_samples
pub const lookahead_samples = window_samples / 2
const segment_samples = 2 * frame_samples

// A segment is encoded as soon as its samples have come, which is when this many are waiting.
const first_is_due = segment_samples + lookahead_samples
const second_is_due = packet_samples + lookahead_samples

const buffer_samples = history + first_is_due
type Buffer = [i16; buffer_samples]

// The packets for a whole recording, which is taken to have silence on either side.
pub spec fn packets_for(samples: [i16]) -> [Packet] {
  claim result.size == samples.size.ceil_div(packet_samples)

  first_packets(samples, samples.size.ceil_div(packet_samples))
}

// Those of them whose lookahead has come.
pub spec fn packets_due(samples: [i16]) -> [Packet] {
  first_packets(samples, max(samples.size - lookahead_samples, 0) / packet_samples)
}

pub type Encoder {
  // The samples of the segment that's next.
  buffer: Buffer = [0; buffer_samples],
  // How many samples have come in that no packet covers yet.
  pub readonly waiting: Size = 0,
  // The last segment that was encoded.
  last: Coded = before_the_start,
  // Every sample so far, and the packets that were made of them.
  pub readonly said: ProofOnly<List<i16>> = proof_only([]),
  pub readonly made: ProofOnly<List<Packet>> = proof_only([]),
} where waiting < second_is_due

// Says that the state depends on the samples alone, and not on the calls that brought them. Only a
// `finish` that fails can end that, since it has already taken silence to follow.
pub spec fn Encoder.is_in_step(self) -> Bool {
  @is_on_course()
    and @said.size == packet_samples * @made.size + @waiting
    and (@made.size == 0 or @waiting >= lookahead_samples)
}

// A segment, and the pitch that was heard at its end.
pub data Coded { segment: Segment, pitch: Pitch? }

const before_the_start = Coded {
  segment: Segment { pitch: 0, voicing: 0, level: 0, blend: 0, shape: [0; packet.shape_terms] },
  pitch: none,
}

pub fn Encoder.new() -> Encoder {
  claim result.waiting == 0 and result.said == [] and result.made == [] and result.is_in_step()

  Encoder {}
}

// Takes any number of samples, and calls `send` with each packet that they complete. If `send`
// fails, the rest of these samples are left out, and the encoder can carry on with later ones.
pub fn Encoder.push<E>(edit self, samples: [i16], send: fn(Packet) fails E) fails E {
  // Each packet stands for exactly 80 ms, and no sample is left out. The next claim gives the very
  // packets, but only for an encoder that's in step. This count also holds after a failed `finish`.
  claim if succeeds {
    old @waiting + samples.size == packet_samples * packet.pack.calls.size + @waiting
  }

  claim if (old self).is_in_step() { @is_in_step() and @made == packets_due(@said) }
  claim if succeeds { @said == old @said + samples }

  var done: Size = 0
  while done < samples.size {
    // Every sample so far is either in a packet or waiting for one.
    invariant old @waiting + done == packet_samples * packet.pack.calls.size + @waiting
    decreases samples.size - done

    piece = samples[done..].first_items(@room())
    done += piece.size
    if @add(piece) is some(packet) { send(packet) }
  }
}

// Ends the stream, by sending the samples that are waiting as if silence followed them. That takes
// up to two packets. The encoder is then as good as new, but if `send` fails, call this again.
pub fn Encoder.finish<E>(edit self, send: fn(Packet) fails E) fails E {
  // proved.stet gives the very packets, but only for an encoder that's in step. This count also
  // holds when `finish` is called again after a failure.
  claim if succeeds {
    packet.pack.calls.size == (old @waiting).ceil_div(packet_samples)
  }

  claim if succeeds { @said == [] and @made == [] and @is_in_step() }

  while @waiting > 0 {
    invariant @said == old @said
      and if (old self).is_in_step() {
        @is_on_course()
          and @made.size + @waiting.ceil_div(packet_samples) == @said.size.ceil_div(packet_samples)
      }

    invariant packet.pack.calls.size + @waiting.ceil_div(packet_samples)
      == (old @waiting).ceil_div(packet_samples)
    decreases @waiting

    send(@flush())
  }

  // The packets are now the whole recording's, which the new encoder is about to forget.
  prove if (old self).is_in_step() { @made == packets_for(old @said) }
  self = Encoder {}
}

pub spec fn bytes_of(packets: [Packet]) -> [u8] {
  claim result.size == packet_bytes * packets.size

  last = packets.last() else return []
  bytes_of(packets[..packets.size - 1]) + last
}

pub fn encode_whole(samples: [i16]) -> List<u8> {
  claim result.size == packet_bytes * samples.size.ceil_div(packet_samples)
  claim result == bytes_of(packets_for(samples))

  var encoder = Encoder.new(), bytes = List<u8>(), done: Size = 0
  while done < samples.size {
    invariant encoder.is_in_step()
      and encoder.said == samples[..done]
      and bytes == bytes_of(encoder.made)
    decreases samples.size - done

    piece = samples[done..].first_items(encoder.room())
    done += piece.size
    if encoder.add(piece) is some(packet) { bytes.extend(packet) }
  }

  while encoder.waiting > 0 {
    invariant encoder.is_on_course() and encoder.said == samples and bytes == bytes_of(encoder.made)

    bytes.extend(encoder.flush())
  }

  bytes
}

// Returns how many samples of the buffer are in use.
inline fn Encoder.filled(self) -> Size {
  history + if @waiting < first_is_due { @waiting } else { @waiting - segment_samples }
}

// Returns how many more samples the next segment needs.
inline fn Encoder.room(self) -> Size { @buffer.size - @filled() }

inline fn Encoder.add(edit self, samples: [i16]) -> Packet? {
  require samples.size <= @room()
  claim @said == old @said + samples
  claim @made == old @made + if result is some(packet) { [packet] } else { [] }
  claim if (old self).is_in_step() { @is_in_step() }

  proof if @is_in_step() {
    later_samples_change_nothing(@said, samples, @segments_done())
  }

  @said = proof_only(@said + samples)
  @buffer[@filled()..@filled() + samples.size].copy_from(samples)
  if samples.size < @room() {
    @waiting += samples.size
  } else if @waiting < first_is_due {
    @waiting = first_is_due
    @encode_segment()
  } else {
    @waiting = lookahead_samples
    return @complete_packet()
  }

  none
}

// Returns the next packet without waiting for the rest of its samples.
fn Encoder.flush(edit self) -> Packet {
  claim @waiting == max(old @waiting - packet_samples, 0)
  claim @said == old @said and @made == old @made + [result]
  claim if (old self).is_on_course() { @is_on_course() }

  @buffer[@filled()..].fill(0)
  if @waiting < first_is_due {
    @encode_segment()
    @buffer[history + lookahead_samples..].fill(0)
  }

  @waiting = max(@waiting - packet_samples, 0)
  @complete_packet()
}

fn Encoder.complete_packet(edit self) -> Packet {
  claim @waiting == old @waiting and @said == old @said and @made == old @made + [result]
  claim if (old self).is_ready_for(2 * old @made.size + 1) {
    @has_encoded(2 * @made.size) and result == packet_at(@said, old @made.size)
  }

  first = @last.segment
  @encode_segment()
  made = packet.pack(Payload { first, second: @last.segment })
  @made = proof_only(@made + [made])
  made
}

// Encodes the full buffer, and moves what the next segment needs to its start.
fn Encoder.encode_segment(edit self) {
  claim @waiting == old @waiting and @said == old @said and @made == old @made
  claim every n in 2 * @made.size..2 * @made.size + 2 {
    if (old self).is_ready_for(n) { @has_encoded(n + 1) }
  }

  @last = next_segment(@last, @buffer)
  @buffer.copy_items(segment_samples, 0, history + lookahead_samples)
}

simd fn next_segment(last: Coded, buffer: Buffer) -> Coded {
  claim same as plain_next_segment
  claim never panics
  claim terminates

  simd512.enable()
  key_window = window_from(buffer, frame_samples)
  key_pitch = pitch.estimate(key_window, last.pitch)
  (previous, key) = (quantiser.key_frame(last.segment), analysis.describe(key_window, key_pitch))

  // The middle frame's pitch isn't sent, so a neighbor's is close enough to measure it by. Between
  // two silences every blend is the same, so it isn't measured at all.
  middle = if previous.level == 0 and quantiser.is_silent(key.level) {
    Outline { level: 0, shape: key.shape }
  } else {
    analysis.outline(window_from(buffer, 0), key_pitch else last.pitch)
  }

  proof quantiser.only_outline_matters(
    previous,
    middle,
    plain_analysis.describe(window_from(buffer, 0), key_pitch else last.pitch),
    key,
  )
  Coded { segment: quantiser.quantise(previous, middle, key), pitch: key_pitch }
}

inline fn window_from(buffer: Buffer, start: Size) -> Window {
  require start <= frame_samples
  claim every i in 0..window_samples { result[i] == buffer[start + i] }

  var window = [i16(0); window_samples]
  for i in 0..window_samples { window[i] = buffer[start + i] }
  window
}
