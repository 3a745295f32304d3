// The receiving end, which turns a stream of bytes into sound. Once a packet has been concealed, it
// holds back a sudden loud one, as limiter.stet explains.

must not panic

part proofs/models/decoder
part proofs/theorems/level_limit, proofs/theorems/new_talker
part proofs/lemmas/decoder, proofs/lemmas/level_limit

import ./fixed { octave }
import ./frame { Frame, frame_samples, packet_samples, silence }
import ./limiter { Limiter }
import ./packet { Packet, Payload, Segment, failed_packet, packet_bytes, unpack }
import ./plain/quantiser as plain_quantiser
import ./proofs/models/level_limit {
  as_played, confirmed_in, has_damage, level_of, limit_in, newest_as_played, passed_levels,
  sent_at_most,
}
import ./proofs/models/playing { State }
import ./quantiser { key_frame, middle_frame }
import ./synthesis { Synthesizer }

// The 80 ms of sound for one packet. It's concealed if it was made up for a damaged or lost one.
pub data Block { samples: [i16; packet_samples], is_concealed: Bool }

// The blocks of a talker who begins at packet `start`: one for each whole packet, in order.
pub spec fn blocks_for(bytes: [u8], start: Int) -> [Block] {
  require 0 <= start <= bytes.size / packet_bytes

  // Damage to one packet never gets another concealed.
  claim result.size == bytes.size / packet_bytes - start
  claim every n in 0..result.size {
    result[n].is_concealed == (unpack(packet_at(bytes, start + n)) is none)
  }

  // Nothing is held back in a stream with no concealed packet.
  claim if not has_damage(payloads_in(bytes)) { result == blocks_of(payloads_in(bytes)[start..]) }

  stream = payloads_in(bytes)
  blocks_of(as_played(stream[start..], has_damage(stream[..start])))
}

// The same, and then a concealed one if the stream ends inside a packet.
pub spec fn blocks_to_the_end(bytes: [u8], start: Int) -> [Block] {
  require 0 <= start <= bytes.size / packet_bytes
  claim result.size == bytes.size.ceil_div(packet_bytes) - start

  blocks_for(if bytes.size % packet_bytes == 0 { bytes } else { with_packet_skipped(bytes) }, start)
}

pub spec fn with_packet_skipped(bytes: [u8]) -> [u8] {
  whole_packets(bytes) + [u8(0); packet_bytes]
}

// The stream without any bytes that are waiting for the rest of their packet.
pub spec fn whole_packets(bytes: [u8]) -> [u8] { bytes[..bytes.size - bytes.size % packet_bytes] }

pub type Decoder {
  pending: Packet = [0; packet_bytes],
  // How many bytes of the next packet have come.
  pub readonly waiting: Size = 0,
  limiter: Limiter = Limiter.new(),
  player: Player = Player {},
  // Every byte so far, apart from packets that a failed `play` left out. A packet that was skipped
  // counts as 12 zeros, which fail their check.
  pub readonly received: ProofOnly<List<u8>> = proof_only([]),
  // How many of those packets came before this talker's.
  past_packets: ProofOnly<Count> = proof_only(Count { value: 0 }),
} where waiting < packet_bytes
  // The state depends on the bytes and where the talker began, and not on the calls that brought
  // them.
  claim @waiting == @received.size % packet_bytes
  claim every i in 0..@waiting { @pending[i] == @received[@received.size - @waiting + i] }
  claim has_talker(@limiter, payloads_in(@received), @past_packets.value)
  claim @player.state() == state_after(as_played(@limiter.stream, @limiter.after_damage))
  claim @player.last == @player.state().last

// How many packets came before this talker's.
pub spec fn Decoder.talker_start(self) -> Int {
  claim 0 <= result <= @received.size / packet_bytes

  @past_packets.value
}

// This talker's blocks so far.
pub spec fn Decoder.blocks(self) -> [Block] { blocks_for(@received, @talker_start()) }

// What one packet's sound needs of the last one's.
type Player { last: Frame = silence, synthesizer: Synthesizer = Synthesizer.new() }

pub fn Decoder.new() -> Decoder {
  claim result.waiting == 0 and result.received == [] and result.talker_start() == 0

  Decoder {}
}

// Takes any number of bytes, and calls `play` for each packet that they complete. If `play` fails,
// the other packets that these bytes complete are left out, and you can carry on with later bytes.
pub fn Decoder.push<E>(edit self, bytes: [u8], play: fn(Block) fails E) fails E {
  claim if succeeds { @received == old @received + bytes }
  claim @talker_start() == (old self).talker_start()

  // Even if it fails, the decoder has just what's come of the next packet.
  spec stream = old @received + bytes

  claim @waiting == (old @waiting + bytes.size) % packet_bytes
  claim every i in 0..@waiting { @pending[i] == stream[stream.size - @waiting + i] }

  for at, byte in bytes {
    invariant @received == old @received + bytes[..at]
    invariant @talker_start() == (old self).talker_start()

    block = @add(byte) else continue
    play(block) catch failure {
      @leave_out_packets(bytes[at + 1..])
      fail failure
    }
  }
}

// Keeps only the bytes that follow the last whole packet, since they start the next one.
fn Decoder.leave_out_packets(edit self, bytes: [u8]) {
  proved require @waiting == 0
  claim @waiting == bytes.size % packet_bytes
  claim @received == old @received + bytes[bytes.size - @waiting..]
  claim @talker_start() == (old self).talker_start()

  kept = bytes.last_items(bytes.size % packet_bytes)
  for _at, byte in kept {
    invariant @waiting == _at and @received == old @received + kept[.._at]

    _ = @add(byte)
  }
}

// Stands in for a packet that never came, or that came only in part. The next byte starts a packet.
pub fn Decoder.skip_packet(edit self) -> Block {
  claim @received == with_packet_skipped(old @received)
  claim @talker_start() == (old self).talker_start()
  claim @blocks() == (old self).blocks() + [result] and result.is_concealed

  @add_packet(none)
}

// Says that another diver talks from here on, so the next block starts afresh. Bytes that are
// waiting are kept for it. If a packet has been concealed, the limit stays on.
pub fn Decoder.begin_talker(edit self) {
  claim @received == old @received and @talker_start() == @received.size / packet_bytes

  @past_packets = proof_only(Count { value: @received.size / packet_bytes })
  @limiter.begin_talker()
  @player = Player {}
}

// Ends the stream, and conceals its last packet if that was cut short. The decoder is then as good
// as new.
pub fn Decoder.finish<E>(edit self, play: fn(Block) fails E) fails E {
  claim @received == [] and @talker_start() == 0

  last = if @waiting > 0 { @skip_packet() } else { none }
  self = Decoder {}
  if last is some(block) { play(block) }
}

// If this byte completes a packet, returns its block.
fn Decoder.add(edit self, byte: u8) -> Block? {
  spec arrived = old @pending[..packet_bytes - 1] + [byte]

  claim (result is not none) == (old @waiting == packet_bytes - 1)
  claim if result is some(block) {
    @pending[..] == arrived and block.is_concealed == (unpack(@pending) is none)
  }

  claim @received == old @received + [byte] and @talker_start() == (old self).talker_start()
  claim @blocks() == (old self).blocks() + if result is some(block) { [block] } else { [] }

  @pending[@waiting] = byte
  if @waiting == packet_bytes - 1 { return @add_packet(@pending) }
  (@waiting, @received) = (@waiting + 1, proof_only(@received + [byte]))
  none
}

// Every block comes from here, whether its packet was pushed, found by a listener, or is none
// because it was skipped. The packet takes the place of any bytes that were waiting. Inlining this
// saves a copy of the block.
internal inline fn Decoder.add_packet(edit self, given: Packet?) -> Block {
  spec arrived = given else failed_packet

  claim @waiting == 0 and @pending == old @pending
  claim @received == whole_packets(old @received) + arrived[..]
  claim @talker_start() == (old self).talker_start()
  claim @blocks() == (old self).blocks() + [result]

  // A packet is concealed exactly if it fails its check. One that passes ends on the frame that
  // was sent, whatever came before it, except that after damage its level is held to the limit.
  claim result.is_concealed == (unpack(arrived) is none)
  claim if unpack(arrived) is some(sent) {
    stream = payloads_in(@received)
    @player.last == key_frame(
      if has_damage(stream) {
        sent_at_most(sent.second, limit_in(stream[@talker_start()..]))
      } else {
        sent.second
      }
    )
  }

  payload = if given is some(bytes) { unpack(bytes) } else { none }
  prove unpack(failed_packet) is none
  proof one_more_payload(@received, arrived)
  proof one_more_block(@limiter.stream, @limiter.after_damage, payload)
  (@waiting, @received) = (0, proof_only(whole_packets(@received) + arrived[..]))
  @player.block_for(@limiter.admit(payload))
}

fn Player.block_for(edit self, payload: Payload?) -> Block {
  spec state = old @state()

  proved require @last == @state().last
  claim result == block_of(state, payload)
  claim @state() == state_at(state, frames_for(state.last, payload), 4) and @last == @state().last
  claim result.is_concealed == (payload is none)

  // Without a payload, only the fading frames are played, and the next fade goes on from the last.
  claim if payload is none { @last == fading(old @last)[3] }
  claim before Synthesizer.play(_, played, _) {
    payload is not none or fading(old @last).has(played)
  }

  frames = if payload is some(intact) { frames_in(intact, @last) } else { fading(@last) }
  var block = Block { samples: [0; packet_samples], is_concealed: payload is none }
  for i, next in frames {
    invariant @state() == state_at(state, frames, i)
    invariant every at in 0..i * frame_samples { block.samples[at] == sample_in(state, frames, at) }

    @synthesizer.play(next, edit block.samples[i * frame_samples..(i + 1) * frame_samples])
  }

  @last = frames[3]
  block
}

simd fn frames_in(payload: Payload, previous: Frame) -> [Frame; 4] {
  claim result == frames_for(previous, payload)

  (first, second) = (key_frame(payload.first), key_frame(payload.second))
  [
    middle_frame(previous, first, payload.first.blend),
    first,
    middle_frame(first, second, payload.second.blend),
    second,
  ]
}

// Holds the last sound, and lowers it by 3 dB a frame.
fn fading(last: Frame) -> [Frame; 4] {
  claim every i in 0..4 {
    result[i] == Frame { ..last, level: max(last.level - (i + 1) * octave / 2, 0) }
  }

  // The harm to rule out is a made-up sound that gets louder, or drones on.
  claim every next in result { next.level < last.level or next.level == 0 }

  first = quieter(last)
  second = quieter(first)
  third = quieter(second)
  [first, second, third, quieter(third)]
}

fn quieter(sound: Frame) -> Frame { Frame { ..sound, level: max(sound.level - octave / 2, 0) } }
