// A speech codec for divers' acoustic links, at 1,200 bits per second.
//
// It sends the pitch, voicing and harmonic amplitudes of 16-bit samples at 8 kHz, and makes up the
// phases on arrival. For a live link, use an Encoder and a Decoder, or a Listener if the packets
// may start at any bit. None of them allocates. For a whole recording, `encode`, `decode` and
// `listen` are shorter.

pub module

// No sum, product, shift or index in the codec may overflow, for any samples or any bytes.
must not panic

import ./codec/decoder
import ./codec/encoder
import ./codec/frame
import ./codec/listener
import ./codec/packet
import ./codec/proofs/models/packet_search
import ./codec/proofs/theorems/handover
import ./codec/tracker

pub const sample_rate = frame.sample_rate

// Each packet of 12 bytes stands for 640 samples, which is 80 ms.
pub const packet_bytes = packet.packet_bytes
pub const packet_samples = frame.packet_samples

// A packet is sent once this many samples after its end have come, which is 24 ms.
pub const lookahead_samples = encoder.lookahead_samples

pub type Packet = packet.Packet
pub type Encoder = encoder.Encoder
pub type Decoder = decoder.Decoder
pub type Listener = listener.Listener
pub type Block = decoder.Block
pub type Place = tracker.Place

// Returns the packets for a whole recording. The last one is filled out with silence.
pub fn encode(samples: [i16]) -> List<u8> {
  // That's 96 bits for each 80 ms, or part of it.
  claim result.size == 12 * samples.size.ceil_div(640)
  claim result == encoder.bytes_of(encoder.packets_for(samples))

  encoder.encode_whole(samples)
}

// `concealed` lists the blocks, counting from 0, whose packets were damaged, cut short or not
// found.
pub data Decoded { samples: List<i16>, concealed: List<Size> }

// Returns the sound for a whole stream, which lines up in time with the samples that were encoded.
pub fn decode(bytes: [u8]) -> Decoded {
  claim result.is_made_of(decoder.blocks_to_the_end(bytes, 0))
  claim result.samples.size == 640 * bytes.size.ceil_div(12)

  var receiver = Decoder.new(), decoded = Decoded { samples: [], concealed: [] }
  spec var blocks: [Block] = []
  prove blocks == decoder.blocks_for(receiver.received, 0)
  receiver.push(bytes, block => {
    invariant decoded.is_made_of(blocks)

    decoded.add(block)
    spec blocks += [block]
  })

  prove blocks == decoder.blocks_for(receiver.received, 0)
  receiver.finish(block => decoded.add(block))
  decoded
}

// Returns the sound for a whole stream whose packets may start at any bit, as a Listener plays it.
pub fn listen(bytes: [u8]) -> Decoded {
  claim result.is_made_of(decoder.blocks_for(packet_search.found_in(bytes), 0))
  claim result.samples.size == 640 * bytes.size.ceil_div(12)

  var receiver = Listener.new(), heard = Decoded { samples: [], concealed: [] }
  spec var blocks: [Block] = []
  receiver.push(bytes, block => {
    invariant heard.is_made_of(blocks)

    heard.add(block)
    spec blocks += [block]
  })

  prove blocks == receiver.blocks()
  proof handover.one_talker_is_decoded_whole(bytes)
  receiver.finish(block => heard.add(block))
  heard
}

spec fn Decoded.is_made_of(self, blocks: [Block]) -> Bool {
  opaque
  @samples == blocks.flat_map(block => block.samples[..])
    and @samples.size == packet_samples * blocks.size
    and @concealed == concealed_in(blocks)
}

spec fn concealed_in(blocks: [Block]) -> [Int] {
  last = blocks.last() else return []
  concealed_in(blocks[..blocks.size - 1]) + if last.is_concealed { [blocks.size - 1] } else { [] }
}

fn Decoded.add(edit self, block: Block) {
  claim every blocks: List<Block> {
    if (old self).is_made_of(blocks) { @is_made_of(blocks + [block]) }
  }

  if block.is_concealed { @concealed.push(@samples.size / packet_samples) }
  @samples.extend(block.samples)
}
