// This file is only here for its proofs, and the package's users can't import it. It claims what
// holds over a series of real calls, and imports the theorems so that they're proved along with it.

import ./codec/decoder { blocks_for, blocks_to_the_end }
import ./codec/encoder { packets_due, packets_for }
import ./codec/frame { Frame, frame_samples }
import ./codec/plain/synthesis as plain
import ./codec/proofs/models/handover { blocks_heard }
import ./codec/proofs/models/packet_search { found_in, outcome_of, whole_turns }
import ./codec/proofs/theorems/handover as handover_theorems { one_talker_is_decoded_whole }
import ./codec/proofs/theorems/packet_search as search_theorems
import ./codec/synthesis { Synthesizer }
import ./divetalk { Block, Decoder, Encoder, Listener, Packet, Place }

// Makes every call that either end has, so that these claims cover them all.
pub fn use_both_ends(samples: [i16], bytes: [u8]) {
  claim never allocates
  claim never panics
  claim terminates

  var sender = Encoder.new()
  sender.push(samples, _ => {})
  sender.finish(_ => {})

  var receiver = Decoder.new()
  receiver.push(bytes, _ => {})
  _ = receiver.skip_packet()
  receiver.begin_talker()
  receiver.finish(_ => {})

  var listener = Listener.new()
  listener.push(bytes, _ => {})
  _ = listener.place()
  listener.begin_talker()
  listener.finish(_ => {})
}

// However the samples are divided, `send` gets each of the whole recording's packets once, in
// order. That's 96 bits for each 80 ms, or part of it.
pub fn encode_in_pieces(pieces: [List<i16>]) -> List<Packet> {
  spec samples = pieces.flat_map(piece => piece)

  claim result == packets_for(samples)
  claim result.size == samples.size.ceil_div(640)

  var sender = Encoder.new(), sent = List<Packet>()
  for at, piece in pieces {
    // No packet is held back: each is sent by the call that brings its lookahead.
    invariant sent == packets_due(sender.said)
    invariant sender.said == pieces[..at].flat_map(each => each)
    invariant sender.is_in_step() and sent == sender.made

    sender.push(piece, packet => sent.push(packet))
  }

  finish_into(edit sender, edit sent)
  sent
}

fn finish_into(edit sender: Encoder, edit sent: List<Packet>) {
  proved require sender.is_in_step() and sent == sender.made
  claim sent == packets_for(old sender.said)

  sender.finish(packet => sent.push(packet))
}

// However the bytes are divided, `play` gets each of the whole stream's blocks once, in order.
pub fn decode_in_pieces(pieces: [List<u8>]) -> List<Block> {
  claim result == blocks_to_the_end(pieces.flat_map(piece => piece), 0)

  var receiver = Decoder.new(), played = List<Block>()
  for at, piece in pieces {
    invariant receiver.received == pieces[..at].flat_map(each => each)
    invariant receiver.talker_start() == 0 and played == blocks_for(receiver.received, 0)

    receiver.push(piece, block => played.push(block))
  }

  receiver.finish(block => played.push(block))
  played
}

// Whatever a decoder has been through, and however the next bytes are divided, a new talker's
// blocks start with the packet that's waiting. `is_last` says that the stream ends with them.
pub fn decode_a_talker(edit receiver: Decoder, pieces: [List<u8>], is_last: Bool) -> List<Block> {
  spec past_bytes = old receiver.received
  spec bytes = past_bytes + pieces.flat_map(piece => piece)
  spec start = past_bytes.size / 12

  claim result == if is_last { blocks_to_the_end(bytes, start) } else { blocks_for(bytes, start) }
  claim is_last or receiver.received == bytes

  receiver.begin_talker()
  var played = List<Block>()
  for at, piece in pieces {
    invariant receiver.received == past_bytes + pieces[..at].flat_map(each => each)
    invariant receiver.talker_start() == start and played == receiver.blocks()

    receiver.push(piece, block => played.push(block))
  }

  if is_last { receiver.finish(block => played.push(block)) }
  played
}

data Refused {}

// However the bytes are divided, and whichever blocks `play` refuses, the decoder keeps its place.
pub fn waiting_after_refusals(pieces: [List<u8>], refused: [Block]) -> Size {
  claim result == pieces.sum(piece => piece.size) % 12

  var receiver = Decoder.new()
  for piece in pieces {
    receiver.push(piece, block => if refused.has(block) { fail Refused {} }) catch _ {}
  }

  receiver.waiting
}

// However the bytes are divided, a listener's `play` gets the decoder's blocks for the packets that
// the rules find. That's one for each 12 bytes, or part of them.
pub fn listen_in_pieces(pieces: [List<u8>]) -> List<Block> {
  spec bytes = pieces.flat_map(piece => piece)

  claim result == blocks_for(found_in(bytes), 0)
  claim result.size == bytes.size.ceil_div(12)

  var listener = Listener.new(), played = List<Block>()
  for at, piece in pieces {
    // No block is held back: each is played by the call that completes its turn.
    invariant played.size == listener.received().size / 12
    invariant listener.received() == pieces[..at].flat_map(each => each)
    invariant listener.is_in_step() and listener.tellings() == [] and played == listener.blocks()

    listener.push(piece, block => played.push(block))
  }

  proof one_talker_is_decoded_whole(bytes)
  listener.finish(block => played.push(block))
  played
}

// The same for a new talker, however often the listener was told before. The packets are those that
// the rules find in the whole stream, as if it had never been told.
pub fn listen_to_a_talker(
  edit listener: Listener,
  pieces: [List<u8>],
  is_last: Bool,
) -> List<Block> {
  spec past_bytes = (old listener).received()
  spec bytes = past_bytes + pieces.flat_map(piece => piece)
  spec turns = if is_last { bytes } else { whole_turns(bytes) }
  spec tellings = (old listener).tellings() + [past_bytes.size]

  proved require listener.is_in_step()
  claim (old listener).blocks() + result == blocks_heard(turns, tellings)
  claim is_last
    or (listener.received() == bytes and listener.tellings() == tellings and listener.is_in_step())

  spec before = listener.blocks()
  listener.begin_talker()
  var played = List<Block>()
  for at, piece in pieces {
    invariant listener.received() == past_bytes + pieces[..at].flat_map(each => each)
    invariant listener.is_in_step() and before + played == listener.blocks()

    listener.push(piece, block => played.push(block))
  }

  if is_last { listener.finish(block => played.push(block)) }
  played
}

// Whichever blocks `play` refuses, a listener's place is as if nothing had failed.
pub fn place_after_refusals(pieces: [List<u8>], refused: [Block]) -> Place? {
  claim result == outcome_of(whole_turns(pieces.flat_map(piece => piece))).place

  var listener = Listener.new()
  for at, piece in pieces {
    invariant listener.received() == pieces[..at].flat_map(each => each)

    listener.push(piece, block => if refused.has(block) { fail Refused {} }) catch _ {}
  }

  listener.place()
}

// The fast synthesizer gives exactly the plain one's samples, for any series of frames.
pub fn synthesizers_agree(frames: [Frame]) -> Bool {
  claim result

  var fast = Synthesizer.new(), slow = plain.Synthesizer.new()
  for next in frames {
    invariant fast.state() == slow.state()

    var played = [i16(0); frame_samples], expected = [i16(0); frame_samples]
    fast.play(next, edit played)
    slow.play(next, edit expected)
    if played != expected { return false }
  }

  true
}
