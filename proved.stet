// This file is only here for its proofs, and the package's users can't import it.

import ./codec/decoder { blocks_for, blocks_to_the_end }
import ./divetalk { Block, Decoder, Encoder }

// Makes every call that either end has, so that these claims cover them all.
pub fn use_both_ends(samples: [i16], bytes: [u8]) {
  claim never allocates
  claim never panics
  claim terminates

  var sender = Encoder.new()
  sender.push(samples, _ => {})
  sender.finish(_ => {})

  var receiver = Decoder.new()
  receiver.push(bytes, _ => {})
  _ = receiver.skip_packet()
  receiver.finish(_ => {})
}

// However the bytes are divided, `play` gets each of the whole stream's blocks once, in order.
pub fn decode_in_pieces(pieces: [List<u8>]) -> List<Block> {
  claim result == blocks_to_the_end(pieces.flat_map(piece => piece))

  var receiver = Decoder.new(), played = List<Block>()
  for at, piece in pieces {
    invariant receiver.received == pieces[..at].flat_map(each => each)
    invariant played == blocks_for(receiver.received)

    receiver.push(piece, block => played.push(block))
  }

  receiver.finish(block => played.push(block))
  played
}
