// This file is only here for its proofs, and the package's users can't import it.

import ./divetalk { Decoder, Encoder }

// Makes every call that either end has, so that these claims cover them all.
pub fn use_both_ends(samples: [i16], bytes: [u8]) {
  claim never allocates
  claim never panics
  claim terminates

  var sender = Encoder.new()
  sender.push(samples, _ => {})
  sender.finish(_ => {})

  var receiver = Decoder.new()
  receiver.push(bytes, _ => {})
  _ = receiver.skip_packet()
  receiver.finish(_ => {})
}
