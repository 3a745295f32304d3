// How little of the earlier talkers reaches a new talker's blocks.

part of decoder

spec fn has_failed_packet(bytes: [u8]) -> Bool {
  any n in 0..bytes.size / packet_bytes { unpack(packet_at(bytes, n)) is none }
}

// If no packet was concealed before, a new talker's blocks are exactly a new decoder's.
pub proof fn a_new_talker_starts_afresh(past_bytes: [u8], bytes: [u8]) {
  require past_bytes.size % packet_bytes == 0, not has_failed_packet(past_bytes)
  claim blocks_for(past_bytes + bytes, past_bytes.size / packet_bytes) == blocks_for(bytes, 0)

  payloads_join(past_bytes, bytes)
}

// The harm to rule out is hearing the last diver. Whatever was said before, for however long and
// however loudly, a new talker's blocks are the same. All that counts is whether there was damage.
pub proof fn the_last_talker_is_not_heard(one: [u8], other: [u8], bytes: [u8]) {
  require one.size % packet_bytes == 0, other.size % packet_bytes == 0
  require has_failed_packet(one) == has_failed_packet(other)

  claim blocks_for(one + bytes, one.size / packet_bytes)
    == blocks_for(other + bytes, other.size / packet_bytes)

  payloads_join(one, bytes)
  payloads_join(other, bytes)
}

// A new talker gets as many blocks as if nobody had said so, and the same ones are concealed.
pub proof fn a_new_talker_loses_no_block(bytes: [u8], start: Size) {
  require start <= bytes.size / packet_bytes

  spec told = blocks_for(bytes, start)
  spec untold = blocks_for(bytes, 0)[start..]

  claim told.size == untold.size
  claim every n in 0..told.size { told[n].is_concealed == untold[n].is_concealed }
}
