// What a Decoder keeps, and why each byte leaves it in step with its model.

part of decoder

// A field's Int has 64 bits, which wouldn't do for a stream of any length. A spec type's has no
// limit.
spec data Count { value: Int }

// Says that the limiter has had the payloads from `start` on, and knows of any damage before them.
spec fn has_talker(limiter: Limiter, payloads: [Payload?], start: Int) -> Bool {
  0 <= start <= payloads.size
    and limiter.stream == payloads[start..]
    and limiter.after_damage == has_damage(payloads[..start])
}

spec fn Player.state(self) -> State { @synthesizer.state() }

proof fn one_more_payload(bytes: [u8], arrived: Packet) {
  claim payloads_in(whole_packets(bytes) + arrived[..]) == payloads_in(bytes) + [unpack(arrived)]
}

proof fn one_more_block(stream: [Payload?], after_damage: Bool, arrived: Payload?) {
  spec played = as_played(stream, after_damage)
  spec longer = as_played(stream + [arrived], after_damage)
  spec newest = newest_as_played(stream + [arrived], after_damage)
  spec state = state_after(played)

  claim blocks_of(longer) == blocks_of(played) + [block_of(state, newest)]
  claim state_after(longer) == state_at(state, frames_for(state.last, newest), 4)
}

// A later packet changes none of a talker's blocks.
pub proof fn a_packet_adds_one_block(bytes: [u8], arrived: Packet, start: Int) {
  require bytes.size % packet_bytes == 0, 0 <= start <= bytes.size / packet_bytes

  spec longer = blocks_for(bytes + arrived[..], start)

  claim longer[..longer.size - 1] == blocks_for(bytes, start)

  one_more_payload(bytes, arrived)
}

proof fn payloads_join(past_bytes: [u8], bytes: [u8]) {
  require past_bytes.size % packet_bytes == 0
  claim payloads_in(past_bytes + bytes) == payloads_in(past_bytes) + payloads_in(bytes)
  claim has_damage(payloads_in(past_bytes)) == has_failed_packet(past_bytes)
}
