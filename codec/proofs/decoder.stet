// A model of the receiving end, which has the whole stream at once.

part of decoder

spec fn packet_at(bytes: [u8], n: Int) -> Packet {
  require 0 <= n < bytes.size / packet_bytes
  claim every i in 0..packet_bytes { result[i] == bytes[packet_bytes * n + i] }

  var packet = [u8(0); packet_bytes]
  for i in 0..packet_bytes { packet[i] = bytes[packet_bytes * n + i] }
  packet
}

// Each whole packet's payload, or none if it fails its check.
spec fn payloads_in(bytes: [u8]) -> [Payload?] {
  opaque

  claim result.size == bytes.size / packet_bytes
  claim every n in 0..result.size { result[n] == unpack(packet_at(bytes, n)) }

  range_list(0, bytes.size / packet_bytes).map(n => unpack(packet_at(bytes, n)))
}

spec fn player_after(payloads: [Payload?]) -> Player {
  if payloads.size == 0 { return Player {} }
  played(player_after(payloads[..payloads.size - 1]), payloads[payloads.size - 1]).0
}

spec fn blocks_of(payloads: [Payload?]) -> [Block] {
  claim result.size == payloads.size
  claim every n in 0..result.size { result[n].is_concealed == (payloads[n] is none) }

  if payloads.size == 0 { return [] }
  earlier = payloads[..payloads.size - 1]
  blocks_of(earlier) + [played(player_after(earlier), payloads[payloads.size - 1]).1]
}

fn played(player: Player, payload: Payload?) -> (Player, Block) {
  claim never panics
  claim terminates

  var next = player
  block = next.block_for(payload)
  (next, block)
}

proof fn same_start_has_same_payloads(a: [u8], b: [u8], count: Int) {
  require 0 <= count, packet_bytes * count <= min(a.size, b.size)
  require every i in 0..packet_bytes * count { a[i] == b[i] }
  claim payloads_in(a)[..count] == payloads_in(b)[..count]

  prove every n in 0..count { packet_at(a, n) == packet_at(b, n) }
}

proof fn one_more_byte(bytes: [u8], byte: u8, pending: Packet) {
  spec waiting = bytes.size % packet_bytes

  require pending[waiting] == byte,
    every i in 0..waiting { pending[i] == bytes[bytes.size - waiting + i] }

  claim payloads_in(bytes + [byte])
    == payloads_in(bytes) + if waiting == packet_bytes - 1 { [unpack(pending)] } else { [] }

  same_start_has_same_payloads(bytes, bytes + [byte], bytes.size / packet_bytes)
  if waiting == packet_bytes - 1 {
    prove packet_at(bytes + [byte], bytes.size / packet_bytes) == pending
  }
}

proof fn skipping_adds_none(bytes: [u8]) {
  claim payloads_in(with_packet_skipped(bytes)) == payloads_in(bytes) + [none]

  same_start_has_same_payloads(bytes, with_packet_skipped(bytes), bytes.size / packet_bytes)
  prove packet_at(with_packet_skipped(bytes), bytes.size / packet_bytes) == [0; packet_bytes]
  prove unpack([0; packet_bytes]) is none
}
