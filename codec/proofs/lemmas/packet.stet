// Why damage fails a packet's check. The remainder of all 12 bytes is zero for a packet that
// passes, and how two remainders differ depends only on which bits do.

part of packet

// The checksum of the first `size` bytes.
spec fn remainder(packet: Packet, size: Int) -> u16 {
  require 0 <= size <= packet_bytes

  if size == 0 {
    0xffff
  } else {
    add_to_checksum(remainder(packet, size - 1), packet[size - 1])
  }
}

spec fn change(sent: Packet, arrived: Packet, size: Int) -> u16 {
  require 0 <= size <= packet_bytes

  if size == 0 { return 0 }
  add_to_checksum(change(sent, arrived, size - 1), sent[size - 1] ^ arrived[size - 1])
}

proof fn passing_leaves_no_remainder(packet: Packet) {
  claim if unpack(packet) is not none { remainder(packet, packet_bytes) == 0 }

  own_bytes_cancel(remainder(packet, 10), packet[10], packet[11])
}

proof fn own_bytes_cancel(sum: u16, high: u8, low: u8) {
  claim if sum == 256 * Int(high) + low {
    add_to_checksum(add_to_checksum(sum, high), low) == 0
  } by bits
}

proof fn step_is_linear(a: u16, b: u16, x: u8, y: u8) {
  claim add_to_checksum(a, x) ^ add_to_checksum(b, y) == add_to_checksum(a ^ b, x ^ y) by bits
}

proof fn remainders_differ_by_change(sent: Packet, arrived: Packet, size: Int) {
  require 0 <= size <= packet_bytes
  claim remainder(sent, size) ^ remainder(arrived, size) == change(sent, arrived, size)

  if size > 0 {
    remainders_differ_by_change(sent, arrived, size - 1)

    // The CRC is linear, so what it notices depends on the damage alone.
    step_is_linear(
      remainder(sent, size - 1),
      remainder(arrived, size - 1),
      sent[size - 1],
      arrived[size - 1],
    )
  }
}

proof fn step_keeps_parity(sum: u16, byte: u8) {
  claim add_to_checksum(sum, byte).count_ones() % 2
    == (sum.count_ones() + byte.count_ones()) % 2 by bits
}

proof fn change_keeps_parity(sent: Packet, arrived: Packet, size: Int) {
  require 0 <= size <= packet_bytes
  claim change(sent, arrived, size).count_ones() % 2 == wrong_bits(sent, arrived, size) % 2

  if size > 0 {
    change_keeps_parity(sent, arrived, size - 1)
    step_keeps_parity(change(sent, arrived, size - 1), sent[size - 1] ^ arrived[size - 1])
  }
}

// Running a step backward, with a byte of zeros.
spec fn undone(sum: u16) -> u16 {
  low = sum & 0xff
  quotient = low ^ ((low << 5) & 0xff)
  top = quotient ^ (quotient >> 4)
  (top << 8) | ((sum ^ add_to_checksum(top << 8, 0)) >> 8)
}

// What one wrong bit makes of the remainder, if it's in any of the last `size` bytes.
spec fn is_from_one_bit(sum: u16, size: Int) -> Bool {
  size > 0
    and ((undone(sum) & 0xff == 0 and undone(sum).count_ones() == 1)
      or is_from_one_bit(undone(sum), size - 1))
}

proof fn step_is_undone(sum: u16, byte: u8) {
  claim undone(add_to_checksum(sum, byte)) == sum ^ (u16(byte) << 8) by bits
  claim (add_to_checksum(sum, byte) == 0) == (sum == u16(byte) << 8) by bits
}

proof fn two_bits_never_cancel(byte: u8, size: Int) {
  require 0 <= size < packet_bytes, byte.count_ones() == 1
  claim not is_from_one_bit(u16(byte) << 8, size)

  prove byte is 1 | 2 | 4 | 8 | 16 | 32 | 64 | 128 by bits
  prove every k in 8..16 { not is_from_one_bit(u16(1) << k, 11) }

  fewer_bytes_allow_less(u16(byte) << 8, size, 11)
}

proof fn fewer_bytes_allow_less(sum: u16, size: Int, more: Int) {
  require 0 <= size <= more
  claim if is_from_one_bit(sum, size) { is_from_one_bit(sum, more) }

  if size > 0 { fewer_bytes_allow_less(undone(sum), size - 1, more - 1) }
}

proof fn change_shows_two_bits(sent: Packet, arrived: Packet, size: Int) {
  spec count = wrong_bits(sent, arrived, size)

  require 0 <= size <= packet_bytes

  claim if count == 0 { change(sent, arrived, size) == 0 }
  claim if count == 1 { is_from_one_bit(change(sent, arrived, size), size) }
  claim if count == 2 { change(sent, arrived, size) != 0 }

  if size > 0 {
    byte = sent[size - 1] ^ arrived[size - 1]
    change_shows_two_bits(sent, arrived, size - 1)
    step_is_undone(change(sent, arrived, size - 1), byte)
    if byte.count_ones() == 1 { two_bits_never_cancel(byte, size - 1) }
    prove (byte.count_ones() == 0) == (byte == 0) by bits
    prove (u16(byte) << 8).count_ones() == byte.count_ones()
      and (u16(byte) << 8) & 0xff == 0 by bits
  }
}

// Of three bytes in a row, these have bits only among 16 in a row.
proof fn three_bytes_show_burst(a: u8, b: u8, c: u8, skipped: Int) {
  require 0 <= skipped <= 8
  require every k in 0..8 {
    if k < skipped { (a >> (7 - k)) & 1 == 0 } else { (c >> (7 - k)) & 1 == 0 }
  }

  claim if add_to_checksum(add_to_checksum(add_to_checksum(0, a), b), c) == 0 {
    a == 0 and b == 0 and c == 0
  } by bits
}

proof fn same_bits(x: u8, y: u8) {
  claim every k in 0..8 {
    ((x >> (7 - k)) & 1 == (y >> (7 - k)) & 1) == (((x ^ y) >> (7 - k)) & 1 == 0)
  } by bits

  claim if every k in 0..8 { (x >> (7 - k)) & 1 == (y >> (7 - k)) & 1 } { x == y } by bits
  claim (x ^ y == 0) == (x == y) by bits
}

proof fn same_bytes_keep_change(sent: Packet, arrived: Packet, from: Int, to: Int) {
  require 0 <= from <= to <= packet_bytes, every at in from..to { sent[at] == arrived[at] }
  claim (change(sent, arrived, to) == 0) == (change(sent, arrived, from) == 0)

  if from < to {
    same_bytes_keep_change(sent, arrived, from, to - 1)
    step_is_undone(change(sent, arrived, to - 1), 0)
  }
}

proof fn change_shows_burst(sent: Packet, arrived: Packet, start: Size) {
  require every bit in 0..96 {
    start <= bit < start + 16 or bit_at(arrived, bit) == bit_at(sent, bit)
  }

  claim if change(sent, arrived, packet_bytes) == 0 { arrived == sent }

  first = min(start / 8, 9)
  skipped = min(start - 8 * first, 8)
  prove every at in 0..packet_bytes {
    every k in 0..8 {
      start <= 8 * at + k < start + 16 or (sent[at] >> (7 - k)) & 1 == (arrived[at] >> (7 - k)) & 1
    }
  }

  prove every at in 0..packet_bytes { first <= at < first + 3 or sent[at] == arrived[at] }

  same_bits(sent[first], arrived[first])
  same_bits(sent[first + 1], arrived[first + 1])
  same_bits(sent[first + 2], arrived[first + 2])
  same_bytes_keep_change(sent, arrived, 0, first)
  same_bytes_keep_change(sent, arrived, first + 3, packet_bytes)
  three_bytes_show_burst(
    sent[first] ^ arrived[first],
    sent[first + 1] ^ arrived[first + 1],
    sent[first + 2] ^ arrived[first + 2],
    skipped,
  )
}
