import crc

const sample = Payload {
  first: Segment {
    pitch: 0b1010101,
    voicing: 0b10,
    level: 0b11001,
    blend: 0b01,
    shape: [15, 0, 5, 1, 2, 3, 0, 1, 0, 1, 0, 1],
  },
  second: Segment { pitch: 1, voicing: 0, level: 0, blend: 3, shape: [0; shape_terms] },
}

test "the format, worked by hand" {
  expect pack(sample)[..10] == [
    0b1010101_1, 0b0_11001_01, 0b1111_000_1, 0b01_001_10_1, 0b1_00_1_0_1_0_1,
    0b0000001_0, 0b0_00000_11, 0, 0, 0,
  ]
}

test "the check is the standard CRC, and any checked bytes pack back as they were" (bytes: Packet) {
  var packet = bytes
  packet.store_be16(10, u16(crc.HighCrc.of(0x1021, 16).update_raw(0xffff, packet[..10])))
  expect unpack(packet) is some(payload) and pack(payload) == packet
}

test "a link that's stuck at zero or one fails the check" {
  expect unpack([0; packet_bytes]) is none
  expect unpack([0xff; packet_bytes]) is none
}

fn flip(edit packet: Packet, bit: Int) { packet[bit / 8] ^= u8(0x80) >> (bit % 8) }

test "any one, two or three wrong bits fail the check" {
  for a in 0..96 {
    for b in a..96 {
      for c in b..96 {
        var packet = pack(sample)
        flip(edit packet, a)
        if b > a { flip(edit packet, b) }
        if c > b { flip(edit packet, c) }
        expect unpack(packet) is none
      }
    }
  }
}

test "a burst of up to 16 bits fails the check" (pattern: u16) {
  for start in 0..96 {
    var packet = pack(sample)
    flip(edit packet, start)
    for i in 1..min(16, 96 - start) {
      if (pattern >> i) & 1 == 1 { flip(edit packet, start + i) }
    }

    expect unpack(packet) is none
  }
}
