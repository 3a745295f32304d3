// The stream's format. A packet is 12 bytes, and describes 80 ms of speech as two segments:
//
//   5 bytes  the first segment
//   5 bytes  the second segment
//   2 bytes  the CRC-16/CCITT-FALSE of those ten bytes
//
// A segment's 40 bits are its codes, in the order of Segment's fields. Everything is written with
// the highest bit first. Every pattern of 40 bits is a valid segment.

must not panic

part proofs/lemmas/packet

pub const packet_bytes = 12
const segment_bytes = 5
const payload_bytes = 2 * segment_bytes

// How many terms describe a spectrum's shape, and how many bits each of them gets.
pub const shape_terms = 12
pub const shape_bits: [TermBits; shape_terms] = [4, 3, 3, 3, 2, 2, 2, 1, 1, 1, 1, 1]

type TermBits = Int where 1 <= it <= 4

pub type Packet = [u8; packet_bytes]

// Stands in for a packet that was lost or wasn't found. Zeros fail the check.
pub const failed_packet: Packet = [0; packet_bytes]

pub type PitchCode = u8 where it < 128
pub type VoicingCode = u8 where it < 4
pub type LevelCode = u8 where it < 32
pub type BlendCode = u8 where it < 4

pub type ShapeCodes = [u8; shape_terms]
  where every term in 0..shape_terms { Int(it[term]) < 1 << shape_bits[term] }

// The quantised description of 40 ms of speech.
pub data Segment {
  pitch: PitchCode,
  voicing: VoicingCode,
  level: LevelCode,
  blend: BlendCode,
  shape: ShapeCodes,
}

pub data Payload { first: Segment, second: Segment }

pub fn Payload.level(self) -> LevelCode { max(@first.level, @second.level) }

type SegmentBits = u64 where it < 1 << 40
type ShapeBits = u64 where it < 1 << 24

pub fn pack(payload: Payload) -> Packet {
  var packet = [u8(0); packet_bytes]
  store_bits(edit packet, 0, to_bits(payload.first))
  store_bits(edit packet, segment_bytes, to_bits(payload.second))
  packet.store_be16(payload_bytes, checksum(packet))
  packet
}

// Returns none if the packet fails its check.
pub fn unpack(packet: Packet) -> Payload? {
  if packet.load_be16(payload_bytes) != checksum(packet) { return none }
  Payload {
    first: from_bits(load_bits(packet, 0)),
    second: from_bits(load_bits(packet, segment_bytes)),
  }
}

pub proof fn every_value_unpacks_as_it_was_packed(payload: Payload) {
  claim unpack(pack(payload)) == some(payload)
}

// The next three are about any packet that passes, and so about all those that `pack` makes.
pub proof fn a_few_wrong_bits_fail_the_check(sent: Packet, arrived: Packet) {
  spec count = wrong_bits(sent, arrived, packet_bytes)

  require unpack(sent) is not none, count == 2 or count % 2 == 1

  claim unpack(arrived) is none

  passing_leaves_no_remainder(sent)
  passing_leaves_no_remainder(arrived)
  remainders_differ_by_change(sent, arrived, packet_bytes)
  change_keeps_parity(sent, arrived, packet_bytes)
  change_shows_two_bits(sent, arrived, packet_bytes)
}

pub proof fn a_short_burst_fails_the_check(sent: Packet, arrived: Packet, start: Size) {
  require unpack(sent) is not none, arrived != sent
  require every bit in 0..96 {
    start <= bit < start + 16 or bit_at(arrived, bit) == bit_at(sent, bit)
  }

  claim unpack(arrived) is none

  passing_leaves_no_remainder(sent)
  remainders_differ_by_change(sent, arrived, packet_bytes)
  change_shows_burst(sent, arrived, start)
}

// Ten bytes have only one check that passes, so random bytes pass once in 65,536 times.
pub proof fn only_one_check_passes(sent: Packet, arrived: Packet) {
  require unpack(sent) is not none, arrived != sent
  require arrived[..payload_bytes] == sent[..payload_bytes]
  claim unpack(arrived) is none

  a_short_burst_fails_the_check(sent, arrived, 8 * payload_bytes)
}

// Counts the bits that differ in the first `size` bytes.
spec fn wrong_bits(sent: Packet, arrived: Packet, size: Int) -> Int {
  require 0 <= size <= packet_bytes
  claim result >= 0

  if size == 0 { return 0 }
  wrong_bits(sent, arrived, size - 1) + (sent[size - 1] ^ arrived[size - 1]).count_ones()
}

// Bits are numbered in the order that they're sent.
spec fn bit_at(packet: Packet, bit: Int) -> u8 {
  require 0 <= bit < 96

  (packet[bit / 8] >> (7 - bit % 8)) & 1
}

fn to_bits(segment: Segment) -> SegmentBits {
  claim from_bits(result) == segment

  var bits = u64(segment.pitch)
  bits = (bits << 2) + segment.voicing
  bits = (bits << 5) + segment.level
  bits = (bits << 2) + segment.blend
  (bits << 24) + shape_to_bits(segment.shape)
}

fn from_bits(bits: SegmentBits) -> Segment {
  Segment {
    pitch: u8(bits >> 33),
    voicing: u8((bits >> 31) % 4),
    level: u8((bits >> 26) % 32),
    blend: u8((bits >> 24) % 4),
    shape: shape_from_bits(bits % (1 << 24)),
  }
}

fn shape_to_bits(shape: ShapeCodes) -> ShapeBits {
  claim shape_from_bits(result) == shape

  var bits = u64(0)
  for term in 0..shape_terms {
    invariant bits < 1 << 24 and bits % (1 << shape_ends[term]) == 0
    invariant every done in 0..term { shape_code(bits, done) == shape[done] }

    bits += u64(shape[term]) << shape_ends[term + 1]
  }

  bits
}

fn shape_from_bits(bits: ShapeBits) -> ShapeCodes {
  var shape = [u8(0); shape_terms]
  for term in 0..shape_terms { shape[term] = shape_code(bits, term) }
  shape
}

// Term n has the bits below shape_ends[n], down to shape_ends[n + 1].
const shape_ends: [Int; shape_terms + 1] = [24, 20, 17, 14, 11, 9, 7, 5, 4, 3, 2, 1, 0]

fn shape_code(bits: u64, term: Size) -> u8 {
  require term < shape_terms

  u8((bits >> shape_ends[term + 1]) % (u64(1) << shape_bits[term]))
}

inline fn store_bits(edit packet: Packet, at: Size, bits: SegmentBits) {
  packet[at] = u8(bits >> 32)
  packet.store_be32(at + 1, u32(bits & 0xffff_ffff))
}

inline fn load_bits(packet: Packet, at: Size) -> SegmentBits {
  (u64(packet[at]) << 32) | u64(packet.load_be32(at + 1))
}

// It starts from all ones, so that the zeros from a dead link fail the check.
fn checksum(packet: Packet) -> u16 {
  claim result == remainder(packet, payload_bytes)

  var sum = u16(0xffff)
  for at in 0..payload_bytes { sum = add_to_checksum(sum, packet[at]) }
  sum
}

// Does eight steps of division by x^16 + x^12 + x^5 + 1 at once.
fn add_to_checksum(sum: u16, byte: u8) -> u16 {
  top = (sum >> 8) ^ u16(byte)
  quotient = top ^ (top >> 4)
  ((sum & 0xff) << 8) ^ ((quotient & 0xf) << 12) ^ (quotient << 5) ^ quotient
}
