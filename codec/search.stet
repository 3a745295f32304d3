// Finds the packets in a stream, whatever bit they start at.
//
// It takes a turn for each 12 bytes, which checks the 96 candidates that end in them. Candidate p
// is the 96 bits that end p bits before the turn's end. tracker.stet decides which of them to play.

must not panic

import ./packet { Packet, packet_bytes, unpack }
import ./tracker { Place, Tracker, packet_bits }

// What a concealed turn gives. Zeros fail a packet's check.
const failed_packet: Packet = [0; packet_bytes]

// The bytes of the last turn and then of this one, which hold all of this one's candidates.
type Recent = [u8; 2 * packet_bytes]

pub type Search {
  recent: Recent = [0; 2 * packet_bytes],
  // How many of this turn's bytes have come.
  waiting: Size = 0,
  is_first_turn: Bool = true,
  tracker: Tracker = Tracker.new(),
} where waiting < packet_bytes

pub fn Search.new() -> Search { Search {} }

pub fn Search.place(self) -> Place? { @tracker.place }

// If this byte completes a turn, returns the packet to play for it.
pub fn Search.add(edit self, byte: u8) -> Packet? {
  @recent[packet_bytes + @waiting] = byte
  @waiting = (@waiting + 1) % packet_bytes
  if @waiting > 0 { return none }

  found = take_turn(edit @tracker, @recent, @is_first_turn, packet_bytes)
  for at in 0..packet_bytes { @recent[at] = @recent[packet_bytes + at] }
  @is_first_turn = false
  found
}

// If any bytes are left over, returns the packet for one last turn. The search then starts afresh.
pub fn Search.finish(edit self) -> Packet? {
  last = if @waiting > 0 {
    take_turn(edit @tracker, @recent, @is_first_turn, @waiting)
  } else {
    none
  }

  self = Search {}
  last
}

// `arrived` is how many of the turn's bytes came.
fn take_turn(edit tracker: Tracker, recent: Recent, is_first_turn: Bool, arrived: Size) -> Packet {
  require arrived <= packet_bytes

  // The other candidates would end after the stream does, or start before it.
  lowest = 8 * (packet_bytes - arrived)
  highest = if is_first_turn { 0 } else { packet_bits - 1 }

  var passes = [false; packet_bits]
  for place in 0..packet_bits {
    passes[place] = lowest <= place <= highest and unpack(candidate(recent, place)) is not none
  }

  if tracker.choose(passes) is some(place) { candidate(recent, place) } else { failed_packet }
}

fn candidate(recent: Recent, place: Place) -> Packet {
  var packet = [u8(0); packet_bytes]
  for at in 0..packet_bytes {
    last = packet_bytes + at - place / 8
    packet[at] = byte_across(recent[last - 1], recent[last], place % 8)
  }

  packet
}

// The byte that's made of the last `count` bits of `first`, and then the leading bits of `second`.
fn byte_across(first: u8, second: u8, count: Size) -> u8 {
  require count < 8

  u8((((u16(first) << 8) | u16(second)) >> count) & 0xff)
}
