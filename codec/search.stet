// Finds the packets in a stream, whatever bit they start at.
//
// It takes a turn for each 12 bytes, which checks the 96 candidates that end in them. Candidate p
// is the 96 bits that end p bits before the turn's end. tracker.stet decides which of them to play.

must not panic

part proofs/search

import ./packet { Packet, packet_bytes, unpack }
import ./proofs/finding {
  byte_from, earlier, found_in, level_in, newest_found, outcome_of, packet_from, passes_in,
  passes_twice, quietest_twice, start_of, whole_turns,
}
import ./tracker { Levels, Passes, Place, Tracker, is_quietest, packet_bits }

// What a concealed turn gives. Zeros fail a packet's check.
const failed_packet: Packet = [0; packet_bytes]

// The bytes of the last turn and then of this one, which hold all of this one's candidates.
type Recent = [u8; 2 * packet_bytes]

pub type Search {
  recent: Recent = [0; 2 * packet_bytes],
  // How many of this turn's bytes have come.
  waiting: Size = 0,
  is_first_turn: Bool = true,
  tracker: Tracker = Tracker.new(),
  // Every byte so far.
  pub readonly received: ProofOnly<List<u8>> = proof_only([]),
} where waiting < packet_bytes
  // The state depends on the bytes alone.
  claim @waiting == @received.size % packet_bytes
  claim @is_first_turn == (@received.size < packet_bytes)
  claim holds(@recent, @received, @received.size - @waiting)
  claim is_after(@tracker, whole_turns(@received))

pub fn Search.new() -> Search {
  claim result.received == []

  Search {}
}

pub fn Search.place(self) -> Place? {
  claim result == outcome_of(whole_turns(@received)).place

  @tracker.place
}

// If this byte completes a turn, returns the packet to play for it.
pub fn Search.add(edit self, byte: u8) -> Packet? {
  claim @received == old @received + [byte]
  claim found_in(whole_turns(@received))
    == found_in(whole_turns(old @received)) + if result is some(found) { found[..] } else { [] }

  @recent[packet_bytes + @waiting] = byte
  @received = proof_only(@received + [byte])
  @waiting = (@waiting + 1) % packet_bytes
  if @waiting > 0 { return none }

  found = take_turn(edit @tracker, @recent, @is_first_turn, packet_bytes, @received)
  for at in 0..packet_bytes { @recent[at] = @recent[packet_bytes + at] }
  @is_first_turn = false
  found
}

// If any bytes are left over, returns the packet for one last turn. The search then starts afresh.
pub fn Search.finish(edit self) -> Packet? {
  claim @received == []
  claim found_in(old @received)
    == found_in(whole_turns(old @received)) + if result is some(found) { found[..] } else { [] }

  last = if @waiting > 0 {
    take_turn(edit @tracker, @recent, @is_first_turn, @waiting, @received)
  } else {
    none
  }

  self = Search {}
  last
}

// `arrived` is how many of the turn's bytes came.
fn take_turn(
  edit tracker: Tracker,
  recent: Recent,
  is_first_turn: Bool,
  arrived: Size,
  stream: ProofOnly<List<u8>>,
) -> Packet {
  require 0 < arrived <= packet_bytes
  proved require arrived == stream.size - earlier(stream).size
  proved require is_first_turn == (stream.size <= packet_bytes)
  proved require holds(recent, stream, earlier(stream).size) and is_after(tracker, earlier(stream))

  claim result == newest_found(stream) and is_after(tracker, stream)

  // The other candidates would end after the stream does, or start before it.
  lowest = 8 * (packet_bytes - arrived)
  highest = if is_first_turn { 0 } else { packet_bits - 1 }

  var levels: Levels = [none; packet_bits]
  for place in 0..packet_bits {
    invariant every p in place..packet_bits { levels[p] is none }
    invariant every p in 0..place { levels[p] == level_in(stream, p) }

    proof candidate_is_right(recent, stream, place)
    if lowest <= place <= highest and unpack(candidate(recent, place)) is some(payload) {
      levels[place] = payload.level()
    }
  }

  // A user's release has to find this proof afresh, and is much quicker with the lemma.
  proof only_one_is_quietest(tracker.passed_before, levels, stream)
  chosen = tracker.choose(levels) else return failed_packet
  proof candidate_is_right(recent, stream, chosen)
  candidate(recent, chosen)
}

fn candidate(recent: Recent, place: Place) -> Packet {
  claim every at in 0..packet_bytes {
    result[at] == byte_across(recent[11 + at - place / 8], recent[12 + at - place / 8], place % 8)
  }

  var packet = [u8(0); packet_bytes]
  for at in 0..packet_bytes {
    last = packet_bytes + at - place / 8
    packet[at] = byte_across(recent[last - 1], recent[last], place % 8)
  }

  packet
}

// The byte that's made of the last `count` bits of `first`, and then the leading bits of `second`.
fn byte_across(first: u8, second: u8, count: Size) -> u8 {
  require count < 8

  u8((((u16(first) << 8) | u16(second)) >> count) & 0xff)
}
