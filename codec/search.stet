// Finds the packets in a stream, whatever bit they start at.
//
// It takes a turn for each 12 bytes, which checks the 96 candidates that end in them. Candidate p
// is the 96 bits that end p bits before the turn's end. tracker.stet decides which of them to play.

must not panic

part proofs/lemmas/search

import ./packet { Packet, failed_packet, packet_bytes, unpack }
import ./proofs/models/packet_search {
  arrival_in_stream, byte_from, found_in, level_in, newest_found, outcome_of, packet_from,
  passes_in, past_turns, quietest_twice, start_of, whole_turns,
}
import ./tracker { Levels, Passes, Place, Tracker, is_quietest, packet_bits }

// The bytes of the last turn and then of this one, which hold all of this one's candidates.
type Recent = [u8; 2 * packet_bytes]

// What to play for a turn, and how many of the turn's bytes it took for all of that packet to
// arrive. A concealed turn takes all 12.
pub data Turn { packet: Packet, arrival_in_turn: Size } where 0 < arrival_in_turn <= packet_bytes

pub spec fn Turn.is_newest_in(self, bytes: [u8]) -> Bool {
  @packet == newest_found(bytes)
    and past_turns(bytes).size + @arrival_in_turn == arrival_in_stream(bytes)
}

pub type Search {
  recent: Recent = [0; 2 * packet_bytes],
  // How many of this turn's bytes have come.
  pub readonly waiting: Size = 0,
  is_first_turn: Bool = true,
  tracker: Tracker = Tracker.new(),
  // Every byte so far.
  pub readonly received: ProofOnly<List<u8>> = proof_only([]),
} where waiting < packet_bytes
  // The state depends on the bytes alone.
  claim @waiting == @received.size % packet_bytes
  claim @is_first_turn == (@received.size < packet_bytes)
  claim holds(@recent, @received, @received.size - @waiting)
  claim is_after(@tracker, whole_turns(@received))

pub fn Search.new() -> Search {
  claim result.received == []

  Search {}
}

pub fn Search.place(self) -> Place? {
  claim result == outcome_of(whole_turns(@received)).place

  @tracker.place
}

// If this byte completes a turn, returns it.
pub fn Search.add(edit self, byte: u8) -> Turn? {
  claim @received == old @received + [byte] and (result is not none) == (@waiting == 0)
  claim if result is some(turn) { turn.is_newest_in(@received) }
  claim found_in(whole_turns(@received))
    == found_in(whole_turns(old @received))
      + if result is some(turn) { turn.packet[..] } else { [] }

  @recent[packet_bytes + @waiting] = byte
  @received = proof_only(@received + [byte])
  @waiting = (@waiting + 1) % packet_bytes
  if @waiting > 0 { return none }

  turn = take_turn(edit @tracker, @recent, @is_first_turn, packet_bytes, @received)
  for at in 0..packet_bytes { @recent[at] = @recent[packet_bytes + at] }
  @is_first_turn = false
  turn
}

// If any bytes are left over, returns one last turn. The search then starts afresh.
pub fn Search.finish(edit self) -> Turn? {
  claim @received == [] and (result is not none) == (old @waiting > 0)
  claim if result is some(turn) { turn.is_newest_in(old @received) }
  claim found_in(old @received)
    == found_in(whole_turns(old @received))
      + if result is some(turn) { turn.packet[..] } else { [] }

  last = if @waiting > 0 {
    take_turn(edit @tracker, @recent, @is_first_turn, @waiting, @received)
  } else {
    none
  }

  self = Search {}
  last
}

// `arrived` is how many of the turn's bytes came.
fn take_turn(
  edit tracker: Tracker,
  recent: Recent,
  is_first_turn: Bool,
  arrived: Size,
  stream: ProofOnly<List<u8>>,
) -> Turn {
  require 0 < arrived <= packet_bytes
  proved require arrived == stream.size - past_turns(stream).size
  proved require is_first_turn == (stream.size <= packet_bytes)
  proved require holds(recent, stream, past_turns(stream).size)
    and is_after(tracker, past_turns(stream))

  claim result.is_newest_in(stream) and is_after(tracker, stream)

  // The other candidates would end after the stream does, or start before it.
  lowest = 8 * (packet_bytes - arrived)
  highest = if is_first_turn { 0 } else { packet_bits - 1 }

  var levels: Levels = [none; packet_bits]
  for place in 0..packet_bits {
    // The candidates so far have their levels, and the rest have none yet.
    invariant every p in 0..packet_bits {
      levels[p] == if p < place { level_in(stream, p) } else { none }
    }

    proof candidate_is_right(recent, stream, place)
    if lowest <= place <= highest and unpack(candidate(recent, place)) is some(payload) {
      levels[place] = payload.level()
    }
  }

  // A user's release has to find this proof afresh, and is much quicker with the lemma.
  proof only_one_is_quietest(tracker.passed_before, levels, stream)
  chosen = tracker.choose(levels)
    else return Turn { packet: failed_packet, arrival_in_turn: packet_bytes }
  proof candidate_is_right(recent, stream, chosen)
  Turn { packet: candidate(recent, chosen), arrival_in_turn: packet_bytes - chosen / 8 }
}

fn candidate(recent: Recent, place: Place) -> Packet {
  claim every at in 0..packet_bytes {
    result[at] == byte_across(recent[11 + at - place / 8], recent[12 + at - place / 8], place % 8)
  }

  var packet = [u8(0); packet_bytes]
  for at in 0..packet_bytes {
    last = packet_bytes + at - place / 8
    packet[at] = byte_across(recent[last - 1], recent[last], place % 8)
  }

  packet
}

// The byte that's made of the last `count` bits of `first`, and then the leading bits of `second`.
fn byte_across(first: u8, second: u8, count: Size) -> u8 {
  require count < 8

  u8((((u16(first) << 8) | u16(second)) >> count) & 0xff)
}
