// What a Listener keeps of the tellings, which is enough to follow the rules for a hand-over.

part of listener

// A telling is a count of bytes, and the proofs cover streams of any length. In a plain
// `ProofOnly<List<Int>>` each count would have to fit in 64 bits, but in a spec type it needn't.
spec data Tellings { all: List<Int> }

// Says that the decoder has had the packets of just these whole turns, and their tellings.
spec fn Listener.has_decoded(self, turns: [u8]) -> Bool {
  opaque
  @decoded() == found_in(turns)
    and @decoder.talker_start() == talker_start_after(turns, @tellings())
}

// The block that the newest talker begins with, once these whole turns have been decoded. That's
// the next one if they began after the last turn's packet had arrived.
spec fn talker_start_after(turns: [u8], tellings: [Int]) -> Int {
  if was_told(tellings, arrival_in_stream(turns), turns.size) {
    turns.size / packet_bytes
  } else {
    talker_start_in(turns, tellings)
  }
}

// Says that `was_told_at` has just the tellings in the turn that starts at this byte.
spec fn Listener.has_marked_tellings_from(self, start: Int) -> Bool {
  every at in 0..packet_bytes { @was_told_at[at] == @tellings().has(start + at) }
}

// The marks before a packet's arrival say whose its block is, and the rest say who talks next.
proof fn marks_place_the_talkers(listener: Listener, turn: Turn, stream: [u8]) {
  spec (marks, tellings) = (listener.was_told_at, listener.tellings())
  spec (before, arrival) = (past_turns(stream), turn.arrival_in_turn)

  require stream.size > 0, turn.is_newest_in(stream), listener.has_marked_tellings_from(before.size)

  claim talker_start_in(stream, tellings)
    == if marks[..arrival].has(true) {
      before.size / packet_bytes
    } else {
      talker_start_after(before, tellings)
    }

  claim if stream.size % packet_bytes == 0 {
    talker_start_after(stream, tellings)
      == if marks[arrival..].has(true) {
        stream.size / packet_bytes
      } else {
        talker_start_in(stream, tellings)
      }
  }

  marks_are_tellings(marks, tellings, before.size, 0, arrival)
  marks_are_tellings(marks, tellings, before.size, arrival, packet_bytes)
}

proof fn marks_are_tellings(marks: [Bool], tellings: [Int], start: Int, from: Int, end: Int) {
  require 0 <= from <= end <= marks.size
  require every at in 0..marks.size { marks[at] == tellings.has(start + at) }
  claim marks[from..end].has(true) == was_told(tellings, start + from, start + end)

  prove every told in tellings {
    if start + from <= told < start + end { marks[from..end][told - start - from] }
  }
}

proof fn a_telling_changes_no_earlier_block(bytes: [u8], tellings: [Int], told: Int) {
  require bytes.size % 12 == 0, told >= bytes.size
  claim talker_start_in(bytes, tellings + [told]) == talker_start_in(bytes, tellings)
  claim blocks_heard(bytes, tellings + [told]) == blocks_heard(bytes, tellings)
  decreases bytes.size

  if bytes.size > 0 {
    a_telling_changes_no_earlier_block(past_turns(bytes), tellings, told)
  }
}
