// Why the bytes and the tracker that a Search keeps are enough to follow the rules for finding
// packets.

part of search

// Says that `recent` has the stream's bytes for the turn that starts at `start`, and the one
// before.
spec fn holds(recent: Recent, bytes: [u8], start: Int) -> Bool {
  0 <= start <= bytes.size <= start + 12 and every at in 0..24 {
    if 0 <= start - 12 + at < bytes.size { recent[at] == bytes[start - 12 + at] }
  }
}

// Says that the tracker has taken just this stream's turns.
spec fn is_after(tracker: Tracker, bytes: [u8]) -> Bool {
  outcome = outcome_of(bytes)
  tracker.place == outcome.place
    and tracker.concealed == min(outcome.concealed, 24)
    and (outcome.concealed < 25 or outcome.place is none)
    and every p in 0..96 { tracker.passed_before[p] == passes_in(bytes, p) }
}

proof fn only_one_is_quietest(before: Passes, now: Levels, bytes: [u8]) {
  require every p in 0..96 { before[p] == passes_in(past_turns(bytes), p) }
  require every p in 0..96 { now[p] == level_in(bytes, p) }

  claim every chosen: Place? {
    if is_quietest(chosen, before, now, 96) { chosen == quietest_twice(bytes, 96) }
  }
}

proof fn byte_across_is_eight_bits(bytes: [u8], last: Int, count: Size, first: u8) {
  require 0 <= last < bytes.size, count < 8, count == 0 or (last > 0 and first == bytes[last - 1])
  claim byte_across(first, bytes[last], count) == byte_from(bytes, 8 * last - count)
}

proof fn candidate_is_right(recent: Recent, bytes: [u8], place: Place) {
  spec start = start_of(bytes, place)

  require holds(recent, bytes, past_turns(bytes).size)

  claim if 0 <= start <= 8 * bytes.size - 96 {
    candidate(recent, place) == packet_from(bytes, start)
  }

  if start < 0 or start > 8 * bytes.size - 96 { return }
  prove every at in 0..12 {
    candidate(recent, place)[at] == byte_from(bytes, start + 8 * at)
  } by {
    byte_across_is_eight_bits(
      bytes,
      past_turns(bytes).size + at - place / 8,
      place % 8,
      recent[11 + at - place / 8],
    )
  }
}
