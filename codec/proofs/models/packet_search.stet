// How a listener finds packets, as README.md gives it, for a whole stream at once. Each of these is
// about the stream's newest turn, which may be short of its twelfth byte.

import ../../packet { Packet, unpack }
import ./level_limit { level_of }

// Bits are numbered in the order that they arrive, and each byte's highest comes first.
pub spec fn bit_at(bytes: [u8], n: Int) -> Int {
  require 0 <= n < 8 * bytes.size
  claim 0 <= result <= 1

  (bytes[n / 8] >> (7 - n % 8)) & 1
}

pub spec fn byte_from(bytes: [u8], start: Int) -> u8 {
  opaque

  require 0 <= start <= 8 * bytes.size - 8

  u8(
    128 * bit_at(bytes, start)
      + 64 * bit_at(bytes, start + 1)
      + 32 * bit_at(bytes, start + 2)
      + 16 * bit_at(bytes, start + 3)
      + 8 * bit_at(bytes, start + 4)
      + 4 * bit_at(bytes, start + 5)
      + 2 * bit_at(bytes, start + 6)
      + bit_at(bytes, start + 7)
  )
}

// The 96 bits that begin at this one.
pub spec fn packet_from(bytes: [u8], start: Int) -> Packet {
  opaque

  require 0 <= start <= 8 * bytes.size - 96
  claim every i in 0..12 { result[i] == byte_from(bytes, start + 8 * i) }

  var found = [u8(0); 12]
  for i in 0..12 { found[i] = byte_from(bytes, start + 8 * i) }
  found
}

// The stream as it was when the turn before the newest was taken.
pub spec fn past_turns(bytes: [u8]) -> [u8] { bytes[..12 * max(bytes.size.ceil_div(12) - 1, 0)] }

// The stream without any bytes that are waiting for a turn.
pub spec fn whole_turns(bytes: [u8]) -> [u8] { bytes[..bytes.size - bytes.size % 12] }

// The first bit of candidate p.
pub spec fn start_of(bytes: [u8], p: Int) -> Int { 96 * bytes.size.ceil_div(12) - p - 96 }

pub spec fn passes_in(bytes: [u8], p: Int) -> Bool {
  opaque

  claim if result {
    0 <= p < 96 and 0 <= start_of(bytes, p) <= 8 * bytes.size - 96
  }

  0 <= p < 96
    and 0 <= start_of(bytes, p) <= 8 * bytes.size - 96
    and unpack(packet_from(bytes, start_of(bytes, p))) is not none
}

pub spec fn passes_twice(bytes: [u8], p: Int) -> Bool {
  passes_in(bytes, p) and passes_in(past_turns(bytes), p)
}

// Candidate p's level as it arrived, if it passes.
pub spec fn level_in(bytes: [u8], p: Int) -> Int? {
  opaque

  claim (result is not none) == passes_in(bytes, p)

  if not passes_in(bytes, p) { return none }
  level_of(try unpack(packet_from(bytes, start_of(bytes, p))))
}

// Says that both pass, and p has the lower level, or else the same level and no higher a number.
pub spec fn is_preferred(bytes: [u8], p: Int, other: Int) -> Bool {
  level_in(bytes, p) is some(level)
    and level_in(bytes, other) is some(other_level)
    and (level < other_level or (level == other_level and p <= other))
}

// Of the candidates under `end` that passed at the turn before too, the one to move to.
pub spec fn quietest_twice(bytes: [u8], end: Int) -> Int? {
  claim if result is some(p) { 0 <= p < end and passes_twice(bytes, p) }
  claim every other in 0..end {
    if passes_twice(bytes, other) { result is some(p) and is_preferred(bytes, p, other) }
  }

  if end <= 0 { return none }
  best = quietest_twice(bytes, end - 1)
  if not passes_twice(bytes, end - 1) { return best }
  if best is some(p) and is_preferred(bytes, p, end - 1) { p } else { end - 1 }
}

// The candidate that was played, the place, and the count of concealed turns running.
pub spec data Outcome { played: Int?, place: Int?, concealed: Int }

pub spec fn outcome_of(bytes: [u8]) -> Outcome {
  claim result.concealed >= 0
  claim (result.concealed > 0) == (bytes.size > 0 and result.played is none)
  claim if result.played is some(p) { passes_in(bytes, p) }
  decreases bytes.size

  if bytes.size == 0 { return Outcome { played: none, place: 0, concealed: 0 } }
  last = outcome_of(past_turns(bytes))
  moved_to = if last.played is none { quietest_twice(bytes, 96) } else { none }
  played = if last.place is some(p) and passes_in(bytes, p) { p } else { moved_to }
  if played is not none { return Outcome { played, place: played, concealed: 0 } }
  Outcome {
    played,
    place: if last.concealed + 1 == 25 { none } else { last.place },
    concealed: last.concealed + 1,
  }
}

// The packet that's played, or for a concealed turn 12 zeros, which fail their check.
pub spec fn newest_found(bytes: [u8]) -> Packet {
  if outcome_of(bytes).played is some(p) { packet_from(bytes, start_of(bytes, p)) } else { [0; 12] }
}

// How many of the stream's bytes had come when the last bit of the packet that's played did. A
// concealed turn has no packet, and goes by its own end.
pub spec fn arrival_in_stream(bytes: [u8]) -> Int {
  opaque

  claim if bytes.size == 0 { result == 0 } else { 0 < result - past_turns(bytes).size <= 12 }

  if outcome_of(bytes).played is some(p) {
    (start_of(bytes, p) + 96).ceil_div(8)
  } else {
    12 * bytes.size.ceil_div(12)
  }
}

// The stream whose blocks a listener gives, with one packet for each turn.
pub spec fn found_in(bytes: [u8]) -> [u8] {
  claim result.size == 12 * bytes.size.ceil_div(12)
  decreases bytes.size

  if bytes.size == 0 { [] } else { found_in(past_turns(bytes)) + newest_found(bytes)[..] }
}

pub spec fn is_heard(bytes: [u8]) -> Bool { unpack(newest_found(bytes)) is not none }

// Says that the stream has this many turns, and nothing was heard at the last so many.
pub spec fn ends_concealed(bytes: [u8], turns: Int) -> Bool {
  decreases turns

  turns <= 0
    or (bytes.size > 0 and not is_heard(bytes) and ends_concealed(past_turns(bytes), turns - 1))
}
