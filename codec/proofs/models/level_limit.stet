// The limit on levels after damage, as README.md gives it, for a whole stream at once. A stream is
// one talker's payloads, with none for each packet that was concealed. `after_damage` says that an
// earlier talker had a packet concealed.

import ../../packet { Payload, Segment }

pub spec fn level_of(payload: Payload) -> Int { max(payload.first.level, payload.second.level) }

// The levels of the packets that passed their check, as they arrived.
pub spec fn passed_levels(stream: [Payload?]) -> [Int] {
  claim every level in result { 0 <= level <= 31 }

  newest = stream.last() else return []
  levels = passed_levels(stream[..stream.size - 1])
  if newest is some(payload) { levels + [level_of(payload)] } else { levels }
}

// The highest level that two neighbors both reach.
pub spec fn confirmed_in(levels: [Int]) -> Int {
  claim result >= 0 and every n in 1..levels.size { min(levels[n - 1], levels[n]) <= result }
  claim result == 0 or any n in 1..levels.size { min(levels[n - 1], levels[n]) == result }

  if levels.size < 2 { return 0 }
  n = levels.size - 1
  max(confirmed_in(levels[..n]), min(levels[n - 1], levels[n]))
}

// The limit for the stream's newest packet.
pub spec fn limit_in(stream: [Payload?]) -> Int { max(confirmed_in(passed_levels(stream)) + 2, 16) }

pub spec fn has_damage(stream: [Payload?]) -> Bool { stream.any(payload => payload is none) }

pub spec fn sent_at_most(segment: Segment, limit: Int) -> Segment {
  require limit >= 0

  if segment.level > limit { Segment { ..segment, level: u8(limit) } } else { segment }
}

// What the stream's newest packet is played as.
pub spec fn newest_as_played(stream: [Payload?], after_damage: Bool) -> Payload? {
  opaque

  require stream.size > 0

  payload = try stream[stream.size - 1]
  if not after_damage and not has_damage(stream) { return payload }
  Payload {
    first: sent_at_most(payload.first, limit_in(stream)),
    second: sent_at_most(payload.second, limit_in(stream)),
  }
}

// What each packet is played as, which depends on no later one.
pub spec fn as_played(stream: [Payload?], after_damage: Bool) -> [Payload?] {
  opaque

  claim result.size == stream.size
  claim every n in 0..stream.size { (result[n] is none) == (stream[n] is none) }
  claim if not after_damage and not has_damage(stream) { result == stream }

  if stream.size == 0 { return [] }
  as_played(stream[..stream.size - 1], after_damage) + [newest_as_played(stream, after_damage)]
}
