// Keeps a wrong packet from blasting the diver's ear.
//
// Heavy damage now and then passes the check, and nothing can tell such a packet from a shout. So
// once the water has spoiled a packet, it takes two loud ones running to be played loud.

must not panic

import ./packet { LevelCode, Payload, Segment }
import ./proofs/models/level_limit { confirmed_in, has_damage, newest_as_played, passed_levels }

// How many steps a segment may be above the confirmed level.
const headroom = 2

// This much gets through whatever came before, so that talk can start out of silence.
const lowest_limit = 16

pub type Limiter {
  // The level of the last packet that passed, as it arrived. From 0, the first confirms nothing.
  last: LevelCode = 0,
  // The highest level that a packet and the last one to pass before it have both reached.
  confirmed: LevelCode = 0,
  has_concealed: Bool = false,
  // Every packet of this talker's so far, as it arrived.
  pub readonly stream: ProofOnly<List<Payload?>> = proof_only([]),
  // Whether a packet was concealed before this talker began.
  pub readonly after_damage: ProofOnly<Bool> = proof_only(false),
}
  claim @last == (passed_levels(@stream).last() else 0)
  claim @confirmed == confirmed_in(passed_levels(@stream))
  claim @has_concealed == (@after_damage or has_damage(@stream))

pub fn Limiter.new() -> Limiter {
  claim result.stream == [] and not result.after_damage

  Limiter {}
}

// Takes each packet in turn, or none for one that's concealed, and returns what to play for it.
pub fn Limiter.admit(edit self, arrived: Payload?) -> Payload? {
  claim @stream == old @stream + [arrived] and @after_damage == old @after_damage
  claim result == newest_as_played(@stream, @after_damage)

  @stream = proof_only(@stream + [arrived])
  payload = arrived else {
    @has_concealed = true
    return none
  }

  level = payload.level()
  @confirmed = max(@confirmed, min(level, @last))
  @last = level
  if not @has_concealed { return payload }

  highest = max(@confirmed + headroom, lowest_limit)
  Payload { first: held_to(payload.first, highest), second: held_to(payload.second, highest) }
}

// One diver's shout confirms nothing for the next. The water is the same, so its damage still
// counts.
pub fn Limiter.begin_talker(edit self) {
  claim @stream == [] and @after_damage == (old @after_damage or has_damage(old @stream))

  self = Limiter { has_concealed: @has_concealed, after_damage: proof_only(@has_concealed) }
}

fn held_to(segment: Segment, highest: u8) -> Segment {
  Segment { ..segment, level: min(segment.level, highest) }
}
