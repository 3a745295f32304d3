// Keeps a listener's place, and decides at each turn which candidate to play.
//
// One of a turn's 96 candidates passes by chance about once in 700 turns. So the place only moves
// to a number that passes twice running, and is given up once the link has been dead for a while.
// In a steady sound a wrong number can pass at every turn, so a move also waits until the place has
// failed twice running.

must not panic

import ./packet { LevelCode, packet_bytes }

pub const packet_bits = 8 * packet_bytes

// A candidate's number, which is how many bits before the turn's end it ends.
pub type Place = Int where 0 <= it < packet_bits

// Whether each of a turn's candidates passes.
pub type Passes = [Bool; packet_bits]

// The level of each of a turn's candidates, or none for one that doesn't pass.
pub type Levels = [LevelCode?; packet_bits]

// The link is lost at this many concealed turns running, which is two seconds.
const turns_to_lose_link = 25

pub type Tracker {
  // It's none while the link is lost.
  pub readonly place: Place? = 0,
  // The concealed turns since a candidate was last played, until the link is lost.
  pub readonly concealed: Size = 0,
  pub readonly passed_before: Passes = [false; packet_bits],
} where concealed < turns_to_lose_link

pub fn Tracker.new() -> Tracker { Tracker {} }

// Takes a turn, and returns the candidate to play, or none if the block is concealed.
pub fn Tracker.choose(edit self, levels: Levels) -> Place? {
  claim if old @place is some(place) and levels[place] is not none {
    result == place
  } else if old @concealed > 0 {
    is_quietest(result, old @passed_before, levels, packet_bits)
  } else {
    result is none
  }

  chosen = if @place is some(place) and levels[place] is not none {
    place
  } else if @concealed > 0 {
    quietest_in_both(@passed_before, levels)
  } else {
    none
  }

  for place in 0..packet_bits { @passed_before[place] = levels[place] is not none }
  if chosen is not none {
    (@place, @concealed) = (chosen, 0)
  } else if @concealed + 1 < turns_to_lose_link {
    @concealed += 1
  } else {
    @place = none
  }

  chosen
}

// The bytes can't say which of several places is right, so this spares the ear. Of those that are
// equally quiet, it takes the lowest.
fn quietest_in_both(before: Passes, now: Levels) -> Place? {
  claim is_quietest(result, before, now, packet_bits)

  var quietest: Place? = none, lowest_level: LevelCode = 0
  for place in 0..packet_bits {
    // It's the best so far.
    invariant is_quietest(quietest, before, now, place)
    invariant if quietest is some(best) { now[best] == lowest_level }

    if before[place] and now[place] is some(level) and (quietest is none or level < lowest_level) {
      (quietest, lowest_level) = (place, level)
    }
  }

  quietest
}

// Says that it's the right choice among the candidates under `end`.
pub spec fn is_quietest(chosen: Place?, before: Passes, now: Levels, end: Int) -> Bool {
  opaque

  require 0 <= end <= packet_bits

  best = chosen else return every place in 0..end { not before[place] or now[place] is none }
  lowest_level = now[best] else return false
  best < end and before[best] and every place in 0..end {
    if before[place] and now[place] is some(level) {
      lowest_level < level or (lowest_level == level and best <= place)
    }
  }
}
