// Keeps a listener's place, and decides at each turn which candidate to play.
//
// One of a turn's 96 candidates passes by chance about once in 700 turns. So the place only moves
// to a number that passes twice running, and is given up once the link has been dead for a while.
// In a steady sound a wrong number can pass at every turn, so a move also waits until the place has
// failed twice running.

must not panic

import ./packet { packet_bytes }

pub const packet_bits = 8 * packet_bytes

// A candidate's number, which is how many bits before the turn's end it ends.
pub type Place = Int where 0 <= it < packet_bits

// Whether each of a turn's candidates passes.
pub type Passes = [Bool; packet_bits]

// The link is lost at this many concealed turns running, which is two seconds.
const turns_to_lose_link = 25

pub type Tracker {
  // It's none while the link is lost.
  pub readonly place: Place? = 0,
  // The concealed turns since a candidate was last played, until the link is lost.
  pub readonly concealed: Size = 0,
  pub readonly passed_before: Passes = [false; packet_bits],
} where concealed < turns_to_lose_link

pub fn Tracker.new() -> Tracker { Tracker {} }

// Takes a turn, and returns the candidate to play, or none if the block is concealed.
pub fn Tracker.choose(edit self, passes: Passes) -> Place? {
  chosen = if @place is some(place) and passes[place] {
    place
  } else if @concealed > 0 {
    lowest_in_both(@passed_before, passes)
  } else {
    none
  }

  @passed_before = passes
  if chosen is not none {
    (@place, @concealed) = (chosen, 0)
  } else if @concealed + 1 < turns_to_lose_link {
    @concealed += 1
  } else {
    @place = none
  }

  chosen
}

fn lowest_in_both(before: Passes, now: Passes) -> Place? {
  claim if result is some(lowest) { before[lowest] and now[lowest] }
  claim every place in 0..(result else packet_bits) { not (before[place] and now[place]) }

  for place in 0..packet_bits {
    if before[place] and now[place] { return place }
  }

  none
}
