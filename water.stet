// Simulates an acoustic link, whose errors come in bursts.
//
// The water is either quiet or in a burst, such as a breath's bubbles or a snapping shrimp, and can
// change at any bit (the Gilbert-Elliott model). A Channel flips bits, but never loses or adds one.
// A SlippingChannel does that, alone or after a Channel. This module is no part of either end of
// the link, so it's free to use floats.

pub module

import random

pub type Probability = F64 where 0.0 <= it <= 1.0

// Each of these is a chance for one bit.
pub data Conditions {
  burst_starts: Probability,
  burst_ends: Probability,
  error_in_quiet: Probability,
  error_in_burst: Probability,
}

// At 1,200 bits a second, this has a burst of 20 ms about every 8 seconds.
pub const calm: Conditions = Conditions {
  burst_starts: 0.0001,
  burst_ends: 0.04,
  error_in_quiet: 0.00001,
  error_in_burst: 0.3,
}

// This has one of 40 ms about every 2 seconds.
pub const choppy: Conditions = Conditions {
  burst_starts: 0.0004,
  burst_ends: 0.02,
  error_in_quiet: 0.0001,
  error_in_burst: 0.4,
}

// This has one of 80 ms about twice a second.
pub const stormy: Conditions = Conditions {
  burst_starts: 0.002,
  burst_ends: 0.01,
  error_in_quiet: 0.0005,
  error_in_burst: 0.5,
}

pub type Channel { conditions: Conditions, rng: random.Rng, is_in_burst: Bool = false }

// The same seed gives the same errors.
pub fn Channel.new(conditions: Conditions, seed: Int) -> Channel {
  Channel { conditions, rng: random.new(seed) }
}

// Returns the bytes as they arrive. A burst can go on from one call to the next.
pub fn Channel.carry(edit self, bytes: [u8]) -> List<u8> {
  var arrived = copy bytes
  for edit byte in arrived {
    for bit in reverse 0..8 {
      if @flips_next_bit() { byte ^= u8(1) << bit }
    }
  }

  arrived
}

fn Channel.flips_next_bit(edit self) -> Bool {
  change = if @is_in_burst { @conditions.burst_ends } else { @conditions.burst_starts }
  if @rng.chance(change) { @is_in_burst = not @is_in_burst }
  @rng.chance(if @is_in_burst { @conditions.error_in_burst } else { @conditions.error_in_quiet })
}

// Each of these is a chance for one bit. Only a bit that isn't lost can arrive twice.
pub data Slips { lost: Probability, doubled: Probability }

pub type SlippingChannel {
  slips: Slips,
  rng: random.Rng,
  // The bits that have arrived and don't yet fill a byte, from the highest down, and their count.
  partial: u8 = 0,
  waiting: Size = 0,
} where waiting < 8

// The same seed gives the same slips.
pub fn SlippingChannel.new(slips: Slips, seed: Int) -> SlippingChannel {
  // A Channel draws from stream 0. Sharing that would hide slips in the bursts of the same seed.
  SlippingChannel { slips, rng: random.stream(seed, 1) }
}

// Returns the bytes as they arrive. Bits that don't fill a byte wait for the next call.
pub fn SlippingChannel.carry(edit self, bytes: [u8]) -> List<u8> {
  var arrived = List<u8>()
  for byte in bytes {
    for bit in reverse 0..8 {
      for _ in 0..@copies_of_next_bit() {
        @partial |= ((byte >> bit) & 1) << (7 - @waiting)
        @waiting = (@waiting + 1) % 8
        if @waiting == 0 { arrived.push(replace(edit @partial, 0)) }
      }
    }
  }

  arrived
}

// Returns the last byte, filled out with zeros, if any bits are waiting.
pub fn SlippingChannel.finish(edit self) -> List<u8> {
  if @waiting == 0 { return [] }
  @waiting = 0
  [replace(edit @partial, 0)]
}

fn SlippingChannel.copies_of_next_bit(edit self) -> Size {
  if @rng.chance(@slips.lost) { 0 } else if @rng.chance(@slips.doubled) { 2 } else { 1 }
}
