// What the rules for a hand-over are for: a listener mustn't go on playing the last diver, and
// mustn't lose a block.

import ../../decoder { blocks_for }
import ../models/handover { blocks_heard, talker_start_in }
import ../models/packet_search {
  arrival_in_stream, found_in, newest_found, outcome_of, past_turns, start_of,
}

// The newest talker's blocks are all a decoder's that began a talker at the first of them.
pub proof fn a_talker_is_decoded_alone(bytes: [u8], tellings: [Int]) {
  spec start = talker_start_in(bytes, tellings)

  claim blocks_heard(bytes, tellings)[start..] == blocks_for(found_in(bytes), start)

  decreases bytes.size

  if bytes.size == 0 { return }
  a_talker_is_decoded_alone(past_turns(bytes), tellings)
  decoder.a_packet_adds_one_block(found_in(past_turns(bytes)), newest_found(bytes), start)
}

pub proof fn one_talker_is_decoded_whole(bytes: [u8]) {
  claim blocks_heard(bytes, []) == blocks_for(found_in(bytes), 0)

  a_talker_is_decoded_alone(bytes, [])
}

// The first block of a talker who begins after `told` bytes. That's the waiting turn's, unless that
// turn plays a packet whose bits had all arrived.
pub spec fn first_block_after(bytes: [u8], told: Int) -> Int {
  require 0 <= told <= bytes.size

  waiting = told / 12
  turn = bytes[..min(12 * waiting + 12, bytes.size)]
  has_arrived = turn.size > 12 * waiting
    and outcome_of(turn).played is some(p)
    and start_of(turn, p) + 96 <= 8 * told
  if has_arrived { waiting + 1 } else { waiting }
}

// The harm to rule out is hearing the last diver. However often a listener is told, each block from
// that first one on belongs to a talker who began no earlier, and so has no trace of what came
// before. If nobody has begun since, that's just where its talker began.
pub proof fn the_last_diver_gets_one_block_at_most(bytes: [u8], tellings: [Int], told: Int) {
  require tellings.has(told), 0 <= told <= bytes.size
  require first_block_after(bytes, told) < bytes.size.ceil_div(12)

  spec first = first_block_after(bytes, told)

  claim talker_start_in(bytes, tellings) >= first
  claim if every other in tellings { other <= told } { talker_start_in(bytes, tellings) == first }

  decreases bytes.size

  if first < past_turns(bytes).size / 12 {
    the_last_diver_gets_one_block_at_most(past_turns(bytes), tellings, told)
  } else {
    // The newest block is that first one, so the telling came between its packet and the last.
    prove arrival_in_stream(past_turns(bytes)) <= told < arrival_in_stream(bytes)
  }
}

// Tellings add and drop no block, and the same ones are concealed.
pub proof fn tellings_lose_no_block(bytes: [u8], tellings: [Int]) {
  spec told = blocks_heard(bytes, tellings)
  spec untold = blocks_heard(bytes, [])

  claim told.size == untold.size
  claim every n in 0..told.size { told[n].is_concealed == untold[n].is_concealed }

  decreases bytes.size

  if bytes.size > 0 { tellings_lose_no_block(past_turns(bytes), tellings) }
}
