// Whose each of a listener's blocks is, as README.md gives it, for a whole stream at once.
// `tellings` has how many bytes had come each time that the listener was told of a new talker.

import ../../decoder { Block, blocks_for }
import ./packet_search { arrival_in_stream, earlier, found_in, newest_found, outcome_of, start_of }

pub spec fn was_told(tellings: [Int], from: Int, end: Int) -> Bool {
  any told in tellings { from <= told < end }
}

// The block that the newest block's talker began with. There's a fresh start between two blocks if
// the listener was told after the first one's packet had all arrived, and before the second's had.
pub spec fn talker_start_in(bytes: [u8], tellings: [Int]) -> Int {
  claim 0 <= result <= earlier(bytes).size / 12
  claim if tellings == [] { result == 0 }
  decreases bytes.size

  if bytes.size == 0 { return 0 }
  if was_told(tellings, arrival_in_stream(earlier(bytes)), arrival_in_stream(bytes)) {
    earlier(bytes).size / 12
  } else {
    talker_start_in(earlier(bytes), tellings)
  }
}

// A listener's blocks. Each is a decoder's for the packets that are found, from its talker's first.
pub spec fn blocks_heard(bytes: [u8], tellings: [Int]) -> [Block] {
  opaque

  claim result.size == bytes.size.ceil_div(12)
  decreases bytes.size

  if bytes.size == 0 { return [] }
  own = blocks_for(found_in(bytes), talker_start_in(bytes, tellings))
  blocks_heard(earlier(bytes), tellings) + [own[own.size - 1]]
}

pub proof fn a_telling_changes_no_earlier_block(bytes: [u8], tellings: [Int], told: Int) {
  require bytes.size % 12 == 0, told >= bytes.size
  claim talker_start_in(bytes, tellings + [told]) == talker_start_in(bytes, tellings)
  claim blocks_heard(bytes, tellings + [told]) == blocks_heard(bytes, tellings)
  decreases bytes.size

  if bytes.size > 0 {
    a_telling_changes_no_earlier_block(earlier(bytes), tellings, told)
  }
}

// The newest talker's blocks are all a decoder's that began a talker at the first of them.
pub proof fn a_talker_is_decoded_alone(bytes: [u8], tellings: [Int]) {
  spec start = talker_start_in(bytes, tellings)

  claim blocks_heard(bytes, tellings)[start..] == blocks_for(found_in(bytes), start)

  decreases bytes.size

  if bytes.size == 0 { return }
  a_talker_is_decoded_alone(earlier(bytes), tellings)
  decoder.a_packet_adds_one_block(found_in(earlier(bytes)), newest_found(bytes), start)
}

pub proof fn one_talker_is_decoded_whole(bytes: [u8]) {
  claim blocks_heard(bytes, []) == blocks_for(found_in(bytes), 0)

  a_talker_is_decoded_alone(bytes, [])
}

// The first block of a talker who begins after `told` bytes. That's the waiting turn's, unless that
// turn plays a packet whose bits had all arrived.
pub spec fn first_block_after(bytes: [u8], told: Int) -> Int {
  require 0 <= told <= bytes.size

  waiting = told / 12
  turn = bytes[..min(12 * waiting + 12, bytes.size)]
  has_arrived = turn.size > 12 * waiting
    and outcome_of(turn).played is some(p)
    and start_of(turn, p) + 96 <= 8 * told
  if has_arrived { waiting + 1 } else { waiting }
}

// The harm to rule out is hearing the last diver. However often a listener is told, each block from
// that first one on belongs to a talker who began no earlier, and so has no trace of what came
// before. If nobody has begun since, that's just where its talker began.
pub proof fn the_last_diver_gets_one_block_at_most(bytes: [u8], tellings: [Int], told: Int) {
  require tellings.has(told), 0 <= told <= bytes.size
  require first_block_after(bytes, told) < bytes.size.ceil_div(12)

  spec first = first_block_after(bytes, told)

  claim talker_start_in(bytes, tellings) >= first
  claim if every other in tellings { other <= told } { talker_start_in(bytes, tellings) == first }

  decreases bytes.size

  if first < earlier(bytes).size / 12 {
    the_last_diver_gets_one_block_at_most(earlier(bytes), tellings, told)
  } else {
    // The newest block is that first one, so the telling came between its packet and the last.
    prove arrival_in_stream(earlier(bytes)) <= told < arrival_in_stream(bytes)
  }
}

// Tellings add and drop no block, and the same ones are concealed.
pub proof fn tellings_lose_no_block(bytes: [u8], tellings: [Int]) {
  spec told = blocks_heard(bytes, tellings)
  spec untold = blocks_heard(bytes, [])

  claim told.size == untold.size
  claim every n in 0..told.size { told[n].is_concealed == untold[n].is_concealed }

  decreases bytes.size

  if bytes.size > 0 { tellings_lose_no_block(earlier(bytes), tellings) }
}
