// Whose each of a listener's blocks is, as README.md gives it, for a whole stream at once.
// `tellings` has how many bytes had come each time that the listener was told of a new talker.

import ../../decoder { Block, blocks_for }
import ./packet_search { arrival_in_stream, found_in, past_turns }

pub spec fn was_told(tellings: [Int], from: Int, end: Int) -> Bool {
  any told in tellings { from <= told < end }
}

// The block that the newest block's talker began with. There's a fresh start between two blocks if
// the listener was told after the first one's packet had all arrived, and before the second's had.
pub spec fn talker_start_in(bytes: [u8], tellings: [Int]) -> Int {
  claim 0 <= result <= past_turns(bytes).size / 12
  claim if tellings == [] { result == 0 }
  decreases bytes.size

  if bytes.size == 0 { return 0 }
  if was_told(tellings, arrival_in_stream(past_turns(bytes)), arrival_in_stream(bytes)) {
    past_turns(bytes).size / 12
  } else {
    talker_start_in(past_turns(bytes), tellings)
  }
}

// A listener's blocks. Each is a decoder's for the packets that are found, from its talker's first.
pub spec fn blocks_heard(bytes: [u8], tellings: [Int]) -> [Block] {
  opaque

  claim result.size == bytes.size.ceil_div(12)
  decreases bytes.size

  if bytes.size == 0 { return [] }
  own = blocks_for(found_in(bytes), talker_start_in(bytes, tellings))
  blocks_heard(past_turns(bytes), tellings) + [own[own.size - 1]]
}
