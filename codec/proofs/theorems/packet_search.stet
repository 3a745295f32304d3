// What the rules for finding packets are for: a listener mustn't play noise, and mustn't stay deaf.

import ../../packet { unpack }
import ../lemmas/packet_search as lemmas {
  a_lost_link_stays_lost, concealed_turns_are_counted, later_bytes_change_nothing,
}
import ../models/level_limit { level_of }
import ../models/packet_search {
  byte_from, ends_concealed, found_in, is_heard, newest_found, outcome_of, packet_from, passes_in,
  passes_twice, past_turns, start_of,
}

// Whatever is heard is 96 bits that really arrived, one after another, and ended in that turn.
pub proof fn only_what_arrived_is_heard(bytes: [u8]) {
  claim is_heard(bytes) == (outcome_of(bytes).played is not none)
  claim if outcome_of(bytes).played is some(p) {
    start = start_of(bytes, p)
    start >= 0
      and 8 * past_turns(bytes).size < start + 96 <= 8 * bytes.size
      and newest_found(bytes) == packet_from(bytes, start)
  }

  prove unpack([0; 12]) is none
}

// Nothing is played at a new place, and no new place is taken, on one pass alone.
pub proof fn a_new_place_takes_two_passes(bytes: [u8], p: Int) {
  require outcome_of(past_turns(bytes)).place != p
  require outcome_of(bytes).place == p or outcome_of(bytes).played == p
  claim passes_in(bytes, p) and passes_in(past_turns(bytes), p)
}

// A steady sound can pass at a wrong place in every turn. But if a packet was heard and the one
// after next is intact, then whatever came between them, nothing is played at another place, the
// place never changes, and the intact packet is heard.
pub proof fn one_damaged_packet_moves_nothing(bytes: [u8], p: Int) {
  spec between = outcome_of(past_turns(bytes))

  require outcome_of(past_turns(past_turns(bytes))).played == p, passes_in(bytes, p)

  claim between.place == p and (between.played == p or between.played is none)
  claim outcome_of(bytes).place == p and outcome_of(bytes).played == p
}

// After two seconds of concealed blocks, one pass isn't enough at the old place either.
pub proof fn a_dead_link_plays_no_lone_pass(bytes: [u8]) {
  require ends_concealed(past_turns(bytes), 25), every p in 0..96 { not passes_twice(bytes, p) }
  claim not is_heard(bytes)

  concealed_turns_are_counted(past_turns(bytes), 25)
  a_lost_link_stays_lost(past_turns(bytes))
}

// The opposite harm. Whatever came before, if two packets running arrive intact, the second is
// heard at once, unless other bits pass by chance in its turn, or were played in place of the
// first.
pub proof fn two_packets_are_enough(bytes: [u8], second: Int) {
  require second >= 96, 8 * past_turns(bytes).size < second + 96 <= 8 * bytes.size
  require unpack(packet_from(bytes, second - 96)) is not none
  require unpack(packet_from(bytes, second)) is not none

  spec place = start_of(bytes, 0) - second
  spec was_astray = outcome_of(past_turns(bytes)).played is some(p) and p != place

  claim is_heard(bytes) or was_astray
  claim if not was_astray and every p in 0..96 { p == place or not passes_in(bytes, p) } {
    newest_found(bytes) == packet_from(bytes, second)
  }

  later_bytes_change_nothing(bytes, past_turns(bytes).size, second - 96)
  prove passes_twice(bytes, place)
}

// The bytes can't say which of several places is right, but a wrong choice mustn't hurt the ear. If
// two packets running arrive intact, a move in the second's turn plays nothing louder than it.
pub proof fn a_move_is_no_louder_than_what_was_sent(bytes: [u8], second: Int) {
  require second >= 96, 8 * past_turns(bytes).size < second + 96 <= 8 * bytes.size
  require unpack(packet_from(bytes, second - 96)) is not none
  require outcome_of(bytes).place != outcome_of(past_turns(bytes)).place

  claim if unpack(packet_from(bytes, second)) is some(sent)
      and unpack(newest_found(bytes)) is some(heard) {
    level_of(heard) <= level_of(sent)
  }

  later_bytes_change_nothing(bytes, past_turns(bytes).size, second - 96)
  if unpack(packet_from(bytes, second)) is none { return }
  prove passes_twice(bytes, start_of(bytes, 0) - second)
}

// An undamaged stream that starts on a packet is found whole, and so sounds as a Decoder plays it.
pub proof fn a_clean_stream_is_heard_whole(bytes: [u8]) {
  require bytes.size % 12 == 0
  require every n in 0..bytes.size / 12 { unpack(packet_from(bytes, 96 * n)) is not none }

  claim found_in(bytes) == bytes and outcome_of(bytes).place == 0
  decreases bytes.size

  if bytes.size == 0 { return }
  size = bytes.size - 12
  prove every n in 0..size / 12 { unpack(packet_from(past_turns(bytes), 96 * n)) is not none } by {
    later_bytes_change_nothing(bytes, size, 96 * n)
  }

  a_clean_stream_is_heard_whole(past_turns(bytes))
  prove passes_in(bytes, 0)
  prove every i in 0..12 { byte_from(bytes, 8 * (size + i)) == bytes[size + i] }
}
