// The steps behind the theorems about finding packets.

import ../models/packet_search { ends_concealed, outcome_of, packet_from, past_turns }

pub proof fn concealed_turns_are_counted(bytes: [u8], turns: Size) {
  require ends_concealed(bytes, turns)
  claim outcome_of(bytes).concealed >= turns
  decreases turns

  if turns > 0 { concealed_turns_are_counted(past_turns(bytes), turns - 1) }
}

pub proof fn a_lost_link_stays_lost(bytes: [u8]) {
  claim (outcome_of(bytes).place is none) == (outcome_of(bytes).concealed >= 25)
  decreases bytes.size

  if bytes.size > 0 { a_lost_link_stays_lost(past_turns(bytes)) }
}

pub proof fn later_bytes_change_nothing(bytes: [u8], size: Int, start: Int) {
  require size <= bytes.size, 0 <= start <= 8 * size - 96
  claim packet_from(bytes[..size], start) == packet_from(bytes, start)
}
