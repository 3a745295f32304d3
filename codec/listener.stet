// A receiving end that finds the packets for itself. It's a decoder that's given what a search
// finds.

must not panic

import ./decoder { Block, Decoder, blocks_for }
import ./proofs/finding { found_in, outcome_of, whole_turns }
import ./search { Search }
import ./tracker { Place }

pub type Listener { search: Search = Search.new(), decoder: Decoder = Decoder.new() }
  // The decoder only ever gets whole packets.
  claim @decoder.waiting == 0

// Every byte so far.
pub spec fn Listener.received(self) -> [u8] { @search.received }

// The packet of each block so far, apart from those that a failed `play` left out.
pub spec fn Listener.decoded(self) -> [u8] { @decoder.received }

// How many of those came before this talker's.
pub spec fn Listener.talker_start(self) -> Int {
  claim 0 <= result <= @decoded().size / 12

  @decoder.talker_start()
}

// Says that no block has been left out.
pub spec fn Listener.is_in_step(self) -> Bool { @decoded() == found_in(whole_turns(@received())) }

pub fn Listener.new() -> Listener {
  claim result.received() == [] and result.decoded() == [] and result.talker_start() == 0

  Listener {}
}

// How many bits before a turn's end the packets end, or none while the link is lost.
pub fn Listener.place(self) -> Place? {
  claim result == outcome_of(whole_turns(@received())).place

  @search.place()
}

// Takes any number of bytes, and calls `play` for each turn of 12 that they complete. If `play`
// fails, this call's later blocks are left out, and you can carry on with later bytes.
pub fn Listener.push<E>(edit self, bytes: [u8], play: fn(Block) fails E) fails E {
  // The search covers all the bytes even if it fails.
  claim @received() == (old self).received() + bytes
  claim if succeeds and (old self).is_in_step() { @is_in_step() }
  claim @talker_start() == (old self).talker_start()

  for at, byte in bytes {
    invariant @received() == (old self).received() + bytes[..at]
    invariant if (old self).is_in_step() { @is_in_step() }

    found = @search.add(byte) else continue
    play(@decoder.add_packet(found)) catch failure {
      @leave_out_blocks(bytes[at + 1..])
      fail failure
    }
  }
}

fn Listener.leave_out_blocks(edit self, bytes: [u8]) {
  claim @received() == (old self).received() + bytes and @decoded() == (old self).decoded()

  for byte in bytes { _ = @search.add(byte) }
}

// Says that another diver talks from here on, as for a Decoder. The search goes on undisturbed, and
// a turn that has begun is the new talker's.
pub fn Listener.begin_talker(edit self) {
  claim identical(@search, old @search) and @decoded() == (old self).decoded()
  claim @talker_start() == @decoded().size / 12

  @decoder.begin_talker()
}

// Ends the stream, with one last turn if any bytes are left over. The listener is then as good as
// new.
pub fn Listener.finish<E>(edit self, play: fn(Block) fails E) fails E {
  claim @received() == [] and @decoded() == [] and @talker_start() == 0

  last = if @search.finish() is some(found) { @decoder.add_packet(found) } else { none }
  self = Listener {}
  if last is some(block) { play(block) }
}
