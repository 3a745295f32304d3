// A receiving end that finds the packets for itself. It's a decoder that's given what a search
// finds.

must not panic

import ./decoder { Block, Decoder }
import ./search { Search }
import ./tracker { Place }

pub type Listener { search: Search = Search.new(), decoder: Decoder = Decoder.new() }
  // The decoder only ever gets whole packets.
  claim @decoder.waiting == 0

pub fn Listener.new() -> Listener { Listener {} }

// How many bits before a turn's end the packets end, or none while the link is lost.
pub fn Listener.place(self) -> Place? { @search.place() }

// Takes any number of bytes, and calls `play` for each turn of 12 that they complete. If `play`
// fails, this call's later blocks are left out, and you can carry on with later bytes.
pub fn Listener.push<E>(edit self, bytes: [u8], play: fn(Block) fails E) fails E {
  for at, byte in bytes {
    found = @search.add(byte) else continue
    play(@decoder.add_packet(found)) catch failure {
      for later in bytes[at + 1..] { _ = @search.add(later) }
      fail failure
    }
  }
}

// Ends the stream, with one last turn if any bytes are left over. The listener is then as good as
// new.
pub fn Listener.finish<E>(edit self, play: fn(Block) fails E) fails E {
  last = if @search.finish() is some(found) { @decoder.add_packet(found) } else { none }
  self = Listener {}
  if last is some(block) { play(block) }
}
