// A receiving end that finds the packets for itself. It's a decoder that's given what a search
// finds.
//
// Being told of a new talker is a *telling*. The decoder can't be told at once, since the last
// diver's packet may be waiting for the end of its turn. So the listener marks when each telling
// came, and passes it on once it knows which packet the turn plays.

must not panic

part proofs/lemmas/listener

import ./decoder { Block, Decoder }
import ./packet { packet_bytes }
import ./proofs/models/handover { blocks_heard, talker_start_in, was_told }
import ./proofs/models/packet_search {
  arrival_in_stream, found_in, outcome_of, past_turns, whole_turns,
}
import ./search { Search, Turn }
import ./tracker { Place }

type Marks = [Bool; packet_bytes]
const no_marks: Marks = [false; packet_bytes]

pub type Listener {
  search: Search = Search.new(),
  decoder: Decoder = Decoder.new(),
  // Whether a new talker began when just that many of the waiting turn's bytes had come.
  was_told_at: Marks = no_marks,
  told: ProofOnly<Tellings> = proof_only(Tellings { all: [] }),
}
  // The decoder only ever gets whole packets.
  claim @decoder.waiting == 0

// Every byte so far.
pub spec fn Listener.received(self) -> [u8] { @search.received }

// The packet of each block so far, apart from those that a failed `play` left out.
pub spec fn Listener.decoded(self) -> [u8] { @decoder.received }

// How many bytes had come each time that a new talker began.
pub spec fn Listener.tellings(self) -> [Int] { @told.all }

// The block of each turn so far.
pub spec fn Listener.blocks(self) -> [Block] { blocks_heard(whole_turns(@received()), @tellings()) }

// Says that no block has been left out, and that every telling has either reached the decoder or is
// marked for the waiting turn.
pub spec fn Listener.is_in_step(self) -> Bool {
  opaque

  turns = whole_turns(@received())
  @has_decoded(turns)
    and @has_marked_tellings_from(turns.size)
    and every told in @tellings() { told <= @received().size }
}

pub fn Listener.new() -> Listener {
  claim result.received() == [] and result.decoded() == [] and result.tellings() == []
  claim result.is_in_step()

  Listener {}
}

// How many bits before a turn's end the packets end, or none while the link is lost.
pub fn Listener.place(self) -> Place? {
  claim result == outcome_of(whole_turns(@received())).place

  @search.place()
}

// Takes any number of bytes, and calls `play` for each turn of 12 that they complete. If `play`
// fails, this call's later blocks are left out, and you can carry on with later bytes.
pub fn Listener.push<E>(edit self, bytes: [u8], play: fn(Block) fails E) fails E {
  // The search covers all the bytes even if it fails.
  claim @received() == (old self).received() + bytes
  claim if succeeds and (old self).is_in_step() { @is_in_step() }
  claim @tellings() == (old self).tellings()

  for at, byte in bytes {
    invariant @received() == (old self).received() + bytes[..at]
      and @tellings() == (old self).tellings()
    invariant if (old self).is_in_step() { @is_in_step() }

    block = @add(byte) else continue
    play(block) catch failure {
      @leave_out_blocks(bytes[at + 1..])
      fail failure
    }
  }
}

// No telling can be lost with these turns. The block that failed has just passed on and cleared the
// marks, and nobody can tell a listener anything in the middle of a `push`.
fn Listener.leave_out_blocks(edit self, bytes: [u8]) {
  proved require @was_told_at == no_marks
  claim @received() == (old self).received() + bytes and @decoded() == (old self).decoded()
  claim @tellings() == (old self).tellings()

  for byte in bytes { _ = @search.add(byte) }
}

// Says that another diver talks from here on, as for a Decoder. The search goes on undisturbed. If
// the waiting turn plays a packet that has all arrived by now, that block is still the last
// diver's. Any other waiting turn is the new talker's.
pub fn Listener.begin_talker(edit self) {
  claim identical(@search, old @search) and @decoded() == (old self).decoded()
  claim @tellings() == (old self).tellings() + [@received().size]
    and @blocks() == (old self).blocks()
  claim if (old self).is_in_step() { @is_in_step() }

  proof a_telling_changes_no_earlier_block(whole_turns(@received()), @tellings(), @received().size)
  @was_told_at[@search.waiting] = true
  @told = proof_only(Tellings { all: @tellings() + [@received().size] })
}

// Ends the stream, with one last turn if any bytes are left over. The listener is then as good as
// new.
pub fn Listener.finish<E>(edit self, play: fn(Block) fails E) fails E {
  claim @received() == [] and @decoded() == [] and @tellings() == [] and @is_in_step()

  last = @last_block()
  self = Listener.new()
  if last is some(block) { play(block) }
}

fn Listener.add(edit self, byte: u8) -> Block? {
  claim @received() == (old self).received() + [byte] and @tellings() == (old self).tellings()
  claim if result is not none { @was_told_at == no_marks }
  claim if (old self).is_in_step() {
    @is_in_step()
      and @blocks() == (old self).blocks() + if result is some(block) { [block] } else { [] }
  }

  turn = try @search.add(byte)
  @block_for(turn, @search.received)
}

fn Listener.last_block(edit self) -> Block? {
  claim if (old self).is_in_step() {
    blocks_heard((old self).received(), (old self).tellings())
      == (old self).blocks() + if result is some(block) { [block] } else { [] }
  }

  stream = @search.received
  turn = try @search.finish()
  @block_for(turn, stream)
}

// Decodes the stream's newest turn, and passes its tellings on. One comes before the block if some
// of the packet had yet to arrive, and otherwise after it.
fn Listener.block_for(edit self, turn: Turn, stream: ProofOnly<List<u8>>) -> Block {
  spec before = past_turns(stream)
  spec was_in_step =
    (old self).has_decoded(before) and (old self).has_marked_tellings_from(before.size)

  proved require stream.size > 0 and turn.is_newest_in(stream)

  claim identical(@search, old @search) and @tellings() == (old self).tellings()
  claim @was_told_at == no_marks
  claim if was_in_step {
    blocks_heard(stream, @tellings()) == blocks_heard(before, @tellings()) + [result]
  }

  claim if was_in_step and stream.size % packet_bytes == 0 { @has_decoded(stream) }

  // A user's release has to find this proof afresh, and is much quicker with the lemma.
  proof if was_in_step { marks_place_the_talkers(self, turn, stream) }

  if @was_told_at[..turn.arrival_in_turn].has(true) { @decoder.begin_talker() }
  block = @decoder.add_packet(turn.packet)
  if @was_told_at[turn.arrival_in_turn..].has(true) { @decoder.begin_talker() }
  @was_told_at = no_marks
  block
}
