import random
import ../speech
import ./encoder
import ./helpers {
  Busy, Call, a_second_of, any_packet, at_levels, bits_of, bytes_of, decoded, decoded_apart, picked,
  pieces_of, the_ten, tone, vowel_packets, zeros,
}
import ./packet { Payload, pack }
import ./decoder
import ./search

fn pushed(edit listener: Listener, bytes: [u8]) -> List<Block> {
  var blocks = List<Block>()
  listener.push(bytes, block => blocks.push(block))
  blocks
}

fn finished(edit listener: Listener) -> List<Block> {
  var blocks = List<Block>()
  listener.finish(block => blocks.push(block))
  blocks
}

// A new listener's blocks if it's told of a new talker after each of these counts of bytes, and its
// place just before finishing.
fn heard(bytes: [u8], tellings: [Int] = []) -> (List<Block>, Place?) {
  var listener = Listener.new(), blocks = List<Block>(), done = 0
  for told in tellings {
    blocks += pushed(edit listener, bytes[done..told])
    listener.begin_talker()
    done = told
  }

  blocks += pushed(edit listener, bytes[done..])
  place = listener.place()
  (blocks + finished(edit listener), place)
}

// Flips the lowest bit of each of these bytes.
fn flipped(bytes: [u8], spoiled: [Int]) -> List<u8> {
  var changed = copy bytes
  for at in spoiled { changed[at] ^= 1 }
  changed
}

// Expects a listener to keep place 0, and to give the decoder's blocks with just these concealed.
fn expect_no_move(bytes: [u8], concealed: [Int]) {
  var listener = Listener.new(), decoder = Decoder.new(), flagged = List<Int>()
  for n, packet in bytes.chunks(12) {
    blocks = pushed(edit listener, packet)
    expect listener.place() == 0
    decoder.push(packet, block => { expect blocks == [block] })
    if blocks[0].is_concealed { flagged.push(n) }
  }

  expect finished(edit listener).is_empty() and flagged == concealed
}

// Dividing the bytes

test "the blocks don't depend on how the bytes are divided" (
  payloads: [Payload; 6],
  skipped: u8,
  sizes: List<u8>,
) {
  bytes = bytes_of(bits_of(payloads.flat_map(payload => pack(payload).list()))[skipped..])
  var listener = Listener.new(), blocks = List<Block>()
  for piece in pieces_of(bytes, sizes.map(size => Int(size) % 30)) {
    blocks += pushed(edit listener, piece)
  }

  expect blocks + finished(edit listener) == heard(bytes).0
}

// Finding the packets

test "a stream that starts on a packet is played from its first" {
  ten = the_ten()
  expect heard(ten) == (decoded("1 2 3 4 5 6 7 8 9 10", ten), 0)
  expect heard(ten[..115]) == (decoded("1 2 3 4 5 6 7 8 9 X", ten), 0)
}

test "a listener that joins inside a packet finds the next ones" {
  ten = the_ten()
  expect heard(ten[5..]) == (decoded("X X 3 4 5 6 7 8 9 10", ten), 40)
  expect heard(concat([ten[5..50], ten[58..]])) == (decoded("X X 3 4 X 7 8 9 10", ten), 8)

  // The last of them comes from finishing.
  var listener = Listener.new()
  expect pushed(edit listener, ten[5..]).size == 9
}

test "it recovers from a bit that's lost, or doubled" {
  ten = the_ten()
  bits = bits_of(ten)
  expect heard(bytes_of(concat([bits[..300], bits[301..]])))
    == (decoded("1 2 3 X X 6 7 8 9 10", ten), 1)
  expect heard(bytes_of(concat([bits[..301], bits[300..]])))
    == (decoded("1 2 3 X X X 6 7 8 9 10", ten), 95)
}

test "joining late in a faint tone that's sent as silence, it plays silence" {
  (amplitude, hz, late, place) = each((2.0, 3150.0, 5, 40), (3.0, 225.0, 9, 72))
  (blocks, found) = heard(encoder.encode_whole(tone(amplitude, hz, 24_000))[late..])
  expect found == place and blocks.size == 38
  for n, block in blocks {
    expect block == Block { samples: [0; 640], is_concealed: n < 2 }
  }
}

test "joining late in a steady vowel, it takes the quieter of two places" {
  packets = vowel_packets(10)
  expect heard(packets[7..]) == (decoded("X X 3 4 5 6 7 8 9 10", packets), 56)
}

// Keeping the place

test "one packet alone doesn't move it" {
  ten = the_ten()
  bytes = concat([ten[..24], zeros(5), ten[24..36], zeros(7), ten[36..48]])
  expect heard(bytes) == (decoded("1 2 X X 4", ten), 0)

  var listener = Listener.new()
  for byte in bytes {
    listener.push([byte], _ => {})
    expect listener.place() == 0
  }
}

test "one wrong bit in a steady vowel doesn't move it" {
  said = speech.held_vowel(:hoot, 111.0, 24_000).map(sample => sample / 4)
  expect_no_move(flipped(encoder.encode_whole(said), [131]), [10])
}

test "nor do two damaged packets running, if no other place passes at both" {
  expect_no_move(flipped(vowel_packets(10), [47, 59]), [3, 4])
}

test "nor does one wrong bit in a steady sound whose packets differ" {
  (vowel, hiss) = (speech.held_vowel(:heard, 115.0, 24_000), speech.held_hiss(24_000))
  said = List.filled_by(24_000, i => 3 * vowel[i] + 5 * hiss[i])
  expect_no_move(flipped(encoder.encode_whole(said), [287]), [23])
}

// Losing the link

test "the place outlasts 24 concealed turns" {
  ten = the_ten()
  expect heard(concat([ten[..12], zeros(288), ten[12..36]]))
    == (decoded("1 " + "X ".repeat(24) + "2 3", ten), 0)
}

test "after 25 the link is lost, until two packets come" {
  ten = the_ten()
  var listener = Listener.new()
  var blocks = pushed(edit listener, ten[..12] + zeros(300))
  expect listener.place() is none
  blocks += pushed(edit listener, ten[12..24])
  expect listener.place() is none
  blocks += pushed(edit listener, ten[24..36])
  expect listener.place() == 0
  expect blocks + finished(edit listener) == decoded("1 " + "X ".repeat(26) + "3", ten)

  expect pushed(edit listener, ten[..12]) + finished(edit listener) == decoded("1", ten)
}

// The limit after damage

test "a candidate that isn't played counts for nothing toward the limit" {
  loud = at_levels(the_ten(), [31; 5])
  (blocks, _) = heard(loud[5..])
  expect blocks == decoded("X X 3 4 5", loud)

  // That's the levels 16, 31 and 31, as one of decoder.tests' cases shows.
  expect blocks[..3] == decoded("X X 3", at_levels(loud, [16; 3]))
}

test "neither a move nor a lost link resets the limit" {
  (gap, concealed) = each((7, 2), (312, 27))
  packets = at_levels(the_ten(), [20, 20, 5, 31])
  (blocks, _) = heard(concat([packets[..24], zeros(gap), packets[24..]]))
  expect blocks.count(block => not block.is_concealed) == 3
  expect blocks
    == decoded("1 2 " + "X ".repeat(concealed) + "4", at_levels(packets, [20, 20, 5, 22]))
}

// A new talker

test "a new talker starts afresh, and the search keeps its place and what has passed" {
  (told_after, place, first, second) =
    each((65, 40, "X X 3 4 5", "6 7 8 9 10"), (24, 0, "X X", "3 4 5 6 7 8 9 10"))
  packets = at_levels(the_ten(), [12; 10])
  var listener = Listener.new()
  expect pushed(edit listener, packets[5..5 + told_after]) == decoded(first, packets)
  expect listener.place() == place
  for _ in 0..each(1, 2) { listener.begin_talker() }
  expect listener.place() == place
  expect pushed(edit listener, packets[5 + told_after..]) + finished(edit listener)
    == decoded(second, packets)
}

test "if a diver stops inside a packet, it finds the next one's packets" {
  (tenor, alto) = (a_second_of(:tenor), a_second_of(:alto))
  expect heard(concat([tenor[..41], alto]), [41])
    == (decoded("1 2 3", tenor) + decoded("X X 2 3 4 5 6 7 8 9 10 11 12 13", alto), 56)
}

test "a new talker neither puts off a lost link nor brings it back" {
  packets = at_levels(the_ten(), [12; 3])
  var listener = Listener.new()
  _ = pushed(edit listener, packets[..12] + zeros(288))
  listener.begin_talker()
  expect listener.place() == 0
  _ = pushed(edit listener, zeros(12))
  expect listener.place() is none
  listener.begin_talker()
  expect listener.place() is none
  expect pushed(edit listener, packets[12..]) == decoded("X 3", packets)
  expect listener.place() == 0
}

test "telling a listener that's new or has just finished changes nothing" {
  loud = at_levels(the_ten(), [31; 5])
  var listener = Listener.new()
  if each(false, true) {
    _ = pushed(edit listener, loud[5..]) + finished(edit listener)
  }

  listener.begin_talker()
  expect pushed(edit listener, loud) == decoded("1 2 3 4 5", loud)
}

test "after concealed turns, a new talker's limit starts again from 16" {
  loud = at_levels(the_ten(), [31; 6])
  var listener = Listener.new()
  _ = pushed(edit listener, loud[5..53])
  listener.begin_talker()
  expect pushed(edit listener, loud[53..]) + finished(edit listener)
    == decoded("5 6", at_levels(loud, [31, 31, 31, 31, 16, 31]))
}

// Whose block the waiting turn is

test "a packet that had all arrived is still the last diver's, and the fresh start follows it" {
  // Packet 4 ends with the 43rd byte, and its turn with the 48th.
  packets = at_levels(the_ten(), [12; 10])
  bytes = packets[5..48] + zeros(17)
  expect heard(bytes, [each(43..=48)]).0 == decoded_apart("X X 3 4 / X", packets)
  expect heard(bytes, [42]).0 == decoded_apart("X X 3 / 4 X", packets)
  expect heard(bytes, [42, 43]).0 == decoded_apart("X X 3 / 4 / X", packets)
  expect heard(bytes[..43], [43]).0 == decoded("X X 3 4", packets)
}

test "that holds even if the packet's turn is the one that moves the listener" {
  packets = at_levels(the_ten(), [12; 10])
  expect heard(packets[5..], [31]) == (decoded_apart("X X 3 / 4 5 6 7 8 9 10", packets), 40)
}

test "the fresh start follows the last diver's block even if playing it fails" {
  packets = at_levels(the_ten(), [12; 4])
  var listener = Listener.new()
  _ = pushed(edit listener, packets[5..])
  listener.begin_talker()
  expect listener.push(zeros(each(5, 17)), _ => fail Busy {}) fails Busy {}
  expect pushed(edit listener, zeros(12)) == decoded("X", packets)
}

test "wherever the link changes hands, each block is the talker's in whose time its packet ended" (
  damaged: [Bool; 6],
  gaps: [u8; 5],
  seed: Int,
) {
  // The packets start `late` bits into the stream, so turn n has the end of packet n - 1.
  var rng = random.new(seed)
  late = rng.between(1, 95)
  packets = List.filled_by(6, _ => any_packet(edit rng)).flat_map(packet => packet.list())
  spoiled = [2, 3, 4, 5].filter(n => damaged[n]).map(n => 12 * n)
  bytes = bytes_of(zeros(late) + bits_of(flipped(packets, spoiled)))

  var tellings = List<Int>()
  for gap in gaps {
    tellings.push(min((tellings.last() else 24) + gap % 16, bytes.size))
  }

  (blocks, _) = heard(bytes, tellings)

  // The decoder is told before each block of every telling that came before its packet's last bit.
  // A concealed block has no packet, so it goes by its turn's end.
  var decoder = Decoder.new(), untold = tellings[..]
  for n, block in blocks {
    end = if block.is_concealed { 96 * (n + 1) } else { late + 96 * n }
    while untold.first() is some(told) and 8 * told < end {
      decoder.begin_talker()
      untold = untold[1..]
    }

    packet = if block.is_concealed { zeros(12) } else { copy packets.chunk(n - 1, 12) }
    decoder.push(packet, expected => { expect block == expected })
  }

  expect blocks.map(block => block.is_concealed)
    == List.filled_by(7, n => n < 2 or spoiled.has(12 * (n - 1)))
}

// A `play` that fails

test "the search goes on after a play has failed" {
  ten = the_ten()
  var listener = Listener.new()
  expect listener.push(ten[5..53], _ => fail Busy {}) fails Busy {}
  expect listener.place() == 40
  expect pushed(edit listener, ten[53..]) + finished(edit listener)
    == decoded("X 5 6 7 8 9 10", ten)[1..]
}

test "concealed turns that are left out count toward a lost link, but not toward the limit" {
  packets = at_levels(the_ten(), [5, 31])
  var listener = Listener.new()
  expect listener.push(packets[..12] + zeros(288), _ => fail Busy {}) fails Busy {}

  var other = copy listener
  expect pushed(edit listener, packets[12..]) == decoded("1 2", packets)[1..]
  expect other.place() == 0
  _ = pushed(edit other, zeros(12))
  expect other.place() is none
}

test "whichever plays fail, the rest are the decoder's for the turns that weren't left out" (
  payloads: [Payload; 12],
  calls: [Call; 5],
) {
  packets = payloads.flat_map(payload => pack(payload).list())
  bytes = concat([packets[5..50], packets[58..]])

  var listener = Listener.new()
  var search = search.Search.new()
  var decoder = Decoder.new()
  var tellings = List<Int>()
  pieces = pieces_of(bytes, calls.map(call => Int(call.size) % 50))
  for n, call in calls {
    (piece, accepted) = (pieces[n], Int(call.accepted % 4))
    if call.begins_talker {
      listener.begin_talker()
      tellings.push(search.waiting)
    }

    var found = List<search.Turn>(), expected = List<Block>(), offered = List<Block>()
    for byte in piece { found.push(search.add(byte) else continue) }
    for turn in found.first_items(accepted + 1) {
      for told in tellings {
        if told < turn.arrival_in_turn { decoder.begin_talker() }
      }

      decoder.push(turn.packet, block => expected.push(block))
      for told in tellings {
        if told >= turn.arrival_in_turn { decoder.begin_talker() }
      }

      tellings.clear()
    }

    var has_failed = false
    listener.push(piece, block => {
      offered.push(block)
      if offered.size > accepted { fail Busy {} }
    }) catch _ {
      has_failed = true
    }

    expect offered == expected and has_failed == (found.size > accepted)
    expect listener.place() == search.place()
  }
}

// Finishing

test "finishing leaves a new listener, even if its play fails" {
  loud = at_levels(the_ten(), [31; 5])
  var listener = Listener.new()
  _ = pushed(edit listener, loud[5..])
  if each(false, true) {
    expect listener.finish(_ => fail Busy {}) fails Busy {}
  } else {
    expect finished(edit listener).size == 1
  }

  expect listener.place() == 0 and finished(edit listener).is_empty()
  script = each("1", "X 1")
  expect pushed(edit listener, picked(script, loud)) == decoded(script, loud)
}
