import ../speech
import ./encoder
import ./helpers { bits_of, bytes_of }
import ./packet { Packet, Payload, Segment, pack, unpack }

// The first ten packets of 20 seconds of the tenor's talk.
fn the_ten() -> List<u8> {
  copy encoder.encode_whole(speech.talk(:tenor, 160_000, seed: 1).samples)[..120]
}

fn zeros(count: Size) -> List<u8> { List.filled(count, u8(0)) }

// Reads a stream such as "1 X 3". A number is that one of `packets`, and X fails its check.
fn stream_of(words: Str, packets: [u8]) -> List<u8> {
  words.words().list().flat_map(word => {
    if word.to_int() is some(n) { copy packets.chunk(n - 1, 12) } else { zeros(12) }
  })
}

// The decoder's blocks for such a stream.
fn decoded(words: Str, packets: [u8]) -> List<Block> {
  var decoder = Decoder.new(), blocks = List<Block>()
  decoder.push(stream_of(words, packets), block => blocks.push(block))
  blocks
}

fn pushed(edit listener: Listener, bytes: [u8]) -> List<Block> {
  var blocks = List<Block>()
  listener.push(bytes, block => blocks.push(block))
  blocks
}

fn finished(edit listener: Listener) -> List<Block> {
  var blocks = List<Block>()
  listener.finish(block => blocks.push(block))
  blocks
}

// A new listener's blocks, and its place just before finishing.
fn heard(bytes: [u8]) -> (List<Block>, Place?) {
  var listener = Listener.new()
  blocks = pushed(edit listener, bytes)
  place = listener.place()
  (blocks + finished(edit listener), place)
}

test "a stream that starts on a packet is played from its first" {
  ten = the_ten()
  expect heard(ten) == (decoded("1 2 3 4 5 6 7 8 9 10", ten), 0)
  expect heard(ten[..115]) == (decoded("1 2 3 4 5 6 7 8 9 X", ten), 0)
}

test "a listener that joins inside a packet finds the next ones" {
  ten = the_ten()
  expect heard(ten[5..]) == (decoded("X X 3 4 5 6 7 8 9 10", ten), 40)
  expect heard(concat([ten[5..50], ten[58..]])) == (decoded("X X 3 4 X 7 8 9 10", ten), 8)

  // The last of them comes from finishing.
  var listener = Listener.new()
  expect pushed(edit listener, ten[5..]).size == 9
}

test "it recovers from a bit that's lost, or doubled" {
  ten = the_ten()
  bits = bits_of(ten)
  expect heard(bytes_of(concat([bits[..300], bits[301..]])))
    == (decoded("1 2 3 X X 6 7 8 9 10", ten), 1)
  expect heard(bytes_of(concat([bits[..301], bits[300..]])))
    == (decoded("1 2 3 X X X 6 7 8 9 10", ten), 95)
}

test "one packet alone doesn't move it" {
  ten = the_ten()
  bytes = concat([ten[..24], zeros(5), ten[24..36], zeros(7), ten[36..48]])
  expect heard(bytes) == (decoded("1 2 X X 4", ten), 0)

  var listener = Listener.new()
  for byte in bytes {
    listener.push([byte], _ => {})
    expect listener.place() == 0
  }
}

test "the place outlasts 24 concealed turns" {
  ten = the_ten()
  expect heard(concat([ten[..12], zeros(288), ten[12..36]]))
    == (decoded("1 " + "X ".repeat(24) + "2 3", ten), 0)
}

test "after 25 the link is lost, until two packets come" {
  ten = the_ten()
  var listener = Listener.new()
  var blocks = pushed(edit listener, ten[..12] + zeros(300))
  expect listener.place() is none
  blocks += pushed(edit listener, ten[12..24])
  expect listener.place() is none
  blocks += pushed(edit listener, ten[24..36])
  expect listener.place() == 0
  expect blocks + finished(edit listener) == decoded("1 " + "X ".repeat(26) + "3", ten)

  expect pushed(edit listener, ten[..12]) + finished(edit listener) == decoded("1", ten)
}

test "the blocks don't depend on how the bytes are divided" (
  payloads: [Payload; 6],
  skipped: u8,
  sizes: List<u8>,
) {
  bytes = bytes_of(bits_of(payloads.flat_map(payload => pack(payload).list()))[skipped..])
  var listener = Listener.new(), blocks = List<Block>(), rest = bytes[..]
  for size in sizes {
    piece = rest.first_items(size % 30)
    blocks += pushed(edit listener, piece)
    rest = rest[piece.size..]
  }

  blocks += pushed(edit listener, rest)
  expect blocks + finished(edit listener) == heard(bytes).0
}
