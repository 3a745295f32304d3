import ./helpers { root_mean_square, window_at }
import ./packet { pack }
import ./pitch

const vowel = Segment {
  pitch: 60,
  voicing: 3,
  level: 24,
  blend: 2,
  shape: [9, 4, 3, 3, 2, 1, 2, 0, 1, 0, 1, 0],
}

const intact = pack(Payload { first: vowel, second: vowel }).list()
const damaged = [intact[0] ^ 0x10] + intact[1..]

// Pushes the bytes in pieces of these sizes, and then whatever is left.
fn decoded(bytes: [u8], sizes: [u8] = []) -> List<Block> {
  var decoder = Decoder.new(), blocks = List<Block>(), rest = bytes
  for size in sizes {
    piece = rest.first_items(size)
    decoder.push(piece, block => blocks.push(block))
    rest = rest[piece.size..]
  }

  decoder.push(rest, block => blocks.push(block))
  decoder.finish(block => blocks.push(block))
  blocks
}

test "the sound doesn't depend on how the bytes are divided" (payload: Payload, sizes: List<u8>) {
  bytes = concat([intact, damaged, pack(payload), intact[..5]])
  expect decoded(bytes, sizes.map(size => size % 15)) == decoded(bytes)
}

test "damaged packets carry on at the same pitch, and fade by 12 dB each" {
  blocks = decoded(concat([intact, damaged, damaged]))
  expect blocks.map(block => block.is_concealed) == [false, true, true]
  expect pitch.estimate(window_at(blocks[1].samples, 320), none) is some(found)
    and (found - 6 * 60).abs() <= 2

  levels = blocks.map(block => root_mean_square(block.samples[320..]))
  expect 0.3 < levels[1] / levels[0] < 0.4 and 0.23 < levels[2] / levels[1] < 0.27
}

test "even the loudest sound fades to silence" {
  loudest = Segment { ..vowel, level: 31, voicing: each(u8(0), 3) }
  blocks = decoded(pack(Payload { first: loudest, second: loudest }).list() + damaged.repeat(9))
  expect blocks[9].samples == [0; 640]
}

test "a packet after damage is decoded as if there had been none" {
  lost = each(1, 2, 12)
  blocks = decoded(concat([intact, damaged.repeat(lost), intact]))
  clean = decoded(intact.repeat(2))
  expect not blocks[lost + 1].is_concealed

  // The first half of it is the way back from the fade, and its phases may differ.
  (heard, meant) = (blocks[lost + 1].samples, clean[1].samples)
  expect (root_mean_square(heard[320..]) / root_mean_square(meant[320..]) - 1.0).abs() < 0.1
  expect pitch.estimate(window_at(heard, 448), none) is some(found) and (found - 6 * 60).abs() <= 2
}

test "a packet that's lost or cut short sounds like a damaged one" {
  expected = decoded(concat([intact, damaged, intact]))
  expect decoded(intact + intact[..each(1, 11)]) == expected[..2]

  var decoder = Decoder.new(), blocks = List<Block>()
  decoder.push(intact + intact[..each(0, 7)], block => blocks.push(block))
  blocks.push(decoder.skip_packet())
  decoder.push(intact, block => blocks.push(block))
  expect blocks == expected
}

data SpeakerBusy {}

test "packets still decode after a play has failed" {
  bytes = intact.repeat(4)
  var decoder = Decoder.new(), blocks = List<Block>()
  expect decoder.push(bytes[..16], _ => fail SpeakerBusy {}) fails SpeakerBusy {}
  decoder.push(bytes[16..], block => blocks.push(block))
  expect blocks.map(block => block.is_concealed) == [false, false, false]
}

data Piece { size: u8, is_busy: Bool }

test "whichever calls fail, the others play the packets that they complete" (pieces: [Piece; 6]) {
  // Every packet is different, and every third one is damaged.
  var stream = List<u8>()
  for n in 0..20 {
    sent = pack(Payload { first: vowel, second: Segment { ..vowel, pitch: u8(n) } })
    stream.extend(if n % 3 == 2 { damaged } else { sent.list() })
  }

  var decoder = Decoder.new(), start = 0
  for piece in pieces {
    end = start + piece.size % 40
    var concealed = List<Bool>()
    decoder.push(stream[start..end], block => {
      if piece.is_busy { fail SpeakerBusy {} }
      concealed.push(block.is_concealed)
    }) catch _ {}

    due = List.filled_by(end / 12 - start / 12, n => (start / 12 + n) % 3 == 2)
    expect piece.is_busy or concealed == due
    start = end
  }
}

test "damage before any speech is silent" {
  expect decoded(damaged) == [Block { samples: [0; 640], is_concealed: true }]
}

test "finishing leaves a new decoder" {
  var decoder = Decoder.new(), blocks = List<Block>()
  decoder.push(intact + intact[..3], _ => {})
  decoder.finish(_ => {})
  decoder.push(intact, block => blocks.push(block))
  expect blocks == decoded(intact)
}

// What a packet's segments carry, or none if it's concealed.
type Arrival = Payload?

// The blocks for these packets when nothing is held back.
fn played_as_sent(stream: [Arrival]) -> List<Block> {
  var player = Player {}, blocks = List<Block>()
  for payload in stream { blocks.push(player.block_for(payload)) }
  blocks
}

fn bytes_for(stream: [Arrival]) -> List<u8> {
  stream.flat_map(arrival => if arrival is some(payload) { pack(payload).list() } else { damaged })
}

// A slow model of the limit, which works each packet's out afresh from all those up to it.
fn held_back(stream: [Arrival]) -> List<Arrival> {
  List.filled_by(stream.size, n => {
    payload = try stream[n]
    if not stream[..n].has(none) { return payload }
    levels =
      stream[..n + 1].filter_map(each => each.map(it => max(it.first.level, it.second.level)))
    confirmed = List.filled_by(levels.size - 1, i => min(levels[i], levels[i + 1])).max() else 0
    limit = max(confirmed + 2, 16)
    Payload {
      first: Segment { ..payload.first, level: min(payload.first.level, limit) },
      second: Segment { ..payload.second, level: min(payload.second.level, limit) },
    }
  })
}

test "any packets are played within the limit, in any pieces" (
  stream: [Arrival; 8],
  sizes: [u8; 6],
) {
  expect decoded(bytes_for(stream), sizes.map(size => size % 30))
    == played_as_sent(held_back(stream))
}
