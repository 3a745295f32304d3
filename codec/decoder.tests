import ../speech
import ../water
import ./encoder
import ./helpers {
  Busy, Call, a_second_of, at_levels, decoded, decoded_apart, pieces_of, root_mean_square, the_ten,
  vowel_packets, window_at,
}
import ./packet { pack }
import ./pitch

const vowel = Segment {
  pitch: 60,
  voicing: 3,
  level: 24,
  blend: 2,
  shape: [9, 4, 3, 3, 2, 1, 2, 0, 1, 0, 1, 0],
}

const intact = pack(Payload { first: vowel, second: vowel }).list()
const damaged = [intact[0] ^ 0x10] + intact[1..]

// A new decoder's blocks for a whole stream, which it gets in pieces of these sizes.
fn decoded_bytes(bytes: [u8], sizes: [Int] = []) -> List<Block> {
  var decoder = Decoder.new(), blocks = List<Block>()
  for piece in pieces_of(bytes, sizes) { decoder.push(piece, block => blocks.push(block)) }
  decoder.finish(block => blocks.push(block))
  blocks
}

// What a packet's segments carry, or none if it's concealed.
type Arrival = Payload?

// The blocks for these packets when nothing is held back.
fn played_as_sent(stream: [Arrival]) -> List<Block> {
  var player = Player {}, blocks = List<Block>()
  for payload in stream { blocks.push(player.block_for(payload)) }
  blocks
}

fn bytes_for(stream: [Arrival]) -> List<u8> {
  stream.flat_map(arrival => if arrival is some(payload) { pack(payload).list() } else { damaged })
}

// A slow model of the limit, which works each packet's out afresh from all those up to it.
fn held_back(stream: [Arrival]) -> List<Arrival> {
  List.filled_by(stream.size, n => {
    payload = try stream[n]
    if not stream[..n].has(none) { return payload }
    levels =
      stream[..n + 1].filter_map(each => each.map(it => max(it.first.level, it.second.level)))
    confirmed = List.filled_by(levels.size - 1, i => min(levels[i], levels[i + 1])).max() else 0
    limit = max(confirmed + 2, 16)
    Payload {
      first: Segment { ..payload.first, level: min(payload.first.level, limit) },
      second: Segment { ..payload.second, level: min(payload.second.level, limit) },
    }
  })
}

// Reads levels such as "20 10,31 X". A number is a packet with both segments at that level, a
// pair gives each its own, and X fails its check. The other codes are those of `codes`.
fn with_levels(
  words: Str,
  codes: Payload = Payload { first: vowel, second: vowel },
) -> List<Arrival> {
  words.words().map(word => {
    if word == "X" { return none }
    (first, second) = word.cut(',')
    Payload {
      first: at_level(codes.first, first),
      second: at_level(codes.second, second else first),
    }
  })
}

fn at_level(segment: Segment, word: Str) -> Segment {
  Segment { ..segment, level: u8(word.to_int() else panic("a level is a number")) }
}

// Each is a stream as it arrives, and as it's played.
const limit_cases: List<(Text, Text)> = [
  // Nothing is held back until a packet has been concealed.
  ("5 31 0 31", "5 31 0 31"),
  ("5 31 X 0 31", "5 31 X 0 16"),
  // The limit is two above the confirmed level, and each segment is held to it by itself.
  ("20 20 X 10,31 X 20", "20 20 X 10,22 X 20"),
  ("20 20 X 22", "20 20 X 22"),
  ("20 20 X 23", "20 20 X 22"),
  ("20,3 3,20 X 0 0 31", "20,3 3,20 X 0 0 22"),
  // A real shout comes through, but one wrong packet doesn't open the way for another.
  ("20 20 X 31 X 31 31", "20 20 X 22 X 31 31"),
  ("20 20 X 31 20 31", "20 20 X 22 20 22"),
  // The limit is never below 16.
  ("X 31", "X 16"),
  ("X 0 0 16", "X 0 0 16"),
  // This is what a listener finds if it joins in the middle of a shout.
  ("X X 31 31 31", "X X 16 31 31"),
]

// Dividing the bytes

test "the sound doesn't depend on how the bytes are divided" (payload: Payload, sizes: List<u8>) {
  bytes = concat([intact, damaged, pack(payload), intact[..5]])
  expect decoded_bytes(bytes, sizes.map(size => Int(size) % 15)) == decoded_bytes(bytes)
}

// Concealing a packet

test "damaged packets carry on at the same pitch, and fade by 12 dB each" {
  blocks = decoded_bytes(concat([intact, damaged, damaged]))
  expect blocks.map(block => block.is_concealed) == [false, true, true]
  expect pitch.estimate(window_at(blocks[1].samples, 320), none) is some(found)
    and (found - 6 * 60).abs() <= 2

  levels = blocks.map(block => root_mean_square(block.samples[320..]))
  expect 0.3 < levels[1] / levels[0] < 0.4 and 0.23 < levels[2] / levels[1] < 0.27
}

test "even the loudest sound fades to silence" {
  loudest = Segment { ..vowel, level: 31, voicing: each(u8(0), 3) }
  blocks =
    decoded_bytes(pack(Payload { first: loudest, second: loudest }).list() + damaged.repeat(9))
  expect blocks[9].samples == [0; 640]
}

test "damage before any speech is silent" {
  expect decoded_bytes(damaged) == [Block { samples: [0; 640], is_concealed: true }]
}

test "a packet after damage is decoded as if there had been none" {
  lost = each(1, 2, 12)
  blocks = decoded_bytes(concat([intact, damaged.repeat(lost), intact]))
  clean = decoded_bytes(intact.repeat(2))
  expect not blocks[lost + 1].is_concealed

  // The first half of it is the way back from the fade, and its phases may differ.
  (heard, meant) = (blocks[lost + 1].samples, clean[1].samples)
  expect (root_mean_square(heard[320..]) / root_mean_square(meant[320..]) - 1.0).abs() < 0.1
  expect pitch.estimate(window_at(heard, 448), none) is some(found) and (found - 6 * 60).abs() <= 2
}

test "a packet that's lost or cut short sounds like a damaged one" {
  expected = decoded_bytes(concat([intact, damaged, intact]))
  expect decoded_bytes(intact + intact[..each(1, 11)]) == expected[..2]

  var decoder = Decoder.new(), blocks = List<Block>()
  decoder.push(intact + intact[..each(0, 7)], block => blocks.push(block))
  blocks.push(decoder.skip_packet())
  decoder.push(intact, block => blocks.push(block))
  expect blocks == expected
}

// The limit after damage

test "a segment above the limit is played as if it had been sent at the limit" {
  (arrived, played) = each(limit_cases)
  expect decoded_bytes(bytes_for(with_levels(arrived))) == played_as_sent(with_levels(played))
}

test "a segment that's held back keeps its other codes" (codes: Payload, choice: u8) {
  (arrived, played) = limit_cases[choice % limit_cases.size]
  expect decoded_bytes(bytes_for(with_levels(arrived, codes)))
    == played_as_sent(with_levels(played, codes))
}

test "a skipped packet starts the limit as a damaged one does" {
  (arrived, played) = each(limit_cases)
  var decoder = Decoder.new(), blocks = List<Block>()
  for arrival in with_levels(arrived) {
    if arrival is some(payload) {
      decoder.push(pack(payload), block => blocks.push(block))
    } else {
      blocks.push(decoder.skip_packet())
    }
  }

  expect blocks == played_as_sent(with_levels(played))
}

test "the wrong packet of a stormy dive is played with the levels 12 and 25" {
  set_time_limit(120s)
  var channel = water.Channel.new(water.stormy, seed: 21511)
  sent = encoder.encode_whole(speech.talk(:tenor, 160_000, seed: 1).samples)
  bytes = channel.carry(sent[..120 * packet_bytes])
  stream = List.filled_by(120, n => {
    var arrived: Packet = [0; packet_bytes]
    arrived[..].copy_from(bytes[n * packet_bytes..(n + 1) * packet_bytes])
    unpack(arrived)
  })

  played = held_back(stream)
  expect stream[118] is some(wrong) and (wrong.first.level, wrong.second.level) == (12, 31)
  expect played[118] is some(held) and (held.first.level, held.second.level) == (12, 25)
  expect decoded_bytes(bytes) == played_as_sent(played)
}

test "any packets are played within the limit, in any pieces" (
  stream: [Arrival; 8],
  sizes: [u8; 6],
) {
  expect decoded_bytes(bytes_for(stream), sizes.map(size => Int(size) % 30))
    == played_as_sent(held_back(stream))
}

// A new talker

test "a new talker is played as a new decoder would play them" {
  ten = the_ten()
  expect decoded("1 2 3 / 4 5", ten) == decoded_apart("1 2 3 / 4 5", ten)
  expect decoded("1 2 3 / / 4 5", ten) == decoded_apart("1 2 3 / 4 5", ten)
  expect decoded("/ 1 2 3", ten) == decoded("1 2 3", ten)
  expect decoded("1 2 3 4 5", ten) != decoded_apart("1 2 3 / 4 5", ten)
}

test "a new talker's lost packets aren't filled in with the last one's voice" {
  ten = the_ten()
  blocks = decoded(each("1 2 3 / X X 4", "1 2 3 / S S 4"), ten)
  expect blocks == decoded_apart("1 2 3 / X X 4", ten)
  expect blocks[3..5].all(block => block == Block { samples: [0; 640], is_concealed: true })
}

test "bytes that are waiting start the new talker's first packet" {
  ten = the_ten()
  (rest, expected) = each((79, "1 2 3 / 4 5 6 7 8 9 10"), (0, "1 2 3 / X"))
  var decoder = Decoder.new(), blocks = List<Block>()
  decoder.push(ten[..41], block => blocks.push(block))
  decoder.begin_talker()
  decoder.push(ten[41..41 + rest], block => blocks.push(block))
  decoder.finish(block => blocks.push(block))
  expect blocks == decoded_apart(expected, ten)
}

test "if a diver stops inside a packet, the next is only heard if that packet is skipped" {
  skips = each(false, true)
  var decoder = Decoder.new(), blocks = List<Block>()
  decoder.push(a_second_of(:tenor)[..41], block => blocks.push(block))
  if skips { blocks.push(decoder.skip_packet()) }
  decoder.begin_talker()
  decoder.push(a_second_of(:alto), block => blocks.push(block))
  decoder.finish(block => blocks.push(block))

  concealed = blocks.map(block => block.is_concealed)
  expect concealed == List.filled_by(17, n => if skips { n == 3 } else { n >= 3 })
  expect skips or blocks[3..].all(block => block.samples == [0; 640])
}

test "one diver's shout doesn't raise the next one's limit" {
  loud = at_levels(the_ten(), [31; 3])
  blocks = decoded("1 2 / X 3", loud)
  expect blocks == decoded_apart("1 2 / X 3", loud)
  expect blocks[2..] == decoded("X 3", at_levels(loud, [16; 3]))
}

test "a new talker doesn't turn the limit on or off" {
  (earlier, arrived, played) = each(
    ("5 5", "31 0 31", "31 0 31"),
    ("X", "31 31", "16 31"),
    ("31 31 X 31", "31 0 31", "16 0 16"),
    ("20 X 20", "16 20 31", "16 18 22"),
  )

  var decoder = Decoder.new(), blocks = List<Block>()
  decoder.push(bytes_for(with_levels(earlier)), _ => {})
  for _ in 0..each(1, 2) { decoder.begin_talker() }
  decoder.push(bytes_for(with_levels(arrived)), block => blocks.push(block))
  expect blocks == played_as_sent(with_levels(played))
}

test "telling a decoder that has just finished changes nothing" {
  var decoder = Decoder.new(), blocks = List<Block>()
  decoder.push(damaged + intact[..3], _ => {})
  decoder.finish(_ => {})
  decoder.begin_talker()
  decoder.push(intact, block => blocks.push(block))
  expect blocks == decoded_bytes(intact)
}

test "any talkers are played afresh and within the limit, in any pieces" (
  stream: [Arrival; 8],
  sizes: [u8; 3],
  piece_size: u8,
) {
  bytes = bytes_for(stream)
  var decoder = Decoder.new(), start = 0
  for size in sizes {
    end = start + size % 33
    var blocks = List<Block>()
    for piece in bytes[start..end].chunks(piece_size % 30 + 1) {
      decoder.push(piece, block => blocks.push(block))
    }

    // All that's left of the earlier talkers is whether any packet was concealed.
    damage: List<Arrival> = if stream[..start / 12].has(none) { [none] } else { [] }
    played = held_back(damage + stream[start / 12..end / 12])
    expect blocks == played_as_sent(played[damage.size..])

    decoder.begin_talker()
    start = end
  }
}

// A `play` that fails

test "packets still decode after a play has failed" {
  bytes = intact.repeat(4)
  var decoder = Decoder.new(), blocks = List<Block>()
  expect decoder.push(bytes[..16], _ => fail Busy {}) fails Busy {}
  decoder.push(bytes[16..], block => blocks.push(block))
  expect blocks.map(block => block.is_concealed) == [false, false, false]
}

test "whichever calls fail, the others play the packets that they complete" (calls: [Call; 6]) {
  // Every packet is different, and every third one is damaged.
  var stream = List<u8>()
  for n in 0..20 {
    sent = pack(Payload { first: vowel, second: Segment { ..vowel, pitch: u8(n) } })
    stream.extend(if n % 3 == 2 { damaged } else { sent.list() })
  }

  var decoder = Decoder.new(), start = 0
  for call in calls {
    (end, accepted) = (start + call.size % 40, call.accepted % 5)
    if call.begins_talker { decoder.begin_talker() }

    var concealed = List<Bool>()
    decoder.push(stream[start..end], block => {
      if concealed.size == accepted { fail Busy {} }
      concealed.push(block.is_concealed)
    }) catch _ {}

    due = List.filled_by(end / 12 - start / 12, n => (start / 12 + n) % 3 == 2)
    expect concealed == due.first_items(accepted)
    start = end
  }
}

test "the packet whose play failed counts toward the limit, and those left out don't" {
  (refused, later, played) =
    each(("20 X", "31", "20 31"), ("20 31 31", "X 31", "20 X 22"), ("X 31 31", "31", "X 16"))

  var decoder = Decoder.new(), blocks = List<Block>()
  expect decoder.push(bytes_for(with_levels(refused)), _ => fail Busy {}) fails Busy {}
  decoder.push(bytes_for(with_levels(later)), block => blocks.push(block))
  expect blocks == played_as_sent(with_levels(played))[1..]
}

// Finishing

test "finishing leaves a new decoder" {
  var decoder = Decoder.new(), blocks = List<Block>()
  decoder.push(intact + intact[..3], _ => {})
  decoder.finish(_ => {})
  decoder.push(intact, block => blocks.push(block))
  expect blocks == decoded_bytes(intact)
}

test "finishing forgets the damage, the confirmed level and the last packet's level" {
  (earlier, arrived, played) = each(("25 25 X", "31", "31"), ("25 25", "X 31", "X 16"))
  var decoder = Decoder.new(), blocks = List<Block>()
  decoder.push(bytes_for(with_levels(earlier)), _ => {})
  decoder.finish(_ => {})
  decoder.push(bytes_for(with_levels(arrived)), block => blocks.push(block))
  expect blocks == played_as_sent(with_levels(played))
}

test "finishing leaves a new decoder even if its play fails" {
  var decoder = Decoder.new(), offered = List<Bool>(), blocks = List<Block>()
  decoder.push(vowel_packets(2)[..17], _ => {})
  expect decoder.finish(block => {
    offered.push(block.is_concealed)
    fail Busy {}
  }) fails Busy {}

  loud = at_levels(vowel_packets(1), [31])
  decoder.push(loud, block => blocks.push(block))
  expect offered == [true] and blocks == decoded("1", loud)
}
