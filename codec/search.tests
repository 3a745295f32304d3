import random
import ./helpers { any_packet, bits_of, bytes_of, checked, vowel_packets }
import ./packet { Payload, pack }

// The packet for each turn, and the place after each whole one.
data Found { packets: List<Packet> = [], places: List<Int?> = [] }

fn searched(bytes: [u8]) -> Found {
  var search = Search.new(), found = Found {}
  for byte in bytes {
    found.packets.push(search.add(byte)?.packet else continue)
    found.places.push(search.place())
  }

  if search.finish() is some(last) { found.packets.push(last.packet) }
  found
}

// A slow model of the search, which has all of the stream's bits at once.
fn modeled(bytes: [u8]) -> Found {
  bits = bits_of(bytes)
  var found = Found {}, place: Int? = 0, concealed = 0
  for turn in 1..=bytes.size.ceil_div(12) {
    passes = List.filled_by(96, p => p).filter(p => passing(bits, 96 * turn - p) is not none)
    moves = passes.filter(p => concealed > 0 and passing(bits, 96 * (turn - 1) - p) is not none)
    chosen =
      passes.first_where(p => p == place) else moves.min_by(p => (level_at(bits, 96 * turn - p), p))
    if chosen is some(p) {
      (place, concealed) = (p, 0)
      found.packets.push(passing(bits, 96 * turn - p) else panic("it passed"))
    } else {
      concealed += 1
      if concealed == 25 { place = none }
      found.packets.push([0; 12])
    }

    if 12 * turn <= bytes.size { found.places.push(place) }
  }

  found
}

// The 96 bits that end there, if they all arrived and they pass the check.
fn passing(bits: [u8], end: Int) -> Packet? {
  var packet = [u8(0); 12]
  packet[..].copy_from(bytes_of(try bits.slice(end - 96, end)))
  if unpack(packet) is none { none } else { packet }
}

fn level_at(bits: [u8], end: Int) -> u8 {
  packet = passing(bits, end) else panic("it passed")
  Payload { first, second } = unpack(packet) else panic("it passed")
  max(first.level, second.level)
}

type Event = talk | steady_sound | lost_bits | extra_bits | wrong_bit | dead_link

test "the search agrees with a slow model, whatever happens to the stream" (
  events: [(Event, u8); 6],
  seed: Int,
) {
  var rng = random.new(seed), bits = List<u8>()
  for (event, size) in events {
    for _ in 0..size % 4 { bits.extend(bits_of(any_packet(edit rng))) }
    match event {
      :talk => {}
      :steady_sound => {
        start = bits.size
        bits.extend(bits_of(vowel_packets(5))[rng.below(96)..])
        for _ in 0..rng.below(3) { bits[rng.between(start, bits.size - 1)] ^= 1 }
      }
      :lost_bits => bits.truncate(max(bits.size - rng.below(96), 0))
      :extra_bits => for _ in 0..rng.below(96) { bits.push(u8(rng.below(2))) }
      :wrong_bit => if not bits.is_empty() { bits[rng.below(bits.size)] ^= 1 }
      :dead_link => bits.grow_by(96 * rng.between(22, 25), 0)
    }
  }

  expect searched(bytes_of(bits)) == modeled(bytes_of(bits))
}

test "packets are found at every bit" {
  var rng = random.new(1)
  sent = List.filled_by(4, _ => any_packet(edit rng))
  place = each(1..96)
  found = searched(bytes_of(bits_of(sent.flat_map(packet => packet.list()))[place..]))
  expect found.packets == [failed_packet, failed_packet, sent[2], sent[3]]
  expect found.places[2] == place
}

test "bits from before the stream don't count, even if zeros would do for them" (payload: Payload) {
  var packet = pack(payload)
  packet[0] = 0
  expect searched(checked(packet).list().repeat(3)[1..]).packets[..2] == [failed_packet; 2]
}

test "nor do bits from after it, even if zeros or the last turn's would do" {
  var rng = random.new(1), packet = any_packet(edit rng)
  while packet[11] != 0 { packet = any_packet(edit rng) }
  expect searched(packet[..11]).packets == [failed_packet]
  expect searched(packet.list() + packet[..11]).packets == [packet, failed_packet]
}
