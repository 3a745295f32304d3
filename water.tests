import ./codec/helpers { pieces_of }
import ./divetalk
import ./speech

fn errors(conditions: Conditions, size: Size) -> List<u8> {
  var channel = Channel.new(conditions, 1)
  channel.carry(List.filled(size, u8(0)))
}

// Carries the bytes in pieces of these sizes, and finishes.
fn slipped(bytes: [u8], slips: Slips, seed: Int = 1, sizes: [Int] = []) -> List<u8> {
  var channel = SlippingChannel.new(slips, seed), arrived = List<u8>()
  for piece in pieces_of(bytes, sizes) { arrived.append(channel.carry(piece)) }
  arrived + channel.finish()
}

fn ones_in(bytes: [u8]) -> Int { bytes.sum(byte => byte.count_ones()) }

// Errors

test "errors come at the rate that the conditions give, and in bursts" {
  flipped = errors(stormy, 100_000)

  // A sixth of the bits are in a burst, and half of those are flipped.
  rate = F64(flipped.sum(byte => byte.count_ones())) / 800_000.0
  expect 0.075 < rate < 0.092

  // If they were spread evenly, half of the bytes would have one.
  expect flipped.count(byte => byte != 0) < 20_000
}

test "water with no errors changes nothing" (bytes: List<u8>) {
  var channel = Channel.new(Conditions { ..stormy, error_in_quiet: 0.0, error_in_burst: 0.0 }, 1)
  expect channel.carry(bytes) == bytes
}

test "the errors don't depend on how the bytes are divided" (piece: u8) {
  var channel = Channel.new(stormy, 1), arrived = List<u8>()
  for part in [u8(0); 600].chunks(Int(piece) + 1) { arrived.append(channel.carry(part)) }
  expect arrived == errors(stormy, 600)
}

test "the decoder conceals just the packets that the water damaged" {
  sent = divetalk.encode(speech.talk(:tenor, 160_000, 2).samples)
  var channel = Channel.new(each(calm, choppy, stormy), 4)
  arrived = channel.carry(sent)
  damaged = List.filled_by(250, i => i).filter(i => sent.chunk(i, 12) != arrived.chunk(i, 12))
  expect not damaged.is_empty()
  expect divetalk.decode(arrived).concealed == damaged
}

// Slips

test "with no chance of a slip, bytes arrive unchanged" (bytes: List<u8>, seed: Int) {
  expect slipped(bytes, Slips { lost: 0.0, doubled: 0.0 }, seed) == bytes
}

test "every bit can be doubled" {
  expect slipped([0xa5], Slips { lost: 0.0, doubled: 1.0 }) == [0xcc, 0x33]
}

test "a bit that's lost isn't doubled" (bytes: List<u8>, doubled: Probability) {
  expect slipped(bytes, Slips { lost: 1.0, doubled }).is_empty()
}

test "slips come at the rates that are given, and another seed gives others" {
  (lost, doubled, expected) = each((0.1, 0.0, 0.9), (0.0, 0.1, 1.1), (0.5, 0.2, 0.6))
  sent = List.filled(20_000, u8(0x5a))
  arrived = slipped(sent, Slips { lost, doubled })
  expect (F64(arrived.size) / F64(sent.size) - expected).abs() < 0.005
  expect arrived != slipped(sent, Slips { lost, doubled }, seed: 2)
}

test "the slips don't depend on how the bytes are divided" (
  bytes: List<u8>,
  seed: Int,
  sizes: List<u8>,
) {
  slips = Slips { lost: 0.2, doubled: 0.3 }
  expect slipped(bytes, slips, seed, sizes.map(size => Int(size) % 4))
    == slipped(bytes, slips, seed)
}

test "bits wait until they fill a byte, and finishing fills it with zeros" {
  var channel = SlippingChannel.new(Slips { lost: 0.5, doubled: 0.0 }, 1)
  var counts = Set<Int>()
  for _ in 0..200 {
    expect channel.carry([0xff, 0xff, 0xff]).all(byte => byte == 0xff)
    last = channel.finish()
    count = ones_in(last)
    expect last == if count == 0 { [] } else { [u8(0xff) <<% (8 - count)] }
    expect channel.finish().is_empty()
    counts.add(count)
  }

  expect counts.keys().sorted() == [0, 1, 2, 3, 4, 5, 6, 7]
}

test "slips don't follow the errors of water with the same seed" {
  // Both draw twice for each bit, and this water's second draw flips it.
  conditions = Conditions { ..calm, burst_starts: 0.0, error_in_quiet: 0.01 }
  var channel = SlippingChannel.new(Slips { lost: 0.0, doubled: 0.01 }, 1)
  var flips = 0, slips_too = 0
  for flipped in errors(conditions, 5000) {
    has_slip = ones_in(channel.carry([0xff]) + channel.finish()) > 8
    flips += Int(flipped != 0)
    slips_too += Int(flipped != 0 and has_slip)
  }

  // One byte in 13 has a slip.
  expect flips > 300 and slips_too < flips / 8
}
