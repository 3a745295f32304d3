import ./divetalk
import ./speech

fn errors(conditions: Conditions, size: Size) -> List<u8> {
  var channel = Channel.new(conditions, 1)
  channel.carry(List.filled(size, u8(0)))
}

test "errors come at the rate that the conditions give, and in bursts" {
  flipped = errors(stormy, 100_000)

  // A sixth of the bits are in a burst, and half of those are flipped.
  rate = F64(flipped.sum(byte => byte.count_ones())) / 800_000.0
  expect 0.075 < rate < 0.092

  // If they were spread evenly, half of the bytes would have one.
  expect flipped.count(byte => byte != 0) < 20_000
}

test "water with no errors changes nothing" (bytes: List<u8>) {
  var channel = Channel.new(Conditions { ..stormy, error_in_quiet: 0.0, error_in_burst: 0.0 }, 1)
  expect channel.carry(bytes) == bytes
}

test "the errors don't depend on how the bytes are divided" (piece: u8) {
  var channel = Channel.new(stormy, 1), arrived = List<u8>()
  for part in [u8(0); 600].chunks(Int(piece) + 1) { arrived.append(channel.carry(part)) }
  expect arrived == errors(stormy, 600)
}

test "the decoder conceals just the packets that the water damaged" {
  sent = divetalk.encode(speech.talk(:tenor, 160_000, 2).samples)
  var channel = Channel.new(each(calm, choppy, stormy), 4)
  arrived = channel.carry(sent)
  damaged = List.filled_by(250, i => i).filter(i => sent.chunk(i, 12) != arrived.chunk(i, 12))
  expect not damaged.is_empty()
  expect divetalk.decode(arrived).concealed == damaged
}
