// Gives a listener an hour each of talk with slips and of noise, and times it. ../long_listen.sh
// builds and runs it.

import divetalk { Listener, packet_bytes }
import random
import ../check { check }
import ../../speech
import ../../water { SlippingChannel, Slips }

const hour_turns = 45_000

fn main() {
  // The lowest voice has the most harmonics. A bit slips about every 40 seconds.
  minute = divetalk.encode(speech.talk(:bass, 60 * divetalk.sample_rate, 9).samples)
  var channel = SlippingChannel.new(Slips { lost: 0.00001, doubled: 0.00001 }, seed: 9)
  talk = channel.carry(minute.repeat(60)) + channel.finish()
  concealed = concealed_in("talk", [talk])
  check(concealed < hour_turns / 100, "the talk was lost")

  // A new talker begins after every byte.
  talkers = talk.map(byte => List.filled(1, byte))
  check(concealed_in("new talkers", talkers) == concealed, "new talkers disturbed the search")

  var rng = random.new(9)
  check(
    concealed_in("noise", [rng.bytes(hour_turns * packet_bytes)]) == hour_turns,
    "noise was played",
  )
}

fn concealed_in(name: Str, talkers: [List<u8>]) -> Int {
  var receiver = Listener.new(), concealed = List<Bool>()
  start = Clock.monotonic()
  for bytes in talkers {
    receiver.begin_talker()
    receiver.push(bytes, block => concealed.push(block.is_concealed))
  }

  receiver.finish(block => concealed.push(block.is_concealed))
  time = Clock.monotonic() - start
  count = concealed.count(is_concealed => is_concealed)
  Console.print("{name}: {count} of {concealed.size} blocks concealed, in {time}")

  check(concealed.size == talkers.sum(bytes => bytes.size).ceil_div(12), "the sound drifted")
  check(time < 20s, "it took more than seconds")
  count
}
