// Times both ends on an hour of divers' talk that crosses choppy water. Build it with `stet build`.
//
// It prints a digest of all that was sent and heard, so that two builds can be compared.

import divetalk { Decoder, Encoder }
import io
import random
import ./digest { digest }
import ../speech { Voice }
import ../water

const hour_samples = 3600 * divetalk.sample_rate
const turn_samples = 10 * divetalk.sample_rate

// A sound card hands over 20 ms at a time.
const buffer_samples = 160

// This is about 35 dB below the voices.
const noise_size = 30.0

fn main() -> u8 {
  [argument] = Env.args() else return io.report(2, "usage: hour ROUNDS")
  rounds = argument.to_int() else return io.report(2, "ROUNDS has to be a number")

  said = conversation()
  var encoding = List<Duration>(), decoding = List<Duration>()
  var sent = List<u8>(), heard = List<i16>()
  for _ in 0..rounds {
    encoding.push(time_encoder(said, edit sent))
    arrived = carry(sent)
    decoding.push(time_decoder(arrived, edit heard))
  }

  Console.print("{sent.size} bytes ({digest(sent.map(byte => i16(byte)))}) were sent")
  Console.print("{heard.size} samples ({digest(heard)}) were heard")
  Log.line("at best, encoded in {encoding.min() else 0s} and decoded in {decoding.min() else 0s}")
  0
}

fn conversation() -> List<i16> {
  var said = List<i16>(), rng = random.new(1)
  for turn in 0..hour_samples / turn_samples {
    for sample in speech.talk(Voice.all[turn % Voice.all.size], turn_samples, seed: turn).samples {
      noisy = F64(sample) + noise_size * rng.normal()
      said.push(i16(noisy.round().to_int_clamped(-32768, 32767)))
    }
  }

  said
}

fn time_encoder(said: [i16], edit sent: List<u8>) -> Duration {
  sent.clear()
  start = Clock.monotonic()
  var sender = Encoder.new()
  for buffer in said.chunks(buffer_samples) { sender.push(buffer, packet => sent.extend(packet)) }
  sender.finish(packet => sent.extend(packet))
  Clock.monotonic() - start
}

fn carry(sent: [u8]) -> List<u8> {
  var channel = water.Channel.new(water.choppy, seed: 1)
  channel.carry(sent)
}

fn time_decoder(arrived: [u8], edit heard: List<i16>) -> Duration {
  heard.clear()
  start = Clock.monotonic()
  var receiver = Decoder.new()
  for packet in arrived.chunks(divetalk.packet_bytes) {
    receiver.push(packet, block => heard.extend(block.samples))
  }

  receiver.finish(block => heard.extend(block.samples))
  Clock.monotonic() - start
}
