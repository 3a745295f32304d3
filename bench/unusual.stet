// Times both ends on input that's unlike bench/hour.stet's, and prints digests to compare builds
// by.

import divetalk { Decoder, Encoder }
import math { tau }
import random
import ./digest { digest }
import ../speech

const five_minutes = 300 * divetalk.sample_rate

type Signal =
  | silence
  | faint_noise
  | loudest_noise
  | clean_talk
  | clipped_talk
  | hum
  | sweep
  | clicks
  | drift

fn main() {
  for signal in Signal.all {
    said = samples_of(signal)
    start = Clock.monotonic()
    sent = divetalk.encode(said)
    middle = Clock.monotonic()
    heard = divetalk.decode(sent).samples
    Log.line("{signal}: encoded in {middle - start}, decoded in {Clock.monotonic() - middle}")
    Console.print("{signal}: {digest(sent.map(byte => i16(byte)))} {digest(heard)}")
  }

  time_tiny_calls()
}

fn samples_of(signal: Signal) -> List<i16> {
  var rng = random.new(4)
  talk = speech.talk(:bass, five_minutes, 4).samples
  List.filled_by(five_minutes, i => {
    time = F64(i) / 8000.0
    value = match signal {
      :silence => 0.0
      :faint_noise => rng.normal()
      :loudest_noise => if rng.chance(0.5) { 32767.0 } else { -32768.0 }
      :clean_talk => F64(talk[i])
      :clipped_talk => 50.0 * F64(talk[i])
      :hum => 20_000.0 * (tau * 61.0 * time).sin()
      :sweep => 9000.0 * (tau * 7.0 * time * time).sin()
      :clicks => if i % 401 == 0 { 32767.0 } else { 0.0 }
      :drift => 30_000.0 * (tau * time).sin()
    }

    i16(value.round().to_int_clamped(-32768, 32767))
  })
}

// Each call is one sample long, from new ends.
fn time_tiny_calls() {
  var heard = List<i16>()
  start = Clock.monotonic()
  for call in 0..10_000 {
    var sender = Encoder.new(), receiver = Decoder.new()
    sender.push([i16(3 * call)], _ => {})
    sender.finish(packet => receiver.push(packet, block => heard.push(block.samples[100])))
  }

  Log.line("tiny: {(Clock.monotonic() - start) / 10_000} a call")
  Console.print("tiny: {digest(heard)}")
}
