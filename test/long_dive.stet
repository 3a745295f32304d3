// Sends five minutes each of talk and of the loudest noise through both ends, and times them.

import divetalk
import random
import ./check { check }
import ../quality
import ../speech

const five_minutes = 300 * divetalk.sample_rate

fn main() {
  // The lowest voice has the most harmonics, and noise has the most sinusoids of all.
  talk = speech.talk(:bass, five_minutes, 9).samples
  var rng = random.new(9)
  noise = List.filled_by(five_minutes, _ => if rng.chance(0.5) { i16(32767) } else { -32768 })

  // The codec mustn't drift, so the last ten seconds have to be as good as any.
  ending = five_minutes - 10 * divetalk.sample_rate
  for (name, said, allowed_db) in [("talk", talk, 3.8), ("noise", noise, 5.0)] {
    start = Clock.monotonic()
    bytes = divetalk.encode(said)
    middle = Clock.monotonic()
    heard = divetalk.decode(bytes)
    end = Clock.monotonic()
    Console.print("{name}: encoded in {middle - start}, and decoded in {end - middle}")

    check(8 * bytes.size == 300 * 1200, "the stream isn't 1,200 bits a second")
    check(heard.samples.size == five_minutes and heard.concealed.is_empty(), "packets were lost")
    report = quality.compare(said[ending..], heard.samples[ending..])
    check(report is some(last) and last.spectral_distance_db < allowed_db, "the ending is spoiled")
    check(end - start < 20s, "it took more than seconds")
  }
}
