import random
import ./speech

test "a minute of speech takes 1,200 bits a second" {
  set_time_limit(120s)
  expect 8 * encode(speech.talk(:alto, 60 * sample_rate, 1).samples).size == 60 * 1200
}

test "a whole recording gives what a live link does" (size: u16, piece: u8) {
  samples = speech.talk(:bass, size % 3000, size).samples
  var sender = Encoder.new(), receiver = Decoder.new()
  var bytes = List<u8>(), heard = List<i16>()
  for part in samples.chunks(Int(piece) + 1) { sender.push(part, sent => bytes.extend(sent)) }
  sender.finish(sent => bytes.extend(sent))
  for part in bytes.chunks(piece % 30 + 1) {
    receiver.push(part, block => heard.extend(block.samples))
  }

  expect encode(samples) == bytes
  expect decode(bytes) == Decoded { samples: heard, concealed: [] }
}

test "nothing gives nothing, and silence gives silence" {
  expect encode([]).is_empty() and decode([]) == Decoded { samples: [], concealed: [] }
  expect decode(encode([0; 1280])).samples == [0; 1280]
}

test "decode says which packets it concealed" {
  var bytes = encode(speech.held_vowel(:had, 120.0, 5 * packet_samples))
  bytes[packet_bytes + 3] ^= 1
  decoded = decode(bytes[..bytes.size - 1])
  expect decoded.concealed == [1, 4] and decoded.samples.size == 5 * packet_samples
}

test "any bytes decode to 80 ms for each packet or part of one" (bytes: List<u8>) {
  expect decode(bytes).samples.size == packet_samples * bytes.size.ceil_div(packet_bytes)
}

fn decibels(samples: [i16]) -> F64 {
  10.0 * (F64(samples.sum(sample => Int(sample) * sample) + 1) / F64(samples.size)).log10()
}

test "a sound comes out when it went in" {
  start = each(1000, 1100, 1200, 1300)
  samples =
    List.filled(start, i16(0)) + speech.held_vowel(:had, 200.0, 1600) + List.filled(900, i16(0))
  heard = decode(encode(samples)).samples
  expect (middle_of(heard) - middle_of(samples)).abs() <= 80
}

fn middle_of(samples: [i16]) -> Int {
  var moment = 0, energy = 0
  for i, sample in samples {
    moment += i * sample * sample
    energy += Int(sample) * sample
  }

  moment / energy
}

type Loud = low_square | high_square | noise | clipped_vowel

fn loudest(kind: Loud) -> List<i16> {
  var rng = random.new(5)
  vowel = speech.held_vowel(:hod, 130.0, 3200)
  List.filled_by(3200, i => {
    is_high = match kind {
      :low_square => i / 60 % 2 == 0
      :high_square => i / 2 % 2 == 0
      :noise => rng.below(2) == 0
      :clipped_vowel => vowel[i] > 0
    }

    if is_high { i16(32767) } else { -32768 }
  })
}

// Full scale is 90.3 dB. Clipping the peaks of the made-up waveform loses a little of that.
test "the loudest signals come out loud" {
  heard = decode(encode(loudest(each(Loud.all)))).samples
  expect decibels(heard[640..2560]) > 84.0
}
