import codec
import crc
import math { tau }
import random
import ./codec/helpers { bits_of, bytes_of, tone, vowel_packets }
import ./quality
import ./speech { Voice, Vowel }
import ./water

fn decibels(samples: [i16]) -> F64 {
  10.0 * (F64(samples.sum(sample => Int(sample) * sample) + 1) / F64(samples.size)).log10()
}

fn middle_of(samples: [i16]) -> Int {
  var moment = 0, energy = 0
  for i, sample in samples {
    moment += i * sample * sample
    energy += Int(sample) * sample
  }

  moment / energy
}

type Loud = low_square | high_square | noise | clipped_vowel

fn loudest(kind: Loud) -> List<i16> {
  var rng = random.new(5)
  vowel = speech.held_vowel(:hod, 130.0, 3200)
  List.filled_by(3200, i => {
    is_high = match kind {
      :low_square => i / 60 % 2 == 0
      :high_square => i / 2 % 2 == 0
      :noise => rng.below(2) == 0
      :clipped_vowel => vowel[i] > 0
    }

    if is_high { i16(32767) } else { -32768 }
  })
}

fn relayed(samples: [i16]) -> List<i16> { decode(encode(samples)).samples }

// A higher voice has fewer harmonics in each band, so their errors average out less.
table allowed_distance_db(voice: Voice) -> F64 {
  :bass or :tenor => 3.8
  :alto           => 4.5
  :child          => 5.0
}

// Any change to what's sent or heard shows in these CRCs.
table pinned_answers(voice: Voice) -> (u32, u32) {
  :bass  => (1315476743, 2957742596)
  :tenor => (3389369358, 2265778244)
  :alto  => (1097710046, 3665004626)
  :child => (2318057436, 449030783)
}

// Sizes and timing

test "a minute of speech takes 1,200 bits a second" {
  set_time_limit(120s)
  expect 8 * encode(speech.talk(:alto, 60 * sample_rate, 1).samples).size == 60 * 1200
}

test "a whole recording gives what a live link does" (size: u16, piece: u8) {
  samples = speech.talk(:bass, size % 3000, size).samples
  var sender = Encoder.new(), receiver = Decoder.new()
  var bytes = List<u8>(), heard = List<i16>()
  for part in samples.chunks(Int(piece) + 1) { sender.push(part, sent => bytes.extend(sent)) }
  sender.finish(sent => bytes.extend(sent))
  for part in bytes.chunks(piece % 30 + 1) {
    receiver.push(part, block => heard.extend(block.samples))
  }

  expect encode(samples) == bytes
  expect decode(bytes) == Decoded { samples: heard, concealed: [] }
}

test "nothing gives nothing, and silence gives silence" {
  expect encode([]).is_empty() and decode([]) == Decoded { samples: [], concealed: [] }
  expect decode(encode([0; 1280])).samples == [0; 1280]
}

test "a tone that's too faint to have a level comes out as silence" {
  expect relayed(tone(9.0, 500.0, 6400)) == [0; 6400]
}

test "any bytes decode to 80 ms for each packet or part of one" (bytes: List<u8>) {
  expect decode(bytes).samples.size == packet_samples * bytes.size.ceil_div(packet_bytes)
}

test "a listener gives 80 ms for each 12 bytes or part of them" (bytes: List<u8>) {
  expect listen(bytes).samples.size == packet_samples * bytes.size.ceil_div(12)
}

test "a sound comes out when it went in" {
  start = each(1000, 1100, 1200, 1300)
  samples =
    List.filled(start, i16(0)) + speech.held_vowel(:had, 200.0, 1600) + List.filled(900, i16(0))
  heard = relayed(samples)
  expect (middle_of(heard) - middle_of(samples)).abs() <= 80
}

// How close the sound is

test "talk keeps its spectrum, loudness and pitch, whether it's quiet or loud" {
  voice = each(Voice.all)
  eighths = each(1, 12)
  said = speech.talk(voice, 10 * sample_rate, 3).samples
    .map(sample => i16((Int(sample) * eighths / 8).clamp(-32768, 32767)))
  report = quality.compare(said, relayed(said)) else panic("talk has speech in it")
  expect report.spectral_distance_db < allowed_distance_db(voice)
  expect report.level_error_db < 1.5
  expect report.pitch_agreement is some(agreement) and agreement > 0.97
}

test "talk from a microphone with an offset is judged by what can be heard of it" {
  offset = each(i16(100), -1000)
  said = speech.talk(:tenor, 80_000, seed: 1).samples.map(sample => sample + offset)
  report = quality.compare(said, relayed(said)) else panic("talk has speech in it")
  expect (report.level_error_db - 0.9).abs() <= 0.15
  expect (report.spectral_distance_db - 3.5).abs() <= 0.15
}

test "each vowel comes out much nearer to itself than to any other" {
  pitch_hz = each(70.0, 120.0, 220.0)
  vowel = each(Vowel.all)
  heard = relayed(speech.held_vowel(vowel, pitch_hz, 2000))
  distances = Vowel.all.map(other => {
    report = quality.compare(speech.held_vowel(other, pitch_hz, 2000), heard)
    report?.spectral_distance_db else panic("a vowel is speech")
  })

  for other, distance in distances {
    expect other == Int(vowel) or distance > 1.5 * distances[Int(vowel)]
  }
}

test "a voice that leaps up an octave is heard at its new pitch" {
  said = speech.held_vowel(:had, 200.0, 2400) + speech.held_vowel(:had, 400.0, 8000)
  expect quality.compare(said[3200..], relayed(said)[3200..])?.pitch_agreement == 1.0
}

test "talk over an engine's rumble keeps its pitch" {
  talk = speech.talk(:bass, 5 * sample_rate, 1).samples
  said = List.filled_by(talk.size, i => {
    rumble = 3000.0 * (tau * 20.0 * F64(i) / 8000.0).sin()
    talk[i] + i16(rumble.to_int_clamped(-3000, 3000))
  })

  report = quality.compare(talk, relayed(said)) else panic("talk has speech in it")
  expect report.pitch_agreement is some(agreement) and agreement > 0.97
}

test "hiss comes out as hiss, with a waveform of its own" {
  said = speech.held_hiss(6400)
  heard = relayed(said)
  expect quality.compare(heard, said) is some(report)
    and report.pitch_agreement is none
    and report.spectral_distance_db < 5.0
  expect decibels(List.filled_by(6400, i => said[i] - heard[i])) > decibels(said)
}

// Full scale is 90.3 dB. Clipping the peaks of the made-up waveform loses a little of that.
test "the loudest signals come out loud" {
  heard = relayed(loudest(each(Loud.all)))
  expect decibels(heard[640..2560]) > 84.0
}

test "a tap is lost at the very start of a stream, and heard where a level is sent" {
  tap = tone(20_000.0, 1000.0, 80)
  expect relayed(tap + List.filled(1200, i16(0))) == [0; 1280]

  said = List.filled(280, i16(0)) + tap + List.filled(920, i16(0))
  expect (decibels(relayed(said)) - decibels(said)).abs() <= 1.5
}

// Damage

test "decode says which packets it concealed" {
  var bytes = encode(speech.held_vowel(:had, 120.0, 5 * packet_samples))
  bytes[packet_bytes + 3] ^= 1
  decoded = decode(bytes[..bytes.size - 1])
  expect decoded.concealed == [1, 4] and decoded.samples.size == 5 * packet_samples
}

test "four scattered wrong bits can pass the check" {
  (last, concealed) = each((16, List<Size>()), (17, [0]))
  var bits = bits_of(vowel_packets(1))
  for at in [0, 4, 11, last] { bits[at] ^= 1 }
  expect last != 16 or codec.hex(bytes_of(bits)) == "c5a858e4864db8d8e4867481"
  expect decode(bytes_of(bits)).concealed == concealed
}

test "a wrong packet that passes its check in stormy water doesn't blast the ear" {
  set_time_limit(120s)
  var channel = water.Channel.new(water.stormy, seed: 21511)
  arrived = channel.carry(encode(speech.talk(:tenor, 160_000, seed: 1).samples))
  expect codec.hex(arrived[118 * packet_bytes..119 * packet_bytes]) == "9432841a02ccfce35c226d2d"

  // As it arrived, it and the fade after it would be 79 and 85 dB. The talk's loudest block is 71.
  heard = decode(arrived)
  expect not heard.concealed.has(118) and heard.concealed.has(119)
  levels = heard.samples.chunks(packet_samples).map(block => decibels(block).round())
  expect levels[118..120] == [65.0, 71.0]
}

// Listening

test "listen says which blocks it concealed" {
  sent = encode(speech.held_vowel(:had, 120.0, 5 * packet_samples))
  expect listen(sent[5..]) == decode(List.filled(24, u8(0)) + sent[24..])
  expect listen(sent[5..sent.size - 1]).concealed == [0, 1, 4]
}

test "a listener plays a stormy dive with no slips just as the decoder does" {
  set_time_limit(120s)
  var channel = water.Channel.new(water.stormy, seed: 21511)
  arrived = channel.carry(encode(speech.talk(:tenor, 160_000, seed: 1).samples))
  expect listen(arrived) == decode(arrived)
}

test "a sender that opens with 80 ms of silence is heard in full, at any bit" {
  sent = encode(List.filled(packet_samples, i16(0)) + speech.held_vowel(:had, 120.0, 1920))
  late = each(1..96)
  heard = listen(bytes_of(List.filled(late, u8(0)) + bits_of(sent)))
  expect heard == decode(List.filled(24, u8(0)) + sent[12..])
}

test "a long silence, whose packets are all the same, isn't found at the wrong place" {
  place = each(1..96)
  var receiver = Listener.new()
  receiver.push(bytes_of(bits_of(encode([0; 6 * packet_samples]))[place..]), _ => {})
  expect receiver.place() == place
}

test "with slips after the water's errors, a listener hears most of what the decoder loses" {
  set_time_limit(120s)
  var channel = water.Channel.new(water.choppy, seed: 1)
  var slipping = water.SlippingChannel.new(water.Slips { lost: 0.0002, doubled: 0.0002 }, seed: 1)
  sent = encode(speech.talk(:tenor, 160_000, seed: 1).samples)
  arrived = slipping.carry(channel.carry(sent)) + slipping.finish()
  expect decode(arrived).concealed.size > 150 and listen(arrived).concealed.size < 50
}

// Exact answers

test "noisy talk through choppy water gives the bytes and the sound that are pinned" {
  voice = each(Voice.all)
  var rng = random.new(2), channel = water.Channel.new(water.choppy, seed: 2)
  said =
    speech.talk(voice, 5 * sample_rate, 2).samples.map(sample => sample + i16(rng.between(-50, 50)))
  sent = encode(said)
  heard = decode(channel.carry(sent)).samples.flat_map(sample => u16.wrap(sample).le_bytes().list())
  expect (crc.crc32(0, sent), crc.crc32(0, heard)) == pinned_answers(voice)
}
