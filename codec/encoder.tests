import ../speech
import ./helpers { Busy, hz_of, pieces_of, tone, with_noise }
import ./plain/encoder as plain

// Pushes the samples in pieces of these sizes, and finishes.
fn encoded(edit encoder: Encoder, samples: [i16], sizes: [Int] = []) -> List<Packet> {
  var packets = List<Packet>()
  for piece in pieces_of(samples, sizes) { encoder.push(piece, packet => packets.push(packet)) }
  encoder.finish(packet => packets.push(packet))
  packets
}

fn encoded_whole(samples: [i16]) -> List<Packet> {
  var encoder = Encoder.new()
  encoded(edit encoder, samples)
}

test "the packets don't depend on how the samples are divided" (sizes: List<u16>) {
  samples = speech.talk(:tenor, 3000, 1).samples
  var encoder = Encoder.new()
  expect encoded(edit encoder, samples, sizes.map(size => Int(size) % 900))
    == encoded_whole(samples)
}

test "the packets are exactly the plain version's" (size: u16) {
  samples = speech.talk(speech.Voice.all[size % 4], 4000, size).samples[4000 - size % 2500..]
  expect encoded_whole(samples) == plain.encode(samples)
}

test "so are those for short sounds between silences" {
  start = each(400, 450, 560, 640)
  samples = List.filled(start, i16(0)) + speech.held_hiss(each(30, 400)) + List.filled(900, i16(0))
  expect encoded_whole(samples) == plain.encode(samples)
}

test "a packet is sent as soon as its lookahead has come" {
  var encoder = Encoder.new(), sent_at = List<Int>()
  for count in 1..=2200 { encoder.push([0], _ => sent_at.push(count)) }
  expect sent_at == [832, 1472, 2112]
}

test "finishing is like going on with silence, and leaves a new encoder" {
  size = each(0, 1, 639, 640, 641, 831, 832, 1280, 1281)
  samples = speech.held_vowel(:had, 120.0, size)
  var encoder = Encoder.new()
  packets = encoded(edit encoder, samples)
  expect packets == encoded_whole(samples + List.filled(900, i16(0)))[..size.ceil_div(640)]
  expect encoded(edit encoder, samples) == packets
}

test "a vowel's packets have its pitch" {
  for sent in encoded_whole(speech.held_vowel(:hod, 150.0, 2560))[..3] {
    expect packet.unpack(sent) is some(payload)
      and (hz_of(quantiser.key_frame(payload.second).pitch) - 150.0).abs() < 1.5
  }
}

test "so do a high voice's, over the hiss of a regulator" {
  said = with_noise(speech.held_vowel(:heed, 440.0, 16_000), share: 0.5, seed: 1)
  for sent in encoded_whole(said)[..24] {
    expect packet.unpack(sent) is some(payload)
      and (hz_of(quantiser.key_frame(payload.second).pitch) - 440.0).abs() < 13.0
  }
}

test "a tone is sent as silence if its root mean square is below about 7" {
  (amplitude, level) = each((9.0, 0), (11.0, 1))
  levels = encoded_whole(tone(amplitude, 500.0, 6400)).flat_map(sent => {
    Payload { first, second } = packet.unpack(sent) else panic("the packet is intact")
    [Int(first.level), Int(second.level)].list()
  })

  expect levels == List.filled(19, level) + [0]
}

test "the encoder carries on after a send has failed" {
  var encoder = Encoder.new()
  expect encoder.push([0; 2000], _ => fail Busy {}) fails Busy {}
  expect encoded(edit encoder, [0; 448]) == encoded_whole([0; 640])
}

test "it also carries on after the first of two last packets has failed" {
  samples = speech.talk(:alto, 3000, 1).samples[1000..]
  var encoder = Encoder.new()
  encoder.push(samples[..700], _ => {})
  expect encoder.finish(_ => fail Busy {}) fails Busy {}
  expect encoder.waiting == 60 and encoded(edit encoder, samples[700..1280]).size == 1
}

test "a finish that failed can be called again, and then leaves a new encoder" {
  samples = speech.held_vowel(:had, 120.0, each(640, 700))
  var encoder = Encoder.new(), rest = List<Packet>()
  encoder.push(samples, _ => {})
  expect encoder.finish(_ => fail Busy {}) fails Busy {}
  encoder.finish(packet => rest.push(packet))
  expect rest == encoded_whole(samples)[1..]
  expect encoded(edit encoder, samples) == encoded_whole(samples)
}
