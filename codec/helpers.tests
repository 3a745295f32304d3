// What the tests of several modules share.

import codec
import math { tau }
import random
import ../speech { Voice }
import ./decoder { Block, Decoder }
import ./encoder
import ./frame { Pitch, Window, window_samples }
import ./packet { Packet, Payload, Segment, pack, unpack }

// Sounds

pub fn window_at(samples: [i16], middle: Int) -> Window {
  var window = [i16(0); window_samples]
  window[..].copy_from(samples[middle - window_samples / 2..middle + window_samples / 2])
  window
}

// A sine wave that starts at 0.
pub fn tone(amplitude: F64, hz: F64, size: Size) -> List<i16> {
  List.filled_by(size, i => {
    i16((amplitude * (tau * hz * F64(i) / 8000.0).sin()).round().to_int_clamped(-32768, 32767))
  })
}

pub fn hz_of(pitch: Pitch) -> F64 { 60.0 * (F64(pitch) / 256.0).exp2() }

pub fn root_mean_square(samples: [i16]) -> F64 {
  (F64(samples.sum(sample => Int(sample) * sample)) / F64(samples.size)).sqrt()
}

// Adds white noise whose root mean square is this share of the samples'.
pub fn with_noise(samples: [i16], share: F64, seed: Int) -> List<i16> {
  var rng = random.new(seed)
  spread = share * root_mean_square(samples)
  samples.map(sample => i16((F64(sample) + spread * rng.normal()).to_int_clamped(-32768, 32767)))
}

// Kinds of sound that try a pitch search in different ways.
pub type Sound = talk | noise | tones | square | clicks | ramp

// Returns a window of that sound, whose loudness is anything from the faintest to clipped. Part of
// it may be much quieter than the rest, or silent, and it may have an offset.
pub fn any_window(sound: Sound, edit rng: random.Rng) -> Window {
  period = 4.0 + 150.0 * rng.float()
  talk = if sound is :talk {
    speech.talk(Voice.all[rng.below(4)], 1800, rng.below(1000)).samples
  } else {
    []
  }

  gain = (17.0 * rng.float()).exp2()
  hushed_gain = [gain, gain, gain / 300.0, 0.0][rng.below(4)]
  (edge, starts_hushed) = (rng.below(window_samples), rng.chance(0.5))
  offset = [0, 0, 1, -30_000][rng.below(4)]
  samples = List.filled_by(window_samples, i => {
    angle = tau * F64(i) / period
    value = match sound {
      :talk => F64(talk[1400 + i]) / 8000.0
      :noise => rng.normal()
      :tones => angle.sin() + (3.0 * angle).sin() + 0.5 * rng.normal()
      :square => F64(i / (period.to_int_clamped(4, 154) / 2) % 2) - 0.5
      :clicks => F64(Int(i % period.to_int_clamped(4, 154) == 0))
      :ramp => (angle / 100.0).sin()
    }

    scaled = value * if (i < edge) == starts_hushed { hushed_gain } else { gain }
    i16((F64(offset) + scaled).round().to_int_clamped(-32768, 32767))
  })

  window_at(samples, window_samples / 2)
}

// Bits and packets

pub fn zeros(count: Size) -> List<u8> { List.filled(count, u8(0)) }

// Each byte's bits, from the highest.
pub fn bits_of(bytes: [u8]) -> List<u8> {
  bytes.flat_map(byte => List.filled_by(8, at => (byte >> (7 - at)) & 1))
}

// The last byte is filled out with zeros.
pub fn bytes_of(bits: [u8]) -> List<u8> {
  bits.chunks(8).map(chunk => {
    var byte = u8(0)
    for at, bit in chunk { byte |= bit << (7 - at) }
    byte
  })
}

// The first ten packets of 20 seconds of the tenor's talk.
pub fn the_ten() -> List<u8> {
  copy encoder.encode_whole(speech.talk(:tenor, 160_000, seed: 1).samples)[..120]
}

// The 13 packets of one second of talk.
pub fn a_second_of(voice: Voice) -> List<u8> {
  encoder.encode_whole(speech.talk(voice, 8000, seed: 1).samples)
}

// The first few of these packets with both segments at these levels, and their checks made right.
pub fn at_levels(packets: [u8], levels: [u8]) -> List<u8> {
  var changed = List<u8>()
  for n, level in levels {
    var packet: Packet = [0; 12]
    packet[..].copy_from(packets.chunk(n, 12))
    Payload { first, second } = unpack(packet) else panic("the packet is intact")
    changed.extend(pack(Payload {
      first: Segment { ..first, level },
      second: Segment { ..second, level },
    }))
  }

  changed
}

// One packet of a held vowel, over and over. These bits pass the check at a second place too.
pub fn vowel_packets(count: Size) -> List<u8> {
  (codec.from_hex("4db8d8e4864db8d8e4867481") else panic("it's hex")).repeat(count)
}

pub fn any_packet(edit rng: random.Rng) -> Packet {
  var packet = [u8(0); 12]
  for edit byte in packet { byte = u8(rng.below(256)) }
  checked(packet)
}

// Makes the packet's check right.
pub fn checked(packet: Packet) -> Packet {
  var sum = u16(0xffff), mended = packet
  for bit in bits_of(packet[..10]) {
    sum = (sum <<% 1) ^ if sum >> 15 != u16(bit) { 0x1021 } else { 0 }
  }

  mended.store_be16(10, sum)
  mended
}

// Calls

// Divides the items into pieces of these sizes, and then one of whatever is left.
pub fn pieces_of<T: Plain>(items: [T], sizes: [Int]) -> List<List<T>> {
  var pieces = List<List<T>>(), rest = items
  for size in sizes {
    piece = rest.first_items(size)
    pieces.push(copy piece)
    rest = rest[piece.size..]
  }

  pieces + [copy rest]
}

// What a `send` or a `play` fails with.
pub data Busy {}

// One call of `push`, whose `play` fails once it has accepted so many blocks.
pub data Call { size: u8, accepted: u8, begins_talker: Bool }

// A decoder's blocks for a script of packets

// The bytes for a script such as "1 X 3". A number picks that one of `packets`, counting from 1,
// and X fails its check.
pub fn picked(script: Str, packets: [u8]) -> List<u8> {
  script.words().list().flat_map(word => {
    if word.to_int() is some(n) { copy packets.chunk(n - 1, 12) } else { zeros(12) }
  })
}

// One decoder's blocks for such a script. It may also have an S, which skips a packet, and a /,
// which begins a new talker.
pub fn decoded(script: Str, packets: [u8]) -> List<Block> {
  var decoder = Decoder.new(), blocks = List<Block>()
  for word in script.words() {
    match word {
      "/" => decoder.begin_talker()
      "S" => blocks.push(decoder.skip_packet())
      else => decoder.push(picked(word, packets), block => blocks.push(block))
    }
  }

  blocks
}

// The same script's blocks if a new decoder takes over at each /.
pub fn decoded_apart(script: Str, packets: [u8]) -> List<Block> {
  script.split('/').list().flat_map(talker => decoded(talker, packets))
}
