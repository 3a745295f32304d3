// Two made-up divers take turns to talk, through water that gets worse and worse, and then through
// a link that slips. This prints how well each link did, and saves what was said and heard as WAV
// files in the folder that you name.

import divetalk { Decoder, Encoder }
import io
import ../quality
import ../speech { Voice }
import ../water { Conditions, Slips }

const turn_samples = 5 * divetalk.sample_rate

// A sound card might hand over this many samples at a time.
const buffer_samples = 256

fn main() -> u8 {
  [argument] = Env.args() else return io.report(2, "usage: demo FOLDER")
  folder: Path = "{argument}"
  io.make_folders(folder)

  var said = List<i16>()
  for turn, voice in [Voice.tenor, :alto, :tenor, :alto] {
    said.extend(speech.talk(voice, turn_samples, seed: turn).samples)
  }

  io.save("{folder}/said.wav", wav(said))

  clear = Conditions { ..water.calm, burst_starts: 0.0, error_in_quiet: 0.0 }
  links = [
    ("clear", clear),
    ("calm", water.calm),
    ("choppy", water.choppy),
    ("stormy", water.stormy),
  ]
  for (name, conditions) in links {
    call = talk_through(conditions, said)
    io.save("{folder}/{name}.wav", wav(call.heard))
    Console.print("{name.pad_end(7)} {summary(said, call)}")
  }

  Console.print("\ncalm water with slips, heard by each receiving end:")
  arrived = slipped(divetalk.encode(said))
  for (name, decoded) in [
    ("decoder", divetalk.decode(arrived)),
    ("listener", divetalk.listen(arrived)),
  ] {
    io.save("{folder}/slips-{name}.wav", wav(decoded.samples))
    blocks = decoded.samples.size / divetalk.packet_samples
    Console.print(
      "{name.pad_end(8)} {decoded.concealed.size.text().pad_start(3)} of {blocks} blocks concealed"
    )
  }

  0
}

// About one bit slips every two seconds.
fn slipped(sent: [u8]) -> List<u8> {
  var channel = water.Channel.new(water.calm, seed: 1)
  var slipping = water.SlippingChannel.new(Slips { lost: 0.0002, doubled: 0.0002 }, seed: 1)
  slipping.carry(channel.carry(sent)) + slipping.finish()
}

data Call { heard: List<i16> = [], packets: Int = 0, concealed: Int = 0 }

fn talk_through(conditions: Conditions, said: [i16]) -> Call {
  var sender = Encoder.new(), channel = water.Channel.new(conditions, seed: 1)
  var arrived = List<u8>()
  for buffer in said.chunks(buffer_samples) {
    sender.push(buffer, packet => arrived.append(channel.carry(packet)))
  }

  sender.finish(packet => arrived.append(channel.carry(packet)))

  var receiver = Decoder.new(), call = Call {}
  receiver.push(arrived, block => {
    call.heard.extend(block.samples)
    call.packets += 1
    call.concealed += Int(block.is_concealed)
  })

  call
}

fn summary(said: [i16], call: Call) -> Text {
  report = quality.compare(said, call.heard) else panic("the divers said something")
  agreement = report.pitch_agreement else panic("the divers used their voices")
  "{call.concealed}".pad_start(2)
    + " of {call.packets} packets concealed, "
    + "spectrum off by {report.spectral_distance_db.to_fixed(1)} dB, "
    + "pitch right {(100.0 * agreement).to_fixed(0)}% of the time"
}

fn wav(samples: [i16]) -> List<u8> {
  var file = copy "RIFF".bytes
  file.put_le32(u32(36 + 2 * samples.size))
  file.extend("WAVEfmt ")
  file.put_le32(16)  // The size of the format, which follows.
  file.put_le16(1)   // Plain samples
  file.put_le16(1)   // Channels
  file.put_le32(divetalk.sample_rate)
  file.put_le32(2 * divetalk.sample_rate)  // Bytes a second
  file.put_le16(2)                         // Bytes a sample
  file.put_le16(16)                        // Bits a sample
  file.extend("data")
  file.put_le32(u32(2 * samples.size))
  for sample in samples { file.put_le16(u16.wrap(sample)) }
  file
}
