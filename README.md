# divetalk
Divers who talk through the water have so few bits that their speech has to travel as a description. This package turns speech into 1,200 bits a second, and turns those bits back into speech, even when the water has damaged them. It sends the voice's pitch, loudness and spectral shape, so the sound stays close though the waveform differs.

Both ends use only integers, and neither allocates. The package can also make up speech, simulate the water and measure the result. It hasn't been tried on recorded speech, or judged by ear.

## Sending and receiving speech
Add this folder to your project with `stet add DIR sea/divetalk`. Samples are 16-bit mono, at 8,000 a second. An Encoder makes a *packet* of 12 bytes for each 80 ms, and the receiving end plays a *block* of 640 samples for each packet. If a packet is damaged, its block is *concealed*, which means that the last sound fades on in its place.

This program sends ten seconds of talk through choppy water. Save it as src/main.stet, and run `stet run src/main.stet`.

```stet
import sea/divetalk { Decoder, Encoder }
import sea/divetalk/speech
import sea/divetalk/water

fn main() {
  said = speech.talk(:tenor, 80_000, seed: 1).samples
  var sender = Encoder.new(), receiver = Decoder.new()
  var channel = water.Channel.new(water.choppy, seed: 1), arrived = List<u8>()

  // Push samples and bytes in pieces of any size, as they come.
  sender.push(said, packet => arrived.extend(channel.carry(packet)))
  sender.finish(packet => arrived.extend(channel.carry(packet)))

  var heard = List<i16>()
  receiver.push(arrived, block => heard.extend(block.samples))
  receiver.finish(block => heard.extend(block.samples))
  Console.print("{arrived.size} bytes became {heard.size} samples")  // 1500 and 80000
}
```

An Encoder sends each packet once 24 ms more have come, and `finish` sends what's left. Each block's `is_concealed` says whether it was made up. For a whole recording, `divetalk.encode`, `decode` and `listen` do the same in one call each. Your first `stet release` takes a few minutes, since it proves the codec's claims again.

To hear the codec, run `stet run demo/main.stet -- tmp/dive` in this folder. That saves a conversation as WAV files, as it was said and as it arrived, and prints:

    clear    0 of 250 packets concealed, spectrum off by 3.6 dB, pitch right 100% of the time
    calm     2 of 250 packets concealed, spectrum off by 3.6 dB, pitch right 100% of the time
    choppy  14 of 250 packets concealed, spectrum off by 4.1 dB, pitch right 97% of the time
    stormy  89 of 250 packets concealed, spectrum off by 8.4 dB, pitch right 83% of the time

    calm water with slips, heard by each receiving end:
    decoder  224 of 250 blocks concealed
    listener  16 of 250 blocks concealed

## A Decoder or a Listener?
**Choose a Decoder if your modem keeps the packets in line.** The first byte has to start a packet. If the modem knows that it lost a packet, call `skip_packet`, which returns a concealed block and takes the next byte to start a packet. A Decoder never recovers from a bit or a byte that's lost unannounced.

**Choose a Listener if a diver may switch on in mid-sentence, or the modem may slip a bit.** It finds the packets at whatever bit they start, and the stream needs no extra bits for that. It never plays the first packet at a new place or after a lost link, so a sender should open with 80 ms of silence, and a slip usually costs two packets. In a steady sound it can, rarely, settle on the wrong place and play something far too loud. NOTES.md says when.

```stet
import sea/divetalk { Listener }
import sea/divetalk/speech
import sea/divetalk/water { SlippingChannel, Slips }

fn main() {
  sent = divetalk.encode(speech.talk(:tenor, 80_000, seed: 1).samples)
  var modem = SlippingChannel.new(Slips { lost: 0.0002, doubled: 0.0002 }, seed: 1)
  arrived = modem.carry(sent) + modem.finish()

  // This diver switches on five bytes late.
  var listener = Listener.new(), heard = List<i16>()
  for piece in arrived[5..].chunks(30) {
    listener.push(piece, block => heard.extend(block.samples))
    if listener.place() is none { Console.print("the link is lost") }
  }

  listener.finish(block => heard.extend(block.samples))
  Console.print("{heard.size} samples")  // 80000
}
```

## When divers take turns
Call `begin_talker` on the Decoder or the Listener each time that the link changes hands. Otherwise one diver's voice is blended into the next one's, and one's shout raises the other's limit on loudness. Keep `finish` for the end of the stream, since it throws away a listener's place and a packet that has half arrived.

If a diver stops inside a packet, a Decoder hears nothing of the next diver. So if its `waiting` bytes are the last diver's, call `skip_packet` before `begin_talker`, or use a Listener.

```stet
import sea/divetalk { Decoder }
import sea/divetalk/speech { Voice }

fn main() {
  var receiver = Decoder.new(), heard = List<i16>()
  for voice in [Voice.tenor, :alto] {
    sent = divetalk.encode(speech.talk(voice, 16_000, seed: 1).samples)
    receiver.begin_talker()
    receiver.push(sent, block => heard.extend(block.samples))
  }

  receiver.finish(block => heard.extend(block.samples))
  Console.print("{heard.size} samples")  // 32000
}
```

## Trying it without a diver
- `speech.talk`, `held_vowel` and `held_hiss` make up speech-like signals.
- `water.Channel` flips bits in bursts, in `calm`, `choppy` or `stormy` water, or in conditions of your own.
- `water.SlippingChannel` loses and doubles bits. Bits that don't fill a byte wait for the next `carry`, and `finish` fills that byte with zeros.
- `quality.compare` measures how far the spectrum, the loudness and the pitch have moved. It ignores a constant offset, and gives no report if the original is only silence or a constant.

## Size and speed
An Encoder keeps 1,136 bytes of state, a Decoder 1,408 and a Listener 1,600. On x86-64 they need about 26 KB, 15 KB and 16 KB of stack, besides what your `send` or `play` needs.

On one recent x86-64 core, an hour of talk takes about 0.2 s to encode and 0.3 s to decode with AVX-512, or 0.45 s and 0.8 s with AVX2 alone. A Listener's search adds about 0.1 s. Without AVX-512, your plain `stet build` decodes more slowly than your release does.

## The exact rules
NOTES.md has the smaller rules, such as what happens when your `send` or `play` fails, and which sounds the codec gets wrong.

### Finding the packets
- Each time 12 more bytes have come, a listener takes a *turn*, and gives one block at once. If any bytes are left over, `finish` takes one last turn, which ends where its twelfth byte would have.
- A turn has 96 *candidates*. Candidate p, from 0 to 95, is the 96 bits that end p bits before the turn's end, reading each byte from its highest bit. It *passes* if all its bits really arrived and it passes a packet's check.
- The listener's *place* starts at 0. If the candidate there passes, that's played.
- Otherwise, if the turn before was concealed, and a candidate passes whose number passed at that turn too, the listener moves there and plays it. Of several, it takes the one with the lowest level in this turn, and then the lowest number.
- Otherwise the block is concealed. At the 25th concealed turn running, which is two seconds, the link is lost and `place` returns none. Only a move brings it back.
- The blocks are a Decoder's for the packets that are played, with a failed packet for each concealed turn. So other candidates count for nothing toward the limit below, and neither a move nor a lost link resets it.

### The limit after damage
Heavy damage passes a packet's check about once in 65,536 times, and four scattered wrong bits pass it about once in 12,800. Nothing can tell such a packet from a shout, so both receiving ends limit how loudly they play.

- A packet has two *segments*, each with a level from 0 to 31, in steps of 2.4 dB. The packet's *level* is the higher of the two, as they arrived.
- When a packet passes, it *confirms* the lower of its own level and that of the last packet that passed, however many were concealed between them. The first to pass confirms nothing.
- The *limit* is 2 above the highest level that's been confirmed, counting this packet, or 16 if that's higher.
- Nothing is held back until a packet has been concealed or skipped. From then until `finish`, a segment above the limit is played as if it had been sent at the limit. Its block doesn't count as concealed, and blends and fades go on from what was played.

### A new talker
- `begin_talker` gives no block, and can't fail. Calling it twice running is the same as once, and it changes nothing in a receiving end that's new or has just finished.
- From the new talker's first block on, the sound is what a new Decoder would play. The last diver stops with no fade, and a packet that's concealed before the new diver's first is silent.
- The one exception is that damage isn't forgotten. If any packet has been concealed, the limit stays on, and starts again from 16.
- Bytes that are waiting are kept, and their packet or turn is the new talker's. But if a listener's waiting turn plays a packet that had all arrived when you told it, that block is still the last diver's. The fresh start then follows it, even if `play` fails for it. Each telling counts, so a block can have a fresh start both before and after it.
- A listener keeps its place, its count of concealed turns and what passed at the last turn. A lost link stays lost.

## What's proved
codec/proofs/README.md is the way in to the proofs. They rest on a few facts about tables, which the build checks for every entry.

**Both ends,** in proved.stet:
- However the samples are divided, `send` gets the packets that `encode` returns, in order and as soon as each is due. That's 12 bytes for each 80 ms or part of it.
- However the bytes are divided, `play` gets the blocks that `decode` or `listen` returns, in order. That's one for each 12 bytes or part of them. Even if `play` fails, the receiving end keeps its place.
- No input can make an Encoder, a Decoder or a Listener overflow, index out of range, loop forever or allocate. Output beyond 16 bits is clipped, and phases, the noise generator and a few steps on bits wrap on purpose.
- The fast code gives exactly the packets and samples of the plain code in codec/plain. Those claims stand on the functions in codec/ too.

**Packets and pitch,** in codec/packet.stet, codec/quantiser.stet and codec/plain/pitch.stet:
- Every quantised value unpacks exactly as it was packed.
- A packet fails its check if two of its bits are wrong, or any odd number, or any that lie within a burst of 16.
- Quantising keeps a frame's voicing, its pitch to 0.9% if that's in the range, and its level to 1.2 dB unless it's nearly silent. That's for every second frame of 20 ms, since the others are blends.
- A clear pitch only loses to one more than three semitones lower if that matches the sound better. That the winner is the voice's own pitch is only tested.

**Damage,** in codec/decoder.stet and codec/proofs/theorems/level_limit.stet:
- A Decoder conceals a whole packet exactly when it fails its check. The last frame then gets 3 dB quieter each frame, down to silence.
- A packet that passes ends on the frame that was sent, whatever came before, except that its level may be held to the limit.
- Levels follow the rules above, so after damage no segment, blend or fade rises above the limit. Only a louder sound that was already playing can be above it, as it dies away.
- If just one wrong packet passes, after a concealed one, no frame from there on is more than two steps above the loudest of the other packets, or above level 16 if that's higher.
- A packet is played in full if it's at most two steps above the same talker's last one that passed.

**A listener,** in proved.stet and codec/proofs/theorems/packet_search.stet:
- It follows the rules above, and only plays 96 bits that really arrived and pass the check.
- It never takes a new place on one pass alone. After 25 concealed turns, one pass isn't enough at the old place either.
- It plays every packet of an undamaged stream that starts on one.
- If it plays a packet and the one after next is intact, damage to the one between never moves it.
- If two packets running arrive intact, it plays the second, unless bits at another place also pass in that turn, or were played at the turn before. If it moves in that turn, what it plays has no higher a level than that packet.

**A new talker,** in proved.stet, and in new_talker.stet and handover.stet in codec/proofs/theorems:
- The blocks are the same however the bytes are divided. None is added, dropped or delayed, the same ones are concealed, and a listener finds the same packets.
- The new talker's blocks start where the rules above say, so the last diver gets one more block at most, however often a listener is told.
- Earlier packets leave no trace in the sound, except for whether one was concealed. If none was, the blocks are exactly a new Decoder's. If one was, the limit goes by the new talker's levels alone.

Nothing can prove that bits which pass the check were really sent. A listener that has gone astray can be far too loud, and the limit doesn't stop it, since one wrong packet confirms the next.

## What's only tested
- The plain code describes speech well, and the helpers that it shares with the fast code, such as the logarithm and the sines, are accurate. The FFT and the oscillators match versions in floats, and the check is the standard CRC.
- In ten seconds of talk by each of four made-up voices, the spectrum stays within 3.8 to 5 dB on average, the loudness within 1.5 dB, and the pitch within 3% at least 97% of the time. Other talk can be a little worse. Seven vowels stay distinct, and full-scale signals come out loud.
- A held vowel's pitch is found to 1%, whatever came before, and also under rumble. In white noise that's half as loud, it's found to 3% at least 97% of the time.
- The sound is as loud as its frames' levels, which are what the proofs of fades and the limit are about. Packets that are concealed before a talker's first are silent.
- The proofs give the packets and blocks for a `send` or `play` that collects them and never fails. What's sent or played after a failure is only tested, and so is which packets then count toward the limit.
- A sender that opens with 80 ms of silence loses no speech to a listener, whatever bit it starts at. The chances of a wrong pass are estimates.
- Slips come at the rates that are given, however the input is divided. Adding a constant to a recording, short of clipping, changes none of `quality.compare`'s figures.
- Neither end has a floating-point instruction, and their state and stack stay within a little of the figures above. test/footprint.py checks that on x86-64 Linux alone, and the stack is the compiler's estimate.
- Five minutes go through both ends in seconds. So does an hour of talk or noise through a listener, which plays none of that noise.
- A program that adds the package can be released. slow/releases.py tries the examples above, each part alone and all of them together.

To change the codec, start with codec/README.md.
