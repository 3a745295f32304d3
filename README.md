# divetalk
An integer speech codec for divers' acoustic links, at 1,200 bits per second. It sends pitch, voicing and harmonic amplitudes, and the decoder adds up sinusoids with phases that it makes up. So the waveform differs, while the pitch and the spectrum stay close. The package also makes up speech, simulates the water, and measures the result.

## Using it
Add this folder to your project with `stet add DIR sea/divetalk`. Samples are 16-bit mono, at 8,000 a second. Your first `stet release` takes a few minutes, since it proves the codec's claims again.

```stet
import sea/divetalk { Decoder, Encoder }
import sea/divetalk/speech
import sea/divetalk/water

fn main() {
  said = speech.talk(:tenor, 80_000, seed: 1).samples
  var sender = Encoder.new(), receiver = Decoder.new()
  var channel = water.Channel.new(water.choppy, seed: 1), arrived = List<u8>()

  // Push samples and bytes in pieces of any size, as they come.
  sender.push(said, packet => arrived.extend(channel.carry(packet)))
  sender.finish(packet => arrived.extend(channel.carry(packet)))

  var heard = List<i16>()
  receiver.push(arrived, block => heard.extend(block.samples))
  receiver.finish(block => heard.extend(block.samples))
  Console.print("{arrived.size} bytes became {heard.size} samples")  // 1500 and 80000
}
```

| Call | What it does |
|-|-|
| `Encoder.push`, `finish` | Send a 12-byte packet for each 80 ms, once 24 ms more have come. `finish` sends what's left. |
| `Decoder.push`, `finish` | Play a block of 640 samples for each packet. `block.is_concealed` says that it failed its check. The first byte has to start a packet, and none may be lost unannounced. |
| `Decoder.skip_packet` | Returns the block for a packet that the modem knows it lost. The next byte starts a packet. |
| `Listener.push`, `finish` | Play a block for each 12 bytes, finding the packets at whatever bit they start. `finish` plays one more if any bytes are left over. |
| `Listener.place` | Says where the packets lie, from 0 to 95, or none while the link is lost. |
| `Decoder.begin_talker`, `Listener.begin_talker` | Say that another diver talks from here on, so that the sound starts afresh. |
| `encode`, `decode`, `listen` | Do the same for a whole recording, in lists. The last two say which blocks were concealed. |
| `speech.talk`, `held_vowel`, `held_hiss` | Make up speech-like signals. |
| `water.Channel` | Flips bits in bursts, in `calm`, `choppy` or `stormy` water, or in conditions of your own. |
| `water.SlippingChannel` | Loses and doubles bits, alone or after a `Channel`. Bits that don't fill a byte wait for the next `carry`, and `finish` fills that byte with zeros. |
| `quality.compare` | Measures how far the spectrum, the loudness and the pitch have moved. It ignores a constant offset in either recording, and gives no report if the original is only silence or a constant. |

To hear it, run `stet run demo/main.stet -- tmp/dive`. That saves a conversation as WAV files, as it was said and as it arrived, and prints:

    clear    0 of 250 packets concealed, spectrum off by 3.6 dB, pitch right 100% of the time
    calm     2 of 250 packets concealed, spectrum off by 3.6 dB, pitch right 100% of the time
    choppy  14 of 250 packets concealed, spectrum off by 4.1 dB, pitch right 97% of the time
    stormy  89 of 250 packets concealed, spectrum off by 8.4 dB, pitch right 83% of the time

    calm water with slips, heard by each receiving end:
    decoder  224 of 250 blocks concealed
    listener  16 of 250 blocks concealed

## Finding the packets
A Decoder never recovers if a diver switches on in mid-sentence, or a modem slips a bit. A Listener does, and the stream needs no extra bits for it.

```stet
import sea/divetalk { Listener }
import sea/divetalk/speech
import sea/divetalk/water { SlippingChannel, Slips }

fn main() {
  sent = divetalk.encode(speech.talk(:tenor, 80_000, seed: 1).samples)
  var modem = SlippingChannel.new(Slips { lost: 0.0002, doubled: 0.0002 }, seed: 1)
  arrived = modem.carry(sent) + modem.finish()

  // This diver switches on five bytes late.
  var listener = Listener.new(), heard = List<i16>()
  for piece in arrived[5..].chunks(30) {
    listener.push(piece, block => heard.extend(block.samples))
    if listener.place() is none { Console.print("the link is lost") }
  }

  listener.finish(block => heard.extend(block.samples))
  Console.print("{heard.size} samples")  // 80000
}
```

- Each time 12 more bytes have come, a listener takes a *turn*, and gives one block at once. Bytes are read from their highest bit.
- A turn has 96 *candidates*. Candidate p, from 0 to 95, is the 96 bits that end p bits before the turn's end. It *passes* if all its bits really arrived, and it passes a packet's check.
- The listener's *place* starts at 0. If the candidate there passes, that's played.
- Otherwise, if the turn before was concealed, and a candidate passes whose number passed at that turn too, the listener moves there and plays this turn's. Of several, it takes the one whose packet in this turn has the lowest level, which is the higher of its two segments' levels, as they arrived. On a tie it takes the lowest number.
- Otherwise the block is concealed. At the 25th concealed turn running, which is two seconds, the link is lost and the place becomes none. Only a move brings it back.
- The blocks are the decoder's for the packets played, with a failed packet for each concealed turn. So the limit after damage applies. Candidates that aren't played count for nothing toward it, and neither a move nor a lost link resets it.
- If any bytes are left over, `finish` takes one last turn, which ends where its twelfth byte would have.

A listener has limits.

- The first packet at a new place is never heard, and nor is the first after a lost link. So a sender should open with 80 ms of silence. The blocks before a place is found are concealed, so the limit can still soften a loud first sound. A slip usually costs two packets: the one that it falls in, and the next.
- Wrong bits can still pass by chance, and are then played. At the place, that's about one damaged turn in 65,536. Random noise makes a listener move about once in 1,000 hours.
- In a steady sound, a chance pass can repeat, so that a wrong place passes turn after turn. That's so for about one held vowel in 500. The packets needn't be the same for this: a vowel with some hiss, whose packets all differ, can do it for several turns running. So can a faint hum or whine that's sent as silence, since its packets still have a pitch and a shape. Samples that are all 0 can't.
- In such a sound, a listener can still go astray while it's searching, which is after it joins late, a slip, two damaged packets running or a lost link. It then plays wrong sound, unflagged, until that place fails.
  - If both places have passed twice, it takes the quieter, which may be the wrong one. A vowel of 74 dB can then be played at 25. Only that turn's levels are compared, so later ones could be louder.
  - After a slip or damage, the wrong place may be the first to pass twice, and is then taken however loud it is. A whine that was sent as silence can then be played at 63 dB, where full scale is 90.

## When another diver talks
If divers take turns on one link, call `begin_talker` on the Decoder or the Listener each time your modem says that the link has changed hands. Otherwise they're all one voice: the new diver's first sound is blended with the last one's, a lost packet is filled in with the wrong voice, and one diver's shout raises the limit for the rest. Keep `finish` for the end of the stream, since it throws away a half-arrived packet and a listener's place.

```stet
import sea/divetalk { Decoder }
import sea/divetalk/speech { Voice }

fn main() {
  var receiver = Decoder.new(), heard = List<i16>()
  for voice in [Voice.tenor, :alto] {
    sent = divetalk.encode(speech.talk(voice, 16_000, seed: 1).samples)
    receiver.begin_talker()
    receiver.push(sent, block => heard.extend(block.samples))
  }

  receiver.finish(block => heard.extend(block.samples))
  Console.print("{heard.size} samples")  // 32000
}
```

- It gives no block, and can't fail. Calling it twice running is the same as once, and it changes nothing in a new or just finished receiving end.
- From the new talker's first block on, the sound is what a new decoder would play. The last diver's sound stops with no fade, and a packet that's concealed before the new diver's first is silent.
- The one exception is that the water's damage isn't forgotten. If any packet of the stream has been concealed, the limit below stays on, and starts again from 16. So a new diver's loud first packet can be softened.
- Bytes that are waiting are kept, and their packet or turn is the new talker's, with one exception for a listener, below.
- A listener keeps its place, its count of concealed turns, and what passed at the last turn. A lost link stays lost.

A listener plays a packet at the end of its turn, which can be up to 11 bytes after the packet's own end. You needn't wait for that to tell it. If the waiting turn plays a packet whose bits had all arrived when you told it, that block is still the last diver's, and the fresh start follows it, even if `play` fails for it. Any other waiting turn is the new talker's. Each telling counts, so one block can have a fresh start both before and after it.

## The limit after damage
Now and then a damaged packet passes its check, and nothing can tell it from a real shout. So that it doesn't blast the diver's ear, a Decoder and a Listener limit the levels that they play. Levels here are a segment's codes, from 0 to 31, which are 2.4 dB apart.

- A packet's level is the higher of its two segments' levels, as it arrived.
- When a packet passes, take the lower of its level and that of the last packet that passed, however many were concealed between them. The *confirmed level* is the highest of those so far, this packet's included. It starts at 0, and the first packet to pass confirms nothing.
- The *limit* is the confirmed level plus 2, or 16 if that's higher.
- Once any packet has been concealed, by failing its check or by `skip_packet`, each later segment above the limit is played as if it had been sent at the limit. Its other codes are kept, its block doesn't count as concealed, and blends and fades go on from what was played.
- Until then nothing is held back, though the confirmed level is kept.
- Packets that a failed `play` left out count for nothing, and `finish` forgets all of this.
- `begin_talker` forgets the confirmed level and the last packet that passed, but not that a packet was concealed.

This adds no delay, but it has limits of its own. A real shout in rough water can have its start softened. A wrong packet can still be loud if it comes before any concealed one, or after a real shout, since the confirmed level never falls until a new talker begins. So can one that follows another loud wrong packet, with no good one between them.

## How it works
A packet has two segments of 40 bits and a 16-bit CRC (codec/packet.stet). A segment describes two frames of 20 ms. It sends the second in full, so no packet needs an earlier one for that, and the first as a blend of its neighbors.

| Bits | Field | Meaning |
|-:|-|-|
| 7 | pitch | 60 to 472 Hz, in steps of 1.6% |
| 2 | voicing | Harmonics up to 0, 1, 2.2 or 3.8 kHz, and noise above |
| 5 | level | Silence, or 31 steps of 2.4 dB up to full scale |
| 2 | blend | How far the first frame has moved toward the second |
| 24 | shape | The harmonics' amplitudes, as 12 cosines on a mel-like scale |

An Encoder keeps 1,136 bytes of state, a Decoder 1,408 and a Listener 1,600. On x86-64 they need about 26 KB, 15 KB and 16 KB of stack, besides what your `send` or `play` needs. All three run on integers alone. Floats only fill their tables at build time, and serve `speech`, `water` and `quality`.

## Speed
On one core of a recent x86-64 machine, an hour of talk takes about 0.2 s to encode and 0.3 s to decode with AVX-512, or 0.45 s and 0.8 s with AVX2 alone. To time it, run `stet build bench/hour.stet && tmp/hour 10`. bench/unusual.stet times other kinds of input. A listener's search adds about 0.1 s to an hour, and test/long_listen.sh times it.

The inner loops multiply 16-bit numbers in vectors, and still give exactly the answers of the plain code in codec/plain, which is the place to start reading.

| In codec/ | What makes it quick |
|-|-|
| correlation.stet, pitch.stet | Every lag's correlation gets cheap bounds, and only the lags that could win are worked out exactly. |
| fft.stet | Only one side of a real signal's spectrum is worked out, unless rounding would make the two differ. |
| waves.stet | With AVX-512, sines come from 32 parabolas instead of a table. |
| oscillators.stet | Amplitudes are split in two, so that their products add up in 32 bits. |

On a processor without AVX-512, a program that adds this package only gets the table of sines in a verified build, such as a release. Its plain `stet build` decodes more slowly.

## What's proved
Sending and receiving:

- Every quantised value unpacks exactly as it was packed.
- However the samples are divided between calls, `send` gets the packets that `encode` returns, in order and as soon as each is due. That's 12 bytes for each 80 ms or part of it.
- However the bytes are divided, `play` gets the blocks that `decode` or `listen` returns, in order. That's one for each 12 bytes or part of them.
- Even if `play` fails, a Decoder or a Listener keeps its place in the stream.
- No samples and no bytes can make an Encoder, a Decoder or a Listener overflow, index out of range or loop forever, and none of them allocates. Output beyond 16 bits is clipped. Phases and the noise generator wrap on purpose, as do the steps that cut a number into bits or make a sine.
- The fast code gives exactly the packets and the samples of the plain code in codec/plain.
- Quantising keeps a frame's voicing, its pitch to 0.9% if that's in the range, and its level to 1.2 dB unless it's nearly silent. That's for every second frame, since the others are blends. Measuring these, and keeping the spectrum's shape, are only tested.
- Whatever pitch came before, a clear pitch only loses to one more than three semitones lower if that matches the sound better. That the winner is the voice's own pitch is only tested, and under a hum it may not be.

Damage:

- A packet fails its check if two of its bits are wrong, or any odd number, or any that lie within a burst of 16.
- A Decoder conceals a whole packet exactly when it fails its check. The last frame is then held, and gets 3 dB quieter each frame, down to silence.
- A packet that passes ends on the frame that was sent, whatever came before, except that its level may be held to the limit.
- Levels follow the rule in "The limit after damage". So nothing is held back until a packet is concealed, and after that no segment, blend or fade rises above the limit. Only a louder sound that was already playing can be above it, as it dies away.
- If just one wrong packet passes, and it comes after a concealed one, then from there on no frame is more than two steps above the loudest of the other packets, or above level 16 if that's higher.
- A packet is played in full if it's at most two steps above the same talker's last one that passed.

A listener:

- It follows the rules in "Finding the packets", and gives each block as soon as its turn ends. The blocks are exactly a Decoder's for the packets that it finds.
- It only plays 96 bits that really arrived and pass the check.
- It never takes a new place on one pass alone. After 25 concealed turns running, one pass isn't enough at the old place either.
- It plays every packet of an undamaged stream that starts on one.
- If it plays a packet and the one after next is intact, then damage to the one between never moves it, however steady the sound.
- If it moves when two packets running have arrived intact, what it plays in that turn has no higher a level than the second of them.
- Whatever came before, it plays the second of two intact packets running, unless bits at another place also pass in that turn, or were played at the turn before.

A new talker:

- After `begin_talker`, the blocks are the same however the bytes are divided. None is added, dropped or delayed, the same ones are concealed, and a listener finds the same packets.
- The new talker's blocks start with the packet or turn that was waiting. But if a listener's turn plays a packet that had all arrived, they start with the next, so the last diver gets that one block at most. That holds however often it's told.
- The packets played before that leave no trace in the sound, except for whether one was concealed. If none was, the blocks are exactly a new decoder's. If one was, the limit is on from the start, and goes by the new talker's levels alone.

The proofs leave these gaps:

- Bits that pass the check needn't be a packet that was sent. A listener can still go astray, as "Finding the packets" says. What it plays then can be far too loud, and the limit doesn't stop it, since one wrong packet confirms the next.
- Fades and the limit are proved of the frames' levels. That the sound has those frames' loudness is only tested.
- The packets and blocks are proved for a `send` or `play` that collects what it gets and never fails. What comes after a failure is only tested, and so is which packets then count toward the limit.

The proofs start in proved.stet, and their models and lemmas are in codec/proofs and codec/plain/proofs. They rest on a few facts about tables, which the build checks for every entry.

## What's only tested
- That the plain code describes speech well, and that the helpers which it shares with the fast code, such as the logarithm and the tables of sines, are accurate.
- An Encoder, a Decoder and a Listener have no floating-point instruction, and their state and stack stay within limits a little above the figures given here. test/footprint.py checks that on x86-64 Linux alone, and the stack is the compiler's estimate.
- The check is the standard CRC. Damage that's heavier than the proof covers gets past it about once in 65,536 packets, and then 80 ms of wrong sound is played, within the limit if an earlier packet was concealed.
- In ten seconds of talk by each of four made-up voices, the spectrum stays within 3.8 to 5 dB on average, the loudness within 1.5 dB, and the pitch within 3% at least 97% of the time. Other talk can be a little worse. Seven vowels stay distinct, and full-scale signals come out loud.
- A held vowel's pitch is found to 1%, whatever pitch came before, and also under rumble. In white noise that's half as loud, it's found to 3% at least 97% of the time, across the range.
- A listener gets through an hour of talk with slips, or of noise, in seconds, and plays none of that noise. A sender that opens with 80 ms of silence loses no packet of speech, whatever bit it starts at. The chances of a wrong pass above are estimates, for random bits or made-up vowels.
- Packets that are concealed before a talker's first are silent.
- Adding a constant to either recording, short of clipping, changes none of `quality.compare`'s figures.
- Slips come at the rates that are given, and a seed gives the same bytes however the input is divided.
- The FFT and the oscillators match plain versions in floats, and five minutes go through in seconds (test/long_dive.stet).
- A new program that adds the package can be released. slow/releases.py tries the examples above, each part alone and all of them together. It's too slow for `stet test`, so run it after a change to the proofs or to Stet. That includes `stet prove --prune`, which can take out a step that a user's release needs.

It hasn't been tried on recorded speech, or judged by ear.
