# Reviews

## 2027-01-07, of b69f2a5
I found no bug. The first point below can hurt a diver's ear, though it follows the owner's rules.

### For the owner to decide
Loudness is in dB, where full scale is 90. Bytes and blocks count from 0.

1. **In a steady sound, one wrong bit can make a Listener play wrong sound, 30 dB too loud, for as long as the sound lasts.** Encode `speech.held_vowel(:hoot, 111.0, 24_000)` with each sample divided by 4, and flip the lowest bit of byte 131. `decode` conceals block 10, and plays the vowel on at 50 dB. `listen` plays block 10 at 80 dB, conceals block 11, and plays blocks 12 to 36 at 80 or 81 dB, unflagged, though their packets all arrived intact. Its place has moved to 41.
   - README.md warns of this for a listener "that's searching". But this one had the right place, and nothing slipped. It stays at the wrong one while the right one passes at every turn.
   - The limit doesn't help. The first wrong block comes before any concealed one, and the next confirms it.
   - About 1 held vowel in 500 has such a place (19 of 9,100). So does 1 random repeated packet in 500, where README.md estimates 1 in 700. A hum can do it too: a sine of 250 Hz and amplitude 92 goes from 35 to 68 dB. Eight hours of made-up talk had none.
   - The rules for finding packets ask for just this, while SPEC.md says that a failed packet fades and later ones still decode. Which should win?
2. **A hum well below the voice can drop a high voice by an octave.** NOTES.md only warns of noise "nearly as loud". Add a sine of 120 Hz and amplitude 440 to `speech.talk(:alto, 160_000, seed: 1)`, which is 15 dB below the talk. Then 115 of its 356 loud voiced segments are sent about an octave or more too low. For the child, with 150 Hz and amplitude 465 (20 dB below), it's 192 of 365. The mixture really does repeat at the lower pitch, so this may be acceptable. Hums of 50 and 60 Hz did no such harm.
3. **The limit's known gaps are about 40 dB wide.** In talk at level 12 (45 dB), a packet at level 31 plays at 83 or 84 dB if nothing has been concealed yet, or if two packets at level 31 came at any earlier time from that talker.
4. **Both open questions in NOTES.md are as it says.** At level 31, `X / 1 2` plays packet 1 at 53 dB, where a new decoder plays 86. A listener that gets one zero byte and four packets, and is then told, plays the last diver's fourth packet and fades on from it.
5. **If a diver stops inside a packet, a Decoder never hears the next one.** Give it 41 bytes of the tenor's, tell it, and give it a second of the alto's from their start: all 13 blocks are concealed. The ticket asks for the waiting bytes to be kept, but README.md's advice on a new talker doesn't mention calling `skip_packet` first, or using a Listener.
6. **A tap at the very start of a stream is lost altogether,** where NOTES.md gives 13 to 18 dB for one elsewhere. Ten milliseconds of 1 kHz at amplitude 20,000, starting at sample 0, come out as silence. That could matter with push-to-talk.

### What I tried
All of it was through a separate program that adds the package, on x86-64 with AVX-512.

- 400 random runs of a Decoder or a Listener against a model written from README.md, with damage, slips, dead links, new talkers, skips, finishes and failing `play`s. Every flag and place agreed, and so did the samples of the 15,943 blocks (of 16,636) that a new decoder could be made to play for comparison. So did 200 runs of an Encoder with failing `send`s.
- Seven vowels at 120 pitches and three loudnesses, tones up to 4 kHz, sawtooth, square and pulse waves, taps, rumble, and the fades of 300 random loud packets.
- Talk that was inverted, offset, filtered, echoed, faint, cut to 8 bits, or mixed with hum or a whistle.
- Ten minutes each of six extreme signals, none of which took 0.2 s at either end.
- Both channels with chances of 0 and 1 and in different pieces, `speech` at its extremes, `quality.compare` on empty, short and known pairs, README.md's three examples, and the demo.
