# Reviews

## 2027-01-07, of 45d5ff6
I found two bugs. Loudness is in dB, where full scale is 90. Bytes and blocks count from 0.

### Bugs
1. **A program that adds the package and decodes with it can't be released.**
   - Input: make a project with `stet new DIR tool`, delete its sample rules, tests and limits, and run `stet add` on this folder as `sea/divetalk`. Put README.md's first example in src/main.stet, and run `stet release`. A `main` that only calls `divetalk.decode` does the same.
   - Right answer: a release. SPEC.md asks for "a package that other programs import", README.md's "Speed" counts on such a program's release, and that's the only build that Stet says to ship.
   - What it did: "release: FAILED: 2 claims aren't proved", at the package's codec/synthesis.stet:100 and codec/waves.stet:41, and nothing was built. `stet prove` fails there too. It's the same with `--thorough`, `--fresh` or `--no-tests`, and after `stet prove deps`, which passes. Copying proofs/found into the program doesn't get it released either.
   - The gate doesn't see this. Inside this project, `stet prove --thorough`, `stet release` and the demo's release all pass. Outside it, `stet run` and `stet build` work, and a program that only encodes can be released. That's with stet 20270105-b000e3838.
2. **A Listener can play silence as a sound of 63 dB, for as long as the silence lasts.**
   - Input: encode 24,000 samples of `round(2 sin(2π · 3150 · i / 8000))`, a whine of 3 dB. Every segment is sent at level 0, and `decode` gives only zeros. Give `listen` those bytes without the first 5, as for a diver who switches on late.
   - Right answer: zeros. NOTES.md says that sound with a root mean square below about 7 is sent as silence, and this has 1.5. README.md says that the packet for silence isn't one of those that pass at a wrong place.
   - What it did: it concealed blocks 0 and 1, and then played blocks 3 to 35 at 63 dB, unflagged. No bit was damaged. A listener that's there from the start does the same from block 12 on, if the lowest bit of byte 131 is flipped.
   - A hum of 225 Hz and amplitude 3, without its first 9 bytes, plays at 37 dB. It's rare: 8 of 4,872 faint tones have such a wrong place, and samples that are all 0 don't. Unlike the last review's first point, it's a case that README.md rules out.

### For the owner to decide
1. **A sound needn't repeat a packet to lead a Listener astray,** though that's the only such case that README.md gives. An ordinary vowel at 115 Hz and 73 dB, with some hiss, passes at place 81 for several turns running. Add 3 times `speech.held_vowel(:heard, 115.0, 24_000)` to 5 times `speech.held_hiss(24_000)`, encode it, and flip the lowest bit of byte 287. No packet is the same as the one before. `decode` conceals block 23 and plays on at 74 dB. `listen` plays a wrong block 23, conceals block 24, and plays the intact blocks 25 to 27 at 21 to 25 dB, unflagged. That follows the rules for finding packets, and four hours of made-up talk, half of it in noise, had no such place.
2. **`quality.compare` counts an offset that nobody can hear as speech.** Add 100 to each sample of `speech.talk(:tenor, 80_000, seed: 1)`, and the codec's loudness error is reported as 6.9 dB instead of 0.9, though what it plays is as good as before. A constant alone gets a report, and not none. That could mislead whoever first tries recorded speech.
3. **A whisper can be played as a voice.** With noise through formants as narrow as a spoken vowel's (70 to 160 Hz), 29 to 71 segments in 100 are sent as voiced. With wider ones (150 to 200 Hz), it's 0 to 15. NOTES.md doesn't mention whispers.
4. **Light damage passes the check more often than README.md's "once in 65,536".** By a count of the CRC's patterns, four wrong bits at random places in a packet pass once in 12,800 times.

### What I tried
All of it was through separate programs that add the package. I left the streaming rules to the last review's model.

- Building, proving and releasing those programs.
- Plain, development, `--min` and `--no-avx512` builds, Wasm, JavaScript, and a run under valgrind. All gave the same packets and samples for talk, extreme signals, 3,000 random packets and a damaged stream with slips. A build for ARM compiles, but I couldn't run it.
- Vowels from another model of the throat, at nine pitches: plain, in helium, rough, breathy, with vibrato and with fast glides. For each kind, at least 98% of segments had the pitch within 5%, and the loudness was within 1 dB.
- Two divers at once, white and low-pitched noise, and talk that was coded ten times over, whose loudness didn't drift.
- Wrong places in faint tones and mains hums, and in dead links that repeat one byte. Every run of bits dropped, inserted, inverted or stuck in the packet for all-zero samples fails the check.
- An hour through `speech.talk` and `quality.compare`, which took about a second each.

## 2027-01-07, of b69f2a5
I found no bug. The first point below can hurt a diver's ear, though it follows the owner's rules.

### For the owner to decide
Loudness is in dB, where full scale is 90. Bytes and blocks count from 0.

1. **In a steady sound, one wrong bit can make a Listener play wrong sound, 30 dB too loud, for as long as the sound lasts.** Encode `speech.held_vowel(:hoot, 111.0, 24_000)` with each sample divided by 4, and flip the lowest bit of byte 131. `decode` conceals block 10, and plays the vowel on at 50 dB. `listen` plays block 10 at 80 dB, conceals block 11, and plays blocks 12 to 36 at 80 or 81 dB, unflagged, though their packets all arrived intact. Its place has moved to 41.
   - README.md warns of this for a listener "that's searching". But this one had the right place, and nothing slipped. It stays at the wrong one while the right one passes at every turn.
   - The limit doesn't help. The first wrong block comes before any concealed one, and the next confirms it.
   - About 1 held vowel in 500 has such a place (19 of 9,100). So does 1 random repeated packet in 500, where README.md estimates 1 in 700. A hum can do it too: a sine of 250 Hz and amplitude 92 goes from 35 to 68 dB. Eight hours of made-up talk had none.
   - The rules for finding packets ask for just this, while SPEC.md says that a failed packet fades and later ones still decode. Which should win?
2. **A hum well below the voice can drop a high voice by an octave.** NOTES.md only warns of noise "nearly as loud". Add a sine of 120 Hz and amplitude 440 to `speech.talk(:alto, 160_000, seed: 1)`, which is 15 dB below the talk. Then 115 of its 356 loud voiced segments are sent about an octave or more too low. For the child, with 150 Hz and amplitude 465 (20 dB below), it's 192 of 365. The mixture really does repeat at the lower pitch, so this may be acceptable. Hums of 50 and 60 Hz did no such harm.
3. **The limit's known gaps are about 40 dB wide.** In talk at level 12 (45 dB), a packet at level 31 plays at 83 or 84 dB if nothing has been concealed yet, or if two packets at level 31 came at any earlier time from that talker.
4. **Both open questions in NOTES.md are as it says.** At level 31, `X / 1 2` plays packet 1 at 53 dB, where a new decoder plays 86. A listener that gets one zero byte and four packets, and is then told, plays the last diver's fourth packet and fades on from it.
5. **If a diver stops inside a packet, a Decoder never hears the next one.** Give it 41 bytes of the tenor's, tell it, and give it a second of the alto's from their start: all 13 blocks are concealed. The ticket asks for the waiting bytes to be kept, but README.md's advice on a new talker doesn't mention calling `skip_packet` first, or using a Listener.
6. **A tap at the very start of a stream is lost altogether,** where NOTES.md gives 13 to 18 dB for one elsewhere. Ten milliseconds of 1 kHz at amplitude 20,000, starting at sample 0, come out as silence. That could matter with push-to-talk.

### What I tried
All of it was through a separate program that adds the package, on x86-64 with AVX-512.

- 400 random runs of a Decoder or a Listener against a model written from README.md, with damage, slips, dead links, new talkers, skips, finishes and failing `play`s. Every flag and place agreed, and so did the samples of the 15,943 blocks (of 16,636) that a new decoder could be made to play for comparison. So did 200 runs of an Encoder with failing `send`s.
- Seven vowels at 120 pitches and three loudnesses, tones up to 4 kHz, sawtooth, square and pulse waves, taps, rumble, and the fades of 300 random loud packets.
- Talk that was inverted, offset, filtered, echoed, faint, cut to 8 bits, or mixed with hum or a whistle.
- Ten minutes each of six extreme signals, none of which took 0.2 s at either end.
- Both channels with chances of 0 and 1 and in different pieces, `speech` at its extremes, `quality.compare` on empty, short and known pairs, README.md's three examples, and the demo.
