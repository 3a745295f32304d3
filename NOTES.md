# Notes

## Open questions
None.

## Rules that must always hold
1. The stream takes 1,200 bits for each second of speech, checks included.
2. Every quantised value unpacks exactly as it was packed.
3. The output is the same however I divide the input between calls. That goes for the packets, for the blocks if I tell of new talkers after the same bytes, and for the slips that a seed gives.
4. No signal, however loud, and no bytes, however damaged, make the arithmetic wrap or the codec crash. Both ends use only integers and a small, fixed amount of memory. They get through minutes of speech in seconds, and a listener through an hour of talk or noise.
5. A packet that fails its check is replaced by a fading continuation, and later packets still decode.
6. What I hear has the pitch, the loudness and the spectral shape of what was said. The only exception is the limit on levels after damage, which README.md gives.
7. Nothing is held back until a packet is concealed. No segment that arrives after that is played above the limit, or takes a blend or a fade above it, even if a new talker has begun since.
8. A listener only plays candidates that pass, and never takes a new place on one pass alone. One damaged packet between intact ones never moves it off the right place, however steady the sound.
9. A listener gives one block for each 12 bytes or part of them, so sound never drifts. They're exactly the decoder's for the packets that it plays, with a failed packet for each concealed turn, and new talkers at the same blocks.
10. Once I've told a decoder or a listener that a new talker begins, nothing of the last diver's voice is heard, and the packet or turn that's waiting is the new talker's. The one exception is that a listener may play one more block of the last diver, for a packet that had all arrived.
11. Telling of a new talker never adds, drops or delays a block, or changes which blocks are concealed.
12. A program that adds this package can be released, whichever parts of it are used.

## Other rules

### What the codec makes of a sound
- Taps and clicks needn't come through at full loudness, and get no bits of their own. The level is sent every 40 ms, so a sound of 10 ms or less that falls between two of those comes out 13 to 18 dB too quiet. A tap at the very start of a stream can be lost altogether.
- A voice outside 60 to 472 Hz is played at the nearest pitch in that range, at a fraction of its own, or as noise. A creak as slow as 20 Hz can be played at its first formant.
- Talk that's so loud as to be heavily clipped comes out about 3 dB quieter, and a child's then loses its pitch about one time in seven.
- In noise that's nearly as loud as it is, a voice is often played an octave or more too low, and a high voice most often. A hum well below a high voice can drop it by an octave too, even if the hum is 15 or 20 dB quieter.
- A whisper can be played as a voice.
- Sound with a root mean square below about 7 is sent as silence. Silence takes the same bits as speech.
- A constant offset and anything above 3.8 kHz are dropped, though an offset that's cut off by `finish` is heard as a click.
- A voice keeps its pitch under a rumble of up to 30 Hz that's twice as loud. The rumble itself is played as noise, about 35 dB down at 20 Hz, 20 dB at 30 Hz and 6 dB at 50 Hz. Other background noise is coded as if it were speech.

### Timing and damage
- A Decoder's sound lines up with the input, sample for sample, and is filled out to a whole packet. A Listener's keeps time with the bytes that arrive, so slips can move it earlier or later by whole blocks.
- A Decoder's stream that ends inside a packet gets one concealed block for it.
- Even the loudest sound fades to silence within nine concealed packets.
- After damage, the first 40 ms of a good packet lead back from the faded sound, and the phases may differ from an undamaged run's.
- A sound that was already above the limit when the first packet was concealed isn't cut down to it. It fades as usual, and the next good packet's first blend starts from there, so that frame can still be above the limit.
- The limit can soften the start of a real shout in rough water. It can do the same to a new diver's first sound, and to the first that a listener finds, since the blocks before that are concealed.
- A wrong packet can still be loud if it comes before any concealed one, or after the same talker's real shout. So can one that follows another loud wrong packet, with no good one between them.

### When a listener goes astray
- Random noise makes a listener move about once in 1,000 hours.
- In a steady sound, a wrong place can pass turn after turn. That's so for about one held vowel in 500. It can also happen in a vowel with some hiss, whose packets all differ, and in a faint hum or whine that's sent as silence. It can't if the samples are all 0.
- In such a sound, a listener can take the wrong place after it joins late, a slip, two damaged packets running or a lost link. It then plays wrong sound, unflagged, until that place fails.
- If both places have passed twice, it takes the one that's quieter in that turn, so a vowel of 74 dB can be played at 25. If the wrong one is the first to pass twice, it's taken however loud it is, so a whine that was sent as silence can be played at 63 dB. Full scale is 90.

### Finishing, and a `send` or `play` that fails
- After `finish`, a Decoder or a Listener is as good as new, even if `play` fails in it. So is an Encoder, but if `send` fails in it, the stream hasn't ended until `finish` is called again.
- If `send` fails, that packet and the rest of that call's samples are left out, and the failure is passed on.
- If a Decoder's `play` fails, the other packets that the call completes are left out, and the failure is passed on. Those left out count for nothing toward the limit, but the packet whose `play` failed does count. The decoder keeps its place, so carry on with the bytes after that call's.
- If a Listener's `play` fails, the call's later blocks are left out in the same way, concealed ones included. The search still covers all of the call's bytes, so the place and the count of concealed turns end up as if nothing had failed.

### The simulated water
- Slips have nothing to do with the water's errors, even if both are given the same seed.
- Finishing a slipping channel gives no byte if no bits are waiting. The channel can then be used again, and goes on to new slips.
