# Notes

## Open questions
None.

## Rules that must always hold
1. The stream takes 1,200 bits for each second of speech, checks included.
2. Every quantised value unpacks exactly as it was packed.
3. The output is the same however I divide the input between calls.
4. No signal, however loud, and no bytes, however damaged, make the arithmetic wrap or the codec crash.
5. A packet that fails its check is replaced by a fading continuation, and later packets still decode.
6. What I hear has the pitch, the loudness and the spectral shape of what was said. The only exception is the limit on levels after damage, which README.md gives.
7. Both ends use only integers and a small, fixed amount of memory, and get through minutes of speech in seconds.
8. No segment that arrives after a concealed packet is played above the limit, or takes a blend or a fade above it.
9. Nothing is held back in a stream with no concealed packet.

## Other rules
- The sampling rate is 8,000 a second.
- Taps and clicks needn't come through at full loudness, and get no bits of their own. The level is sent every 40 ms, so a sound of 10 ms or less that falls between two of those comes out 13 to 18 dB too quiet.
- A Decoder is given a stream that starts on a packet, and doesn't search for packets. If a link drops single bytes without saying so, or a listener joins in the middle of a packet, every later packet fails its check.
- Decoded sound lines up with the input, sample for sample, and is filled out to a whole packet.
- A voice outside 60 to 472 Hz is played at the nearest pitch in that range, at a fraction of its own, or as noise. A creak as slow as 20 Hz can be played at its first formant.
- Talk that's so loud as to be heavily clipped comes out about 3 dB quieter, and a child's then loses its pitch about one time in seven.
- In noise that's nearly as loud as it is, a voice is often played an octave or more too low, and a high voice most often.
- Sound with a root mean square below about 7 is sent as silence. Silence takes the same bits as speech.
- A constant offset and anything above 3.8 kHz are dropped, though an offset that's cut off by `finish` is heard as a click.
- A voice keeps its pitch under a rumble of up to 30 Hz that's twice as loud. The rumble itself is played as noise, about 35 dB down at 20 Hz, 20 dB at 30 Hz and 6 dB at 50 Hz. Other background noise is coded as if it were speech.
- A stream that ends inside a packet gets one concealed block for it.
- Damage before any speech is concealed by silence, and even the loudest sound fades to silence within nine packets.
- After damage, the first 40 ms of a good packet lead back from the faded sound, and the phases may differ from an undamaged run's.
- A sound that was already above the limit when the first packet was concealed isn't cut down to it. It fades as usual, and the next good packet's first blend starts from there, so that frame can still be above the limit.
- After `finish`, an Encoder or a Decoder is as good as new. If `send` fails in it, the stream hasn't ended until `finish` is called again.
- If a caller's `send` fails, that packet and the rest of that call's samples are left out, and the failure is passed on.
- If a caller's `play` fails, the other packets that the call completes are left out, and the failure is passed on. Those left out count for nothing toward the limit, but the packet whose `play` failed does count. The decoder keeps its place, so carry on with the bytes after that call's.
