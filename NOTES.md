# Notes

## Open questions
- **Who finds where a packet starts?** SPEC.md's channel damages bits, and says nothing of losing or adding any. So framing is left to the modem, and the stream spends no bits on it. If a link drops single bytes without saying so, or a listener joins in the middle of a packet, every later packet fails its check. The decoder could instead look for an offset at which the checks pass, at the risk of now and then taking damage for a packet.
- **Should a sudden loud packet be held back?** Heavy damage gets past the check about once in 4 or 5 hours of `stormy` water. The wrong packet is played as it stands, and one in five of those is within 7 dB of full scale, in a diver's ear. The decoder could limit how fast the level rises next to damage, which would soften real shouts there too.
- **Do taps and clicks have to come through?** The level is sent every 40 ms, so a sound of 10 ms or less that falls between two of those comes out 13 to 18 dB too quiet. Keeping it would take bits from the spectrum.
- **What is the sampling rate?** SPEC.md gives none. The codec takes and returns 16-bit mono samples at 8,000 a second.

## Rules that must always hold
1. The stream takes 1,200 bits for each second of speech, checks included.
2. Every quantised value unpacks exactly as it was packed.
3. The output is the same however I divide the input between calls.
4. No signal, however loud, and no bytes, however damaged, make the arithmetic wrap or the codec crash.
5. A packet that fails its check is replaced by a fading continuation, and later packets still decode.
6. What I hear has the pitch, the loudness and the spectral shape of what was said.
7. Both ends use only integers and a small, fixed amount of memory, and get through minutes of speech in seconds.

## Other rules
- Decoded sound lines up with the input, sample for sample, and is filled out to a whole packet.
- A voice outside 60 to 472 Hz is played at the nearest pitch in that range, at a fraction of its own, or as noise. A creak as slow as 20 Hz can be played at its first formant.
- Talk that's so loud as to be heavily clipped comes out about 3 dB quieter, and a child's then loses its pitch about one time in seven.
- In noise that's nearly as loud as it is, a voice is often played an octave or more too low, and a high voice most often.
- Sound with a root mean square below about 7 is sent as silence. Silence takes the same bits as speech.
- A constant offset and anything above 3.8 kHz are dropped, though an offset that's cut off by `finish` is heard as a click.
- A voice keeps its pitch under a rumble of up to 30 Hz that's twice as loud. The rumble itself is played as noise, about 35 dB down at 20 Hz, 20 dB at 30 Hz and 6 dB at 50 Hz. Other background noise is coded as if it were speech.
- A stream that ends inside a packet gets one concealed block for it.
- Damage before any speech is concealed by silence, and even the loudest sound fades to silence within nine packets.
- After damage, the first 40 ms of a good packet lead back from the faded sound, and the phases may differ from an undamaged run's.
- After `finish`, an Encoder or a Decoder is as good as new. If `send` fails in it, the stream hasn't ended until `finish` is called again.
- If a caller's `send` fails, that packet and the rest of that call's samples are left out, and the failure is passed on.
- If a caller's `play` fails, the other packets that the call completes are left out, and the failure is passed on. The decoder keeps its place, so carry on with the bytes after that call's.
