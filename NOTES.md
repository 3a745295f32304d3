# Notes

## Open questions
- **Who finds where a packet starts?** SPEC.md's channel damages bits, and says nothing of losing or adding any. So framing is left to the modem, and the stream spends no bits on it. If a link drops single bytes without saying so, every later packet fails its check.
- **What is the sampling rate?** SPEC.md gives none. The codec takes and returns 16-bit mono samples at 8,000 a second.

## Rules that must always hold
1. The stream takes 1,200 bits for each second of speech, checks included.
2. Every quantised value unpacks exactly as it was packed.
3. The output is the same however I divide the input between calls.
4. No signal, however loud, and no bytes, however damaged, make the arithmetic wrap or the codec crash.
5. A packet that fails its check is replaced by a fading continuation, and later packets still decode.
6. What I hear has the pitch, the loudness and the spectral shape of what was said.
7. Both ends use only integers and a small, fixed amount of memory, and get through minutes of speech in seconds.
