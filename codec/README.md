# Inside the codec
Start reading in plain/, which has the codec as simply as it can be written. The files beside this one are tuned, and are proved to give the same answers. proofs/README.md is the way in to the proofs.

Samples go from encoder.stet through pitch.stet, analysis.stet and quantiser.stet to packet.stet. Bytes go from decoder.stet through limiter.stet to synthesis.stet. listener.stet is a decoder that's given what search.stet finds.

## A packet
A packet has two segments of 40 bits and a 16-bit CRC. A segment describes two frames of 20 ms. It sends the second in full, so no packet needs an earlier one for that, and the first as a blend of its neighbors.

| Bits | Field | Meaning |
|-:|-|-|
| 7 | pitch | 60 to 472 Hz, in steps of 1.6% |
| 2 | voicing | Harmonics up to 0, 1, 2.2 or 3.8 kHz, and noise above |
| 5 | level | Silence, or 31 steps of 2.4 dB up to full scale |
| 2 | blend | How far the first frame has moved toward the second |
| 24 | shape | The harmonics' amplitudes, as 12 cosines on a mel-like scale |

## What makes it quick
The inner loops multiply 16-bit numbers in vectors. Floats only fill tables at build time.

| File | What makes it quick |
|-|-|
| correlation.stet, pitch.stet | Every lag's correlation gets cheap bounds, and only the lags that could win are worked out exactly. |
| fft.stet | Only one side of a real signal's spectrum is worked out, unless rounding would make the two differ. |
| waves.stet | With AVX-512, sines come from 32 parabolas instead of a table. |
| oscillators.stet | Amplitudes are split in two, so that their products add up in 32 bits. |

## Checking a change
Run these from the package's top.

- `stet prove --thorough` and `stet test --thorough --scripts` have to pass. Each module's tests are beside it, grouped by rule, and helpers.tests has what they share.
- `stet build bench/hour.stet && tmp/hour 10` times both ends, and prints digests of what was sent and heard. bench/unusual.stet does that for other kinds of input, and test/long_listen.sh times a listener.
- slow/releases.py takes about 25 minutes, so `stet test` leaves it out. Run it after a change to the proofs or to Stet. That includes `stet prove --prune`, which can take out a step that a user's release needs.
