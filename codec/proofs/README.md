# A way in to the proofs
The package's README.md says what's proved. This page says how the files fit together.

1. A **model** states a rule as simply as it can, for a whole stream at once. Read these to judge whether the right thing is proved. They're kept apart from the code, however alike they look, so that one slip can't change both.
2. The code's own claims say that each call follows a model. proved.stet, at the package's top, says the same of any series of calls.
3. A **theorem** says what follows from a model, which is mostly that some harm can't happen. README.md reports these.
4. A **lemma** only helps the prover, so you needn't read one unless a proof breaks.

| models/ | It states | Code that follows it | theorems/ |
|-|-|-|-|
| encoder | a recording's packets | encoder, plain/encoder | |
| decoder | a stream's blocks | decoder | new_talker |
| level_limit | the limit after damage | limiter | level_limit |
| packet_search | which packets a listener finds | search | packet_search |
| handover | whose each of a listener's blocks is | listener | handover |
| playing | the samples for a frame | both synthesizers | |
| sounds | a frame's sinusoids | both synthesizers | |
| sinusoids | the sum of some sinusoids | both versions of the oscillators | |
| textbook | the Fourier transform | fft, plain/spectrum | |

The theorems about the check and about pitch need no such model, so they stand beside their code, in packet.stet and plain/pitch.stet.

Most files in lemmas/ are named for the module or the theorems that they serve. Of the others, bounds and angles serve correlation.stet, adding and scaling the synthesizers, stepping the oscillators, and joining the FFTs, while vectors has dot products for any of them. The lemmas that only the plain code needs are in plain/proofs.

A file that begins with `part of` shares its module's private names and imports.
