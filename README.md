# divetalk
An integer speech codec for divers' acoustic links, at 1,200 bits per second. SPEC.md describes it.
