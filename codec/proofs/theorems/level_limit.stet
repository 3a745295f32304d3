// How loud the frames behind `blocks_for` can be, which is what the limit is for. As in the limit's
// model, a stream is one talker's, and `after_damage` is about the talkers before.

part of decoder

// The frame that's playing once this stream has come.
spec fn frame_after(stream: [Payload?], after_damage: Bool) -> Frame {
  state_after(as_played(stream, after_damage)).last
}

// The four frames that are played for the stream's newest packet, blends and fades included.
spec fn newest_frames(stream: [Payload?], after_damage: Bool) -> [Frame; 4] {
  require stream.size > 0

  frames_for(
    frame_after(stream[..stream.size - 1], after_damage),
    as_played(stream, after_damage)[stream.size - 1],
  )
}

// The level of a frame that's sent with this code.
spec fn level_for(code: Int) -> Int {
  claim every segment: Segment {
    if segment.level == code and code > 0 { plain_quantiser.key_frame(segment).level == result }
  }

  frame.highest_level - 102 * (31 - code)
}

// After damage, no frame rises above the limit. One can only be above it on the way down from a
// louder sound that was already playing, and no later than a good packet's first frame.
pub proof fn nothing_rises_above_the_limit(stream: [Payload?], after_damage: Bool) {
  require stream.size > 0, after_damage or has_damage(stream)

  spec limit = level_for(limit_in(stream))
  spec playing = frame_after(stream[..stream.size - 1], after_damage).level

  claim every next in newest_frames(stream, after_damage) { next.level <= max(limit, playing) }
  claim if stream[stream.size - 1] is not none {
    every i in 1..4 { newest_frames(stream, after_damage)[i].level <= limit }
  }
}

// The harm to rule out. If one wrong packet comes after damage, then whatever it holds, nothing is
// played more than two steps above the loudest of the others, or above level 16 if that's higher.
pub proof fn one_wrong_packet_cannot_blast(
  stream: [Payload?],
  after_damage: Bool,
  wrong: Size,
  loudest: Size,
) {
  require wrong < stream.size,
    after_damage or has_damage(stream[..wrong]),
    others_are_within(stream, wrong, loudest)

  claim every next in newest_frames(stream, after_damage) {
    next.level <= level_for(max(loudest + 2, 16))
  }

  stays_quiet(stream, after_damage, wrong, loudest)
}

spec fn others_are_within(stream: [Payload?], wrong: Int, loudest: Int) -> Bool {
  every n in 0..stream.size {
    if n != wrong and stream[n] is some(payload) { level_of(payload) <= loudest }
  }
}

// The opposite harm is a shout that's never heard. A packet is played as it was sent if the last
// one that passed was nearly as loud, however many were lost in between.
pub proof fn a_shout_comes_through(stream: [Payload?], after_damage: Bool, last_passed: Size) {
  require last_passed < stream.size - 1
  require every n in last_passed + 1..stream.size - 1 { stream[n] is none }
  require stream[last_passed] is some(start)
    and stream[stream.size - 1] is some(newest)
    and level_of(newest) <= level_of(start) + 2

  claim as_played(stream, after_damage)[stream.size - 1] == stream[stream.size - 1]

  losses_keep_the_last_level(stream[..stream.size - 1], last_passed)
}
