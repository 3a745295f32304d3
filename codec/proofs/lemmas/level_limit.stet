// The inductions behind the theorems about the limit.

part of decoder

// This is `one_wrong_packet_cannot_blast` for any stream, even one that stops short of the wrong
// packet.
proof fn stays_quiet(stream: [Payload?], after_damage: Bool, wrong: Size, loudest: Size) {
  spec most = level_for(max(loudest + 2, 16))

  require others_are_within(stream, wrong, loudest)
  require stream.size <= wrong or after_damage or has_damage(stream[..wrong])

  claim frame_after(stream, after_damage).level <= most
  claim if stream.size > 0 {
    every next in newest_frames(stream, after_damage) { next.level <= most }
  }

  if stream.size > 0 {
    stays_quiet(stream[..stream.size - 1], after_damage, wrong, loudest)
    one_packet_confirms_nothing(stream, wrong, loudest)
  }
}

proof fn one_packet_confirms_nothing(stream: [Payload?], wrong: Size, loudest: Size) {
  spec levels = passed_levels(stream)

  require others_are_within(stream, wrong, loudest)

  claim confirmed_in(levels) <= loudest
  claim if stream.size <= wrong {
    every level in levels { level <= loudest }
  }

  if stream.size > 0 {
    one_packet_confirms_nothing(stream[..stream.size - 1], wrong, loudest)
  }
}

proof fn losses_keep_the_last_level(stream: [Payload?], last_passed: Size) {
  require last_passed < stream.size, every n in last_passed + 1..stream.size { stream[n] is none }

  claim if stream[last_passed] is some(start) { passed_levels(stream).last() == level_of(start) }

  if last_passed < stream.size - 1 {
    losses_keep_the_last_level(stream[..stream.size - 1], last_passed)
  }
}
