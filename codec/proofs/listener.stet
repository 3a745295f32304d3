// What a Listener keeps of the tellings, which is enough to follow handover.stet's rules.

part of listener

// Says that the decoder has had just these whole turns, and the later tellings wait in the next.
spec fn Listener.has_played(self, bytes: [u8]) -> Bool {
  opaque

  start = if was_told(@tellings(), arrival_of(bytes), bytes.size) {
    bytes.size / packet_bytes
  } else {
    talker_start_in(bytes, @tellings())
  }

  @decoded() == found_in(bytes)
    and @decoder.talker_start() == start
    and (every told in @tellings() { told < bytes.size + packet_bytes })
    and every at in 0..packet_bytes { @was_told_at[at] == @tellings().has(bytes.size + at) }
}

proof fn marks_are_tellings(marks: [Bool], tellings: [Int], start: Int, from: Int, end: Int) {
  require 0 <= from <= end <= marks.size

  claim if every at in 0..marks.size { marks[at] == tellings.has(start + at) } {
    marks[from..end].has(true) == was_told(tellings, start + from, start + end)
  }

  if not every at in 0..marks.size { marks[at] == tellings.has(start + at) } { return }
  prove every told in tellings {
    if start + from <= told < start + end { marks[from..end][told - start - from] }
  }
}
