// What an Encoder keeps, and why its segments are those of its model and of the plain version.

part of encoder

spec fn Encoder.segments_done(self) -> Int {
  2 * @made.size + if @waiting < first_is_due { 0 } else { 1 }
}

// Says that `count` segments are encoded, and that the buffer starts with the next one's samples.
spec fn Encoder.has(self, count: Int, size: Int) -> Bool {
  @last == coded_after(@said, count) and size <= @buffer.size and every i in 0..size {
    @buffer[i] == sample_at(@said, segment_samples * count - history + i)
  }
}

spec fn Encoder.is_ready_for(self, n: Int) -> Bool { @has(n, @buffer.size) }

spec fn Encoder.has_encoded(self, count: Int) -> Bool { @has(count, history + lookahead_samples) }

// This also holds while `finish` sends the last packets.
spec fn Encoder.is_on_course(self) -> Bool {
  @waiting == max(@said.size - packet_samples * @made.size, 0)
    and @has(@segments_done(), @filled())
    and @made == first_packets(@said, @made.size)
}

proof fn later_samples_change_nothing(said: [i16], more: [i16], count: Int) {
  require count == 0 or (count > 0 and segment_samples * count + lookahead_samples <= said.size)
  claim coded_after(said + more, count) == coded_after(said, count)
  claim first_packets(said + more, count / 2) == first_packets(said, count / 2)
  decreases count

  if count > 0 {
    later_samples_change_nothing(said, more, count - 1)
    prove buffer_for(said + more, count - 1) == buffer_for(said, count - 1)
  }
}

pub proof fn segment_is_plain(
  said: [i16],
  n: Int,
  last_key: frame.Frame,
  middle: Window,
  key: Window,
) {
  spec last = coded_after(said, n)
  spec next = coded_after(said, n + 1)

  require n >= 0,
    last_key == plain_quantiser.key_frame(last.segment) or (n == 0 and last_key == frame.silence)
  require every i in 0..window_samples {
    middle[i] == sample_at(said, segment_samples * n - history + i)
  }

  require every i in 0..window_samples {
    key[i] == sample_at(said, segment_samples * n - history + frame_samples + i)
  }

  claim plain.encode_segment(last_key, last.pitch, middle, key) == (next.segment, next.pitch)

  buffer = buffer_for(said, n)
  prove middle == window_from(buffer, 0) and key == window_from(buffer, frame_samples)
  prove plain_next_segment(last, buffer) returns _
  key_pitch = plain_pitch.estimate(key, last.pitch)
  if n == 0 {
    quantiser.silences_are_alike(
      last_key,
      plain_quantiser.key_frame(last.segment),
      plain_analysis.describe(middle, key_pitch else last.pitch),
      plain_analysis.describe(key, key_pitch),
    )
  }
}
