// A model of the sending end, which has the whole recording at once.

part of encoder

spec fn sample_at(said: [i16], at: Int) -> i16 {
  if 0 <= at < said.size { said[at] } else { 0 }
}

// The samples that segment n is measured from.
spec fn buffer_for(said: [i16], n: Int) -> Buffer {
  opaque

  claim every i in 0..buffer_samples {
    result[i] == sample_at(said, segment_samples * n - history + i)
  }

  var buffer = [i16(0); buffer_samples]
  for i in 0..buffer_samples {
    buffer[i] = sample_at(said, segment_samples * n - history + i)
  }

  buffer
}

// The last of the first `count` segments.
spec fn coded_after(said: [i16], count: Int) -> Coded {
  if count <= 0 { return before_the_start }
  next_segment(coded_after(said, count - 1), buffer_for(said, count - 1))
}

spec fn packet_at(said: [i16], n: Int) -> Packet {
  packet.pack(Payload {
    first: coded_after(said, 2 * n + 1).segment,
    second: coded_after(said, 2 * n + 2).segment,
  })
}

spec fn first_packets(said: [i16], count: Int) -> [Packet] {
  claim result.size == max(count, 0)

  if count <= 0 {
    []
  } else {
    first_packets(said, count - 1) + [packet_at(said, count - 1)]
  }
}

spec fn Encoder.segments_done(self) -> Int {
  2 * @made.size + if @waiting < first_is_due { 0 } else { 1 }
}

// Says that `count` segments are encoded, and that the buffer starts with the next one's samples.
spec fn Encoder.has(self, count: Int, size: Int) -> Bool {
  @last == coded_after(@said, count) and size <= @buffer.size and every i in 0..size {
    @buffer[i] == sample_at(@said, segment_samples * count - history + i)
  }
}

spec fn Encoder.is_ready_for(self, n: Int) -> Bool { @has(n, @buffer.size) }

spec fn Encoder.has_encoded(self, count: Int) -> Bool { @has(count, history + lookahead_samples) }

// This also holds while `finish` sends the last packets.
spec fn Encoder.is_on_course(self) -> Bool {
  @waiting == max(@said.size - packet_samples * @made.size, 0)
    and @has(@segments_done(), @filled())
    and @made == first_packets(@said, @made.size)
}

proof fn later_samples_change_nothing(said: [i16], more: [i16], count: Int) {
  require count == 0 or (count > 0 and segment_samples * count + lookahead_samples <= said.size)
  claim coded_after(said + more, count) == coded_after(said, count)
  claim first_packets(said + more, count / 2) == first_packets(said, count / 2)
  decreases count

  if count > 0 {
    later_samples_change_nothing(said, more, count - 1)
    prove buffer_for(said + more, count - 1) == buffer_for(said, count - 1)
  }
}
