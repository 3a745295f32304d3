// A model of the sending end, which has the whole recording at once.

part of encoder

spec fn sample_at(said: [i16], at: Int) -> i16 {
  if 0 <= at < said.size { said[at] } else { 0 }
}

// The samples that segment n is measured from.
spec fn buffer_for(said: [i16], n: Int) -> Buffer {
  opaque

  claim every i in 0..buffer_samples {
    result[i] == sample_at(said, segment_samples * n - history + i)
  }

  var buffer = [i16(0); buffer_samples]
  for i in 0..buffer_samples {
    buffer[i] = sample_at(said, segment_samples * n - history + i)
  }

  buffer
}

// The last of the first `count` segments.
pub spec fn coded_after(said: [i16], count: Int) -> Coded {
  if count <= 0 { return before_the_start }
  plain_next_segment(coded_after(said, count - 1), buffer_for(said, count - 1))
}

spec fn packet_at(said: [i16], n: Int) -> Packet {
  packet.pack(Payload {
    first: coded_after(said, 2 * n + 1).segment,
    second: coded_after(said, 2 * n + 2).segment,
  })
}

spec fn first_packets(said: [i16], count: Int) -> [Packet] {
  claim result.size == max(count, 0)
  claim every n in 0..count { result[n] == packet_at(said, n) }

  if count <= 0 {
    []
  } else {
    first_packets(said, count - 1) + [packet_at(said, count - 1)]
  }
}

fn plain_next_segment(last: Coded, buffer: Buffer) -> Coded {
  claim never panics
  claim terminates

  (middle, key) = (window_from(buffer, 0), window_from(buffer, frame_samples))
  (segment, key_pitch) =
    plain.encode_segment(plain_quantiser.key_frame(last.segment), last.pitch, middle, key)
  Coded { segment, pitch: key_pitch }
}
