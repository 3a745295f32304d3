// A model of the receiving end, which has the whole stream at once and uses none of the fast code.

part of decoder

spec fn packet_at(bytes: [u8], n: Int) -> Packet {
  require 0 <= n < bytes.size / packet_bytes
  claim every i in 0..packet_bytes { result[i] == bytes[packet_bytes * n + i] }

  var packet = [u8(0); packet_bytes]
  for i in 0..packet_bytes { packet[i] = bytes[packet_bytes * n + i] }
  packet
}

// Each whole packet's payload, or none if it fails its check.
spec fn payloads_in(bytes: [u8]) -> [Payload?] {
  opaque

  claim result.size == bytes.size / packet_bytes
  claim every n in 0..result.size { result[n] == unpack(packet_at(bytes, n)) }

  range_list(0, bytes.size / packet_bytes).map(n => unpack(packet_at(bytes, n)))
}

spec fn state_after(payloads: [Payload?]) -> State {
  if payloads.size == 0 { return playing.start }
  state = state_after(payloads[..payloads.size - 1])
  state_at(state, frames_for(state.last, payloads[payloads.size - 1]), 4)
}

spec fn blocks_of(payloads: [Payload?]) -> [Block] {
  opaque

  claim result.size == payloads.size
  claim every n in 0..result.size { result[n].is_concealed == (payloads[n] is none) }

  if payloads.size == 0 { return [] }
  past_payloads = payloads[..payloads.size - 1]
  blocks_of(past_payloads) + [block_of(state_after(past_payloads), payloads[payloads.size - 1])]
}

spec fn frames_for(last: Frame, payload: Payload?) -> [Frame; 4] {
  if payload is some(intact) {
    (first, second) =
      (plain_quantiser.key_frame(intact.first), plain_quantiser.key_frame(intact.second))
    [
      plain_quantiser.middle_frame(last, first, intact.first.blend),
      first,
      plain_quantiser.middle_frame(first, second, intact.second.blend),
      second,
    ]
  } else {
    fading(last)
  }
}

// The state after the first `count` frames.
spec fn state_at(state: State, frames: [Frame; 4], count: Int) -> State {
  require 0 <= count <= 4
  claim if count > 0 { result.last == frames[count - 1] }

  if count == 0 {
    state
  } else {
    playing.state_after(state_at(state, frames, count - 1), frames[count - 1])
  }
}

spec fn sample_in(state: State, frames: [Frame; 4], at: Int) -> i16 {
  require 0 <= at < packet_samples

  playing.sample_of(
    state_at(state, frames, at / frame_samples),
    frames[at / frame_samples],
    at % frame_samples,
  )
}

spec fn block_of(state: State, payload: Payload?) -> Block {
  opaque

  claim result.is_concealed == (payload is none)
  claim every at in 0..packet_samples {
    result.samples[at] == sample_in(state, frames_for(state.last, payload), at)
  }

  var samples = [i16(0); packet_samples]
  for at in 0..packet_samples {
    samples[at] = sample_in(state, frames_for(state.last, payload), at)
  }

  Block { samples, is_concealed: payload is none }
}
