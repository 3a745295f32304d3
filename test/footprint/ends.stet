// Every call that either end has, as a C library, whose machine code ../footprint.py measures.

import divetalk { Block, Decoder, Encoder, Listener, Packet }

export fn new_encoder() -> Encoder { Encoder.new() }

export fn push_samples(edit sender: Encoder, samples: [i16], edit last: Packet) {
  sender.push(samples, packet => last = packet)
}

export fn finish_samples(edit sender: Encoder, edit last: Packet) {
  sender.finish(packet => last = packet)
}

export fn new_decoder() -> Decoder { Decoder.new() }

export fn push_bytes(edit receiver: Decoder, bytes: [u8], edit last: Block) {
  receiver.push(bytes, block => last = block)
}

export fn skip_packet(edit receiver: Decoder, edit last: Block) { last = receiver.skip_packet() }

export fn tell_decoder(edit receiver: Decoder) { receiver.begin_talker() }

export fn finish_bytes(edit receiver: Decoder, edit last: Block) {
  receiver.finish(block => last = block)
}

export fn new_listener() -> Listener { Listener.new() }

export fn listen_to_bytes(edit receiver: Listener, bytes: [u8], edit last: Block) {
  receiver.push(bytes, block => last = block)
}

export fn has_link(receiver: Listener) -> Bool { receiver.place() is not none }

export fn tell_listener(edit receiver: Listener) { receiver.begin_talker() }

export fn finish_listening(edit receiver: Listener, edit last: Block) {
  receiver.finish(block => last = block)
}
