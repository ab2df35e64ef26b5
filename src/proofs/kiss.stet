part of kiss

proof fn escapes_are_undone(bytes: [u8]) {
  claim unescaped(escaped(bytes)) == bytes and not escaped(bytes).has(0xc0)

  if bytes.size > 0 {
    escapes_are_undone(bytes[1..])
    prove escaped(bytes) == escaped(bytes[..1]) + escaped(bytes[1..])
  }
}

// What's written for a frame is one packet between two separators, which gives just that frame.
pub proof fn packet_reads_back(sent: Frame) {
  spec written = layout(sent.layout(0))
  spec packet = written[1..written.size - 1]
  claim written == [0xc0] + packet + [0xc0] and not packet.has(0xc0)
  claim frames_in(packet) == [sent]

  escapes_are_undone(sent.layout(0))
  frame.lone_frame_is_found([0], sent)
}
