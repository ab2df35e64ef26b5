part of formats

spec fn Format.separator(self) -> u8 {
  if self is :kiss { 0xc0 } else { '\n' }
}

proof fn parts_are_read_apart(format: Format, first: [u8], second: [u8]) {
  require format is not :raw

  claim format.frames_in(first + [format.separator()] + second)
    == format.frames_in(first) + format.frames_in(second)
}

proof fn nothing_has_no_frames(format: Format) {
  require format is not :raw

  claim format.frames_in([]) == []
}

proof fn first_part_reads_back(format: Format, sent: Frame, rest: [u8]) {
  require format is not :raw

  claim format.frames_in(format.layout(sent) + rest) == [sent] + format.frames_in(rest)

  written = format.layout(sent)
  if format is :kiss {
    packet = written[1..written.size - 1]
    kiss.packet_reads_back(sent)
    parts_one(packet, 0xc0)
    nothing_has_no_frames(format)
    parts_are_read_apart(format, packet, rest)
    parts_are_read_apart(format, [], packet + [0xc0] + rest)
    prove written + rest == [0xc0] + (packet + [0xc0] + rest)
  } else {
    line = written[..written.size - 1]
    hex.line_reads_back(sent)
    parts_one(line, '\n')
    parts_are_read_apart(format, line, rest)
  }
}

proof fn parts_read_back(format: Format, sent: [Frame]) {
  require format is not :raw

  claim format.frames_in(sent.flat_map(each => format.layout(each))) == sent

  nothing_has_no_frames(format)
  if sent.size > 0 {
    rest = sent[1..].flat_map(each => format.layout(each))
    prove sent.flat_map(each => format.layout(each)) == format.layout(sent[0]) + rest
    parts_read_back(format, sent[1..])
    first_part_reads_back(format, sent[0], rest)
  }
}
