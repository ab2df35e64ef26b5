part of frame

// What a reader sees at each field's offset.
spec fn reads_as(bytes: [u8], kind: u8, version: Version, seed: u32, payload: [u8]) -> Bool {
  end = 19 + payload.size
  end + 4 <= bytes.size
    and bytes[..4] == [0x1a, 0xcf, 0xfc, 0x1d]
    and bytes[4] == kind
    and bytes.load_be64(5) == u64(version)
    and bytes.load_be32(13) == seed
    and bytes.load_be16(17) == payload.size
    and bytes[19..end] == payload
    and bytes.load_be32(end) == crc.crc32_of(0, bytes[..end])
}

proof fn number_reads_back(bytes: [u8], at: Int, count: Int, number: Int) {
  require 0 <= at, count is 2 | 4 | 8, at + count <= bytes.size, 0 <= number < 1 << (8 * count)

  spec is_there = bytes[at..at + count] == big_endian_bytes(number, count)
  claim if count == 2 { is_there == (bytes.load_be16(at) == number) }
  claim if count == 4 { is_there == (bytes.load_be32(at) == number) }
  claim if count == 8 { is_there == (bytes.load_be64(at) == number) }

  big_endian_order(bytes[at..at + count], big_endian_bytes(number, count))
  if count == 8 { loads_64(bytes, at) }
}

proof fn fields_read_back(bytes: [u8], kind: u8, version: Version, seed: u32, payload: [u8]) {
  require payload.size <= 65_535

  spec written = fields(kind, version, seed, payload)
  claim written.size == payload.size + 23
  claim (written.size <= bytes.size and bytes[..written.size] == written)
    == reads_as(bytes, kind, version, seed, payload)

  end = 19 + payload.size
  if end + 4 <= bytes.size {
    number_reads_back(bytes, 5, 8, u64(version))
    number_reads_back(bytes, 13, 4, seed)
    number_reads_back(bytes, 17, 2, payload.size)
    number_reads_back(bytes, end, 4, crc.crc32_of(0, bytes[..end]))
  }
}

spec fn Frame.is_read_from(self, bytes: [u8], size: Int) -> Bool {
  match self {
    :announcement(description) => size == description.layout().size + 23
      and reads_as(bytes, 'A', @version(), bytes.be32(13) else 0, description.layout())
    :mixture(version, mixture) => size == mixture.payload.size + 23
      and reads_as(bytes, 'M', version, mixture.seed, mixture.payload)
  }
}

proof fn frame_reads_back(sent: Frame, bytes: [u8], size: Int) {
  claim sent.starts(bytes, size) == sent.is_read_from(bytes, size)

  match sent {
    :announcement(description) =>
      fields_read_back(bytes, 'A', sent.version(), bytes.be32(13) else 0, description.layout())
    :mixture(version, mixture) =>
      fields_read_back(bytes, 'M', version, mixture.seed, mixture.payload)
  }
}

// What `to_bytes` writes counts as that frame, wherever it's put in a recording.
pub proof fn written_frame_is_there(sent: Frame, recording: [u8], at: Size) {
  require appears_at(recording, sent.layout(0), at)

  claim sent.is_at(recording, at, sent.layout(0).size)

  if sent is :announcement(description) {
    fields_read_back(recording[at..], 'A', sent.version(), 0, description.layout())
  }
}

// After `count` of its frames, a stream has either ended or goes on with the next.
proof fn stream_goes_on(sent: [Frame], count: Int, recording: [u8]) {
  require 0 <= count <= sent.size, recording == raw_stream(sent)

  spec at = raw_stream(sent[..count]).size
  claim (at < recording.size) == (count < sent.size)
  claim if count < sent.size {
    sent[count].is_at(recording, at, sent[count].size())
      and raw_stream(sent[..count + 1]).size == at + sent[count].size()
  }

  flat_map_join(sent[..count], sent[count..], each => each.layout(0))
  if count < sent.size { written_frame_is_there(sent[count], recording, at) }
}

pub proof fn nothing_is_found_in_nothing() { claim scanned([]) == [] }

// One frame is found by itself, and after KISS's command byte.
pub proof fn lone_frame_is_found(header: [u8], sent: Frame) {
  require header == [] or header == [0]

  claim scanned(header + sent.layout(0)) == [sent]

  written_frame_is_there(sent, header + sent.layout(0), header.size)
  prove sent.is_alone_in(header + sent.layout(0))
}
