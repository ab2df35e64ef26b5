// The frames that go over the air, and how to find them in a noisy recording. README.md has the
// layout.
import crc
import ./description { Description, Version, max_block_size }
import ./equation { Block, Equation }
import ./seeds

part proofs/frame

const sync_marker: [u8; 4] = [0x1a, 0xcf, 0xfc, 0x1d]
const announcement_kind: u8 = 'A'
const mixture_kind: u8 = 'M'
const header_size = 19
const checksum_size = 4

// No list in a running program can be longer. One in a claim can, so a claim has to rule that out
// before it passes the list to code.
pub const max_list_size = 1 << 48

type Payload = List<u8> where 1 <= it.size <= max_block_size

// The exclusive-or of the blocks that the seed selects.
pub data Mixture { seed: u32, payload: Payload }

pub type Frame = announcement(Description) | mixture(Version, Mixture)

// What a search found in a recording, and how much noise and damage it skipped. That's counted in
// bytes, packets or lines, according to the format.
pub data Reception { frames: List<Frame>, skipped: Size }

pub fn Mixture.equation(self, block_count: Size) -> Equation {
  Equation { selection: seeds.selection(@seed, block_count), payload: @payload }
}

// Whether this is a right mixture for a file that has this description and these blocks.
pub spec fn Mixture.is_true_of(self, description: Description, blocks: [Block]) -> Bool {
  @payload.size == description.block_size
    and @equation(description.block_count()).is_true_of(blocks)
}

pub spec fn Frame.is_true_of(self, description: Description, blocks: [Block]) -> Bool {
  match self {
    :announcement(announced) => announced == description
    :mixture(version, mixture) =>
      version == description.version() and mixture.is_true_of(description, blocks)
  }
}

pub fn Frame.version(self) -> Version {
  match self {
    :announcement(description) => description.version()
    :mixture(version, _) => version
  }
}

// A frame's bytes, as README.md lays them out. An announcement has no use for its seed.
pub spec fn Frame.layout(self, unused_seed: u32) -> [u8] {
  match self {
    :announcement(description) => fields('A', @version(), unused_seed, description.layout())
    :mixture(version, mixture) => fields('M', version, mixture.seed, mixture.payload)
  }
}

spec fn fields(kind: u8, version: Version, seed: u32, payload: [u8]) -> [u8] {
  checked = [0x1a, 0xcf, 0xfc, 0x1d, kind]
    + big_endian_bytes(u64(version), 8)
    + big_endian_bytes(seed, 4)
    + big_endian_bytes(payload.size, 2)
    + payload
  checked + big_endian_bytes(crc.crc32_of(0, checked), 4)
}

pub spec fn Frame.size(self) -> Int {
  match self {
    :announcement(description) => 23 + description.layout().size
    :mixture(_, mixture) => 23 + mixture.payload.size
  }
}

// Whether the bytes start with this frame, undamaged, and it has this size.
spec fn Frame.starts(self, bytes: [u8], size: Int) -> Bool {
  opaque

  0 <= size <= bytes.size and bytes[..size] == @layout(bytes.be32(13) else 0)
}

spec fn Frame.is_at(self, recording: [u8], at: Int, size: Int) -> Bool {
  0 <= at <= recording.size and @starts(recording[at..], size)
}

// Whether the recording ends with this frame, and no other could start before it. Every frame
// starts with 0x1a, the first byte of the sync marker in `fields`.
pub spec fn Frame.is_alone_in(self, recording: [u8]) -> Bool {
  at = recording.size - @size()
  @is_at(recording, at, @size()) and not recording[..at].has(0x1a)
}

spec fn Frame.is_in(self, recording: [u8]) -> Bool {
  any at: Size {
    any size: Size { @is_at(recording, at, size) }
  }
}

// Whether some frame starts before `from`, and goes on at least until `to`.
spec fn is_inside_a_frame(recording: [u8], from: Int, to: Int) -> Bool {
  any outer: Frame {
    any at: Size {
      any size: Size {
        outer.is_at(recording, at, size) and at < from and to <= at + size
      }
    }
  }
}

// Whether two frames that start before this byte both hold it.
spec fn is_in_two_frames(recording: [u8], byte: Int) -> Bool {
  any second: Frame {
    any at: Size {
      any size: Size {
        second.is_at(recording, at, size)
          and at < byte < at + size
          and is_inside_a_frame(recording, at, byte + 1)
      }
    }
  }
}

// Whether the recording is just these frames, one after another, until `end`.
spec fn are_end_to_end(frames: [Frame], recording: [u8], end: Int) -> Bool {
  last = frames.last() else return end == 0
  last.is_at(recording, end - last.size(), last.size())
    and are_end_to_end(frames[..frames.size - 1], recording, end - last.size())
}

// Whether these frames start with an announcement, as all that `encode` writes do.
pub spec fn is_stream(frames: [Frame]) -> Bool { frames.size == 0 or frames[0] is :announcement(_) }

pub spec fn raw_stream(frames: [Frame]) -> [u8] { frames.flat_map(sent => sent.layout(0)) }

pub fn Frame.to_bytes(self) -> List<u8> {
  claim result == @layout(0)

  match self {
    :announcement(description) => framed(announcement_kind, @version(), 0, description.to_bytes())
    :mixture(version, mixture) => framed(mixture_kind, version, mixture.seed, mixture.payload)
  }
}

pub fn Frame.raw_size(self) -> Size {
  claim result == @size()

  header_size + checksum_size + match self {
    :announcement(description) => description.to_bytes().size
    :mixture(_, mixture) => mixture.payload.size
  }
}

fn framed(kind: u8, version: Version, seed: u32, payload: [u8]) -> List<u8> {
  claim result == fields(kind, version, seed, payload)

  var bytes = copy sync_marker[..]
  bytes.push(kind)
  bytes.put_be64(u64(version))
  bytes.put_be32(seed)
  bytes.put_be16(u16(payload.size))
  bytes.extend(payload)
  bytes.put_be32(crc.crc32(0, bytes))
  bytes
}

// Returns the valid frame that the bytes start with, if any, and its size.
fn read_frame(bytes: [u8]) -> (Frame, Size)? {
  claim if result is some((frame, size)) { frame.starts(bytes, size) and size == frame.size() }
  claim every sent: Frame {
    every size: Size {
      if sent.starts(bytes, size) { result == (sent, size) }
    }
  }

  prove every sent: Frame {
    every size: Size { sent.starts(bytes, size) == sent.is_read_from(bytes, size) }
  } by {
    frame_reads_back(sent, bytes, size)
  }

  header = try bytes.slice(0, header_size)
  kind = header[4]
  if not header.starts_with(sync_marker) { return none }
  if kind != announcement_kind and kind != mixture_kind { return none }

  version = Version(header.load_be64(5))
  end = header_size + Int(header.load_be16(17))
  payload = try bytes.slice(header_size, end)
  if bytes.be32(end) != crc.crc32(0, bytes[..end]) { return none }

  if kind == announcement_kind {
    description = try Description.from_bytes(payload)
    if description.version() != version { return none }
    return (:announcement(description), end + checksum_size)
  }

  mixture = Mixture { seed: header.load_be32(13), payload: try Payload.of(payload) }
  (:mixture(version, mixture), end + checksum_size)
}

// Returns the frames of an undamaged stream, which is an announcement and then nothing but valid
// frames, end to end. Returns none for any other recording.
fn read_undamaged(recording: [u8]) -> List<Frame>? {
  claim if result is some(frames) {
    is_stream(frames)
      and are_end_to_end(frames, recording, recording.size)
      and frames.sum(found => found.size()) == recording.size
      and every found in frames { found.is_in(recording) }
  }

  claim every sent: List<Frame> {
    if is_stream(sent) and recording == raw_stream(sent) { result == sent }
  }

  claim every sent: Frame {
    if sent.is_alone_in(recording) { result is none or result == [sent] }
  }

  var frames = List<Frame>(), at = 0
  while at < recording.size {
    invariant frames.sum(found => found.size()) == at and frames.size <= at
    invariant every sent: Frame {
      if sent.is_alone_in(recording) and at > 0 { frames == [sent] and at == recording.size }
    }

    invariant every sent: List<Frame> {
      if recording == raw_stream(sent) {
        frames.is_prefix_of(sent) and at == raw_stream(sent[..frames.size]).size
      }
    }

    prove every sent: List<Frame> {
      if recording == raw_stream(sent) {
        frames.size < sent.size
          and sent[frames.size].starts(recording[at..], sent[frames.size].size())
          and raw_stream(sent[..frames.size + 1]).size == at + sent[frames.size].size()
      }
    } by {
      stream_goes_on(sent, frames.size, recording)
    }

    (frame, size) = try read_frame(recording[at..])
    if at == 0 and frame is not :announcement(_) { return none }
    frames.push(frame)
    at += size
  }

  prove every sent: List<Frame> {
    if recording == raw_stream(sent) { frames.size == sent.size }
  } by {
    stream_goes_on(sent, frames.size, recording)
  }

  frames
}

// Finds every valid frame, wherever it starts, unless it's wholly inside another or starts inside
// two others. An undamaged stream gives just its own frames.
pub fn scan(recording: [u8]) -> Reception {
  // No recording can crash the scan, or keep it going forever.
  claim never panics
  claim terminates

  // However frames overlap, what's found isn't much larger than the recording.
  claim result.frames.sum(found => found.size()) <= 2 * recording.size

  // No frame is made up, and none is missed, whatever is around it.
  claim every found in result.frames { found.is_in(recording) }
  claim every sent: Frame {
    every from: Size {
      every size: Size {
        if sent.is_at(recording, from, size) {
          result.frames.has(sent)
            or is_inside_a_frame(recording, from, from + size)
            or is_in_two_frames(recording, from)
            or is_stream(result.frames) and are_end_to_end(result.frames, recording, recording.size)
        }
      }
    }
  }

  // A stream gives exactly its frames, whatever they hold. So does one frame after a header.
  claim every sent: List<Frame> {
    if is_stream(sent) and recording == raw_stream(sent) { result.frames == sent }
  }

  claim every sent: Frame {
    if sent.is_alone_in(recording) { result.frames == [sent] }
  }

  prove every sent: Frame {
    every from: Size {
      every size: Size {
        if sent.is_at(recording, from, size) {
          size > 0 and appears_at(recording, sync_marker, from)
        }
      }
    }
  }

  // A file can be made so that a false frame starts in one of its mixtures and covers the next.
  if read_undamaged(recording) is some(frames) { return Reception { frames, skipped: 0 } }

  var frames = List<Frame>(), at = 0, heard_to = 0, skipped_bytes = 0
  var earlier_end = 0  // This is where the last frame but one ended.

  // The next frame may start inside this one, even if this one is valid. It may have been cut
  // short, and have a right checksum only because the next begins with the bytes that it lost.
  // Only forged frames are piled any deeper.
  while recording[at..].find_bytes(sync_marker) is some(distance) {
    decreases recording.size - at
    invariant every sent: Frame {
      if sent.is_alone_in(recording) {
        if at == 0 { frames.size == 0 } else { frames == [sent] and heard_to == recording.size }
      }
    }

    invariant frames.size <= at <= recording.size
      and 0 <= skipped_bytes <= heard_to <= recording.size
    invariant heard_to == 0 or is_inside_a_frame(recording, at, heard_to)
    invariant every byte in at..earlier_end { is_in_two_frames(recording, byte) }
    invariant frames.sum(found => found.size()) <= earlier_end + heard_to
    invariant every sent: Frame {
      every from: Size {
        every size: Size {
          if from < at and sent.is_at(recording, from, size) {
            frames.has(sent)
              or is_inside_a_frame(recording, from, from + size)
              or is_in_two_frames(recording, from)
          }
        }
      }
    }

    at += distance
    if at >= earlier_end
        and read_frame(recording[at..]) is some((frame, size))
        and at + size > heard_to {
      frames.push(frame)
      skipped_bytes += max(at - heard_to, 0)
      earlier_end = heard_to
      heard_to = at + size
    }

    at += 1
  }

  Reception { frames, skipped: skipped_bytes + (recording.size - heard_to) }
}

// The frames that `scan` finds, for other modules' claims.
pub spec fn scanned(recording: [u8]) -> [Frame] {
  if recording.size <= max_list_size { scan(recording).frames } else { [] }
}
