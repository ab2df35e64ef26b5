import codec

const sample = Description.of_file("a", "abc", 2)

fn announcement() -> Frame { :announcement(sample) }

fn mixture(seed: u32) -> Frame { :mixture(sample.version(), Mixture { seed, payload: "xy" }) }

// These bytes were worked out from README.md's layout, with Python's hashlib and zlib.
test "frames have the published layout" {
  expect codec.hex(announcement().to_bytes())
    == "1acffc1d41e0880614ed54c53c000000000027000000030002"
      + "ba7816bf8f01cfea414140de5dae2223b00361a396177a9cb410ff61f20015ad61a0794d7f"
  expect codec.hex(mixture(7).to_bytes()) == "1acffc1d4de0880614ed54c53c0000000700027879263dc04d"
}

test "frames are found among noise" (pieces: List<(List<u8>, Frame)>) {
  var recording = List<u8>()
  for (noise, frame) in pieces { recording += noise + frame.to_bytes() }
  expect scan(recording) == Reception {
    frames: pieces.map(piece => piece.1),
    skipped: pieces.sum(piece => piece.0.size),
  }
}

test "a flipped bit costs just the frame that it's in" {
  var damaged = each(announcement(), mixture(2)).to_bytes()
  damaged[each(0..damaged.size)] ^= u8(1) << each(0..8)
  recording = mixture(1).to_bytes() + damaged + mixture(3).to_bytes()
  expect scan(recording) == Reception { frames: [mixture(1), mixture(3)], skipped: damaged.size }
}

test "a frame that's cut short doesn't hide the next one" {
  whole = announcement().to_bytes()
  part = whole[..each(0..whole.size)]
  expect scan(concat([part, mixture(1).to_bytes(), part])).frames == [mixture(1)]
}

test "a cut frame that the next one happens to complete doesn't hide it" {
  // One checksum in 256 ends as a sync marker starts.
  whole = mixture(56).to_bytes()
  expect whole.last() == sync_marker[0]
  expect scan(concat([whole[..whole.size - 1], announcement().to_bytes()]))
    == Reception { frames: [mixture(56), announcement()], skipped: 0 }
}

test "a frame inside another's payload isn't heard" {
  outer = Frame.mixture(Version(1), Mixture { seed: 0, payload: announcement().to_bytes() })
  expect scan(outer.to_bytes()).frames == [outer]
}

test "a good checksum isn't enough to make a frame valid" {
  version = sample.version()
  bytes = each(
    framed(announcement_kind, Version(1), 0, sample.to_bytes()),
    framed(announcement_kind, version, 0, "too short"),
    framed(mixture_kind, version, 0, []),
    framed('X', version, 0, "xy"),
  )

  expect scan(bytes) == Reception { frames: [], skipped: bytes.size }
}

// Valid mixtures that start 24 bytes apart, each of which runs on through the next `reach` of them.
// A header takes 19 of those bytes, and an earlier frame's checksum fits in the last 4.
fn overlapping(count: Size, reach: Size) -> List<u8> {
  size = 24 * (reach + 1)
  var recording = List.filled(24 * (count + reach), u8(0))
  for index in 0..count {
    blank = framed(mixture_kind, Version(1), u32(index), List.filled(size - 23, u8(0)))
    recording[24 * index..][..header_size].copy_from(blank[..header_size])
  }

  for index in 0..count {
    end = 24 * index + size - checksum_size
    sum = crc.crc32(0, recording[24 * index..end])
    recording[end..][..checksum_size].copy_from(sum.be_bytes())
  }

  recording
}

test "frames that are piled on each other can't make a short recording huge" {
  recording = overlapping(200, each(2, 100, 2730))
  expect 0 < scan(recording).frames.sum(found => found.to_bytes().size) <= 2 * recording.size
}

test "frames that each overlap just the next are all heard" {
  expect scan(overlapping(200, 1)).frames.size == 200
}

test "only an undamaged stream leaves out a frame that overlaps two of its own" {
  // The first and the last of these lie end to end.
  three = overlapping(3, 1)
  stream = announcement().to_bytes() + three
  expect scan(stream).frames == [announcement(), scan(three).frames[0], scan(three).frames[2]]
  expect scan(three).frames.size == 3
  expect scan(stream + [0]).frames.size == 4
}
