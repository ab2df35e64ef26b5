// The formats in which frames are written and recorded. README.md describes each.
import ./frame { Frame, scan }
import ./hex
import ./kiss

pub type Format = raw | kiss | hex

// What a recording gives in one format. It skips bytes, packets or lines, as the format has.
pub data Reading { format: Format, frames: List<Frame>, skipped: Size }

pub fn Format.write(self, sent: Frame) -> List<u8> {
  match self {
    :raw => sent.to_bytes()
    :kiss => kiss.write(sent.to_bytes())
    :hex => hex.write(sent.to_bytes())
  }
}

pub fn Format.read(self, recording: [u8]) -> Reading {
  (frames, skipped) = match self {
    :raw => {
      reception = scan(recording)
      (take reception.frames, reception.skipped_bytes)
    }
    :kiss => read_parts(recording, kiss.separator, kiss.find_frames, kiss.is_data)
    :hex => read_parts(recording, hex.separator, hex.find_frames, hex.is_data)
  }

  Reading { format: self, frames, skipped }
}

// Searches each packet or line by itself. Returns the frames, and how many parts had data but gave
// no frame.
fn read_parts(
  recording: [u8],
  separator: u8,
  find_frames: fn([u8]) -> List<Frame>,
  is_data: fn([u8]) -> Bool,
) -> (List<Frame>, Size) {
  var frames = List<Frame>(), skipped = 0
  for part in recording.split(separator) {
    found = find_frames(part)
    if found.is_empty() and is_data(part) { skipped += 1 }
    frames.append(found)
  }

  (frames, skipped)
}

// Reads a recording in the given format, or else in the one whose frames add up to the most bytes.
pub fn read_recording(recording: [u8], given: Format?) -> Reading {
  if given is some(format) { return format.read(recording) }

  var best = Format.raw.read(recording)
  for format in [Format.kiss, Format.hex] {
    reading = format.read(recording)
    if reading.frame_bytes() > best.frame_bytes() { best = reading }
  }

  best
}

fn Reading.frame_bytes(self) -> Int { @frames.sum(found => found.raw_size()) }

pub fn Reading.counts(self) -> Text {
  frames = @frames.size.with_noun("valid frame", "valid frames")
  match @format {
    :raw => "{frames}, {@skipped.with_noun("byte", "bytes")} skipped"
    :kiss => "{frames} in KISS, {@skipped.with_noun("packet", "packets")} skipped"
    :hex => "{frames} in hex, {@skipped.with_noun("line", "lines")} skipped"
  }
}
