// The formats in which frames are written and recorded. README.md describes each.
import ./frame { Frame, Reception, is_stream, max_list_size, scan, scanned }
import ./hex
import ./kiss

part proofs/formats

pub type Format = raw | kiss | hex

spec fn Format.layout(self, sent: Frame) -> [u8] {
  match self {
    :raw => sent.layout(0)
    :kiss => kiss.layout(sent.layout(0))
    :hex => hex.layout(sent.layout(0))
  }
}

spec fn Format.frames_in(self, recording: [u8]) -> [Frame] {
  match self {
    :raw => scanned(recording)
    :kiss => recording.parts(0xc0).flat_map(packet => kiss.frames_in(packet))
    :hex => recording.parts('\n').flat_map(line => hex.frames_in(line))
  }
}

spec fn Format.bytes_in(self, recording: [u8]) -> Int {
  @frames_in(recording).sum(found => found.size())
}

// A tie goes to raw, and then to KISS.
spec fn Format.wins_over(self, other: Format, recording: [u8]) -> Bool {
  lead = @bytes_in(recording) - other.bytes_in(recording)
  lead > 0 or lead == 0 and (self is :raw or other is :hex or self == other)
}

// What's written in a format reads back as exactly those frames, whatever they hold.
pub proof fn stream_reads_back(format: Format, sent: [Frame], recording: [u8]) {
  require is_stream(sent), recording == sent.flat_map(each => format.layout(each))
  require recording.size <= max_list_size

  claim if format.read(recording) returns reception { reception.frames == sent }

  if format is not :raw { parts_read_back(format, sent) }
}

// Whatever becomes of one packet or line, those before and after it give the frames that they would
// have by themselves. The damage may hold separators too.
pub proof fn damage_stays_in_its_part(
  format: Format,
  separator: u8,
  before: [u8],
  damage: [u8],
  after: [u8],
) {
  require format is :kiss and separator == 0xc0 or format is :hex and separator == '\n'

  claim format.frames_in(before + [separator] + damage + [separator] + after)
    == format.frames_in(before) + format.frames_in(damage) + format.frames_in(after)

  // Cut the recording at each of the two separators.
  parts_are_read_apart(format, before, damage)
  parts_are_read_apart(format, before + [separator] + damage, after)
}

pub fn Format.write(self, sent: Frame) -> List<u8> {
  claim result == @layout(sent)

  match self {
    :raw => sent.to_bytes()
    :kiss => kiss.write(sent.to_bytes())
    :hex => hex.write(sent.to_bytes())
  }
}

pub fn Format.read(self, recording: [u8]) -> Reception {
  claim result.frames == @frames_in(recording)
  claim if self is :kiss {
    result.skipped == recording.parts(0xc0).count(packet => {
      kiss.frames_in(packet).size == 0 and kiss.is_data_spec(packet)
    })
  }

  claim if self is :hex {
    result.skipped == recording.parts('\n')
      .count(line => { hex.frames_in(line).size == 0 and hex.is_data_spec(line) })
  }

  match self {
    :raw => scan(recording)
    :kiss => read_parts(recording, kiss.separator, kiss.find_frames, kiss.is_data)
    :hex => read_parts(recording, hex.separator, hex.find_frames, hex.is_data)
  }
}

// Searches each packet or line by itself. One is counted as skipped if it had data but gave no
// frame.
fn read_parts(
  recording: [u8],
  separator: u8,
  find_frames: fn([u8]) -> List<Frame>,
  is_data: fn([u8]) -> Bool,
) -> Reception {
  var frames = List<Frame>(), skipped = 0
  for part in recording.split(separator) {
    found = find_frames(part)
    if found.is_empty() and is_data(part) { skipped += 1 }
    frames.append(found)
  }

  Reception { frames, skipped }
}

// Reads a recording in the given format, or else in the one whose frames add up to the most bytes.
// Returns that format, and what it found.
pub fn read_recording(recording: [u8], given: Format?) -> (Format, Reception) {
  claim result.1 == result.0.read(recording)
  claim if given is some(format) { result.0 == format }
  claim if given is none {
    every other: Format { result.0.wins_over(other, recording) }
  }

  if given is some(format) { return (format, format.read(recording)) }

  var best_format = Format.raw, best = Format.raw.read(recording)
  for format in [Format.kiss, Format.hex] {
    reception = format.read(recording)
    if raw_size(reception.frames) > raw_size(best.frames) {
      (best_format, best) = (format, reception)
    }
  }

  (best_format, best)
}

fn raw_size(frames: [Frame]) -> Int {
  claim result == frames.sum(found => found.size())

  frames.sum(found => found.raw_size())
}

pub fn Format.counts(self, reception: Reception) -> Text {
  frames = reception.frames.size.with_noun("valid frame", "valid frames")
  skipped = reception.skipped
  match self {
    :raw => "{frames}, {skipped.with_noun("byte", "bytes")} skipped"
    :kiss => "{frames} in KISS, {skipped.with_noun("packet", "packets")} skipped"
    :hex => "{frames} in hex, {skipped.with_noun("line", "lines")} skipped"
  }
}
