// Logs that have a line of hex for each packet, perhaps among other text.
import codec
import ./frame { Frame, scan, scanned }

part proofs/hex

pub const separator: u8 = '\n'

pub spec fn layout(bytes: [u8]) -> [u8] { codec.hex_of(bytes).bytes.map(capital) + ['\n'] }

spec fn capital(digit: u8) -> u8 {
  if 'a' <= digit <= 'z' { digit - 32 } else { digit }
}

// The frames in the rest of a line, when this run of bytes comes just before it.
spec fn frames_after(run: [u8], rest: [u8]) -> [Frame] {
  decreases rest.size

  first = rest.first() else return scanned(run)
  if rest.size >= 2 and digit_of(first) < 16 and digit_of(rest[1]) < 16 {
    return frames_after(run + [u8(16 * digit_of(first) + digit_of(rest[1]))], rest[2..])
  }

  if first == ' ' or first == '\t' { return frames_after(run, rest[1..]) }
  scanned(run) + frames_after([], rest[1..])
}

pub spec fn frames_in(line: [u8]) -> [Frame] { frames_after([], line) }

pub spec fn is_data_spec(line: [u8]) -> Bool {
  not every byte in line { byte == ' ' or byte == '\t' or byte == '\r' }
}

pub fn write(bytes: [u8]) -> List<u8> {
  claim result == layout(bytes)

  var line = codec.hex(bytes).bytes.upper_ascii()
  line.push(separator)
  line
}

// Returns the byte that this part of a line starts with, if it starts with two hex digits.
fn first_byte(rest: [u8]) -> u8? {
  [high, low, ..] = rest else return none
  u8(16 * (try high.to_digit(16)) + (try low.to_digit(16)))
}

// Searches each run of bytes by itself.
pub fn find_frames(line: [u8]) -> List<Frame> {
  claim result == frames_in(line)

  proof frame.nothing_is_found_in_nothing()
  var frames = List<Frame>(), run = List<u8>(), at = 0
  while at < line.size {
    invariant frames + frames_after(run, line[at..]) == frames_in(line)

    if first_byte(line[at..]) is some(byte) {
      run.push(byte)
      at += 2
      continue
    }

    if not run.is_empty() and line[at] is not ' ' | '\t' {
      frames.append(scan(run).frames)
      run.clear()
    }

    at += 1
  }

  frames.append(scan(run).frames)
  frames
}

// Whether a line isn't blank.
pub fn is_data(line: [u8]) -> Bool {
  claim result == is_data_spec(line)

  line.any(byte => byte is not ' ' | '\t' | '\r')
}
