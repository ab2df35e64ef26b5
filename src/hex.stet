// Logs that have a line of hex for each packet, perhaps among other text.
import codec
import ./frame { Frame, scan }

pub const separator: u8 = '\n'

pub fn write(bytes: [u8]) -> List<u8> {
  var line = codec.hex(bytes).bytes.upper_ascii()
  line.push(separator)
  line
}

// Returns the byte that this part of a line starts with, if it starts with two hex digits.
fn first_byte(rest: [u8]) -> u8? {
  [high, low, ..] = rest else return none
  u8(16 * (try high.to_digit(16)) + (try low.to_digit(16)))
}

// Searches each run of bytes by itself.
pub fn find_frames(line: [u8]) -> List<Frame> {
  var frames = List<Frame>(), run = List<u8>(), at = 0
  while at < line.size {
    if first_byte(line[at..]) is some(byte) {
      run.push(byte)
      at += 2
      continue
    }

    if not run.is_empty() and line[at] is not ' ' | '\t' {
      frames.append(scan(run).frames)
      run.clear()
    }

    at += 1
  }

  frames.append(scan(run).frames)
  frames
}

// Whether a line isn't blank.
pub fn is_data(line: [u8]) -> Bool { line.any(byte => byte is not ' ' | '\t' | '\r') }
