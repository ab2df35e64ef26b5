// KISS, in which a modem passes on the packets that it hears.
import ./frame { Frame, scan, scanned }

part proofs/kiss

pub const separator: u8 = 0xc0
const escape: u8 = 0xdb
const escaped_separator: u8 = 0xdc
const escaped_escape: u8 = 0xdd

// A packet's first byte has a port in its high bits and a command in its low ones.
const data_on_first_port: u8 = 0x00
const command_bits: u8 = 0x0f

spec fn escaped(bytes: [u8]) -> [u8] {
  bytes.flat_map(byte => {
    if byte == 0xc0 { [0xdb, 0xdc] } else if byte == 0xdb { [0xdb, 0xdd] } else { [byte] }
  })
}

spec fn unescaped(packet: [u8]) -> [u8] {
  claim result.size <= packet.size

  first = packet.first() else return []
  if first == 0xdb and packet.get(1) == 0xdc { return [0xc0] + unescaped(packet[2..]) }
  if first == 0xdb and packet.get(1) == 0xdd { return [0xdb] + unescaped(packet[2..]) }
  [first] + unescaped(packet[1..])
}

pub spec fn layout(bytes: [u8]) -> [u8] { [0xc0, 0x00] + escaped(bytes) + [0xc0] }

pub spec fn frames_in(packet: [u8]) -> [Frame] { scanned(unescaped(packet)) }

pub spec fn is_data_spec(packet: [u8]) -> Bool {
  unescaped(packet).first() is some(first) and first % 16 == 0
}

// Returns a packet that holds these bytes, with a separator at each end.
pub fn write(bytes: [u8]) -> List<u8> {
  claim result == layout(bytes)

  var packet: List<u8> = [separator, data_on_first_port]
  for byte in bytes {
    match byte {
      kiss.separator => packet.extend([escape, escaped_separator])
      kiss.escape => packet.extend([escape, escaped_escape])
      else => packet.push(byte)
    }
  }

  packet.push(separator)
  packet
}

// Returns the byte that this part of a packet starts with, and how many it's written as.
fn unescape_first(rest: [u8]) -> (u8, Size) {
  require not rest.is_empty()

  match rest {
    [kiss.escape, kiss.escaped_separator, ..] => (separator, 2)
    [kiss.escape, kiss.escaped_escape, ..] => (escape, 2)
    else => (rest[0], 1)
  }
}

fn unescape(packet: [u8]) -> List<u8> {
  claim result == unescaped(packet)

  var bytes = List<u8>(), at = 0
  bytes.reserve(packet.size)
  while at < packet.size {
    invariant bytes + unescaped(packet[at..]) == unescaped(packet)

    (byte, size) = unescape_first(packet[at..])
    bytes.push(byte)
    at += size
  }

  bytes
}

pub fn find_frames(packet: [u8]) -> List<Frame> {
  claim result == frames_in(packet)

  scan(unescape(packet)).frames
}

// Whether a packet is neither empty nor a modem command.
pub fn is_data(packet: [u8]) -> Bool {
  claim result == is_data_spec(packet)

  not packet.is_empty() and (unescape_first(packet).0 & command_bits) == 0
}
