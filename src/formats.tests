import ./description { Version }
import ./frame { Mixture }

// Its payload has all that KISS treats specially.
fn mixture(seed: u32) -> Frame {
  :mixture(Version(1), Mixture { seed, payload: [0xc0, 0xdb, 0xdc, 0xdb, 0xdd, '\n'] })
}

fn stream(format: Format, frames: [Frame]) -> List<u8> {
  frames.flat_map(sent => format.write(sent))
}

// A frame as it is inside a KISS packet.
fn escaped(seed: u32) -> List<u8> {
  packet = Format.kiss.write(mixture(seed))
  copy packet[2..packet.size - 1]
}

test "what's written in a format reads back" (format: Format, frames: List<Frame>) {
  expect format.read(stream(format, frames)) == Reading { format, frames, skipped: 0 }
}

test "a frame whose payload is a stream reads back as itself" (frames: List<Frame>) {
  format = each(Format.all)
  payload = stream(each(Format.all), [mixture(1)] + frames).first_items(65_535)
  outer = Frame.mixture(Version(2), Mixture { seed: 0, payload })
  expect format.read(format.write(outer)).frames == [outer]
}

test "every KISS packet is searched, even a command or one with no separator at its end" {
  recording = concat([
    escaped(1),
    [0xc0, 0x06],
    "header",
    escaped(2),
    escaped(3),
    [0xc0, 0x10],
    escaped(4),
    [0xdb],
  ])

  expect Format.kiss.read(recording)
    == Reading { format: :kiss, frames: [1, 2, 3, 4].map(seed => mixture(u32(seed))), skipped: 0 }
}

test "no frame spans two KISS packets, and only data packets count as skipped" {
  whole = escaped(1)
  recording = concat([[0xc0, 0xc0, 0], whole[..9], [0xc0], whole[9..], [0xc0, 1, 30, 0xc0]])
  expect Format.kiss.read(recording) == Reading { format: :kiss, frames: [], skipped: 2 }
}

test "damage in one packet costs no frame in another" (damage: List<u8>, ending: Bool) {
  format = Format.kiss
  var damaged = format.write(mixture(2))
  damaged.truncate(each(0..damaged.size))
  if ending { damaged.push(0xdb) }
  recording = concat([format.write(mixture(1)), damaged, damage, format.write(mixture(3))])
  frames = format.read(recording).frames
  expect frames.first() == mixture(1) and frames.last() == mixture(3)
}

test "a recording that's cut short gives its whole frames" {
  format = each(Format.all)
  first = format.write(mixture(1))
  second = format.write(mixture(2))
  size = each(0..=second.size)
  is_whole = size >= second.size - (if format is :raw { 0 } else { 1 })
  expect format.read(first + second[..size]).frames
    == if is_whole { [mixture(1), mixture(2)][..] } else { [mixture(1)][..] }
}

test "the counts name the format, and what it skips" {
  one: List<Frame> = [mixture(1)]
  many = List.filled(1000, mixture(1))
  expect Reading { format: :raw, frames: one, skipped: 1 }.counts()
    == "1 valid frame, 1 byte skipped"
  expect Reading { format: :kiss, frames: one, skipped: 1 }.counts()
    == "1 valid frame in KISS, 1 packet skipped"
  expect Reading { format: :kiss, frames: many, skipped: 2000 }.counts()
    == "1,000 valid frames in KISS, 2,000 packets skipped"
}
