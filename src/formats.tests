import ./description { Version }
import ./frame { Mixture }

// Its payload has both separators, and all of KISS's escapes.
fn mixture(seed: u32) -> Frame {
  :mixture(Version(1), Mixture { seed, payload: [0xc0, 0xdb, 0xdc, 0xdb, 0xdd, '\n'] })
}

fn stream(format: Format, frames: [Frame]) -> List<u8> {
  frames.flat_map(sent => format.write(sent))
}

// A frame as it is inside a KISS packet.
fn escaped(seed: u32) -> List<u8> {
  packet = Format.kiss.write(mixture(seed))
  copy packet[2..packet.size - 1]
}

test "what's written in a format reads back" (format: Format, frames: List<Frame>) {
  expect format.read(stream(format, frames)) == Reception { frames, skipped: 0 }
}

test "a frame whose payload is a stream reads back as itself" (frames: List<Frame>) {
  format = each(Format.all)
  payload = stream(each(Format.all), [mixture(1)] + frames).first_items(65_535)
  outer = Frame.mixture(Version(2), Mixture { seed: 0, payload })
  expect format.read(format.write(outer)).frames == [outer]
}

test "every KISS packet is searched, even a command or one with no separator at its end" {
  recording = concat([
    escaped(1),
    [0xc0, 0x06],
    "header",
    escaped(2),
    escaped(3),
    [0xc0, 0x10],
    escaped(4),
    [0xdb],
  ])

  expect Format.kiss.read(recording)
    == Reception { frames: [1, 2, 3, 4].map(seed => mixture(u32(seed))), skipped: 0 }
}

test "a KISS packet that ends in an escape doesn't swallow the separator" {
  recording = concat([[0, 0xdb, 0xc0], escaped(1)])
  expect Format.kiss.read(recording) == Reception { frames: [mixture(1)], skipped: 1 }
}

test "no frame spans two KISS packets, and only data packets count as skipped" {
  whole = escaped(1)
  recording = concat([[0xc0, 0xc0, 0], whole[..9], [0xc0], whole[9..], [0xc0, 1, 30, 0xc0]])
  expect Format.kiss.read(recording) == Reception { frames: [], skipped: 2 }
}

test "no frame spans two lines of hex, and blank lines don't count as skipped" {
  whole = Format.hex.write(mixture(1))
  recording = concat([whole[..20], "\n", whole[20..], " \t\r\n\nheading\r\n", whole])
  expect Format.hex.read(recording) == Reception { frames: [mixture(1)], skipped: 3 }
}

test "damage in one packet or line costs no frame in another" (damage: List<u8>) {
  format = each(Format.kiss, Format.hex)
  whole = format.write(mixture(2))
  damaged = concat([whole[..each(0..whole.size)], damage, whole.last_items(1)])
  recording = concat([format.write(mixture(1)), damaged, format.write(mixture(3))])
  frames = format.read(recording).frames
  expect frames.first() == mixture(1) and frames.last() == mixture(3)
}

test "a recording that's cut short gives its whole frames" {
  format = each(Format.all)
  first = format.write(mixture(1))
  second = format.write(mixture(2))
  size = each(0..=second.size)
  is_whole = size >= second.size - (if format is :raw { 0 } else { 1 })
  expect format.read(first + second[..size]).frames
    == if is_whole { [mixture(1), mixture(2)][..] } else { [mixture(1)][..] }
}

fn guess(recording: [u8]) -> Format { read_recording(recording, none).0 }

// A frame of this raw size, in which KISS has to escape a byte.
fn sized(size: Size) -> Frame {
  :mixture(Version(0xc0), Mixture { seed: 0, payload: List.filled(size - 23, u8(1)) })
}

test "a recording is read in the format whose frames have the most bytes, repeats included" {
  winner = each(Format.all)
  loser = each(Format.all.filter(format => format != winner))
  small = stream(loser, [sized(30), sized(30)])
  expect guess(small + stream(winner, [sized(61)])) == winner
  expect guess(stream(loser, [sized(89)]) + stream(winner, List.filled(3, sized(30)))) == winner
}

test "a tie goes to raw, and then to KISS" {
  (winner, loser) =
    each((Format.raw, Format.kiss), (Format.raw, Format.hex), (Format.kiss, Format.hex))
  expect guess(stream(winner, [sized(60)]) + stream(loser, [sized(30), sized(30)])) == winner
  expect guess(stream(loser, [sized(60)]) + stream(winner, [sized(30), sized(30)])) == winner
  expect guess(each("", "no frames\n")) == :raw
}

test "a stream is read as itself, even if its file is a stream in another format" {
  format = each(Format.all)
  inner = stream(each(Format.all), List.filled_by(50, seed => mixture(u32(seed))))
  outer = Frame.mixture(Version(2), Mixture { seed: 0, payload: inner })
  expect read_recording(format.write(outer), none).1.frames == [outer]
}

test "a format that's given overrules the guess" {
  expect read_recording(Format.hex.write(mixture(1)), some(:kiss)).1.frames == []
}

test "the counts name the format, and what it skips" {
  one: List<Frame> = [mixture(1)]
  many = List.filled(1000, mixture(1))
  expect Format.raw.counts(Reception { frames: one, skipped: 1 }) == "1 valid frame, 1 byte skipped"
  expect Format.kiss.counts(Reception { frames: one, skipped: 1 })
    == "1 valid frame in KISS, 1 packet skipped"
  expect Format.kiss.counts(Reception { frames: many, skipped: 2000 })
    == "1,000 valid frames in KISS, 2,000 packets skipped"
  expect Format.hex.counts(Reception { frames: one, skipped: 1 })
    == "1 valid frame in hex, 1 line skipped"
  expect Format.hex.counts(Reception { frames: many, skipped: 0 })
    == "1,000 valid frames in hex, 0 lines skipped"
}
