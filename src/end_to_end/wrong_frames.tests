// Mixtures that are wrong although their checksums are right.
import server/scenarios { CommandResult, read_file, read_file_bytes, run_command, write_file }
import ../frame { Frame }
import ../main { with_tool }
import ./helpers {
  bytes_of, frames_in, held_up_progress, hex_log, log, log_text, note, note_hex, note_text, record,
  solved_progress, stream_of,
}

fn flip_a_bit(edit sent: Frame, byte: Size) {
  if edit sent is :mixture(_, mixture) { mixture.payload[byte] ^= 4 }
}

test "a wrong frame with a right checksum holds the file up until more are heard" with scenarios {
  with_tool(() => {
    record("pass", 0, 14)
    var frames = frames_in("pass")

    // The file can't be solved without this one until there are spare frames.
    flip_a_bit(edit frames[4], byte: 3)

    // Hear just enough to solve every block.
    var heard = 0, outcome = CommandResult { stdout: "more needed\n" }
    while outcome.stdout.ends_with("more needed\n") {
      outcome = run_command("collect --into d -", input: frames[heard].to_bytes())
      heard += 1
    }

    expect outcome.exit_code == 1
    expect outcome.stdout == log.held_up_line()
    expect read_file(log.solved_path()) is none

    rest = stream_of(frames[heard..])
    expect run_command("collect --into d -", input: rest).stdout == log.solved_line()
    expect read_file(log.solved_path()) == log_text
  })
}

test "two frames with the same wrong bit don't spoil the file for good" with scenarios {
  with_tool(() => {
    record("faulty", 0, 14)
    var frames = frames_in("faulty")
    for at in [1, 2] { flip_a_bit(edit frames[at], byte: 3) }

    faulty = stream_of(frames[..7])
    expect run_command("collect --into d -", input: faulty).exit_code == 1

    // None of these passes is enough by itself.
    for pass in 0..4 {
      record("pass", 100 + 3 * pass, 3)
      _ = run_command("collect --into d pass")
    }

    expect run_command("collect --into d") == CommandResult { stdout: log.solved_line() }
    expect read_file(log.solved_path()) == log_text
  })
}

test "a wrong frame at each end doesn't hold up the right ones between them" with scenarios {
  with_tool(() => {
    contents = List.filled_by(100, at => u8(at))
    write_file("photo", contents)
    _ = run_command("encode photo -o pass --block-size 1 -n 1002 --announce-every 1002")
    var frames = frames_in("pass")
    for at in [1, 1002] { flip_a_bit(edit frames[at], byte: 0) }

    faulty = stream_of(frames)
    expect run_command("collect --into d -", input: faulty).exit_code == 0
    expect read_file_bytes("d/{frames[0].version().hex()}/photo") == contents
  })
}

test "progress that an earlier release couldn't solve needs no new frames" with scenarios {
  with_tool(() => {
    record("announcement", 0, 0)
    write_file(log.progress_path(), held_up_progress)
    expect run_command("collect --into d {each("", "announcement")}").stdout == log.solved_line()
    expect read_file(log.solved_path()) == log_text
    expect bytes_of(log.progress_path()) == solved_progress
  })
}

test "a pass of new seeds gets past a wrong frame that filled the count" with scenarios {
  var faulty = copy note_hex
  faulty[2] = "1ACFFC1D4DB61D54152720360000000001000469656C6C4DDF4D38"
  later: List<Text> = [
    "1ACFFC1D4DB61D5415272036000000006400046F6D206F7AEC71AD",
    "1ACFFC1D4DB61D54152720360000000065000462282A7158403806",
    "1ACFFC1D4DB61D5415272036000000006600041D0F491B84417216",
    "1ACFFC1D4DB61D5415272036000000006700040A0000004F7A6C19",
    "1ACFFC1D4DB61D5415272036000000006800040A4D461D04558639",
  ]

  with_tool(() => {
    write_file("faulty", hex_log(faulty))
    write_file("later", hex_log(later))
    first = run_command("collect --into d faulty")
    expect (first.exit_code, first.stdout) == (1, note.held_up_line())

    second = run_command("collect --into d later")
    expect (second.exit_code, second.stdout) == (0, note.solved_line())
    expect read_file(note.solved_path()) == note_text
  })
}
