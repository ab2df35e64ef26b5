// Mixtures that are wrong although their checksums are right.
import server/scenarios { CommandResult, read_file, read_file_bytes, run_command, write_file }
import ../frame { Frame }
import ../main { with_tool }
import ./helpers {
  bytes_of, frames_in, held_up_progress, log, log_text, record, solved_progress, stream_of,
}

fn flip_a_bit(edit sent: Frame, byte: Size) {
  if edit sent is :mixture(_, mixture) { mixture.payload[byte] ^= 4 }
}

test "a wrong frame with a right checksum holds the file up until more are heard" with scenarios {
  with_tool(() => {
    record("pass", 0, 14)
    var frames = frames_in("pass")

    // The file can't be solved without this one until there are spare frames.
    flip_a_bit(edit frames[4], byte: 3)

    // Hear just enough to solve every block.
    var heard = 0, outcome = CommandResult { stdout: "more needed\n" }
    while outcome.stdout.ends_with("more needed\n") {
      outcome = run_command("collect --into d -", input: frames[heard].to_bytes())
      heard += 1
    }

    expect outcome.exit_code == 1
    expect outcome.stdout
      == "{log.version} log.txt: a frame passed its checksum but is wrong, more needed to find it\n"
    expect read_file(log.solved_path()) is none

    rest = stream_of(frames[heard..])
    expect run_command("collect --into d -", input: rest).stdout == log.solved_line()
    expect read_file(log.solved_path()) == log_text
  })
}

test "two frames with the same wrong bit don't spoil the file for good" with scenarios {
  with_tool(() => {
    record("faulty", 0, 14)
    var frames = frames_in("faulty")
    for at in [1, 2] { flip_a_bit(edit frames[at], byte: 3) }

    faulty = stream_of(frames[..7])
    expect run_command("collect --into d -", input: faulty).exit_code == 1

    // None of these passes is enough by itself.
    for pass in 0..4 {
      record("pass", 100 + 3 * pass, 3)
      _ = run_command("collect --into d pass")
    }

    expect run_command("collect --into d") == CommandResult { stdout: log.solved_line() }
    expect read_file(log.solved_path()) == log_text
  })
}

test "a wrong frame at each end doesn't hold up the right ones between them" with scenarios {
  with_tool(() => {
    contents = List.filled_by(100, at => u8(at))
    write_file("photo", contents)
    _ = run_command("encode photo -o pass --block-size 1 -n 1002 --announce-every 1002")
    var frames = frames_in("pass")
    for at in [1, 1002] { flip_a_bit(edit frames[at], byte: 0) }

    faulty = stream_of(frames)
    expect run_command("collect --into d -", input: faulty).exit_code == 0
    expect read_file_bytes("d/{frames[0].version().hex()}/photo") == contents
  })
}

test "progress that an earlier release couldn't solve needs no new frames" with scenarios {
  with_tool(() => {
    record("announcement", 0, 0)
    write_file(log.progress_path(), held_up_progress)
    expect run_command("collect --into d {each("", "announcement")}").stdout == log.solved_line()
    expect read_file(log.solved_path()) == log_text
    expect bytes_of(log.progress_path()) == solved_progress
  })
}
