// Collecting files over several passes, and writing them out.
import server/scenarios { CommandResult, read_file, run_command, write_file }
import ../main { with_tool }
import ./helpers {
  Sample, bytes_of, frames_in, hex_log, log, log_text, note, note_hex, record, remove_files,
  trouble,
}

test "a file is rebuilt over several passes" with scenarios {
  with_tool(() => {
    record("pass1", 0, 2)
    record("pass2", 2, 12)
    expect run_command("collect --into d pass1") == CommandResult {
      exit_code: 1,
      stdout: log.progress_line(2),
      stderr: "pass1: 3 valid frames, 0 bytes skipped\n",
    }

    expect run_command("collect --into d pass1 pass1").stdout == log.progress_line(2)
    expect run_command("collect --into d")
      == CommandResult { exit_code: 1, stdout: log.progress_line(2) }
    expect read_file(log.solved_path()) is none

    expect run_command("collect --into d pass2") == CommandResult {
      stdout: log.solved_line(),
      stderr: "pass2: 13 valid frames, 0 bytes skipped\n",
    }

    expect read_file(log.solved_path()) == log_text
    expect run_command("collect --into d") == CommandResult { stdout: log.solved_line() }
  })
}

test "frames are saved until a later pass brings their announcement" with scenarios {
  with_tool(() => {
    record("mixtures", 0, 14)
    record("announcement", 0, 0)
    stream = bytes_of("mixtures")
    expect run_command("collect --into d -", input: stream[1..]) == CommandResult {
      exit_code: 1,
      stdout: log.unannounced_line(),
      stderr: "-: 14 valid frames, 67 bytes skipped\n",
    }

    expect run_command("collect --into d announcement").stdout == log.solved_line()
    expect read_file(log.solved_path()) == log_text
  })
}

test "two versions of one name are solved apart" with scenarios {
  with_tool(() => {
    record("old", 0, 14)
    write_file("log.txt", log_text.replace("7.9", "7.4"))
    record("new", 0, 14)
    new = Sample { ..log, version: frames_in("new")[0].version().hex() }
    var mixed = List<u8>()
    for at, sent in frames_in("old") { mixed += sent.to_bytes() + frames_in("new")[at].to_bytes() }

    expect run_command("collect --into d -", input: mixed).stdout
      == log.solved_line() + new.solved_line()
    expect read_file(log.solved_path()) == log_text
    expect read_file(new.solved_path()) == read_file("log.txt")
  })
}

test "a recording that can't be read, or has no frames, changes nothing" with scenarios {
  with_tool(() => {
    record("pass", 0, 2)
    expect run_command("collect --into d pass missing").exit_code == 2
    expect run_command("collect --into d log.txt") == CommandResult {
      exit_code: 1,
      stdout: "no valid frames were found\n",
      stderr: "log.txt: 0 valid frames, 39 bytes skipped\n",
    }

    expect run_command("collect --into d") == trouble("\"d\": no such file or folder")
  })
}

test "a solved file that's been edited is left alone, and a removed one comes back" with scenarios {
  with_tool(() => {
    record("pass", 0, 14)
    _ = run_command("collect --into d pass")
    write_file(log.solved_path(), "my notes")
    expect run_command("collect --into d")
      == CommandResult { exit_code: 2, stdout: log.blocked_line() }

    expect read_file(log.solved_path()) == "my notes"

    remove_files([log.solved_path()])
    expect run_command("collect --into d") == CommandResult { stdout: log.solved_line() }
    expect read_file(log.solved_path()) == log_text
  })
}

test "a user's own files in the folder are passed over, and left alone" with scenarios {
  own = ["d/log.txt", "d/a.progress", "d/{log.version}00.progress", "d/{log.version}/notes"]
  with_tool(() => {
    for path in own { write_file(path, "mine") }
    record("pass", 0, 14)
    expect run_command("collect --into d pass").stdout == log.solved_line()
    expect run_command("collect --into d") == CommandResult { stdout: log.solved_line() }
    expect own.all(path => read_file(path) == "mine")
  })
}

test "a file that's in the way of the first copy is left alone" with scenarios {
  with_tool(() => {
    write_file("pass", hex_log(note_hex))
    write_file(note.solved_path(), "my own notes\n")
    outcome = run_command("collect --into d pass")
    expect (outcome.exit_code, outcome.stdout) == (2, note.blocked_line())
    expect read_file(note.solved_path()) == "my own notes\n"
  })
}

test "an empty file is written out as soon as it's announced" with scenarios {
  empty = Sample { version: "550a5d7c2eefa5e0", name: "empty", block_count: 0 }
  announcement = "1ACFFC1D41550A5D7C2EEFA5E000000000002B0000000000E8E3B0C44298FC1C149AFBF4C8996FB9"
    + "2427AE41E4649B934CA495991B7852B855656D7074798E7ADFFC"
  with_tool(() => {
    write_file("pass", hex_log([announcement]))
    expect run_command("collect --into d pass") == CommandResult {
      stdout: empty.solved_line(),
      stderr: "pass: 1 valid frame in hex, 0 lines skipped\n",
    }

    expect read_file(empty.solved_path()) == ""
  })
}
