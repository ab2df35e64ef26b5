// Recordings that are read as they're heard. test/live_passes.py tries real signals and pipes.
import unix
import server/scenarios {
  CommandResult, main_host, read_file, read_file_bytes, run_command, start_command, write_file,
}
import ../formats { Format }
import ../main { with_collection_begun, with_tool }
import ./helpers {
  bytes_of, collected_files, hex_log, log, note, note_hex, note_text, record, second_note_hex,
  stop_command, trouble,
}

test "a live pass that's stopped by Ctrl-C is kept" with scenarios {
  with_tool(() => {
    record("pass", 0, 2)
    _ = stop_command("collect --into d -", bytes_of("pass"), :int)
    expect run_command("collect --into d").stdout == log.progress_line(2)
  })
}

type StopSignal = unix.SignalKind where it is :int | :term | :hup

table Recordings | arguments: Str {
  alone          | "-"
  twice          | "- -"
  first          | "- short2"
  among_others   | "short1 - long"
}

// The pass may be cut anywhere, and may leave the file solved or not.
test "a signal ends a live pass just as the end of input does" (
  signal: StopSignal,
  recordings: Recordings,
  size: u16,
) with scenarios {
  with_collection_begun(() => {
    command = "collect --into d {recordings.arguments}"
    stream = bytes_of("long")
    pass = stream[..Int(size) % (stream.size + 1)]
    earlier = bytes_of(log.progress_path())
    stopped = stop_command(command, pass, signal)
    kept = (read_file_bytes(log.progress_path()), read_file(log.solved_path()))

    write_file(log.progress_path(), earlier)
    expect stopped == run_command(command, input: pass)
    expect kept == (read_file_bytes(log.progress_path()), read_file(log.solved_path()))
  })
}

test "a stopped pass keeps a whole frame whose packet or line hasn't ended" with scenarios {
  format = each(Format.kiss, Format.hex)
  command = "collect --into d - {each("", "--format {format.name}")}"
  with_tool(() => {
    record("pass", 0, 2, format)
    stream = bytes_of("pass")
    stopped = stop_command(command, stream[..stream.size - 1], each(:int, :term, :hup))
    expect (stopped.exit_code, stopped.stdout) == (1, log.progress_line(2))
    expect run_command("collect --into d").stdout == log.progress_line(2)
  })
}

test "a stopped pass is kept even if a later recording can't be read" with scenarios {
  with_tool(() => {
    record("pass", 0, 2)
    record("more", 2, 12)
    command = "collect --into d - missing more"
    expect stop_command(command, bytes_of("pass"), each(:int, :term, :hup)) == CommandResult {
      exit_code: 2,
      stdout: log.solved_line(),
      stderr: "-: 3 valid frames, 0 bytes skipped\n"
        + "satpass: \"missing\": no such file or folder\n"
        + "more: 13 valid frames, 0 bytes skipped\n",
    }

    _ = stop_command("collect --into e - missing", bytes_of("pass"), :int)
    expect run_command("collect --into e").stdout == log.progress_line(2)
  })
}

test "a recording that can't be read ends the run only before a live one" with scenarios {
  missing = "satpass: \"mistyped\": no such file or folder\n"
  rest_counts = "rest: 2 valid frames in hex, 0 lines skipped\n"
  with_tool(() => {
    write_file("rest", hex_log(note_hex[4..]))
    expect run_command("collect --into d - mistyped", input: hex_log(note_hex[..4]))
      == CommandResult {
        exit_code: 2,
        stdout: note.progress_line(3),
        stderr: "-: 4 valid frames in hex, 0 lines skipped\n{missing}",
      }

    expect run_command("collect --into d rest mistyped -", input: bytes_of("rest"))
      == CommandResult { exit_code: 2, stderr: rest_counts + missing }
    expect run_command("collect --into d")
      == CommandResult { exit_code: 1, stdout: note.progress_line(3) }

    expect run_command("collect --into d - mistyped rest", input: "static\n") == CommandResult {
      exit_code: 2,
      stdout: note.solved_line(),
      stderr: "-: 0 valid frames, 7 bytes skipped\n{missing}{rest_counts}",
    }

    expect run_command("collect --into d") == CommandResult { stdout: note.solved_line() }
  })
}

test "a folder that can't be made ends a live run before any input" with scenarios {
  with_tool(() => {
    write_file("note.txt", note_text)
    command = "collect --into note.txt/d -"
    expect start_command(command).wait_for_exit(1s) == 2
    expect run_command(command, input: "static\n") == trouble("\"note.txt/d\": it isn't a folder")
  })
}

test "a run that hears nothing makes the folder just if it comes to a live recording"
    with scenarios {
  earlier = each("", "log.txt", "missing")
  recording = each("-", "/dev/modem", "log.txt")
  with_tool(() => {
    write_file("/dev/modem", "static")
    _ = run_command("collect --into d/e {earlier} {recording} {each("", "--only note.txt")}")
    is_made = main_host().edit_disk(disk => disk.is_folder("d/e"))
    expect is_made == (earlier != "missing" and recording != "log.txt")
  })
}

test "--format applies to a live pass, and to the recordings on each side of it" with scenarios {
  with_tool(() => {
    record("pass", 0, 2, :hex)
    expect run_command("collect --into d --format kiss pass - pass", input: bytes_of("pass"))
      == CommandResult {
        exit_code: 1,
        stdout: "no valid frames were found\n",
        stderr: ["pass", "-", "pass"]
          .map(name => "{name}: 0 valid frames in KISS, 0 packets skipped\n")
          .join(""),
      }
  })
}

test "--only applies to a stopped pass, and to the recordings on each side of it" with scenarios {
  with_tool(() => {
    record("pass", 0, 14, :hex)
    write_file("note", hex_log(note_hex))
    live = concat([hex_log(second_note_hex), bytes_of("pass")])
    command = "collect --into d --only log.txt note - note"
    stopped = stop_command(command, live, each(:int, :term, :hup))
    expect (stopped.exit_code, stopped.stdout) == (0, log.solved_line())
    expect collected_files().keys().sorted() == [log.progress_path(), log.solved_path()]
  })
}
