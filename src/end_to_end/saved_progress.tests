// Progress that has to last through damage, new releases, failures and other runs.
import io
import tasks
import unix
import server/scenarios {
  CommandResult, check_all_or_nothing, check_concurrent, main_host, read_file, read_file_bytes,
  run_command, start_command, write_file,
}
import ../main { with_collection_begun, with_tool }
import ./helpers {
  Sample, bytes_of, early_progress, frames_in, hex_log, log, log_text, note, note_hex,
  partial_progress, record, solved_progress,
}

test "damaged progress is reported and kept" (position: u16, is_cut: Bool) with scenarios {
  with_tool(() => {
    record("pass", 0, 2)
    _ = run_command("collect --into d pass")
    var saved = bytes_of(log.progress_path())
    at = Int(position) % saved.size
    if is_cut { saved.truncate(at) } else { saved[at] ^= 1 }
    write_file(log.progress_path(), saved)

    // Another version in the same run is still collected.
    _ = run_command("encode log.txt -o other")
    outcome = run_command("collect --into d pass other")
    expect outcome.exit_code == 2
    expect outcome.stderr.ends_with(log.damage_message())
    expect outcome.stdout.lines() is [line] and line.contains("solved, in")
    expect run_command("collect --into d").stderr == log.damage_message()
    expect read_file_bytes(log.progress_path()) == saved
  })
}

test "damaged progress doesn't hold up a later version, but may hide a wanted one" with scenarios {
  panel = Sample { version: "d01c00bb54a57509", name: "log.txt", block_count: 3 }
  panel_hex: List<Text> = [
    "1ACFFC1D41D01C00BB54A5750900000000002D0000000A00048381A4C2F3512BD409DF"
      + "D935D5C581ED4FC820E8198965FF95D252D963FD18FC6C6F672E7478749D469654",
    "1ACFFC1D4DD01C00BB54A57509000000000004684B060A14B7BB79",
    "1ACFFC1D4DD01C00BB54A5750900000001000470616E65629E91ED",
    "1ACFFC1D4DD01C00BB54A57509000000030004046B6E651CCB32D9",
  ]

  with_tool(() => {
    write_file("pass", hex_log(note_hex + panel_hex))
    write_file(note.progress_path(), "not progress\n")
    expect run_command("collect --into d pass") == CommandResult {
      exit_code: 2,
      stdout: panel.solved_line(),
      stderr: "pass: 10 valid frames in hex, 0 lines skipped\n" + note.damage_message(),
    }

    expect run_command("collect --into d --only note.txt") == CommandResult {
      exit_code: 2,
      stdout: "nothing was found for note.txt\n",
      stderr: note.damage_message(),
    }

    expect read_file(note.progress_path()) == "not progress\n"
  })
}

test "another version's progress isn't taken for this one's" with scenarios {
  with_tool(() => {
    record("pass", 0, 2)
    _ = run_command("encode log.txt -o other -n 0")
    _ = run_command("collect --into d other")
    write_file(log.progress_path(), bytes_of("d/{frames_in("other")[0].version().hex()}.progress"))
    expect run_command("collect --into d pass").stderr.ends_with(log.damage_message())
  })
}

test "progress that the first release saved still counts" with scenarios {
  with_tool(() => {
    record("announcement", 0, 0)
    record("rest", 2, 12)
    write_file(log.progress_path(), each(early_progress, partial_progress))
    expect run_command("collect --into d announcement").stdout == log.progress_line(2)
    expect run_command("collect --into d rest").stdout == log.solved_line()
    expect read_file(log.solved_path()) == log_text
  })
}

test "a file that the first release solved is still written out" with scenarios {
  with_tool(() => {
    write_file(log.progress_path(), solved_progress)
    expect run_command("collect --into d") == CommandResult { stdout: log.solved_line() }
    expect read_file(log.solved_path()) == log_text
  })
}

test "whatever fails, a pass is kept whole or can be collected again" with scenarios {
  command = each("collect --into d short1", "collect --into d long")
  with_collection_begun(() => check_all_or_nothing(command, reads: ["collect --into d"]))
}

test "whatever fails, frames that wait for their announcement aren't lost" with scenarios {
  command = each("collect --into d announcement", "collect --into d long")
  with_tool(() => {
    record("announcement", 0, 0)
    record("long", 2, 12)
    write_file(log.progress_path(), early_progress)
    check_all_or_nothing(command, reads: ["collect --into d"])
  })
}

test "whatever fails, a version's first pass is kept whole or not at all" with scenarios {
  with_collection_begun(() => {
    _ = run_command("encode log.txt -o other --block-size 9 -n {each(2, 12)}")
    check_all_or_nothing("collect --into d other", reads: ["collect --into d"])
  })
}

test "two runs at once act as if one ran after the other" with scenarios {
  first = each("short1", "long", "")
  second = each("short2", "long", "")
  with_collection_begun(() => {
    check_concurrent("collect --into d {first}", "collect --into d {second}", reads: [
      "collect --into d",
    ])
  })
}

test "two runs that start a collection at once both count" with scenarios {
  with_tool(() => {
    record("first", 0, 2)
    record("second", 2, each(1, 12))
    check_concurrent("collect --into d first", "collect --into d second", reads: [
      "collect --into d",
    ])
  })
}

const waiting_line = "{log.version}: waiting for another run to finish; leave both running\n"

// Takes log.txt's turn, as a run does while it's solving.
fn hold_progress(time: Duration) {
  main_host().run_function(() => io.update("d/{log.version}.progress", saved => {
    _ = tasks.sleep(time)
    saved else panic("the collection has begun")
  }))
}

test "a run waits as long as it takes, and says so once after 10 seconds" with scenarios {
  time = each(1s, 9s, 11s, 25s, 20m)
  signal: unix.SignalKind? = each(none, :int)
  counts = "-: 13 valid frames, 0 bytes skipped\n"
  with_collection_begun(() => {
    waiter = start_command("collect --into d -")
    waiter.type_bytes(bytes_of("long"))
    _ = tasks.all(
      () => hold_progress(time),
      () => {
        _ = tasks.sleep(200ms)
        if signal is some(sent) { waiter.signal(sent) } else { waiter.close_input() }
        _ = tasks.sleep(10.5s)
        expect waiter.stderr().contains(waiting_line) == (time > 10s)
      },
    )

    expect waiter.wait_for_exit(1m) == 0
    expect waiter.stdout() == log.solved_line()
    expect waiter.stderr() == counts + if time > 10s { waiting_line } else { "" }
  })
}
