// `collect --only`, which collects the files that have one name.
import server/scenarios {
  CommandResult, check_all_or_nothing, check_concurrent, read_file, run_command, write_file,
}
import ../description { Name }
import ../encoder { Encoder }
import ../formats { Format }
import ../frame { Frame }
import ../main { with_collection_begun, with_tool }
import ./helpers {
  FrameCount, Sample, battery, battery_hex, bytes_of, collected_files, early_progress,
  held_up_progress, hex_log, log, log_text, note, note_hex, note_text, record, remove_files,
  second_note, second_note_hex, solved_progress, stream_of, trouble,
}

const collect_log = "collect --into d --only log.txt"
const not_found_line = "nothing was found for log.txt\n"

// A whole file that's named Note.txt.
const capital_note_hex: List<Text> = [
  "1ACFFC1D412F96EDF82ADA0B8A00000000002E00000003000498EA6E4F216F2FB4B69F"
    + "FF9B3A44842C38686CA685F3F55DC48C5D3FB1107BE44E6F74652E747874FC8162B6",
  "1ACFFC1D4D2F96EDF82ADA0B8A00000000000468690A0052BA30DB",
]

test "--only collects one name, and the folder doesn't remember that" with scenarios {
  with_tool(() => {
    write_file(
      "pass1",
      hex_log(battery_hex[..1] + battery_hex[2..] + note_hex[..4] + capital_note_hex),
    )
    write_file("pass2", hex_log(battery_hex[..2]))
    expect run_command("collect --into d --only note.txt pass1") == CommandResult {
      exit_code: 1,
      stdout: note.progress_line(3),
      stderr: "pass1: 9 valid frames in hex, 0 lines skipped\n",
    }

    second = run_command("collect --into d pass2")
    expect (second.exit_code, second.stdout) == (1, battery.progress_line(1))

    mixtures = hex_log(battery_hex[2..] + note_hex[4..])
    expect run_command("collect --into d --only note.txt -", input: mixtures) == CommandResult {
      stdout: note.solved_line(),
      stderr: "-: 4 valid frames in hex, 0 lines skipped\n",
    }

    expect read_file(note.solved_path()) == note_text
    expect run_command("collect --into d")
      == CommandResult { exit_code: 1, stdout: battery.progress_line(1) + note.solved_line() }
    expect run_command("collect --into d --only note.txt")
      == CommandResult { stdout: note.solved_line() }
  })
}

test "--only reports on each version of the name that the recordings have" with scenarios {
  with_tool(() => {
    write_file("both", hex_log(second_note_hex + battery_hex + note_hex[..3]))
    write_file("other", hex_log(battery_hex))
    both = run_command("collect --into e --only note.txt both")
    expect both.exit_code == 1
    expect both.stdout == second_note.solved_line(into: "e") + note.progress_line(2)
    expect read_file(second_note.solved_path(into: "e")) == "hello again\n"
    expect read_file(battery.solved_path(into: "e")) is none

    expect run_command("collect --into e --only note.txt other") == CommandResult {
      exit_code: 1,
      stdout: "nothing was found for note.txt\n",
      stderr: "other: 4 valid frames in hex, 0 lines skipped\n",
    }

    expect run_command("collect --into e --only 'Zürich 1.jpg' log.txt") == CommandResult {
      exit_code: 1,
      stdout: "nothing was found for Zürich 1.jpg\n",
      stderr: "log.txt: 0 valid frames, 39 bytes skipped\n",
    }
  })
}

test "--only refuses a name that encode would, and nothing is written" with scenarios {
  name = each("e/note.txt", "", ".", "..", "a\\b", "a\tb", "n".repeat(256))
  with_tool(() => {
    write_file("both", hex_log(second_note_hex + battery_hex + note_hex[..3]))
    expect run_command("encode log.txt -o a --name '{name}'").exit_code == 2

    outcome = run_command("collect --into e --only '{name}' both")
    expect outcome.exit_code == 2 and outcome.stdout == "" and outcome.stderr.contains("--only")
    expect run_command("collect --into e") == trouble("\"e\": no such file or folder")
  })
}

test "--only keeps frames that have no announcement yet, and doesn't report them" with scenarios {
  with_tool(() => {
    record("mixtures", 0, 14)
    record("announcement", 0, 0)
    early = run_command("{collect_log} -", input: bytes_of("mixtures")[1..])
    expect (early.exit_code, early.stdout) == (1, not_found_line)
    expect run_command(collect_log) == CommandResult { exit_code: 1, stdout: not_found_line }

    late = run_command("{collect_log} announcement -", input: hex_log(note_hex[1..]))
    expect (late.exit_code, late.stdout) == (0, log.solved_line())
    expect read_file(log.solved_path()) == log_text
  })
}

test "--only neither solves nor writes out another file that the folder has" with scenarios {
  saved = each(early_progress, held_up_progress, solved_progress)
  with_tool(() => {
    record("pass", 0, 14)
    write_file(log.progress_path(), saved)
    outcome = run_command("collect --into d --only log {each("", "pass")}")
    expect (outcome.exit_code, outcome.stdout) == (1, "nothing was found for log\n")
    expect bytes_of(log.progress_path()) == saved
    expect collected_files().size == 1
  })
}

// Each file is sent in blocks of 4 bytes.
table Broadcast | file_name: Str | contents: Str {
  first_log     | "log.txt"      | "all is well"
  second_log    | "log.txt"      | "panel hot"
  capital_log   | "Log.txt"      | "all is well"
  longer_name   | "log.txt.1"    | "low"
  star          | "*"            | ""
}

data Burst { sent: Broadcast, first_seed: u8, count: FrameCount, is_announced: Bool }
type Bursts = List<Burst> where it.size <= 6

fn Broadcast.encoder(self) -> Encoder {
  Encoder.new(Name.of(@file_name) else panic("the name is plain"), @contents, 4)
}

fn recording_of(bursts: [Burst], format: Format) -> List<u8> {
  var frames = List<Frame>()
  for burst in bursts {
    source = burst.sent.encoder()
    if burst.is_announced { frames.push(:announcement(source.description)) }
    for at in 0..burst.count {
      frames.push(
        :mixture(source.description.version(), source.mixture(u32(burst.first_seed + at)))
      )
    }
  }

  stream_of(frames, format)
}

test "--only acts as a plain run would if the other names had never been sent" (
  earlier: Bursts,
  pass: Bursts,
  wanted: Broadcast,
  format: Format,
) with scenarios {
  name = wanted.file_name
  announced = (earlier + pass).filter(burst => burst.is_announced).map(burst => burst.sent)
  kept = pass.filter(burst => burst.sent.file_name == name or not announced.has(burst.sent))
  with_tool(() => {
    write_file("earlier", recording_of(earlier, format))
    _ = run_command("collect --into d earlier")
    plain = run_command("collect --into d -", input: recording_of(kept, format))
    lines = plain.stdout.lines().filter(line => line.contains(" {name}: "))
    expected_files = collected_files()
    remove_files(expected_files.keys())

    _ = run_command("collect --into d earlier")
    outcome = run_command("collect --into d --only '{name}' -", input: recording_of(pass, format))
    expect collected_files() == expected_files
    if lines.is_empty() {
      expect (outcome.exit_code, outcome.stdout) == (1, "nothing was found for {name}\n")
    } else {
      expect outcome.stdout.lines() == lines
      expect outcome.exit_code == if lines.all(line => line.contains("solved")) { 0 } else { 1 }
    }
  })
}

test "another file's damaged progress doesn't fail a run with --only" with scenarios {
  with_tool(() => {
    record("pass", 0, 14)
    write_file("note", hex_log(note_hex))
    write_file(log.progress_path(), "damaged")
    expect run_command("collect --into d --only note.txt pass note") == CommandResult {
      stdout: note.solved_line(),
      stderr: "pass: 15 valid frames, 0 bytes skipped\nnote: 6 valid frames in hex, 0 lines skipped\n",
    }

    // Here nothing says that it's another file's.
    expect run_command("collect --into d --only note.txt")
      == CommandResult { stdout: note.solved_line(), stderr: log.damage_message() }
    expect read_file(log.progress_path()) == "damaged"
  })
}

test "damaged progress fails a run with --only if it may hide the wanted file" with scenarios {
  with_tool(() => {
    record("pass", 0, 14)
    _ = run_command("encode log.txt -o second_version")
    write_file(log.progress_path(), "damaged")
    expect run_command(collect_log)
      == CommandResult { exit_code: 2, stdout: not_found_line, stderr: log.damage_message() }

    unannounced = run_command("{collect_log} -", input: bytes_of("pass")[1..])
    expect (unannounced.exit_code, unannounced.stdout) == (2, not_found_line)

    announced = run_command("{collect_log} pass {each("", "second_version")}")
    expect announced.exit_code == 2 and announced.stderr.ends_with(log.damage_message())
    expect not announced.stdout.contains(not_found_line)
    expect read_file(log.progress_path()) == "damaged"
  })
}

// "hello\n" has one version under either of these names.
const twin_names: List<Text> = ["f9b6da7cedfa899b", "4c376b39bbccf9b1"]

test "--only reports a clash just if either file has the name, and writes neither" with scenarios {
  name = each(twin_names + ["log.txt"])
  (earlier, recordings) = each(("a", "b"), ("log.txt", "a b"))
  with_tool(() => {
    write_file("hello", "hello\n")
    _ = run_command("encode hello --name {twin_names[0]} -o a")
    _ = run_command("encode hello --name {twin_names[1]} -o b")
    _ = run_command("collect --into d {earlier}")
    remove_files(collected_files().keys().filter(path => not path.ends_with(".progress")))
    progress = collected_files()

    outcome = run_command("collect --into d --only {name} {recordings}")
    expect collected_files() == progress
    if twin_names.has(name) {
      expect outcome.exit_code == 2
      expect outcome.stdout
        == Sample { version: "f4c9b7e49adf079c", name, block_count: 1 }.clash_line()
    } else {
      expect (outcome.exit_code, outcome.stdout) == (1, not_found_line)
    }
  })
}

test "a run with --only takes turns with one that announces its frames" with scenarios {
  with_tool(() => {
    record("pass", 0, 14)
    record("announcement", 0, 0)
    write_file("mixtures", bytes_of("pass")[1..])
    first = "collect --into d --only {each("log.txt", "note.txt")} mixtures"
    check_concurrent(first, "collect --into d announcement", reads: ["collect --into d"])
  })
}

test "whatever fails, a run with --only exits with 0 only once its file is kept" with scenarios {
  with_collection_begun(() => {
    write_file("mixtures", bytes_of("long")[1..])
    write_file("note", hex_log(note_hex))
    check_all_or_nothing("{collect_log} note mixtures", reads: ["collect --into d"])
  })
}
