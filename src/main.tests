// These tests run the real main on a simulated machine.
import unix
import server/scenarios {
  CommandResult, check_all_or_nothing, check_concurrent, main_host, read_file, read_file_bytes,
  run_command, start_command, write_file,
}
import ./end_to_end/helpers {
  FrameCount, Sample, battery, battery_hex, bytes_of, collected_files, early_progress, frames_in,
  held_up_progress, hex_log, log, log_text, note, note_hex, note_text, record, remove_files,
  solved_progress, stop_command, stream_of, trouble,
}

// Runs a test's commands on a machine that starts with log.txt, which is 5 blocks of 8 bytes.
pub fn with_tool(scene: fn()) {
  scenarios.run(main, autostart: false, files: [("log.txt", log_text)], scene)
}

// The folder starts with two frames. Each short pass adds to them, and the long one solves the
// file.
pub fn with_collection_begun(scene: fn()) {
  with_tool(() => {
    record("first", 0, 2)
    record("short1", 2, 1)
    record("short2", 3, 1)
    record("long", 4, 12)
    expect run_command("collect --into d first").stdout == log.progress_line(2)
    scene()
  })
}

test "a live pass that's stopped by Ctrl-C is kept" with scenarios {
  with_tool(() => {
    record("pass", 0, 2)
    _ = stop_command("collect --into d -", bytes_of("pass"), :int)
    expect run_command("collect --into d").stdout == log.progress_line(2)
  })
}

type StopSignal = unix.SignalKind where it is :int | :term | :hup

table Recordings | arguments: Str {
  alone          | "-"
  twice          | "- -"
  first          | "- short2"
  among_others   | "short1 - long"
}

// The pass may be cut anywhere, and may leave the file solved or not.
test "a signal ends a live pass just as the end of input does" (
  signal: StopSignal,
  recordings: Recordings,
  size: u16,
) with scenarios {
  with_collection_begun(() => {
    command = "collect --into d {recordings.arguments}"
    stream = bytes_of("long")
    pass = stream[..Int(size) % (stream.size + 1)]
    earlier = bytes_of(log.progress_path())
    stopped = stop_command(command, pass, signal)
    kept = (read_file_bytes(log.progress_path()), read_file(log.solved_path()))

    write_file(log.progress_path(), earlier)
    expect stopped == run_command(command, input: pass)
    expect kept == (read_file_bytes(log.progress_path()), read_file(log.solved_path()))
  })
}

test "a stopped pass is kept even if a later recording can't be read" with scenarios {
  with_tool(() => {
    record("pass", 0, 2)
    record("more", 2, 12)
    command = "collect --into d - missing more"
    expect stop_command(command, bytes_of("pass"), each(:int, :term, :hup)) == CommandResult {
      exit_code: 2,
      stdout: log.solved_line(),
      stderr: "-: 3 valid frames, 0 bytes skipped\n"
        + "satpass: \"missing\": no such file or folder\n"
        + "more: 13 valid frames, 0 bytes skipped\n",
    }

    _ = stop_command("collect --into e - missing", bytes_of("pass"), :int)
    expect run_command("collect --into e").stdout == log.progress_line(2)
  })
}

// These two files have one version, when they're sent as log.txt in blocks of 8 bytes.
table Twin | contents: Str {
  a        | "6b1941be9b5aa96d"
  b        | "7a55ae1bdf527e34"
}

const twins = Sample { version: "03fbf3302b765b1c", name: "log.txt", block_count: 2 }

fn record_twins() {
  for twin in Twin.all {
    write_file(twin.name, twin.contents)
    outcome = run_command("encode {twin.name} --name log.txt --block-size 8 -o {twin.name}.stream")
    expect outcome.exit_code == 0
      and outcome.stdout == ""
      and outcome.stderr.contains(twins.version)
  }
}

test "two files that share a version are refused" with scenarios {
  with_tool(() => {
    record_twins()
    write_file("other.txt", "hello\n")
    other = Sample { version: "c1ca3c602ea4e957", name: "other.txt", block_count: 1 }
    expect run_command("encode other.txt -o c.stream").stderr.contains(other.version)

    together = run_command("collect --into d a.stream b.stream c.stream")
    expect (together.exit_code, together.stdout) == (2, twins.clash_line() + other.solved_line())
    main_host().edit_disk(disk => {
      expect not disk.files.any((path, _) => path.contains(twins.version))
    })

    expect run_command("collect --into d") == CommandResult { stdout: other.solved_line() }

    first = run_command("collect --into d b.stream")
    expect (first.exit_code, first.stdout) == (0, twins.solved_line())

    second = run_command("collect --into d a.stream")
    expect (second.exit_code, second.stdout) == (2, twins.clash_line())
    expect run_command("collect --into d")
      == CommandResult { stdout: twins.solved_line() + other.solved_line() }
    expect read_file(twins.solved_path()) == Twin.b.contents
  })
}

// The first `count` frames of a twin's stream, perhaps without the announcement that starts it.
data TwinPass { twin: Twin, count: FrameCount, is_announced: Bool }
type TwinRun = List<TwinPass> where 1 <= it.size <= 3
type TwinRuns = List<TwinRun> where it.size <= 5

fn twin_files() -> (List<u8>?, Text?) {
  (read_file_bytes(twins.progress_path()), read_file(twins.solved_path()))
}

test "a run is refused just if a second file is announced, and then changes nothing" (
  runs: TwinRuns,
) with scenarios {
  with_tool(() => {
    record_twins()
    var saved = Set<Twin>()
    for passes in runs {
      var command = "collect --into d", announced = copy saved
      for at, pass in passes {
        frames = frames_in("{pass.twin.name}.stream")
        first = if pass.is_announced { 0 } else { 1 }
        write_file("pass{at}", stream_of(frames[first..pass.count]))
        command.add(" pass{at}")
        if pass.is_announced { announced.add(pass.twin) }
      }

      // A run that's refused mustn't even bring back a solved file that was removed.
      remove_files([twins.solved_path()])
      earlier = twin_files()
      outcome = run_command(command)
      if announced.size == 2 {
        expect (outcome.exit_code, outcome.stdout) == (2, twins.clash_line())
        expect twin_files() == earlier
      } else {
        saved = announced
        match read_file(twins.solved_path()) {
          some(contents) => {
            expect outcome.exit_code == 0
            expect saved.keys() is [twin] and contents == twin.contents
          }
          none => expect outcome.exit_code == 1
        }
      }
    }
  })
}

test "a refused run makes no folder, or an empty one if it's live" with scenarios {
  with_tool(() => {
    record_twins()
    both = bytes_of("a.stream") + bytes_of("b.stream")
    write_file("both", both)
    expect run_command("collect --into d both").stdout == twins.clash_line()
    expect run_command("collect --into d") == trouble("\"d\": no such file or folder")

    expect run_command("collect --into d -", input: both).stdout == twins.clash_line()
    expect run_command("collect --into d")
      == CommandResult { exit_code: 1, stdout: "no valid frames were found\n" }
    expect collected_files().is_empty()
  })
}

test "of two runs at once whose files share a version, one is refused" with scenarios {
  with_tool(() => {
    record_twins()
    check_concurrent("collect --into d a.stream", "collect --into d b.stream", reads: [
      "collect --into d",
    ])
  })
}

test "the report, the exit code and the progress are the same in every format" with scenarios {
  format = each(Format.all)
  count = each(0, 2, 30)
  with_tool(() => {
    record("plain", 0, count)
    expected = run_command("collect --into d plain")
    saved = bytes_of(log.progress_path())
    remove_files(collected_files().keys())

    record("pass", 0, count, format)
    expect format.read(bytes_of("pass")).frames == frames_in("plain")

    outcome = run_command("collect --into d pass {each("", "--format {format.name}")}")
    expect (outcome.exit_code, outcome.stdout) == (expected.exit_code, expected.stdout)
    expect bytes_of(log.progress_path()) == saved
  })
}

test "hearing frames again in another format changes nothing" with scenarios {
  first = each(Format.all)
  second = each(Format.all)
  with_tool(() => {
    record("first", 0, 2, first)
    record("second", 0, 2, second)
    expect run_command("collect --into d --format {first.name} first").stdout
      == log.progress_line(2)

    saved = bytes_of(log.progress_path())
    expect run_command("collect --into d --format {second.name} second").stdout
      == log.progress_line(2)
    expect bytes_of(log.progress_path()) == saved
  })
}

test "an unknown format is refused, and nothing is written" with scenarios {
  command = each("encode log.txt -o a", "collect --into d pass")
  value = each("base64", "KISS", "ki", "''")
  with_tool(() => {
    record("pass", 0, 2)
    outcome = run_command("{command} --format {value}")
    expect outcome.exit_code == 2 and outcome.stdout == "" and outcome.stderr.contains("--format")
    expect read_file_bytes("a") is none and read_file_bytes(log.progress_path()) is none
  })
}

const station_log = "time|frame|station\r\n"
  + "2027-01-07 10:15:02|86A240404040E09C60868298986103F0"
  + "1ACFFC1D4DB61D5415272036000000000600046F206672DBA2B6A8|N0CALL\r\n"
  + "\r\n"
  + "RX 5 1a cf fc 1d 4d b6 1d 54 15 27 20 36 00 00 00 00 15 00 04 68 28 2a 71 db 95 08 49\r\n"
  + "2027-01-07 10:15:04|86A240404040E09C60868298986103F0"
  + "1ACFFC1D4DB61D54152720360000000007000462292A71446965CA|N0CALL\r\n"
  + "1ACFFC1D4DB61D541527\n"
  + "2036000000000800040A4D461D8FE3CADC\n"

test "a file is collected from a station's log, a modem's KISS and piped hex" with scenarios {
  with_tool(() => {
    write_file("note.txt", note_text)
    write_file("log.csv", station_log)
    encode_note = "encode note.txt --block-size 4 -n 2"
    expect run_command("{encode_note} --format hex -o -") == CommandResult {
      stdout: hex_log(note_hex[..3]),
      stderr: "{note.version} note.txt: 2 mixtures of 5 blocks; the next seed is 2\n",
    }

    expect run_command("collect --into d log.csv") == CommandResult {
      exit_code: 1,
      stdout: note.unannounced_line(),
      stderr: "log.csv: 2 valid frames in hex, 4 lines skipped\n",
    }

    expect run_command("{encode_note} --first-seed 20 --format kiss -o modem.bin")
      == CommandResult {
        stderr: "{note.version} note.txt: 2 mixtures of 5 blocks; the next seed is 22\n",
      }

    expect run_command("collect --into d modem.bin") == CommandResult {
      exit_code: 1,
      stdout: note.progress_line(3),
      stderr: "modem.bin: 3 valid frames in KISS, 0 packets skipped\n",
    }

    quoted = "\"1acffc1d4db61d5415272036000000001400041d0f491bffb6b314\"\n"
      + "\"{note_hex[0].lower_ascii()}\"\n"
      + "\"1acffc1d4db61d54152720360000000015000468282a71db950849\"\n"
    expect run_command("collect --into d -", input: quoted) == CommandResult {
      exit_code: 1,
      stdout: note.progress_line(3),
      stderr: "-: 3 valid frames in hex, 0 lines skipped\n",
    }

    expect run_command("collect --into e --format raw modem.bin log.csv") == CommandResult {
      exit_code: 1,
      stdout: note.progress_line(1),
      stderr: "modem.bin: 2 valid frames, 37 bytes skipped\n"
        + "log.csv: 0 valid frames, {station_log.size} bytes skipped\n",
    }

    cut = "{note_hex[2]}{note_hex[5]}1AC"
    expect run_command("collect --into e modem.bin log.csv -", input: cut) == CommandResult {
      stdout: note.solved_line(into: "e"),
      stderr: "modem.bin: 3 valid frames in KISS, 0 packets skipped\n"
        + "log.csv: 2 valid frames in hex, 4 lines skipped\n"
        + "-: 2 valid frames in hex, 0 lines skipped\n",
    }

    expect read_file(note.solved_path(into: "e")) == note_text

    refused = run_command("collect --into d --format base64 log.csv")
    expect refused.exit_code == 2 and refused.stdout == "" and refused.stderr.contains("--format")
  })
}

test "--format applies to a live pass, and to the recordings on each side of it" with scenarios {
  with_tool(() => {
    record("pass", 0, 2, :hex)
    expect run_command("collect --into d --format kiss pass - pass", input: bytes_of("pass"))
      == CommandResult {
        exit_code: 1,
        stdout: "no valid frames were found\n",
        stderr: ["pass", "-", "pass"]
          .map(name => "{name}: 0 valid frames in KISS, 0 packets skipped\n")
          .join(""),
      }
  })
}

test "a stopped pass keeps a whole frame whose packet or line hasn't ended" with scenarios {
  format = each(Format.kiss, Format.hex)
  command = "collect --into d - {each("", "--format {format.name}")}"
  with_tool(() => {
    record("pass", 0, 2, format)
    stream = bytes_of("pass")
    stopped = stop_command(command, stream[..stream.size - 1], each(:int, :term, :hup))
    expect (stopped.exit_code, stopped.stdout) == (1, log.progress_line(2))
    expect run_command("collect --into d").stdout == log.progress_line(2)
  })
}

// The file is a frame's header, for a frame that runs on through the next mixture. The first seed
// was worked out so that the bytes where its checksum would be are right.
test "a file can't hide its own frames, or add one to its stream" with scenarios {
  format = each(Format.all)
  with_tool(() => {
    write_file("trap", concat([[0x1a, 0xcf, 0xfc, 0x1d, 'M'], List.filled(13, u8(0)), [51]]))
    options = "--block-size 19 -n 3 --first-seed 401534312 --format {format.name}"
    expect run_command("encode trap -o pass {options}").exit_code == 0

    frames = format.read(bytes_of("pass")).frames
    expect stream_of(frames, format) == bytes_of("pass")
    expect run_command("collect --into d pass").stdout
      == "73e92f721e8e5ecc trap: solved, in d/73e92f721e8e5ecc/trap\n"
  })
}

const second_note = Sample { version: "9ff05e61a42a359b", name: "note.txt", block_count: 3 }

// Its announcement, and then just enough mixtures.
const second_note_hex: List<Text> = [
  "1ACFFC1D419FF05E61A42A359B00000000002E0000000C0004D9A4C6676A62CB3B8CA0"
    + "B8459AB341837CDBA8543316C8574B454CCC24D4C6906E6F74652E74787459D69A95",
  "1ACFFC1D4D9FF05E61A42A359B000000000004662C630136FF738A",
  "1ACFFC1D4D9FF05E61A42A359B00000001000468656C6CBB87B868",
  "1ACFFC1D4D9FF05E61A42A359B000000030004090C0266F32F66BF",
]

// A whole file that's named Note.txt.
const capital_note_hex: List<Text> = [
  "1ACFFC1D412F96EDF82ADA0B8A00000000002E00000003000498EA6E4F216F2FB4B69F"
    + "FF9B3A44842C38686CA685F3F55DC48C5D3FB1107BE44E6F74652E747874FC8162B6",
  "1ACFFC1D4D2F96EDF82ADA0B8A00000000000468690A0052BA30DB",
]

test "--only collects one name, and the folder doesn't remember that" with scenarios {
  with_tool(() => {
    write_file(
      "pass1",
      hex_log(battery_hex[..1] + battery_hex[2..] + note_hex[..4] + capital_note_hex),
    )
    write_file("pass2", hex_log(battery_hex[..2]))
    expect run_command("collect --into d --only note.txt pass1") == CommandResult {
      exit_code: 1,
      stdout: note.progress_line(3),
      stderr: "pass1: 9 valid frames in hex, 0 lines skipped\n",
    }

    second = run_command("collect --into d pass2")
    expect (second.exit_code, second.stdout) == (1, battery.progress_line(1))

    mixtures = hex_log(battery_hex[2..] + note_hex[4..])
    expect run_command("collect --into d --only note.txt -", input: mixtures) == CommandResult {
      stdout: note.solved_line(),
      stderr: "-: 4 valid frames in hex, 0 lines skipped\n",
    }

    expect read_file(note.solved_path()) == note_text
    expect run_command("collect --into d")
      == CommandResult { exit_code: 1, stdout: battery.progress_line(1) + note.solved_line() }
    expect run_command("collect --into d --only note.txt")
      == CommandResult { stdout: note.solved_line() }
  })
}

test "--only reports on each version of the name that the recordings have" with scenarios {
  with_tool(() => {
    write_file("both", hex_log(second_note_hex + battery_hex + note_hex[..3]))
    write_file("other", hex_log(battery_hex))
    both = run_command("collect --into e --only note.txt both")
    expect both.exit_code == 1
    expect both.stdout == second_note.solved_line(into: "e") + note.progress_line(2)
    expect read_file(second_note.solved_path(into: "e")) == "hello again\n"
    expect read_file(battery.solved_path(into: "e")) is none

    expect run_command("collect --into e --only note.txt other") == CommandResult {
      exit_code: 1,
      stdout: "nothing was found for note.txt\n",
      stderr: "other: 4 valid frames in hex, 0 lines skipped\n",
    }

    expect run_command("collect --into e --only 'Zürich 1.jpg' log.txt") == CommandResult {
      exit_code: 1,
      stdout: "nothing was found for Zürich 1.jpg\n",
      stderr: "log.txt: 0 valid frames, 39 bytes skipped\n",
    }
  })
}

test "--only refuses a name that encode would, and nothing is written" with scenarios {
  name = each("e/note.txt", "", ".", "..", "a\\b", "a\tb", "n".repeat(256))
  with_tool(() => {
    write_file("both", hex_log(second_note_hex + battery_hex + note_hex[..3]))
    expect run_command("encode log.txt -o a --name '{name}'").exit_code == 2

    outcome = run_command("collect --into e --only '{name}' both")
    expect outcome.exit_code == 2 and outcome.stdout == "" and outcome.stderr.contains("--only")
    expect run_command("collect --into e") == trouble("\"e\": no such file or folder")
  })
}

const collect_log = "collect --into d --only log.txt"
const not_found_line = "nothing was found for log.txt\n"

test "--only keeps frames that have no announcement yet, and doesn't report them" with scenarios {
  with_tool(() => {
    record("mixtures", 0, 14)
    record("announcement", 0, 0)
    early = run_command("{collect_log} -", input: bytes_of("mixtures")[1..])
    expect (early.exit_code, early.stdout) == (1, not_found_line)
    expect run_command(collect_log) == CommandResult { exit_code: 1, stdout: not_found_line }

    late = run_command("{collect_log} announcement -", input: hex_log(note_hex[1..]))
    expect (late.exit_code, late.stdout) == (0, log.solved_line())
    expect read_file(log.solved_path()) == log_text
  })
}

test "another file's damaged progress doesn't fail a run with --only" with scenarios {
  with_tool(() => {
    record("pass", 0, 14)
    write_file("note", hex_log(note_hex))
    write_file(log.progress_path(), "damaged")
    expect run_command("collect --into d --only note.txt pass note") == CommandResult {
      stdout: note.solved_line(),
      stderr: "pass: 15 valid frames, 0 bytes skipped\nnote: 6 valid frames in hex, 0 lines skipped\n",
    }

    // Here nothing says that it's another file's.
    expect run_command("collect --into d --only note.txt")
      == CommandResult { stdout: note.solved_line(), stderr: log.damage_message() }
    expect read_file(log.progress_path()) == "damaged"
  })
}

test "damaged progress fails a run with --only if it may hide the wanted file" with scenarios {
  with_tool(() => {
    record("pass", 0, 14)
    _ = run_command("encode log.txt -o second_version")
    write_file(log.progress_path(), "damaged")
    expect run_command(collect_log)
      == CommandResult { exit_code: 2, stdout: not_found_line, stderr: log.damage_message() }

    unannounced = run_command("{collect_log} -", input: bytes_of("pass")[1..])
    expect (unannounced.exit_code, unannounced.stdout) == (2, not_found_line)

    announced = run_command("{collect_log} pass {each("", "second_version")}")
    expect announced.exit_code == 2 and announced.stderr.ends_with(log.damage_message())
    expect not announced.stdout.contains(not_found_line)
    expect read_file(log.progress_path()) == "damaged"
  })
}

// Each file is sent in blocks of 4 bytes.
table Broadcast | file_name: Str | contents: Str {
  first_log     | "log.txt"      | "all is well"
  second_log    | "log.txt"      | "panel hot"
  capital_log   | "Log.txt"      | "all is well"
  longer_name   | "log.txt.1"    | "low"
  star          | "*"            | ""
}

data Burst { sent: Broadcast, first_seed: u8, count: FrameCount, is_announced: Bool }
type Bursts = List<Burst> where it.size <= 6

fn Broadcast.encoder(self) -> Encoder {
  Encoder.new(Name.of(@file_name) else panic("the name is plain"), @contents, 4)
}

fn recording_of(bursts: [Burst], format: Format) -> List<u8> {
  var frames = List<Frame>()
  for burst in bursts {
    source = burst.sent.encoder()
    if burst.is_announced { frames.push(:announcement(source.description)) }
    for at in 0..burst.count {
      frames.push(
        :mixture(source.description.version(), source.mixture(u32(burst.first_seed + at)))
      )
    }
  }

  stream_of(frames, format)
}

test "--only acts as a plain run would if the other names had never been sent" (
  earlier: Bursts,
  pass: Bursts,
  wanted: Broadcast,
  format: Format,
) with scenarios {
  name = wanted.file_name
  announced = (earlier + pass).filter(burst => burst.is_announced).map(burst => burst.sent)
  kept = pass.filter(burst => burst.sent.file_name == name or not announced.has(burst.sent))
  with_tool(() => {
    write_file("earlier", recording_of(earlier, format))
    _ = run_command("collect --into d earlier")
    plain = run_command("collect --into d -", input: recording_of(kept, format))
    lines = plain.stdout.lines().filter(line => line.contains(" {name}: "))
    expected_files = collected_files()
    remove_files(expected_files.keys())

    _ = run_command("collect --into d earlier")
    outcome = run_command("collect --into d --only '{name}' -", input: recording_of(pass, format))
    expect collected_files() == expected_files
    if lines.is_empty() {
      expect (outcome.exit_code, outcome.stdout) == (1, "nothing was found for {name}\n")
    } else {
      expect outcome.stdout.lines() == lines
      expect outcome.exit_code == if lines.all(line => line.contains("solved")) { 0 } else { 1 }
    }
  })
}

test "--only neither solves nor writes out another file that the folder has" with scenarios {
  saved = each(early_progress, held_up_progress, solved_progress)
  with_tool(() => {
    record("pass", 0, 14)
    write_file(log.progress_path(), saved)
    outcome = run_command("collect --into d --only log {each("", "pass")}")
    expect (outcome.exit_code, outcome.stdout) == (1, "nothing was found for log\n")
    expect bytes_of(log.progress_path()) == saved
    expect collected_files().size == 1
  })
}

test "--only applies to a stopped pass, and to the recordings on each side of it" with scenarios {
  with_tool(() => {
    record("pass", 0, 14, :hex)
    write_file("note", hex_log(note_hex))
    live = concat([hex_log(second_note_hex), bytes_of("pass")])
    stopped = stop_command("{collect_log} note - note", live, each(:int, :term, :hup))
    expect (stopped.exit_code, stopped.stdout) == (0, log.solved_line())
    expect collected_files().keys().sorted() == [log.progress_path(), log.solved_path()]
  })
}

test "a run with --only takes turns with one that announces its frames" with scenarios {
  with_tool(() => {
    record("pass", 0, 14)
    record("announcement", 0, 0)
    write_file("mixtures", bytes_of("pass")[1..])
    first = "collect --into d --only {each("log.txt", "note.txt")} mixtures"
    check_concurrent(first, "collect --into d announcement", reads: ["collect --into d"])
  })
}

test "whatever fails, a run with --only exits with 0 only once its file is kept" with scenarios {
  with_collection_begun(() => {
    write_file("mixtures", bytes_of("long")[1..])
    write_file("note", hex_log(note_hex))
    check_all_or_nothing("{collect_log} note mixtures", reads: ["collect --into d"])
  })
}

// "hello\n" has one version under either of these names.
const twin_names: List<Text> = ["f9b6da7cedfa899b", "4c376b39bbccf9b1"]

test "--only reports a clash just if either file has the name, and writes neither" with scenarios {
  name = each(twin_names + ["log.txt"])
  (earlier, recordings) = each(("a", "b"), ("log.txt", "a b"))
  with_tool(() => {
    write_file("hello", "hello\n")
    _ = run_command("encode hello --name {twin_names[0]} -o a")
    _ = run_command("encode hello --name {twin_names[1]} -o b")
    _ = run_command("collect --into d {earlier}")
    remove_files(collected_files().keys().filter(path => not path.ends_with(".progress")))
    progress = collected_files()

    outcome = run_command("collect --into d --only {name} {recordings}")
    expect collected_files() == progress
    if twin_names.has(name) {
      expect outcome.exit_code == 2
      expect outcome.stdout
        == Sample { version: "f4c9b7e49adf079c", name, block_count: 1 }.clash_line()
    } else {
      expect (outcome.exit_code, outcome.stdout) == (1, not_found_line)
    }
  })
}

test "a recording that can't be read ends the run only before a live one" with scenarios {
  missing = "satpass: \"mistyped\": no such file or folder\n"
  rest_counts = "rest: 2 valid frames in hex, 0 lines skipped\n"
  with_tool(() => {
    write_file("rest", hex_log(note_hex[4..]))
    expect run_command("collect --into d - mistyped", input: hex_log(note_hex[..4]))
      == CommandResult {
        exit_code: 2,
        stdout: note.progress_line(3),
        stderr: "-: 4 valid frames in hex, 0 lines skipped\n{missing}",
      }

    expect run_command("collect --into d rest mistyped -", input: bytes_of("rest"))
      == CommandResult { exit_code: 2, stderr: rest_counts + missing }
    expect run_command("collect --into d")
      == CommandResult { exit_code: 1, stdout: note.progress_line(3) }

    expect run_command("collect --into d - mistyped rest", input: "static\n") == CommandResult {
      exit_code: 2,
      stdout: note.solved_line(),
      stderr: "-: 0 valid frames, 7 bytes skipped\n{missing}{rest_counts}",
    }

    expect run_command("collect --into d") == CommandResult { stdout: note.solved_line() }
  })
}

test "a folder that can't be made ends a live run before any input" with scenarios {
  with_tool(() => {
    write_file("note.txt", note_text)
    command = "collect --into note.txt/d -"
    expect start_command(command).wait_for_exit(1s) == 2
    expect run_command(command, input: "static\n") == trouble("\"note.txt/d\": it isn't a folder")
  })
}

test "a run that hears nothing makes the folder just if it comes to a live recording"
    with scenarios {
  earlier = each("", "log.txt", "missing")
  recording = each("-", "/dev/modem", "log.txt")
  with_tool(() => {
    write_file("/dev/modem", "static")
    _ = run_command("collect --into d/e {earlier} {recording} {each("", "--only note.txt")}")
    is_made = main_host().edit_disk(disk => disk.is_folder("d/e"))
    expect is_made == (earlier != "missing" and recording != "log.txt")
  })
}

// Each is a command that works, and then one of its options again.
const repeats: List<(Text, Text, Text)> = [
  ("collect --into d pass - --only log.txt", "--only", "note.txt"),
  ("collect --into d pass -", "--into", "d"),
  ("collect --into d pass - --format=raw", "--format", "raw"),
  ("encode log.txt -o a", "--out", "a"),
  ("encode log.txt --format hex -o - -n 2", "--frames", "2"),
  ("encode log.txt -o a --first-seed 1", "--first-seed", "2"),
  ("encode log.txt -o a --block-size 8", "--block-size", "8"),
  ("encode log.txt -o a --announce-every 4", "--announce-every", "5"),
  ("encode log.txt -o a --name b", "--name", "c"),
  ("encode log.txt -o a --format hex", "--format", "kiss"),
]

test "an option that's given twice is refused, and nothing is read or written" with scenarios {
  (command, option, value) = each(repeats)
  with_tool(() => {
    record("pass", 0, 2)
    outcome = run_command("{command} {option}{each(" ", "=")}{value}")
    expect outcome.exit_code == 2 and outcome.stdout == ""
    expect outcome.stderr.lines() is [line] and line.contains("{option} was given twice")
    expect read_file_bytes("a") is none
    expect run_command("collect --into d") == trouble("\"d\": no such file or folder")
  })
}
