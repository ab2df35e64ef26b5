// Recordings in KISS and hex, and the choice between formats.
import server/scenarios { CommandResult, read_file, read_file_bytes, run_command, write_file }
import ../formats { Format }
import ../main { with_tool }
import ./helpers {
  bytes_of, collected_files, frames_in, hex_log, log, note, note_hex, note_text, record,
  remove_files, stream_of,
}

test "the report, the exit code and the progress are the same in every format" with scenarios {
  format = each(Format.all)
  count = each(0, 2, 30)
  with_tool(() => {
    record("plain", 0, count)
    expected = run_command("collect --into d plain")
    saved = bytes_of(log.progress_path())
    remove_files(collected_files().keys())

    record("pass", 0, count, format)
    expect format.read(bytes_of("pass")).frames == frames_in("plain")

    outcome = run_command("collect --into d pass {each("", "--format {format.name}")}")
    expect (outcome.exit_code, outcome.stdout) == (expected.exit_code, expected.stdout)
    expect bytes_of(log.progress_path()) == saved
  })
}

test "hearing frames again in another format changes nothing" with scenarios {
  first = each(Format.all)
  second = each(Format.all)
  with_tool(() => {
    record("first", 0, 2, first)
    record("second", 0, 2, second)
    expect run_command("collect --into d --format {first.name} first").stdout
      == log.progress_line(2)

    saved = bytes_of(log.progress_path())
    expect run_command("collect --into d --format {second.name} second").stdout
      == log.progress_line(2)
    expect bytes_of(log.progress_path()) == saved
  })
}

test "an unknown format is refused, and nothing is written" with scenarios {
  command = each("encode log.txt -o a", "collect --into d pass")
  value = each("base64", "KISS", "ki", "''")
  with_tool(() => {
    record("pass", 0, 2)
    outcome = run_command("{command} --format {value}")
    expect outcome.exit_code == 2 and outcome.stdout == "" and outcome.stderr.contains("--format")
    expect read_file_bytes("a") is none and read_file_bytes(log.progress_path()) is none
  })
}

const station_log = "time|frame|station\r\n"
  + "2027-01-07 10:15:02|86A240404040E09C60868298986103F0"
  + "1ACFFC1D4DB61D5415272036000000000600046F206672DBA2B6A8|N0CALL\r\n"
  + "\r\n"
  + "RX 5 1a cf fc 1d 4d b6 1d 54 15 27 20 36 00 00 00 00 15 00 04 68 28 2a 71 db 95 08 49\r\n"
  + "2027-01-07 10:15:04|86A240404040E09C60868298986103F0"
  + "1ACFFC1D4DB61D54152720360000000007000462292A71446965CA|N0CALL\r\n"
  + "1ACFFC1D4DB61D541527\n"
  + "2036000000000800040A4D461D8FE3CADC\n"

test "a file is collected from a station's log, a modem's KISS and piped hex" with scenarios {
  with_tool(() => {
    write_file("note.txt", note_text)
    write_file("log.csv", station_log)
    encode_note = "encode note.txt --block-size 4 -n 2"
    expect run_command("{encode_note} --format hex -o -") == CommandResult {
      stdout: hex_log(note_hex[..3]),
      stderr: "{note.version} note.txt: 2 mixtures of 5 blocks; the next seed is 2\n",
    }

    expect run_command("collect --into d log.csv") == CommandResult {
      exit_code: 1,
      stdout: note.unannounced_line(),
      stderr: "log.csv: 2 valid frames in hex, 4 lines skipped\n",
    }

    expect run_command("{encode_note} --first-seed 20 --format kiss -o modem.bin")
      == CommandResult {
        stderr: "{note.version} note.txt: 2 mixtures of 5 blocks; the next seed is 22\n",
      }

    expect run_command("collect --into d modem.bin") == CommandResult {
      exit_code: 1,
      stdout: note.progress_line(3),
      stderr: "modem.bin: 3 valid frames in KISS, 0 packets skipped\n",
    }

    quoted = "\"1acffc1d4db61d5415272036000000001400041d0f491bffb6b314\"\n"
      + "\"{note_hex[0].lower_ascii()}\"\n"
      + "\"1acffc1d4db61d54152720360000000015000468282a71db950849\"\n"
    expect run_command("collect --into d -", input: quoted) == CommandResult {
      exit_code: 1,
      stdout: note.progress_line(3),
      stderr: "-: 3 valid frames in hex, 0 lines skipped\n",
    }

    expect run_command("collect --into e --format raw modem.bin log.csv") == CommandResult {
      exit_code: 1,
      stdout: note.progress_line(1),
      stderr: "modem.bin: 2 valid frames, 37 bytes skipped\n"
        + "log.csv: 0 valid frames, {station_log.size} bytes skipped\n",
    }

    cut = "{note_hex[2]}{note_hex[5]}1AC"
    expect run_command("collect --into e modem.bin log.csv -", input: cut) == CommandResult {
      stdout: note.solved_line(into: "e"),
      stderr: "modem.bin: 3 valid frames in KISS, 0 packets skipped\n"
        + "log.csv: 2 valid frames in hex, 4 lines skipped\n"
        + "-: 2 valid frames in hex, 0 lines skipped\n",
    }

    expect read_file(note.solved_path(into: "e")) == note_text

    refused = run_command("collect --into d --format base64 log.csv")
    expect refused.exit_code == 2 and refused.stdout == "" and refused.stderr.contains("--format")
  })
}

// The file is a frame's header, for a frame that runs on through the next mixture. The first seed
// was worked out so that the bytes where its checksum would be are right.
test "a file can't hide its own frames, or add one to its stream" with scenarios {
  format = each(Format.all)
  with_tool(() => {
    write_file("trap", concat([[0x1a, 0xcf, 0xfc, 0x1d, 'M'], List.filled(13, u8(0)), [51]]))
    options = "--block-size 19 -n 3 --first-seed 401534312 --format {format.name}"
    expect run_command("encode trap -o pass {options}").exit_code == 0

    frames = format.read(bytes_of("pass")).frames
    expect stream_of(frames, format) == bytes_of("pass")
    expect run_command("collect --into d pass").stdout
      == "73e92f721e8e5ecc trap: solved, in d/73e92f721e8e5ecc/trap\n"
  })
}
