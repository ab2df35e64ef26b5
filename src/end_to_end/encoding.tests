// What `encode` writes, and what it refuses.
import server/scenarios { CommandResult, read_file, run_command, write_file }
import ../main { with_tool }
import ./helpers { frames_in, hex_log, log, log_text, note, note_hex, note_text, trouble }

test "encode writes a stream, and says where the next one should start" with scenarios {
  with_tool(() => {
    expect run_command("encode log.txt -o a --block-size 8") == CommandResult {
      stderr: "{log.version} log.txt: 50 mixtures of 5 blocks; the next seed is 50\n",
    }

    expect frames_in("a").size == 54

    _ = run_command("encode log.txt -o b --block-size 8 --first-seed 48 -n 2")
    expect frames_in("b") == [frames_in("a")[0]] + frames_in("a")[52..]

    _ = run_command("encode ./log.txt -o c --name today.txt -n 0")
    expect frames_in("c") is [:announcement(announced)] and announced.name == "today.txt"
  })
}

test "encode refuses what it can't send" with scenarios {
  with_tool(() => {
    write_file("large", List.filled(65_536, u8(0)))
    write_file("a\\b", "")
    expect run_command("encode missing -o a") == trouble("\"missing\": no such file or folder")
    expect run_command("encode log.txt -o ./log.txt")
      == trouble("--out would replace the file that's being encoded")
    expect run_command("encode large -o a --block-size 1")
      == trouble("the file needs a --block-size of at least 2")
    expect run_command("encode log.txt -o a --first-seed 4294967295 -n 2")
      == trouble("--first-seed and --frames go past the last seed, 4294967295")
    expect run_command("encode 'a\\b' -o a")
      == trouble("the file's name can't be announced, so give another with --name")
    for option in ["--block-size 0", "--block-size 65536", "--announce-every 0", "--name ../a"] {
      expect run_command("encode log.txt -o a {option}").exit_code == 2
    }

    expect read_file("a") is none
    expect read_file("log.txt") == log_text
  })
}

test "a stream may end with the last seed, but not go past it" with scenarios {
  command = "encode note.txt --block-size 4 --announce-every 2 --first-seed 4294967293 --format hex"
  with_tool(() => {
    write_file("note.txt", note_text)
    expect run_command("{command} -o - -n 3") == CommandResult {
      stdout: hex_log([
        note_hex[0],
        "1ACFFC1D4DB61D541527203600FFFFFFFD0004170F491B88706D0D",
        "1ACFFC1D4DB61D541527203600FFFFFFFE00046F20667202701FAF",
        note_hex[0],
        "1ACFFC1D4DB61D541527203600FFFFFFFF000468656C6C4F61B660",
      ]),
      stderr: "{note.version} note.txt: 3 mixtures of 5 blocks; the next seed is 4294967296\n",
    }

    expect run_command("{command} -o - -n 4")
      == trouble("--first-seed and --frames go past the last seed, 4294967295")
  })
}
