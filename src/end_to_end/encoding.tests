// What `encode` writes, and what it refuses.
import server/scenarios { CommandResult, read_file, run_command, write_file }
import ../main { with_tool }
import ./helpers { frames_in, log, log_text, trouble }

test "encode writes a stream, and says where the next one should start" with scenarios {
  with_tool(() => {
    expect run_command("encode log.txt -o a --block-size 8") == CommandResult {
      stderr: "{log.version} log.txt: 50 mixtures of 5 blocks; the next seed is 50\n",
    }

    expect frames_in("a").size == 54

    _ = run_command("encode log.txt -o b --block-size 8 --first-seed 48 -n 2")
    expect frames_in("b") == [frames_in("a")[0]] + frames_in("a")[52..]

    _ = run_command("encode ./log.txt -o c --name today.txt -n 0")
    expect frames_in("c") is [:announcement(announced)] and announced.name == "today.txt"
  })
}

test "encode refuses what it can't send" with scenarios {
  with_tool(() => {
    write_file("large", List.filled(65_536, u8(0)))
    write_file("a\\b", "")
    expect run_command("encode missing -o a") == trouble("\"missing\": no such file or folder")
    expect run_command("encode log.txt -o ./log.txt")
      == trouble("--out would replace the file that's being encoded")
    expect run_command("encode large -o a --block-size 1")
      == trouble("the file needs a --block-size of at least 2")
    expect run_command("encode log.txt -o a --first-seed 4294967295 -n 2")
      == trouble("--first-seed and --frames go past the last seed, 4294967295")
    expect run_command("encode 'a\\b' -o a")
      == trouble("the file's name can't be announced, so give another with --name")
    for option in ["--block-size 0", "--block-size 65536", "--announce-every 0", "--name ../a"] {
      expect run_command("encode log.txt -o a {option}").exit_code == 2
    }

    expect read_file("a") is none
    expect read_file("log.txt") == log_text
  })
}
