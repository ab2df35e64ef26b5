// These tests run the real main on a simulated machine.
import server/scenarios { CommandResult, read_file, read_file_bytes, run_command, write_file }
import ./frame

const log_text = "battery 7.9 V, panel 41 C, all is well\n"

// Runs a test's commands on a machine that starts with log.txt, which is 5 blocks of 8 bytes.
fn with_tool(scene: fn()) {
  scenarios.run(main, autostart: false, files: [("log.txt", log_text)], scene)
}

fn trouble(message: Str) -> CommandResult {
  CommandResult { exit_code: 2, stderr: "satpass: {message}\n" }
}

fn frames_in(path: Str) -> List<frame.Frame> {
  frame.scan(read_file_bytes(path) else panic("the stream was written")).frames
}

test "encode writes a stream, and says where the next one should start" with scenarios {
  with_tool(() => {
    expect run_command("encode log.txt -o a --block-size 8") == CommandResult {
      stderr: "c210e8944674e174 log.txt: 50 mixtures of 5 blocks; the next seed is 50\n",
    }

    expect frames_in("a").size == 54

    _ = run_command("encode log.txt -o b --block-size 8 --first-seed 48 -n 2")
    expect frames_in("b") == [frames_in("a")[0]] + frames_in("a")[52..]

    _ = run_command("encode ./log.txt -o c --name today.txt -n 0")
    expect frames_in("c") is [:announcement(announced)] and announced.name == "today.txt"
  })
}

test "encode refuses what it can't send" with scenarios {
  with_tool(() => {
    write_file("large", List.filled(65_536, u8(0)))
    write_file("a\\b", "")
    expect run_command("encode missing -o a") == trouble("\"missing\": no such file or folder")
    expect run_command("encode log.txt -o ./log.txt")
      == trouble("--out would replace the file that's being encoded")
    expect run_command("encode large -o a --block-size 1")
      == trouble("the file needs a --block-size of at least 2")
    expect run_command("encode log.txt -o a --first-seed 4294967295 -n 2")
      == trouble("--first-seed and --frames go past the last seed, 4294967295")
    expect run_command("encode 'a\\b' -o a")
      == trouble("the file's name can't be announced, so give another with --name")
    for option in ["--block-size 0", "--block-size 65536", "--announce-every 0", "--name ../a"] {
      expect run_command("encode log.txt -o a {option}").exit_code == 2
    }

    expect read_file("a") is none
    expect read_file("log.txt") == log_text
  })
}
