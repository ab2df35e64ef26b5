// Runs the real main on a simulated machine. The tests of the command line are here, and those of
// each other subject have a file in end_to_end/.
import server/scenarios { read_file_bytes, run_command }
import ./end_to_end/helpers { log, log_text, record, trouble }

// Runs a test's commands on a machine that starts with log.txt, which is 5 blocks of 8 bytes.
pub fn with_tool(scene: fn()) {
  scenarios.run(main, autostart: false, files: [("log.txt", log_text)], scene)
}

// The folder starts with two frames. Each short pass adds to them, and the long one solves the
// file.
pub fn with_collection_begun(scene: fn()) {
  with_tool(() => {
    record("first", 0, 2)
    record("short1", 2, 1)
    record("short2", 3, 1)
    record("long", 4, 12)
    expect run_command("collect --into d first").stdout == log.progress_line(2)
    scene()
  })
}

// Each is a command that works, and then one of its options again.
const repeats: List<(Text, Text, Text)> = [
  ("collect --into d pass - --only log.txt", "--only", "note.txt"),
  ("collect --into d pass -", "--into", "d"),
  ("collect --into d pass - --format=raw", "--format", "raw"),
  ("encode log.txt -o a", "--out", "a"),
  ("encode log.txt --format hex -o - -n 2", "--frames", "2"),
  ("encode log.txt -o a --first-seed 1", "--first-seed", "2"),
  ("encode log.txt -o a --block-size 8", "--block-size", "8"),
  ("encode log.txt -o a --announce-every 4", "--announce-every", "5"),
  ("encode log.txt -o a --name b", "--name", "c"),
  ("encode log.txt -o a --format hex", "--format", "kiss"),
]

test "an option that's given twice is refused, and nothing is read or written" with scenarios {
  (command, option, value) = each(repeats)
  with_tool(() => {
    record("pass", 0, 2)
    outcome = run_command("{command} {option}{each(" ", "=")}{value}")
    expect outcome.exit_code == 2 and outcome.stdout == ""
    expect outcome.stderr.lines() is [line] and line.contains("{option} was given twice")
    expect read_file_bytes("a") is none
    expect run_command("collect --into d") == trouble("\"d\": no such file or folder")
  })
}
