// Two different files that are announced under one version.
import server/scenarios {
  CommandResult, check_concurrent, main_host, read_file, read_file_bytes, run_command, write_file,
}
import ../main { with_tool }
import ./helpers {
  FrameCount, Sample, bytes_of, collected_files, frames_in, remove_files, stream_of, trouble,
}

// These two files have one version, when they're sent as log.txt in blocks of 8 bytes.
table Twin | contents: Str {
  a        | "6b1941be9b5aa96d"
  b        | "7a55ae1bdf527e34"
}

const twins = Sample { version: "03fbf3302b765b1c", name: "log.txt", block_count: 2 }

fn record_twins() {
  for twin in Twin.all {
    write_file(twin.name, twin.contents)
    outcome = run_command("encode {twin.name} --name log.txt --block-size 8 -o {twin.name}.stream")
    expect outcome.exit_code == 0
      and outcome.stdout == ""
      and outcome.stderr.contains(twins.version)
  }
}

test "two files that share a version are refused" with scenarios {
  with_tool(() => {
    record_twins()
    write_file("other.txt", "hello\n")
    other = Sample { version: "c1ca3c602ea4e957", name: "other.txt", block_count: 1 }
    expect run_command("encode other.txt -o c.stream").stderr.contains(other.version)

    together = run_command("collect --into d a.stream b.stream c.stream")
    expect (together.exit_code, together.stdout) == (2, twins.clash_line() + other.solved_line())
    main_host().edit_disk(disk => {
      expect not disk.files.any((path, _) => path.contains(twins.version))
    })

    expect run_command("collect --into d") == CommandResult { stdout: other.solved_line() }

    first = run_command("collect --into d b.stream")
    expect (first.exit_code, first.stdout) == (0, twins.solved_line())

    second = run_command("collect --into d a.stream")
    expect (second.exit_code, second.stdout) == (2, twins.clash_line())
    expect run_command("collect --into d")
      == CommandResult { stdout: twins.solved_line() + other.solved_line() }
    expect read_file(twins.solved_path()) == Twin.b.contents
  })
}

// The first `count` frames of a twin's stream, perhaps without the announcement that starts it.
data TwinPass { twin: Twin, count: FrameCount, is_announced: Bool }
type TwinRun = List<TwinPass> where 1 <= it.size <= 3
type TwinRuns = List<TwinRun> where it.size <= 5

fn twin_files() -> (List<u8>?, Text?) {
  (read_file_bytes(twins.progress_path()), read_file(twins.solved_path()))
}

test "a run is refused just if a second file is announced, and then changes nothing" (
  runs: TwinRuns,
) with scenarios {
  with_tool(() => {
    record_twins()
    var saved = Set<Twin>()
    for passes in runs {
      var command = "collect --into d", announced = copy saved
      for at, pass in passes {
        frames = frames_in("{pass.twin.name}.stream")
        first = if pass.is_announced { 0 } else { 1 }
        write_file("pass{at}", stream_of(frames[first..pass.count]))
        command.add(" pass{at}")
        if pass.is_announced { announced.add(pass.twin) }
      }

      // A run that's refused mustn't even bring back a solved file that was removed.
      remove_files([twins.solved_path()])
      earlier = twin_files()
      outcome = run_command(command)
      if announced.size == 2 {
        expect (outcome.exit_code, outcome.stdout) == (2, twins.clash_line())
        expect twin_files() == earlier
      } else {
        saved = announced
        match read_file(twins.solved_path()) {
          some(contents) => {
            expect outcome.exit_code == 0
            expect saved.keys() is [twin] and contents == twin.contents
          }
          none => expect outcome.exit_code == 1
        }
      }
    }
  })
}

test "a refused run makes no folder, or an empty one if it's live" with scenarios {
  with_tool(() => {
    record_twins()
    both = bytes_of("a.stream") + bytes_of("b.stream")
    write_file("both", both)
    expect run_command("collect --into d both").stdout == twins.clash_line()
    expect run_command("collect --into d") == trouble("\"d\": no such file or folder")

    expect run_command("collect --into d -", input: both).stdout == twins.clash_line()
    expect run_command("collect --into d")
      == CommandResult { exit_code: 1, stdout: "no valid frames were found\n" }
    expect collected_files().is_empty()
  })
}

test "of two runs at once whose files share a version, one is refused" with scenarios {
  with_tool(() => {
    record_twins()
    check_concurrent("collect --into d a.stream", "collect --into d b.stream", reads: [
      "collect --into d",
    ])
  })
}
