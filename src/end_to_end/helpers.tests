// What the tests in this folder share. A helper that serves one subject is in that subject's file.
import tasks
import unix
import server/scenarios { CommandResult, main_host, read_file_bytes, run_command, start_command }
import ../formats { Format }
import ../frame { Frame, scan }

// A file that tests collect, and what `collect` says of it.
pub data Sample { version: Text, name: Text, block_count: Int }

pub fn Sample.progress_path(self) -> Text { "d/{@version}.progress" }

pub fn Sample.solved_path(self, into: Str = "d") -> Text { "{into}/{@version}/{@name}" }

pub fn Sample.progress_line(self, rank: Int) -> Text {
  needed = @block_count - rank
  "{@version} {@name}: {rank} of {@block_count} independent frames, {needed} more needed\n"
}

pub fn Sample.solved_line(self, into: Str = "d") -> Text {
  "{@version} {@name}: solved, in {@solved_path(into)}\n"
}

pub fn Sample.blocked_line(self) -> Text {
  "{@version} {@name}: solved, but a different file is in the way at {@solved_path()}\n"
}

pub fn Sample.held_up_line(self) -> Text {
  "{@version} {@name}: a frame passed its checksum but is wrong, more needed to find it\n"
}

pub fn Sample.unannounced_line(self) -> Text {
  "{@version}: frames kept until an announcement is heard\n"
}

pub fn Sample.damage_message(self) -> Text {
  "satpass: \"{@progress_path()}\" is damaged or from a newer satpass; "
    + "to start again, remove it and collect the recordings\n"
}

pub fn Sample.clash_line(self) -> Text {
  "{@version}: two different files share this version; collect them into separate folders\n"
}

// Every test's machine starts with log.txt, which `record` sends in blocks of 8 bytes.
pub const log = Sample { version: "c210e8944674e174", name: "log.txt", block_count: 5 }
pub const log_text = "battery 7.9 V, panel 41 C, all is well\n"

// The first release saved these, after hearing seeds 0 and 1 of log.txt without an announcement and
// with one, and after solving it. Don't make them again with a later one.
pub const early_progress: [u8] = embed "../golden/unannounced.progress"
pub const partial_progress: [u8] = embed "../golden/solving.progress"
pub const solved_progress: [u8] = embed "../golden/solved.progress"

// An earlier release couldn't solve this, from seeds 0 to 21 of log.txt with the same bit wrong in
// the first and the last. Don't make it again with a later one.
pub const held_up_progress: [u8] = embed "../golden/held_up.progress"

pub const note = Sample { version: "b61d541527203600", name: "note.txt", block_count: 5 }
pub const note_text = "hello from orbit\n"

// The announcement of note.txt in blocks of 4 bytes, and then seeds 0, 1, 3, 4 and 5, which are
// just enough.
pub const note_hex: List<Text> = [
  "1ACFFC1D41B61D54152720360000000000002E0000001100042DC71C2B35F9232872FE2A"
    + "67C37D109EB7998AB215CC7A1489A5B480002CFE756E6F74652E7478745A5D2BEC",
  "1ACFFC1D4DB61D5415272036000000000000041A4A43058741A9B2",
  "1ACFFC1D4DB61D54152720360000000001000468656C6CF5632A5D",
  "1ACFFC1D4DB61D541527203600000000030004756A2577600DCEAB",
  "1ACFFC1D4DB61D5415272036000000000400041D420F06250FB513",
  "1ACFFC1D4DB61D54152720360000000005000417420F06ECC55EC3",
]

pub const battery = Sample { version: "2f6029b30e8e37ad", name: "log.txt", block_count: 3 }

// Its announcement, and then just enough mixtures.
pub const battery_hex: List<Text> = [
  "1ACFFC1D412F6029B30E8E37AD00000000002D0000000B00040518843F17B84FCA753E"
    + "F9D91A9268003ADA4A148AC59C105DE781F90E78ADBE6C6F672E7478743DA1BFCA",
  "1ACFFC1D4D2F6029B30E8E37AD00000000000468780754FE386150",
  "1ACFFC1D4D2F6029B30E8E37AD000000010004626174741B791882",
  "1ACFFC1D4D2F6029B30E8E37AD0000000300040D0A7E7451CE22B5",
]

pub const second_note = Sample { version: "9ff05e61a42a359b", name: "note.txt", block_count: 3 }

// Its announcement, and then just enough mixtures.
pub const second_note_hex: List<Text> = [
  "1ACFFC1D419FF05E61A42A359B00000000002E0000000C0004D9A4C6676A62CB3B8CA0"
    + "B8459AB341837CDBA8543316C8574B454CCC24D4C6906E6F74652E74787459D69A95",
  "1ACFFC1D4D9FF05E61A42A359B000000000004662C630136FF738A",
  "1ACFFC1D4D9FF05E61A42A359B00000001000468656C6CBB87B868",
  "1ACFFC1D4D9FF05E61A42A359B000000030004090C0266F32F66BF",
]

// How many frames a generated pass has.
pub type FrameCount = Int where 2 <= it <= 6

pub fn hex_log(lines: [Text]) -> Text { lines.join("\n") + "\n" }

pub fn stream_of(frames: [Frame], format: Format = :raw) -> List<u8> {
  frames.flat_map(sent => format.write(sent))
}

// Records a pass in which these seeds of log.txt were heard, after an announcement.
pub fn record(path: Str, first_seed: Int, count: Int, format: Format? = none) {
  var command = "encode log.txt -o {path} --block-size 8 --first-seed {first_seed} -n {count}"
  if format is some(given) { command.add(" --format {given.name}") }
  expect run_command(command).exit_code == 0
}

// Feeds a command's input, leaves it open as a receiver does, and sends a signal.
pub fn stop_command(arguments: Str, input: [u8], signal: unix.SignalKind) -> CommandResult {
  process = start_command(arguments)
  process.type_bytes(input)
  _ = tasks.sleep(3s)
  process.signal(signal)
  exit_code = process.wait_for_exit(1m) else panic("the signal ends the command")
  CommandResult { exit_code, stdout: process.stdout(), stderr: process.stderr() }
}

pub fn trouble(message: Str) -> CommandResult {
  CommandResult { exit_code: 2, stderr: "satpass: {message}\n" }
}

pub fn bytes_of(path: Str) -> List<u8> { read_file_bytes(path) else panic("{path} was written") }

pub fn frames_in(path: Str) -> List<Frame> { scan(bytes_of(path)).frames }

// The files in the folder d, by their paths.
pub fn collected_files() -> Map<Text, List<u8>> {
  var files = main_host().edit_disk(disk => copy disk.files)
  files.retain((path, _) => path.starts_with("d/"))
  files
}

pub fn remove_files(paths: [Text]) {
  main_host().edit_disk(disk => disk.files.retain((path, _) => not paths.has(path)))
}
