// The folder that keeps what's been collected. For each version that's been heard it has
// VERSION.progress, and once that's solved, VERSION/NAME.
import bytes
import crc
import io
import system { components_of }
import ./clash
import ./description { Name, Version }
import ./frame { Frame }
import ./interest { admit, is_another_file }
import ./solved_file { SolvedFile }
import ./transfer { Transfer }

const progress_suffix = ".progress"

// How long a run waits for its turn before it says so.
const quiet_wait = 10s

// A century. Given `forever`, io.update would tell the user to end the other run.
const endless_wait = 24h * 36_525

pub data DamagedProgress { path: Text }

DamagedProgress is Shown {
  fn text(self) -> LogLine {
    "{@path} is damaged or from a newer satpass; to start again, remove it and collect the recordings"
  }
}

// Where a solved file belongs, and whether something else was already there.
pub type Delivery = in_place(Path) | blocked(Path)

// Whether the path is the folder's, followed by just these names. No file has an invalid path.
pub spec fn is_below(path: Path, folder: Path, names: [List<u8>]) -> Bool {
  not path.is_valid()
    or (path.bytes.starts_with("/") == folder.bytes.starts_with("/")
      and components_of(path.bytes) == components_of(folder.bytes) + names)
}

// Lists the versions that have progress in the folder.
pub fn versions(folder: Path) -> List<Version> {
  io.list_names(folder).filter_map(name => Version.from_hex(try name.strip_suffix(progress_suffix)))
}

// Looks at a version's progress without waiting for a run that's adding to it. Progress that can't
// be read counts as new here, since `revisit` and `add` say what's wrong with it.
pub fn peek(folder: Path, version: Version) -> Transfer {
  load(folder, version) catch _ { Transfer.new(version) }
}

// Returns a version's progress, with no new frames. An earlier release may have kept mixtures that
// only this one can solve the file from. Nothing is written unless that's so.
pub fn revisit(folder: Path, version: Version, only: Name?) -> Transfer {
  claim if succeeds { not is_another_file(result, [], only) }

  progress = load(folder, version)
  admit(progress, [], only)
  if progress.can_solve_from_stretch() { add(folder, version, [], only) } else { progress }
}

fn load(folder: Path, version: Version) -> Transfer {
  path = progress_path(folder, version)
  read_progress(io.read(path), version, path)
}

// Adds frames to a version's saved progress. Other runs that add to it wait their turn.
pub fn add(folder: Path, version: Version, frames: [Frame], only: Name?) -> Transfer {
  claim if succeeds { result.version == version and result.agrees_with(frames) }
  claim if succeeds { not is_another_file(result, [], only) }

  // Frames that clash among themselves are refused before even the folder is made.
  clash.check(version, none, frames)
  io.make_folders(folder)
  started = Clock.monotonic()
  add_within(quiet_wait, folder, version, frames, only) catch io.Error { reason: :busy, .. } {
    // If it gave up sooner, it was the disk that was busy.
    if Clock.monotonic() - started >= quiet_wait {
      io.print_error("{version.hex()}: waiting for another run to finish; leave both running")
    }

    add_within(endless_wait, folder, version, frames, only)
  }
}

// Fails with :busy if its turn doesn't come within `wait`.
fn add_within(
  wait: Duration,
  folder: Path,
  version: Version,
  frames: [Frame],
  only: Name?,
) -> Transfer {
  claim if succeeds { result.version == version and result.agrees_with(frames) }
  claim if succeeds { not is_another_file(result, [], only) }

  var latest = Transfer.new(version)
  path = progress_path(folder, version)
  io.update(path, wait: wait, saved => {
    latest = match saved {
      none => Transfer.new(version)
      some(progress) => read_progress(progress, version, path)
    }

    // Another run may have announced it since the caller looked.
    admit(latest, frames, only)
    latest.hear(frames)
    to_saved(latest)
  })

  latest
}

// Writes a solved file, unless its name is taken. The user may have edited an earlier copy.
pub fn deliver(folder: Path, file: SolvedFile) -> Delivery {
  proof description.name_stays_in_its_folder(file.description.name)
  own_folder = entry(folder, file.description.version().hex())
  path = entry(own_folder, file.description.name)
  io.make_folders(own_folder)
  io.save_new(path, file.contents) catch io.Error { reason: :exists, .. } {
    if io.read(path) != file.contents { return :blocked(path) }
  }

  :in_place(path)
}

fn progress_path(folder: Path, version: Version) -> Path {
  claim if succeeds {
    is_below(result, folder, [version.hex().bytes + ".progress"])
  }

  entry(folder, "{version.hex()}{progress_suffix}")
}

// `inside` is used in place of a path in quotes, since a proof can follow it.
fn entry(folder: Path, name: Str) -> Path {
  proved require not name.has('/')
  claim if succeeds { is_below(result, folder, [name.bytes]) }
  claim if succeeds and result.is_valid() { folder.is_valid() }

  folder.inside(name) else fail io.error(folder, :invalid)
}

// The checksum matters because one flipped bit in a saved equation would spoil the whole solution.
fn to_saved(progress: Transfer) -> List<u8> {
  var saved = bytes.encode(progress)
  saved.put_be32(crc.crc32(0, saved))
  saved
}

fn from_saved(saved: [u8], version: Version) -> Transfer? {
  body = try saved.slice(0, saved.size - 4)
  if saved.be32(body.size) != crc.crc32(0, body) { return none }

  progress = try bytes.try_decode<Transfer>(body)
  if progress.version == version { progress } else { none }
}

fn read_progress(saved: [u8], version: Version, path: Path) -> Transfer {
  from_saved(saved, version) else fail DamagedProgress { path: path.display() }
}
