// The satpass command: its options, messages and exit codes.
import cli
import error
import io
import system
import ./collection { is_below }
import ./description { BlockSize, Name, TooManyBlocks, Version, max_block_size }
import ./encoder { Encoder, Interval, Schedule, seed_count }
import ./formats { Format, read_recording }
import ./frame { Frame }
import ./interest { Interest, LeftOut, admit, is_another_file }
import ./live_pass { Capture, LivePass, is_live, with_live_pass }
import ./report { Outcome, Report, exit_done }
import ./transfer { SolvedFile, Transfer, VersionClash }

// Encodes a file as a stream of frames, and rebuilds it from whichever of them are heard.
type Command =
  | encode(file: cli.File, EncodeOptions)  // write a stream of frames for a file
  // add recordings, or with none, report on every file
  | collect(recordings: List<cli.FileOrDash>, CollectOptions)

data EncodeOptions {
  out: cli.FileOrDash,            // where to write the stream
  frames: Size?,                  // how many mixtures to send (default: twice the blocks, plus 40)
  first_seed: u32 = 0,            // where to start, so that each pass has new mixtures
  block_size: BlockSize = 232,    // the bytes in a block, to which a frame adds 23
  announce_every: Interval = 16,  // how many mixtures follow each announcement
  name: Name?,                    // the name to announce (default: the file's own)
  format: Format = :raw,          // how to write the frames
}

data CollectOptions {
  into: cli.File,   // the folder that keeps the progress and the solved files
  format: Format?,  // how to read every recording (default: guess for each)
  only: Name?,      // collect just the files that are announced with this name
}

Command is cli.Cli

EncodeOptions is cli.Cli {
  out as "-o --out STREAM", frames as "-n --frames", format as "--format"
}

CollectOptions is cli.Cli {
  into as "--into FOLDER", format as "--format", only as "--only NAME"
}

// The frames in a run's recordings.
type Heard = Map<Version, List<Frame>>

fn name_to_announce(file: Path) -> Name? { Name.of(try (try file.name()).bytes.utf8()) }

fn encode(file: Path, options: EncodeOptions) -> u8 {
  // Every frame that's written is true of the file that was read.
  claim before Frame.to_bytes(sent) {
    last io.read(from, _) returned contents
      and from == file
      and last Encoder.new returned source
      and source.description.is_cut_into(contents, source.blocks)
      and sent.is_true_of(source.description, source.blocks)
  }

  out = options.out.path()
  if out is some(stream) and io.is_same_file(file, stream) {
    fail error.other("--out would replace the file that's being encoded")
  }

  contents = io.read(file)
  name = options.name
    else name_to_announce(file)
    else fail error.other("the file's name can't be announced, so give another with --name")
  source = Encoder.new(
    name, contents, options.block_size,
  ) catch TooManyBlocks { least_block_size } {
    if least_block_size > max_block_size { fail error.other("the file is too large to encode") }
    fail error.other("the file needs a --block-size of at least {least_block_size}")
  }

  mixture_count = options.frames else source.default_mixture_count()
  first_seed = options.first_seed
  if first_seed + mixture_count > seed_count {
    fail error.other("--first-seed and --frames go past the last seed, {seed_count - 1}")
  }

  schedule = Schedule { first_seed, mixture_count, announce_every: options.announce_every }
  io.save_or_print(out, add => source.broadcast(schedule, sent => add(options.format.write(sent))))

  blocks = source.description.block_count().with_noun("block", "blocks")
  mixtures = mixture_count.with_noun("mixture", "mixtures")
  io.print_error(
    "{source.description.version().hex()} {name}: {mixtures} of {blocks}; "
      + "the next seed is {first_seed + mixture_count}"
  )

  exit_done
}

// Lists the frames that a recording has under their versions.
fn take_in(edit heard: Heard, name: Str, recording: [u8], format: Format?) {
  claim every read_recording returned reading {
    every found in reading.frames { is_listed(heard, found) }
  }

  claim every earlier: Frame {
    if is_listed(old heard, earlier) { is_listed(heard, earlier) }
  }

  reading = read_recording(recording, format)
  io.print_error("{name}: {reading.counts()}")
  for found in take reading.frames { heard.get_or_insert(found.version(), []).push(found) }
}

spec fn is_listed(heard: Heard, found: Frame) -> Bool {
  heard.get(found.version()) is some(listed) and listed.has(found)
}

// Writes out the file if it's solved, and says how it stands.
fn conclude(folder: Path, progress: Transfer) -> Outcome {
  match progress.stage {
    :unannounced(_) => :unannounced
    :solving(attempt) =>
      :solving(attempt.description.name, attempt.solver.rank(), attempt.solver.block_count)
    :solved(file) => :solved(file.description.name, collection.deliver(folder, file))
  }
}

// Saves what was heard of one version, and says how it stands. It fails only with LeftOut, so that
// trouble with one version doesn't hold up the others.
fn collect_version(folder: Path, version: Version, heard: Heard, only: Name?) -> Outcome {
  // A run that hears a file's announcement reports on no other file of that version.
  claim before conclude(_, reported) {
    if heard.get(version) is some(frames) {
      reported.version == version and reported.agrees_with(frames)
    }
  }

  // This first look spares a run with --only from waiting for its turn with another file.
  interest = if only is none {
    Interest.wanted
  } else {
    admit(collection.peek(folder, version), heard.get(version) else [], only)
  }

  {
    progress = match heard.get(version) {
      some(frames) => collection.add(folder, version, frames, only)
      none => collection.revisit(folder, version, only)
    }

    // Its frames are kept, since it may turn out to be the wanted file.
    if admit(progress, [], only) is :undecided { fail LeftOut {} }
    conclude(folder, progress)
  } catch e {
    match e {
      LeftOut(_) => fail LeftOut {}
      VersionClash(_) => :clash
      else => {
        report.trouble(e)
        :failed(interest)
      }
    }
  }
}

fn collect(recordings: [cli.FileOrDash], format: Format?, folder: Path, only: Name?) -> u8 {
  // Nothing is made but the folder, and VERSION.progress, VERSION/ and VERSION/NAME in it. Only
  // progress is ever replaced, and only a file that has its announced digest is written out. With
  // --only, it has to have that name too.
  claim never uses files except [files.read, io.make_folders, io.update, io.save_new]
  claim before io.make_folders(path, _) {
    path == folder or any version: Version { is_below(path, folder, [version.hex().bytes]) }
  }

  claim before io.update(path, _, _, _) {
    any version: Version { is_below(path, folder, [version.hex().bytes + ".progress"]) }
  }

  claim before io.save_new(path, contents, _) {
    any file: SolvedFile {
      is_below(path, folder, [file.description.version().hex().bytes, file.description.name.bytes])
        and contents == file.contents
        and (only is none or only == file.description.name)
    }
  }

  // A file with another name takes in no frames, and isn't solved.
  claim before Transfer.hear(progress, frames) { not is_another_file(progress, frames, only) }
  claim before Transfer.can_solve_from_stretch(progress) { not is_another_file(progress, [], only) }

  // No live recording is read until there's a folder to save it in.
  claim before LivePass.read(_, _) { io.make_folders(folder) returned _ }

  // Every frame that's found is listed under its own version.
  claim before save_and_report(_, listed, _, _, _) {
    every read_recording returned reading {
      every found in reading.frames { is_listed(listed, found) }
    }
  }

  var heard: Heard = Map()
  for at, recording in recordings {
    if is_live(recording.path()) {
      return with_live_pass((edit pass) => {
        collect_live(edit pass, recordings[at..], format, edit heard, folder, only) catch e {
          report.trouble(e)
        }
      })
    }

    take_in(edit heard, recording.text(), io.reader_or_stdin(recording.path()).read_all(), format)
  }

  versions = if recordings.is_empty() { collection.versions(folder) } else { heard.keys() }
  save_and_report(versions, heard, folder, only, has_failed_read: false)
}

// Finishes a run that has come to a live recording, which is the first of these.
fn collect_live(
  edit pass: LivePass,
  recordings: [cli.FileOrDash],
  format: Format?,
  edit heard: Heard,
  folder: Path,
  only: Name?,
) -> u8 {
  // However a live recording ends, what it gave is searched, and the run goes on to save.
  claim after LivePass.read returned some(capture) {
    take_in(recording: capture.contents) called and save_and_report called
  }

  // What's saved has the frames that were found here, and those that were heard earlier.
  claim before save_and_report(_, listed, _, _, _) {
    every read_recording returned reading {
      every found in reading.frames { is_listed(listed, found) }
    }
  }

  claim before save_and_report(_, listed, _, _, _) {
    every earlier: Frame {
      if is_listed(old heard, earlier) { is_listed(listed, earlier) }
    }
  }

  io.make_folders(folder)

  var has_failed_read = false
  for recording in recordings {
    {
      capture = read_during(edit pass, recording)
      take_in(edit heard, recording.text(), capture.contents, format)
      if capture.failure is some(failure) { fail failure }
    } catch e {
      report.trouble(e)
      has_failed_read = true
    }
  }

  save_and_report(heard.keys(), heard, folder, only, has_failed_read)
}

// Reads a recording of either kind. No signal stops an ordinary file.
fn read_during(edit pass: LivePass, recording: cli.FileOrDash) -> Capture {
  path = recording.path()
  if not is_live(path) {
    return Capture { contents: io.reader_or_stdin(path).read_all() }
  }

  name = system.unquoted_line(recording.text())
  pass.read(path) else fail error.other("\"{name}\": not read, since a signal came first")
}

fn save_and_report(
  versions: [Version],
  heard: Heard,
  folder: Path,
  only: Name?,
  has_failed_read: Bool,
) -> u8 {
  var summary = Report { only, has_failed_read }
  for version in versions {
    outcome = collect_version(folder, version, heard, only) catch LeftOut {} { continue }
    summary.outcomes.push((version, outcome))
  }

  // Printing comes last, since a closed pipe ends the program.
  summary.print()
  summary.exit_code()
}

fn run(command: Command) -> u8 {
  match command {
    :encode(file, options) => encode(file.path(), options)
    :collect(recordings, options) =>
      collect(recordings, options.format, options.into.path(), options.only)
  }
}

fn main() -> u8 {
  command = cli.read<Command>("satpass", reject_repeats: true) catch e { return cli.report(e) }
  run(command) catch e { report.trouble(e) }
}
