// One run of `collect`, which reads all its recordings, then saves each version, and then reports.
import cli
import io
import ./clash { VersionClash }
import ./collection { is_below }
import ./description { Name, Version }
import ./formats { Format }
import ./intake { Heard, Intake, lists_all_found }
import ./interest { Interest, LeftOut, admit, is_another_file }
import ./live_pass { LivePass, with_live_pass }
import ./report { Outcome, Report }
import ./solved_file { SolvedFile }
import ./transfer { Transfer }

pub fn collect(recordings: [cli.FileOrDash], format: Format?, folder: Path, only: Name?) -> u8 {
  // Nothing is made but the folder, and VERSION.progress, VERSION/ and VERSION/NAME in it. Only
  // progress is ever replaced, and only a file that has its announced digest is written out. With
  // --only, it has to have that name too.
  claim never uses files except [files.read, io.make_folders, io.update, io.save_new]
  claim before io.make_folders(path, _) {
    path == folder or any version: Version { is_below(path, folder, [version.hex().bytes]) }
  }

  claim before io.update(path, _, _, _) {
    any version: Version { is_below(path, folder, [version.hex().bytes + ".progress"]) }
  }

  claim before io.save_new(path, contents, _) {
    any file: SolvedFile {
      is_below(path, folder, [file.description.version().hex().bytes, file.description.name.bytes])
        and contents == file.contents
        and (only is none or only == file.description.name)
    }
  }

  // A file with another name takes in no frames, and isn't solved.
  claim before Transfer.hear(progress, frames) { not is_another_file(progress, frames, only) }
  claim before Transfer.can_solve_from_stretch(progress) { not is_another_file(progress, [], only) }

  // No live recording is read until there's a folder to save it in.
  claim before LivePass.read(_, _) { io.make_folders(folder) returned _ }

  // Every frame that's found is listed under its own version.
  claim before save_and_report(_, intake, _, _) { lists_all_found(intake.heard) }

  // However a live recording ends, what it gave is searched, and the run goes on to save.
  claim after LivePass.read returned some(capture) {
    Intake.take_in(recording: capture.contents) called and save_and_report called
  }

  // Until the run comes to a live recording, a signal ends it as usual.
  var intake = Intake.new(format)
  first_live = intake.read(recordings, pass: none)
  if first_live == recordings.size {
    versions = if recordings.is_empty() { collection.versions(folder) } else { intake.heard.keys() }
    return save_and_report(versions, intake, folder, only)
  }

  with_live_pass(pass => {
    {
      io.make_folders(folder)
      intake.read(recordings[first_live..], pass)
      save_and_report(intake.heard.keys(), intake, folder, only)
    } catch e {
      report.trouble(e)
    }
  })
}

fn save_and_report(versions: [Version], intake: Intake, folder: Path, only: Name?) -> u8 {
  var summary = Report { only, has_failed_read: intake.has_failed_read }
  for version in versions {
    outcome = collect_version(folder, version, intake.heard, only) catch LeftOut {} { continue }
    summary.outcomes.push((version, outcome))
  }

  // Printing comes last, since a closed pipe ends the program.
  summary.print()
  summary.exit_code()
}

// Saves what was heard of one version, and says how it stands. Trouble is just an outcome, so that
// it doesn't hold up the other versions.
fn collect_version(folder: Path, version: Version, heard: Heard, only: Name?) -> Outcome
    fails LeftOut {
  // A run that hears a file's announcement reports on no other file of that version.
  claim before conclude(_, reported) {
    if heard.get(version) is some(frames) {
      reported.version == version and reported.agrees_with(frames)
    }
  }

  // This first look spares a run with --only from waiting for its turn with another file.
  interest = if only is none {
    Interest.wanted
  } else {
    admit(collection.peek(folder, version), heard.get(version) else [], only)
  }

  {
    progress = match heard.get(version) {
      some(frames) => collection.add(folder, version, frames, only)
      none => collection.revisit(folder, version, only)
    }

    // A version that still has no name has been saved, but isn't reported on.
    if admit(progress, [], only) is :undecided { fail LeftOut {} }
    conclude(folder, progress)
  } catch e {
    match e {
      LeftOut(_) => fail LeftOut {}
      VersionClash(_) => :clash
      else => {
        report.trouble(e)
        :failed(interest)
      }
    }
  }
}

// Writes out the file if it's solved, and says how it stands.
fn conclude(folder: Path, progress: Transfer) -> Outcome {
  match progress.stage {
    :unannounced(_) => :unannounced
    :solving(attempt) =>
      :solving(attempt.description.name, attempt.solver.rank(), attempt.solver.block_count)
    :solved(file) => :solved(file.description.name, collection.deliver(folder, file))
  }
}
