// What a run tells the user: its lines, its errors and its exit code.
import io
import ./collection { Delivery }
import ./description { Name, Version }
import ./interest { Interest }

pub const exit_done: u8 = 0
const exit_unsolved: u8 = 1
const exit_trouble: u8 = 2

// What became of a version that the run didn't leave out.
pub type Outcome =
  | unannounced
  | solving(name: Name, rank: Size, block_count: Size)
  | solved(name: Name, delivery: Delivery)
  | clash
  | failed(Interest)  // The error has already been printed.

pub data Report {
  only: Name?,
  outcomes: List<(Version, Outcome)> = [],
  has_failed_read: Bool = false,
}

// Prints an error, and returns the exit code for a run that it ends.
pub fn trouble<E: Shown>(failure: E) -> ignorable u8 {
  io.report(exit_trouble, "satpass: {failure}")
}

pub fn Report.print(self) {
  io.with_stdout(add => for line in @lines() { add("{line}\n") })
}

// A run exits with the highest code that applies to any version.
pub fn Report.exit_code(self) -> u8 {
  if @has_failed_read { return exit_trouble }

  has_found_any = @has_found_any()
  codes = @outcomes.map(((_, outcome)) => match outcome {
    :solved(_, :in_place(_)) => exit_done
    :unannounced | :solving(_, _, _) => exit_unsolved
    :solved(_, :blocked(_)) | :clash | :failed(:wanted) => exit_trouble

    // A version with no known name matters only if the wanted one isn't found elsewhere.
    :failed(:undecided) => if has_found_any { exit_done } else { exit_trouble }
  })

  codes.max() else exit_unsolved
}

fn Report.has_found_any(self) -> Bool {
  @outcomes.any(((_, outcome)) => outcome is not :failed(:undecided))
}

fn Report.lines(self) -> List<Text> {
  if @has_found_any() {
    return @outcomes.filter_map(((version, outcome)) => outcome.line(version))
  }

  match @only {
    some(name) => ["nothing was found for {name}"]
    none => ["no valid frames were found"]
  }
}

fn Outcome.line(self, version: Version) -> Text? {
  version.hex() + match self {
    :unannounced => ": frames kept until an announcement is heard"
    :solving(name, rank, block_count) if rank < block_count =>
      " {name}: {rank} of {block_count} independent frames, {block_count - rank} more needed"
    :solving(name, _, _) =>
      " {name}: a frame passed its checksum but is wrong, more needed to find it"
    :solved(name, :in_place(path)) => " {name}: solved, in {path}"
    :solved(name, :blocked(path)) => " {name}: solved, but a different file is in the way at {path}"
    :clash => ": two different files share this version; collect them into separate folders"
    :failed(_) => return none
  }
}
