// All that has been heard of one version of a file, from its first frame until it's solved.
import bytes { Bytes }
import ./cross_check
import ./description { Description, Version }
import ./equation { Equation }
import ./frame { Frame, Mixture }
import ./seeds
import ./solver { Solver }

pub type Transfer { pub readonly version: Version, pub readonly stage: Stage }

pub type Stage =
  | unannounced(Set<Mixture>)  // A seed means nothing until the number of blocks is known.
  | solving(Attempt)
  | solved(SolvedFile)

pub type Attempt {
  pub readonly description: Description,
  mixtures: Set<Mixture>,
  pub readonly solver: Solver,
}

pub type SolvedFile { pub readonly description: Description, pub readonly contents: List<u8> }

pub Transfer is Bytes { is_saved = true }
pub Attempt is Bytes
pub SolvedFile is Bytes

pub fn Transfer.new(version: Version) -> Transfer {
  Transfer { version, stage: :unannounced(Set()) }
}

// Takes in the frames that belong to this version, and solves the file if they're enough.
pub fn Transfer.hear(edit self, frames: [Frame]) {
  for heard in frames {
    if heard.version() == @version { @stage.hear(heard) }
  }

  if @stage is :solving(attempt) and attempt.solve() is some(file) { @stage = :solved(file) }
}

fn Stage.hear(edit self, heard: Frame) {
  match heard {
    :announcement(announced) => if self is :unannounced(kept) {
      self = :solving(Attempt.new(announced, kept.keys()))
    }
    :mixture(_, mixture) => match edit self {
      :unannounced(kept) => { kept.add(mixture) }
      :solving(attempt) => attempt.add(mixture)
      :solved(_) => {}
    }
  }
}

fn Attempt.new(announced: Description, kept: [Mixture]) -> Attempt {
  var attempt = Attempt {
    description: announced,
    mixtures: Set(),
    solver: Solver.new(announced.block_count(), announced.block_size),
  }

  for mixture in kept { attempt.add(mixture) }
  attempt
}

fn Attempt.add(edit self, mixture: Mixture) {
  if mixture.payload.size != @solver.block_size { return }

  is_new = @mixtures.add(mixture)
  if is_new and @solver.needed() > 0 { @solver.add(equation_of(mixture, @solver.block_count)) }
}

fn Attempt.solve(self) -> SolvedFile? {
  if @solver.needed() > 0 { return none }
  if @verified_solution() is some(file) { return file }

  // The blocks don't match the announced digest, so a mixture is wrong.
  trusted = cross_check.confirmed(@mixtures.keys(), @solver.block_count, @solver.block_size)
  Attempt.new(@description, trusted).verified_solution()
}

fn Attempt.verified_solution(self) -> SolvedFile? {
  contents = try @description.join(try @solver.solve())
  SolvedFile { description: @description, contents }
}

fn equation_of(mixture: Mixture, block_count: Size) -> Equation {
  Equation { selection: seeds.selection(mixture.seed, block_count), payload: mixture.payload }
}
