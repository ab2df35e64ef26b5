// All that has been heard of one version of a file, from its first frame until it's solved.
import bytes { Bytes }
import sha256
import ./cross_check
import ./description { Description, Version }
import ./equation { Block }
import ./frame { Frame, Mixture }
import ./solver { Solver }

pub type Transfer { pub readonly version: Version, pub readonly stage: Stage }
  claim if @stage is :solving(attempt) { attempt.description.version() == @version }
  claim if @stage is :solved(file) { file.description.version() == @version }
  claim every method {
    if (old @stage).is_in_step() { @stage.is_in_step() }
  }

pub type Stage =
  | unannounced(Set<Mixture>)  // A seed means nothing until the number of blocks is known.
  | solving(Attempt)
  | solved(SolvedFile)

pub type Attempt {
  pub readonly description: Description,
  mixtures: Set<Mixture>,
  pub readonly solver: Solver,
}
  claim @solver.block_size == @description.block_size
  claim @solver.block_count == @description.block_count()
  claim every mixture in @mixtures { mixture.payload.size == @description.block_size }

pub type SolvedFile { pub readonly description: Description, pub readonly contents: List<u8> }
  // Nothing is given out as solved unless it has the announced size and digest.
  claim @contents.size == @description.size and sha256.sha256(@contents) == @description.digest

pub Transfer is Bytes { is_saved = true }
pub Attempt is Bytes
pub SolvedFile is Bytes

// Whether a file with these blocks would have given every mixture that's kept.
spec fn Attempt.fits(self, blocks: [Block]) -> Bool {
  @description.has_shape(blocks)
    and every mixture in @mixtures { mixture.is_true_of(@description, blocks) }
}

// The solver knows just what the kept mixtures say, unless those contradict each other. This isn't
// a claim on the type, since loading saved progress would then have to solve it all again to test
// it.
spec fn Attempt.is_in_step(self) -> Bool {
  every sent: List<Block> {
    if @fits(sent) {
      every file: List<Block> { @solver.allows(file) == @fits(file) }
    }
  }
}

spec fn Stage.is_in_step(self) -> Bool {
  if self is :solving(attempt) { attempt.is_in_step() } else { true }
}

spec fn Stage.holds(self, mixture: Mixture) -> Bool {
  match self {
    :unannounced(kept) => kept.has(mixture)
    :solving(attempt) => attempt.mixtures.has(mixture)
    :solved(_) => false
  }
}

// A mixture is of use until the file is solved, unless it turns out not to be the size of a block.
spec fn Stage.can_use(self, mixture: Mixture) -> Bool {
  match self {
    :unannounced(_) => true
    :solving(attempt) => mixture.payload.size == attempt.description.block_size
    :solved(_) => false
  }
}

spec fn is_among(frames: [Frame], version: Version, mixture: Mixture) -> Bool {
  any heard in frames {
    heard is :mixture(its_version, its_mixture)
      and its_version == version
      and its_mixture == mixture
  }
}

pub fn Transfer.new(version: Version) -> Transfer {
  claim result.stage.is_in_step()

  Transfer { version, stage: :unannounced(Set()) }
}

// Takes in the frames that belong to this version, and solves the file if they're enough.
pub fn Transfer.hear(edit self, frames: [Frame]) {
  claim @version == old @version

  // No mixture that's of use is dropped, whether it comes before or after the announcement.
  claim every mixture: Mixture {
    if @stage.can_use(mixture)
        and ((old @stage).holds(mixture) or is_among(frames, @version, mixture)) {
      @stage.holds(mixture)
    }
  }

  // No mixture of another version gets in.
  claim every mixture: Mixture {
    if @stage.holds(mixture) {
      (old @stage).holds(mixture) or is_among(frames, @version, mixture)
    }
  }

  // A solved file stays as it is.
  claim if old @stage is :solved(_) { identical(self, old self) }

  for at, heard in frames {
    invariant @version == old @version
    invariant if (old @stage).is_in_step() { @stage.is_in_step() }
    invariant if old @stage is :solved(_) { identical(self, old self) }
    invariant every mixture: Mixture {
      if @stage.can_use(mixture)
          and ((old @stage).holds(mixture) or is_among(frames[..at], @version, mixture)) {
        @stage.holds(mixture)
      }
    }

    if heard.version() == @version { @stage.hear(heard) }
  }

  if @stage is :solving(attempt) and attempt.solve() is some(file) { @stage = :solved(file) }
}

fn Stage.hear(edit self, heard: Frame) {
  match heard {
    :announcement(announced) => if self is :unannounced(kept) {
      self = :solving(Attempt.new(announced, kept.keys()))
    }
    :mixture(_, mixture) => match edit self {
      :unannounced(kept) => { kept.add(mixture) }
      :solving(attempt) => attempt.add(mixture)
      :solved(_) => {}
    }
  }
}

fn Attempt.new(announced: Description, kept: [Mixture]) -> Attempt {
  claim result.description == announced and result.is_in_step()
  claim every mixture: Mixture {
    result.mixtures.has(mixture)
      == (kept.has(mixture) and mixture.payload.size == result.solver.block_size)
  }

  var attempt = Attempt {
    description: announced,
    mixtures: Set(),
    solver: Solver.new(announced.block_count(), announced.block_size),
  }

  for mixture in kept {
    invariant attempt.is_in_step()

    attempt.add(mixture)
  }

  attempt
}

fn Attempt.add(edit self, mixture: Mixture) {
  claim if (old self).is_in_step() { @is_in_step() }

  proof solver.full_rank_allows_one_file(@solver)
  if mixture.payload.size != @solver.block_size { return }

  is_new = @mixtures.add(mixture)
  if is_new and @solver.needed() > 0 { @solver.add(mixture.equation(@solver.block_count)) }
}

fn Attempt.solve(self) -> SolvedFile? {
  claim if result is some(file) { file.description == @description }

  if @solver.needed() > 0 { return none }
  if @verified_solution() is some(file) { return file }

  // The blocks don't match the announced digest, so a mixture is wrong.
  trusted = cross_check.confirmed(@mixtures.keys(), @solver.block_count, @solver.block_size)
  Attempt.new(@description, trusted).verified_solution()
}

fn Attempt.verified_solution(self) -> SolvedFile? {
  contents = try @description.join(try @solver.solve())
  SolvedFile { description: @description, contents }
}
