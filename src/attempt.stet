// A file that's been announced but isn't solved yet: its mixtures, and what they say of its blocks.
import bytes { Bytes }
import ./description { Description }
import ./equation { Block }
import ./frame { Mixture }
import ./solved_file { Original, SolvedFile, verified_solution }
import ./solver { Solver }
import ./wrong_mixtures

pub type Attempt {
  pub readonly description: Description,
  pub readonly mixtures: Set<Mixture>,  // in the order that they were first heard
  pub readonly solver: Solver,
}
  claim @solver.block_size == @description.block_size
  claim @solver.block_count == @description.block_count()
  claim every mixture in @mixtures { mixture.payload.size == @description.block_size }

pub Attempt is Bytes

pub fn Attempt.new(announced: Description, kept: [Mixture]) -> Attempt {
  claim result.description == announced and result.is_in_step()
  claim every mixture: Mixture {
    result.mixtures.has(mixture)
      == (kept.has(mixture) and mixture.payload.size == result.solver.block_size)
  }

  var attempt = Attempt {
    description: announced,
    mixtures: Set(),
    solver: Solver.new(announced.block_count(), announced.block_size),
  }

  for mixture in kept {
    invariant attempt.is_in_step()

    attempt.add(mixture)
  }

  attempt
}

pub fn Attempt.add(edit self, mixture: Mixture) {
  claim if (old self).is_in_step() { @is_in_step() }

  proof solver.full_rank_allows_one_file(@solver)
  if mixture.payload.size != @solver.block_size { return }

  is_new = @mixtures.add(mixture)
  if is_new and @solver.needed() > 0 { @solver.add(mixture.equation(@solver.block_count)) }
}

pub fn Attempt.solve(self) -> SolvedFile? {
  claim if result is some(file) { file.description == @description }
  claim every sent: Original {
    if @is_in_step() and @description == sent.description and @fits(sent.blocks) {
      match result {
        some(file) => file.contents == sent.contents
        none => @solver.needed() > 0 and @could_be_other_than(sent.blocks)
      }
    }
  }

  claim every sent: Original {
    if @solver.needed() <= 0 and (@ends_with_enough(sent) or @has_enough_twice(sent)) {
      result is not none
    }
  }

  proof solver.missing_rank_allows_two_files(@solver)
  if @solver.needed() > 0 { return none }

  // If the blocks don't match the announced digest, a mixture is wrong.
  verified_solution(@description, @solver) else wrong_mixtures.solve(@description, @mixtures.keys())
}

// Whether the count is full, and a stretch of the mixtures would solve the file.
pub fn Attempt.can_solve_from_stretch(self) -> Bool {
  @solver.needed() <= 0
    and wrong_mixtures.stretch_solution(@description, @mixtures.keys()) is not none
}

// The count depends only on what the mixtures say of the file. So it makes no difference how often
// they were heard, in what order or passes, or how many redundant ones came with them.
pub proof fn same_information_gives_same_count(one: Attempt, other: Attempt) {
  require one.description == other.description
  require one.is_in_step(), other.is_in_step(), one.is_consistent()
  require every file: List<Block> { one.fits(file) == other.fits(file) }

  claim one.solver.rank() == other.solver.rank()

  solver.fewer_files_need_more_rank(one.solver, other.solver)
  solver.fewer_files_need_more_rank(other.solver, one.solver)
}

// The rest of this file defines the words in its claims, and in those of transfer.stet.

// Whether a file with these blocks would have given every mixture that's kept.
pub spec fn Attempt.fits(self, blocks: [Block]) -> Bool {
  @description.has_shape(blocks)
    and every mixture in @mixtures { mixture.is_true_of(@description, blocks) }
}

// The solver knows just what the kept mixtures say, unless those contradict each other. This isn't
// a claim on the type, since loading saved progress would then have to solve it all again to test
// it.
pub spec fn Attempt.is_in_step(self) -> Bool {
  every sent: List<Block> {
    if @fits(sent) {
      every file: List<Block> { @solver.allows(file) == @fits(file) }
    }
  }
}

// Whether some other file would have given all the same mixtures.
pub spec fn Attempt.could_be_other_than(self, blocks: [Block]) -> Bool {
  any other: List<Block> { @fits(other) and other != blocks }
}

pub spec fn Attempt.ends_with_enough(self, sent: Original) -> Bool {
  wrong_mixtures.ends_with_enough(@description, @mixtures.keys(), sent)
}

pub spec fn Attempt.has_enough_twice(self, sent: Original) -> Bool {
  wrong_mixtures.has_enough_twice(@description, @mixtures.keys(), sent)
}

// Whether the mixture could raise the count. A duplicate can't, and nor can one of the wrong size
// or one that follows from those that are kept. If they contradict each other, nothing follows.
pub spec fn Attempt.is_news(self, mixture: Mixture) -> Bool {
  not @mixtures.has(mixture)
    and mixture.payload.size == @description.block_size
    and not @implies(mixture)
}

spec fn Attempt.implies(self, mixture: Mixture) -> Bool {
  @is_in_step() and @is_consistent() and every file: List<Block> {
    if @fits(file) { mixture.is_true_of(@description, file) }
  }
}

spec fn Attempt.is_consistent(self) -> Bool {
  any file: List<Block> { @fits(file) }
}
