// All that has been heard of one version of a file, from its first frame until it's solved.
import bytes { Bytes }
import sha256
import ./clash { has_two_files, is_announced }
import ./cross_check
import ./description { Description, Version }
import ./equation { Block }
import ./frame { Frame, Mixture }
import ./solver { Solver }

part proofs/transfer

pub type Transfer { pub readonly version: Version, pub readonly stage: Stage }
  claim if @stage is :solving(attempt) { attempt.description.version() == @version }
  claim if @stage is :solved(file) { file.description.version() == @version }
  claim every method {
    if (old @stage).is_in_step() { @stage.is_in_step() }
  }

pub type Stage =
  | unannounced(Set<Mixture>)  // A seed means nothing until the number of blocks is known.
  | solving(Attempt)
  | solved(SolvedFile)

pub type Attempt {
  pub readonly description: Description,
  mixtures: Set<Mixture>,  // in the order that they were first heard
  pub readonly solver: Solver,
}
  claim @solver.block_size == @description.block_size
  claim @solver.block_count == @description.block_count()
  claim every mixture in @mixtures { mixture.payload.size == @description.block_size }

pub type SolvedFile { pub readonly description: Description, pub readonly contents: List<u8> }
  // Nothing is given out as solved unless it has the announced size and digest.
  claim @contents.size == @description.size and sha256.sha256(@contents) == @description.digest

pub Transfer is Bytes { is_saved = true }
pub Attempt is Bytes
pub SolvedFile is Bytes

// Whether a file with these blocks would have given every mixture that's kept.
spec fn Attempt.fits(self, blocks: [Block]) -> Bool {
  @description.has_shape(blocks)
    and every mixture in @mixtures { mixture.is_true_of(@description, blocks) }
}

// The solver knows just what the kept mixtures say, unless those contradict each other. This isn't
// a claim on the type, since loading saved progress would then have to solve it all again to test
// it.
spec fn Attempt.is_in_step(self) -> Bool {
  every sent: List<Block> {
    if @fits(sent) {
      every file: List<Block> { @solver.allows(file) == @fits(file) }
    }
  }
}

spec fn Stage.is_in_step(self) -> Bool {
  if self is :solving(attempt) { attempt.is_in_step() } else { true }
}

spec fn Stage.holds(self, mixture: Mixture) -> Bool {
  match self {
    :unannounced(kept) => kept.has(mixture)
    :solving(attempt) => attempt.mixtures.has(mixture)
    :solved(_) => false
  }
}

// A mixture is of use until the file is solved, unless it turns out not to be the size of a block.
spec fn Stage.can_use(self, mixture: Mixture) -> Bool {
  match self {
    :unannounced(_) => true
    :solving(attempt) => mixture.payload.size == attempt.description.block_size
    :solved(_) => false
  }
}

spec fn is_among(frames: [Frame], version: Version, mixture: Mixture) -> Bool {
  any heard in frames {
    heard is :mixture(its_version, its_mixture)
      and its_version == version
      and its_mixture == mixture
  }
}

// A file as its sender has it. Only claims use this.
type Original { description: Description, contents: List<u8>, blocks: List<Block> }
  claim @description.is_cut_into(@contents, @blocks)

// Whether all that has been taken in is true of the file that was sent.
spec fn Stage.is_true_of(self, sent: Original) -> Bool {
  @is_about(sent) and every mixture: Mixture {
    if @holds(mixture) { mixture.is_true_of(sent.description, sent.blocks) }
  }
}

spec fn Stage.is_about(self, sent: Original) -> Bool {
  match self {
    :unannounced(_) => true
    :solving(attempt) => attempt.description == sent.description
    :solved(file) => file.description == sent.description and file.contents == sent.contents
  }
}

// Whether none of this version's frames is wrong. Those of other versions may say anything.
spec fn are_true_of(frames: [Frame], version: Version, sent: Original) -> Bool {
  every heard in frames {
    if heard.version() == version { heard.is_true_of(sent.description, sent.blocks) }
  }
}

// Whether some other file would have given all the same mixtures.
spec fn Attempt.could_be_other_than(self, blocks: [Block]) -> Bool {
  any other: List<Block> { @fits(other) and other != blocks }
}

spec fn could_give(file: [Block], announced: Description, mixtures: [Mixture]) -> Bool {
  announced.has_shape(file) and every mixture in mixtures { mixture.is_true_of(announced, file) }
}

// Whether the mixtures from `first` to `end` are all right, and no other file would have given
// them.
spec fn Attempt.has_enough_in(self, first: Int, end: Int, sent: Original) -> Bool {
  @description == sent.description
    and 0 <= first <= end <= @mixtures.size
    and could_give(sent.blocks, @description, @mixtures.keys()[first..end])
    and every other: List<Block> {
      if could_give(other, @description, @mixtures.keys()[first..end]) { other == sent.blocks }
    }
}

spec fn Attempt.has_enough_from(self, first: Int, sent: Original) -> Bool {
  @has_enough_in(first, @mixtures.size, sent)
}

spec fn Attempt.ends_with_enough(self, sent: Original) -> Bool {
  any first: Int { @has_enough_from(first, sent) }
}

// An unbroken stretch of the kept mixtures, cut into two parts. Only claims use this.
type Stretch { first: Int, cut: Int, end: Int }

spec fn Attempt.is_enough_twice(self, stretch: Stretch, sent: Original) -> Bool {
  opaque

  @has_enough_in(stretch.first, stretch.cut, sent)
    and @has_enough_in(stretch.cut, stretch.end, sent)
}

spec fn Attempt.has_enough_twice(self, sent: Original) -> Bool {
  any stretch: Stretch { @is_enough_twice(stretch, sent) }
}

// Whether the mixture could raise the count. A duplicate can't, and nor can one of the wrong size
// or one that follows from those that are kept. If they contradict each other, nothing follows.
spec fn Attempt.is_news(self, mixture: Mixture) -> Bool {
  not @mixtures.has(mixture)
    and mixture.payload.size == @description.block_size
    and not @implies(mixture)
}

spec fn Attempt.implies(self, mixture: Mixture) -> Bool {
  @is_in_step() and @is_consistent() and every file: List<Block> {
    if @fits(file) { mixture.is_true_of(@description, file) }
  }
}

spec fn Attempt.is_consistent(self) -> Bool {
  any file: List<Block> { @fits(file) }
}

spec fn Attempt.has_news_in(self, frames: [Frame], version: Version) -> Bool {
  any heard in frames {
    heard is :mixture(its_version, mixture) and its_version == version and @is_news(mixture)
  }
}

spec fn is_announced_in(frames: [Frame], version: Version) -> Bool {
  any heard in frames {
    heard is :announcement(announced) and announced.version() == version
  }
}

// Whether this is the progress of the very file that each of its version's announcements describes.
pub spec fn Transfer.agrees_with(self, frames: [Frame]) -> Bool {
  every heard in frames {
    if heard is :announcement(announced) and announced.version() == @version {
      @stage.description() == announced
    }
  }
}

// Whether the file was announced under this version, earlier or in these frames.
pub spec fn Transfer.is_told_of(self, file: Description, frames: [Frame]) -> Bool {
  is_announced(file, @version, @stage.description(), frames)
}

pub fn Stage.description(self) -> Description? {
  match self {
    :unannounced(_) => none
    :solving(attempt) => attempt.description
    :solved(file) => file.description
  }
}

pub fn Transfer.new(version: Version) -> Transfer {
  claim result.version == version and result.stage.is_in_step()
  claim every sent: Original { result.stage.is_true_of(sent) }

  Transfer { version, stage: :unannounced(Set()) }
}

// Takes in the frames that belong to this version, and solves the file if they're enough.
pub fn Transfer.hear(edit self, frames: [Frame]) {
  claim @version == old @version

  // No frames can crash this or keep it going forever, even if they're forged.
  claim never panics
  claim terminates

  // No other file is ever taken for one that was announced.
  claim if succeeds { @agrees_with(frames) }
  claim every file: Description {
    if succeeds {
      (@stage.description() == file) == (old self).is_told_of(file, frames)
    }
  }

  // The frames are refused just if they bring a second file's announcement, and none is then kept.
  claim fails == has_two_files(@version, (old @stage).description(), frames)
  claim if fails { identical(self, old self) }

  // No mixture that's of use is dropped, whether it comes before or after the announcement.
  claim every mixture: Mixture {
    if succeeds
        and @stage.can_use(mixture)
        and ((old @stage).holds(mixture) or is_among(frames, @version, mixture)) {
      @stage.holds(mixture)
    }
  }

  // No mixture of another version gets in.
  claim every mixture: Mixture {
    if @stage.holds(mixture) {
      (old @stage).holds(mixture) or is_among(frames, @version, mixture)
    }
  }

  // No announcement is missed or forgotten.
  claim if succeeds {
    (@stage is :unannounced(_))
      == (old @stage is :unannounced(_) and not is_announced_in(frames, @version))
  }

  // If no frame is wrong, then a solved file is exactly the one that was sent, and an announced
  // file is left unsolved only while the mixtures can't tell it from another.
  claim every sent: Original {
    if (old @stage).is_in_step()
        and (old @stage).is_true_of(sent)
        and are_true_of(frames, @version, sent) {
      @stage.is_true_of(sent)
        and if @stage is :solving(attempt) {
          attempt.solver.needed() > 0 and attempt.could_be_other_than(sent.blocks)
        }
    }
  }

  // No wrong frames can spoil a file for good. Once the count is full, they hold it up only until
  // the right ones that came after them are enough by themselves, or an unbroken stretch of right
  // ones is enough twice over.
  claim every sent: Original {
    if succeeds and @stage is :solving(attempt) and attempt.solver.needed() <= 0 {
      not attempt.ends_with_enough(sent) and not attempt.has_enough_twice(sent)
    }
  }

  // Duplicate and redundant frames leave the count as it was, and never finish the file.
  claim if old @stage is :solving(before)
      and before.solver.needed() > 0
      and not before.has_news_in(frames, @version) {
    @stage is :solving(after) and after.solver.needed() == before.solver.needed()
  }

  // The count never goes back, and a frame adds at most one to it.
  claim if old @stage is :solving(before) and @stage is :solving(after) {
    before.solver.rank() <= after.solver.rank() <= before.solver.rank() + frames.size
  }

  // A solved file stays as it is.
  claim if old @stage is :solved(_) { identical(self, old self) }

  clash.check(@version, @stage.description(), frames)
  for at, heard in frames {
    invariant if (old @stage).is_in_step() { @stage.is_in_step() }
    invariant if @stage.description() is some(file) { (old self).is_told_of(file, frames) }
    invariant (@stage is :unannounced(_))
      == (old @stage is :unannounced(_) and not is_announced_in(frames[..at], @version))
    invariant every sent: Original {
      if (old @stage).is_about(sent) and are_true_of(frames, @version, sent) {
        @stage.is_about(sent)
      }
    }

    invariant every mixture: Mixture {
      if @stage.holds(mixture) {
        (old @stage).holds(mixture) or is_among(frames, @version, mixture)
      }
    }

    invariant if old @stage is :solving(before) {
      @stage is :solving(after)
        and after.description == before.description
        and before.solver.rank() <= after.solver.rank() <= before.solver.rank() + at
        and if not before.has_news_in(frames, @version) { identical(after.solver, before.solver) }
    }

    invariant if old @stage is :solved(_) { identical(self, old self) }
    invariant every mixture: Mixture {
      if @stage.can_use(mixture)
          and ((old @stage).holds(mixture) or is_among(frames[..at], @version, mixture)) {
        @stage.holds(mixture)
      }
    }

    if heard.version() == @version { @stage.hear(heard) }
  }

  prove every sent: Original {
    if (old @stage).is_true_of(sent) and are_true_of(frames, @version, sent) {
      @stage.is_true_of(sent) and if @stage is :solving(attempt) { attempt.fits(sent.blocks) }
    }
  }

  if @stage is :solving(attempt) and attempt.solve() is some(file) { @stage = :solved(file) }
}

// Whether the file is unsolved although a stretch of its mixtures would solve it. That's only so of
// progress that an earlier release saved.
pub fn Transfer.can_solve_from_stretch(self) -> Bool {
  claim every sent: Original {
    if @stage is :solving(attempt)
        and attempt.solver.block_count > 0
        and attempt.solver.needed() <= 0
        and attempt.has_enough_twice(sent) {
      result
    }
  }

  :solving(attempt) = @stage else return false
  attempt.solver.needed() <= 0 and attempt.stretch_solution() is not none
}

fn Stage.hear(edit self, heard: Frame) {
  claim if old self is :solving(before) {
    self is :solving(after)
      and before.solver.rank() <= after.solver.rank() <= before.solver.rank() + 1
      and (identical(after.solver, before.solver)
        or (heard is :mixture(_, mixture) and before.is_news(mixture)))
  }

  match heard {
    :announcement(announced) => if self is :unannounced(kept) {
      self = :solving(Attempt.new(announced, kept.keys()))
    }
    :mixture(_, mixture) => match edit self {
      :unannounced(kept) => { kept.add(mixture) }
      :solving(attempt) => attempt.add(mixture)
      :solved(_) => {}
    }
  }
}

fn Attempt.new(announced: Description, kept: [Mixture]) -> Attempt {
  claim result.description == announced and result.is_in_step()
  claim every mixture: Mixture {
    result.mixtures.has(mixture)
      == (kept.has(mixture) and mixture.payload.size == result.solver.block_size)
  }

  var attempt = Attempt {
    description: announced,
    mixtures: Set(),
    solver: Solver.new(announced.block_count(), announced.block_size),
  }

  for mixture in kept {
    invariant attempt.is_in_step()

    attempt.add(mixture)
  }

  attempt
}

fn Attempt.add(edit self, mixture: Mixture) {
  claim if (old self).is_in_step() { @is_in_step() }

  proof solver.full_rank_allows_one_file(@solver)
  if mixture.payload.size != @solver.block_size { return }

  is_new = @mixtures.add(mixture)
  if is_new and @solver.needed() > 0 { @solver.add(mixture.equation(@solver.block_count)) }
}

fn Attempt.solve(self) -> SolvedFile? {
  claim if result is some(file) { file.description == @description }
  claim every sent: Original {
    if @is_in_step() and @description == sent.description and @fits(sent.blocks) {
      match result {
        some(file) => file.contents == sent.contents
        none => @solver.needed() > 0 and @could_be_other_than(sent.blocks)
      }
    }
  }

  claim every sent: Original {
    if @solver.needed() <= 0 and (@ends_with_enough(sent) or @has_enough_twice(sent)) {
      result is not none
    }
  }

  proof solver.missing_rank_allows_two_files(@solver)
  if @solver.needed() > 0 { return none }
  if verified_solution(@description, @solver) is some(file) { return file }

  // The blocks don't match the announced digest, so a mixture is wrong. Spare mixtures soon show
  // which, but not if several errors cancel. Getting past those takes a stretch of right ones,
  // either at the end or, if it's twice as long, anywhere.
  if @latest_solution() is some(file) { return file }
  trusted = cross_check.confirmed(@mixtures.keys(), @solver.block_count, @solver.block_size)
  verified_solution(@description, Attempt.new(@description, trusted).solver)
    else @stretch_solution()
}

// Solves the file from as few of the latest mixtures as it takes.
fn Attempt.latest_solution(self) -> SolvedFile? {
  claim if result is some(file) { file.description == @description }
  claim every sent: Original {
    if @ends_with_enough(sent) { result is not none }
  }

  kept = @mixtures.keys()
  var latest = Attempt.new(@description, []), from = kept.size
  while from > 0 and latest.solver.needed() > 0 {
    invariant latest.description == @description and latest.is_in_step()
    invariant every mixture: Mixture { latest.mixtures.has(mixture) == kept[from..].has(mixture) }
    invariant every sent: Original {
      every first: Int {
        if @has_enough_from(first, sent) { first <= from }
      }
    }

    prove every sent: Original { not @has_enough_from(from, sent) } by {
      latest_mixtures_settle_the_file(self, latest, from, from, sent)
    }

    from -= 1
    latest.add(kept[from])
  }

  prove every sent: Original {
    every first: Int {
      if @has_enough_from(first, sent) {
        @description == sent.description
          and latest.solver.needed() <= 0
          and latest.solver.allows(sent.blocks)
      }
    }
  } by {
    latest_mixtures_settle_the_file(self, latest, from, first, sent)
  }

  verified_solution(@description, latest.solver)
}

// Cuts the mixtures into pieces, and tries each. A piece ends as soon as it settles every block or
// contradicts itself. So if a stretch is enough twice over, the piece that runs into it ends within
// its first part, and the next piece is all right.
fn Attempt.stretch_solution(self) -> SolvedFile? {
  claim if result is some(file) { file.description == @description }
  claim every sent: Original {
    if @solver.block_count > 0 and @has_enough_twice(sent) { result is not none }
  }

  kept = @mixtures.keys()
  empty = Solver.new(@solver.block_count, @solver.block_size)
  var piece = copy empty
  spec var start = 0
  for at, mixture in kept {
    invariant piece.needed() > 0 or piece.block_count == 0
    invariant @is_piece(piece, start, at)
    invariant every sent: Original {
      every stretch: Stretch {
        if piece.block_count > 0 and @is_enough_twice(stretch, sent) { start <= stretch.cut }
      }
    }

    proof pieces_stay_on_course(self, piece, start, at)
    outcome = piece.add(mixture.equation(piece.block_count))
    if verified_solution(@description, piece) is some(file) { return file }

    is_contradicted = outcome is :redundant(leftover) and leftover.any(byte => byte != 0)
    if is_contradicted or piece.needed() <= 0 {
      piece = copy empty
      spec start = at + 1
    }
  }

  prove every sent: Original {
    every stretch: Stretch {
      piece.block_count == 0 or not @is_enough_twice(stretch, sent)
    }
  } by {
    piece_is_on_course(self, piece, start, kept.size, stretch, sent)
  }

  none
}

fn verified_solution(announced: Description, equations: Solver) -> SolvedFile? {
  claim if result is some(file) { file.description == announced }
  claim every sent: Original {
    if equations.needed() <= 0 and announced == sent.description and equations.allows(sent.blocks) {
      result is some(file) and file.contents == sent.contents
    }
  }

  contents = try announced.join(try equations.solve())
  SolvedFile { description: announced, contents }
}
