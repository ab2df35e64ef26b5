// All that has been heard of one version of a file, from its first frame until it's solved.
import bytes { Bytes }
import ./attempt { Attempt }
import ./clash { has_two_files, is_announced }
import ./description { Description, Version }
import ./frame { Frame, Mixture }
import ./solved_file { Original, SolvedFile }

pub type Transfer { pub readonly version: Version, pub readonly stage: Stage }
  claim if @stage is :solving(attempt) { attempt.description.version() == @version }
  claim if @stage is :solved(file) { file.description.version() == @version }
  claim every method {
    if (old @stage).is_in_step() { @stage.is_in_step() }
  }

pub type Stage =
  | unannounced(Set<Mixture>)  // A seed means nothing until the number of blocks is known.
  | solving(Attempt)
  | solved(SolvedFile)

pub Transfer is Bytes { is_saved = true }

pub fn Transfer.new(version: Version) -> Transfer {
  claim result.version == version and result.stage.is_in_step()
  claim every sent: Original { result.stage.is_true_of(sent) }

  Transfer { version, stage: :unannounced(Set()) }
}

// Takes in the frames that belong to this version, and solves the file if they're enough.
pub fn Transfer.hear(edit self, frames: [Frame]) {
  claim @version == old @version

  // No frames can crash this or keep it going forever, even if they're forged.
  claim never panics
  claim terminates

  // No other file is ever taken for one that was announced.
  claim if succeeds { @agrees_with(frames) }
  claim every file: Description {
    if succeeds {
      (@stage.description() == file) == (old self).is_told_of(file, frames)
    }
  }

  // The frames are refused just if they bring a second file's announcement, and none is then kept.
  claim fails == has_two_files(@version, (old @stage).description(), frames)
  claim if fails { identical(self, old self) }

  // No mixture that's of use is dropped, whether it comes before or after the announcement.
  claim every mixture: Mixture {
    if succeeds
        and @stage.can_use(mixture)
        and ((old @stage).holds(mixture) or is_among(frames, @version, mixture)) {
      @stage.holds(mixture)
    }
  }

  // No mixture of another version gets in.
  claim every mixture: Mixture {
    if @stage.holds(mixture) {
      (old @stage).holds(mixture) or is_among(frames, @version, mixture)
    }
  }

  // No announcement is missed or forgotten.
  claim if succeeds {
    (@stage is :unannounced(_))
      == (old @stage is :unannounced(_) and not is_announced_in(frames, @version))
  }

  // If no frame is wrong, then a solved file is exactly the one that was sent, and an announced
  // file is left unsolved only while the mixtures can't tell it from another.
  claim every sent: Original {
    if (old @stage).is_in_step()
        and (old @stage).is_true_of(sent)
        and are_true_of(frames, @version, sent) {
      @stage.is_true_of(sent)
        and if @stage is :solving(attempt) {
          attempt.solver.needed() > 0 and attempt.could_be_other_than(sent.blocks)
        }
    }
  }

  // No wrong frames can spoil a file for good. Once the count is full, they hold it up only until
  // the right ones that came after them are enough by themselves, or an unbroken stretch of right
  // ones is enough twice over.
  claim every sent: Original {
    if succeeds and @stage is :solving(attempt) and attempt.solver.needed() <= 0 {
      not attempt.ends_with_enough(sent) and not attempt.has_enough_twice(sent)
    }
  }

  // Duplicate and redundant frames leave the count as it was, and never finish the file.
  claim if old @stage is :solving(before)
      and before.solver.needed() > 0
      and not has_news_in(frames, @version, before) {
    @stage is :solving(after) and after.solver.needed() == before.solver.needed()
  }

  // The count never goes back, and a frame adds at most one to it.
  claim if old @stage is :solving(before) and @stage is :solving(after) {
    before.solver.rank() <= after.solver.rank() <= before.solver.rank() + frames.size
  }

  // A solved file stays as it is.
  claim if old @stage is :solved(_) { identical(self, old self) }

  clash.check(@version, @stage.description(), frames)
  for at, heard in frames {
    invariant if (old @stage).is_in_step() { @stage.is_in_step() }
    invariant if @stage.description() is some(file) { (old self).is_told_of(file, frames) }
    invariant (@stage is :unannounced(_))
      == (old @stage is :unannounced(_) and not is_announced_in(frames[..at], @version))
    invariant every sent: Original {
      if (old @stage).is_about(sent) and are_true_of(frames, @version, sent) {
        @stage.is_about(sent)
      }
    }

    invariant every mixture: Mixture {
      if @stage.holds(mixture) {
        (old @stage).holds(mixture) or is_among(frames, @version, mixture)
      }
    }

    invariant if old @stage is :solving(before) {
      @stage is :solving(after)
        and after.description == before.description
        and before.solver.rank() <= after.solver.rank() <= before.solver.rank() + at
        and if not has_news_in(frames, @version, before) { identical(after.solver, before.solver) }
    }

    invariant if old @stage is :solved(_) { identical(self, old self) }
    invariant every mixture: Mixture {
      if @stage.can_use(mixture)
          and ((old @stage).holds(mixture) or is_among(frames[..at], @version, mixture)) {
        @stage.holds(mixture)
      }
    }

    if heard.version() == @version { @stage.hear(heard) }
  }

  prove every sent: Original {
    if (old @stage).is_true_of(sent) and are_true_of(frames, @version, sent) {
      @stage.is_true_of(sent) and if @stage is :solving(attempt) { attempt.fits(sent.blocks) }
    }
  }

  if @stage is :solving(attempt) and attempt.solve() is some(file) { @stage = :solved(file) }
}

// Whether the file is unsolved although a stretch of its mixtures would solve it. That's only so of
// progress that an earlier release saved.
pub fn Transfer.can_solve_from_stretch(self) -> Bool {
  claim every sent: Original {
    if @stage is :solving(attempt)
        and attempt.solver.block_count > 0
        and attempt.solver.needed() <= 0
        and attempt.has_enough_twice(sent) {
      result
    }
  }

  @stage is :solving(attempt) and attempt.can_solve_from_stretch()
}

fn Stage.hear(edit self, heard: Frame) {
  claim if old self is :solving(before) {
    self is :solving(after)
      and before.solver.rank() <= after.solver.rank() <= before.solver.rank() + 1
      and (identical(after.solver, before.solver)
        or (heard is :mixture(_, mixture) and before.is_news(mixture)))
  }

  match heard {
    :announcement(announced) => if self is :unannounced(kept) {
      self = :solving(Attempt.new(announced, kept.keys()))
    }
    :mixture(_, mixture) => match edit self {
      :unannounced(kept) => { kept.add(mixture) }
      :solving(attempt) => attempt.add(mixture)
      :solved(_) => {}
    }
  }
}

pub fn Stage.description(self) -> Description? {
  match self {
    :unannounced(_) => none
    :solving(attempt) => attempt.description
    :solved(file) => file.description
  }
}

// The rest of this file defines the words in its claims.

spec fn Stage.is_in_step(self) -> Bool {
  if self is :solving(attempt) { attempt.is_in_step() } else { true }
}

spec fn Stage.holds(self, mixture: Mixture) -> Bool {
  match self {
    :unannounced(kept) => kept.has(mixture)
    :solving(attempt) => attempt.mixtures.has(mixture)
    :solved(_) => false
  }
}

// A mixture is of use until the file is solved, unless it turns out not to be the size of a block.
spec fn Stage.can_use(self, mixture: Mixture) -> Bool {
  match self {
    :unannounced(_) => true
    :solving(attempt) => mixture.payload.size == attempt.description.block_size
    :solved(_) => false
  }
}

spec fn is_among(frames: [Frame], version: Version, mixture: Mixture) -> Bool {
  any heard in frames {
    heard is :mixture(its_version, its_mixture)
      and its_version == version
      and its_mixture == mixture
  }
}

// Whether all that has been taken in is true of the file that was sent.
spec fn Stage.is_true_of(self, sent: Original) -> Bool {
  @is_about(sent) and every mixture: Mixture {
    if @holds(mixture) { mixture.is_true_of(sent.description, sent.blocks) }
  }
}

spec fn Stage.is_about(self, sent: Original) -> Bool {
  match self {
    :unannounced(_) => true
    :solving(attempt) => attempt.description == sent.description
    :solved(file) => file.description == sent.description and file.contents == sent.contents
  }
}

// Whether none of this version's frames is wrong. Those of other versions may say anything.
spec fn are_true_of(frames: [Frame], version: Version, sent: Original) -> Bool {
  every heard in frames {
    if heard.version() == version { heard.is_true_of(sent.description, sent.blocks) }
  }
}

spec fn has_news_in(frames: [Frame], version: Version, attempt: Attempt) -> Bool {
  any heard in frames {
    heard is :mixture(its_version, mixture) and its_version == version and attempt.is_news(mixture)
  }
}

spec fn is_announced_in(frames: [Frame], version: Version) -> Bool {
  any heard in frames {
    heard is :announcement(announced) and announced.version() == version
  }
}

// Whether this is the progress of the very file that each of its version's announcements describes.
pub spec fn Transfer.agrees_with(self, frames: [Frame]) -> Bool {
  every heard in frames {
    if heard is :announcement(announced) and announced.version() == @version {
      @stage.description() == announced
    }
  }
}

// Whether the file was announced under this version, earlier or in these frames.
pub spec fn Transfer.is_told_of(self, file: Description, frames: [Frame]) -> Bool {
  is_announced(file, @version, @stage.description(), frames)
}
