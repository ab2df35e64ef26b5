part of transfer

// The count depends only on what the mixtures say of the file. So it makes no difference how often
// they were heard, in what order or passes, or how many redundant ones came with them.
pub proof fn same_information_gives_same_count(one: Attempt, other: Attempt) {
  require one.description == other.description
  require one.is_in_step(), other.is_in_step(), one.is_consistent()
  require every file: List<Block> { one.fits(file) == other.fits(file) }

  claim one.solver.rank() == other.solver.rank()

  solver.fewer_files_need_more_rank(one.solver, other.solver)
  solver.fewer_files_need_more_rank(other.solver, one.solver)
}

// `latest` has the mixtures of `whole` that start at `from`.
proof fn latest_mixtures_settle_the_file(
  whole: Attempt,
  latest: Attempt,
  from: Int,
  first: Int,
  sent: Original,
) {
  require 0 <= from <= whole.mixtures.size
  require latest.description == whole.description, latest.is_in_step()
  require every mixture: Mixture {
    latest.mixtures.has(mixture) == whole.mixtures.keys()[from..].has(mixture)
  }

  claim if whole.has_enough_from(first, sent) {
    whole.description == sent.description
      and first >= 0
      and (if first <= from { latest.solver.allows(sent.blocks) })
      and (if first == from { latest.solver.needed() <= 0 })
  }

  if whole.has_enough_from(first, sent) and first <= from {
    kept = whole.mixtures.keys()
    solver.missing_rank_allows_two_files(latest.solver)
    prove every file: List<Block> {
      latest.fits(file) == could_give(file, whole.description, kept[from..])
    }

    prove could_give(sent.blocks, whole.description, kept[first..])
    prove every at in from..kept.size { kept[at] == kept[first..][at - first] }
    prove could_give(sent.blocks, whole.description, kept[from..])
    prove latest.fits(sent.blocks)
    if first == from {
      prove every file: List<Block> {
        if could_give(file, whole.description, kept[first..]) { file == sent.blocks }
      }

      prove every file: List<Block> {
        latest.fits(file) == could_give(file, whole.description, kept[first..])
      }

      prove every file: List<Block> {
        if latest.fits(file) { file == sent.blocks }
      }

      prove every file: List<Block> {
        if latest.solver.allows(file) { file == sent.blocks }
      }
    }
  }
}
