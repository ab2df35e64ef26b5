part of transfer

// The count depends only on what the mixtures say of the file. So it makes no difference how often
// they were heard, in what order or passes, or how many redundant ones came with them.
pub proof fn same_information_gives_same_count(one: Attempt, other: Attempt) {
  require one.description == other.description
  require one.is_in_step(), other.is_in_step(), one.is_consistent()
  require every file: List<Block> { one.fits(file) == other.fits(file) }

  claim one.solver.rank() == other.solver.rank()

  solver.fewer_files_need_more_rank(one.solver, other.solver)
  solver.fewer_files_need_more_rank(other.solver, one.solver)
}
