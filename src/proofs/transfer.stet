part of transfer

// The count depends only on what the mixtures say of the file. So it makes no difference how often
// they were heard, in what order or passes, or how many redundant ones came with them.
pub proof fn same_information_gives_same_count(one: Attempt, other: Attempt) {
  require one.description == other.description
  require one.is_in_step(), other.is_in_step(), one.is_consistent()
  require every file: List<Block> { one.fits(file) == other.fits(file) }

  claim one.solver.rank() == other.solver.rank()

  solver.fewer_files_need_more_rank(one.solver, other.solver)
  solver.fewer_files_need_more_rank(other.solver, one.solver)
}

// `latest` has the mixtures of `whole` that start at `from`.
proof fn latest_mixtures_settle_the_file(
  whole: Attempt,
  latest: Attempt,
  from: Int,
  first: Int,
  sent: Original,
) {
  require 0 <= from <= whole.mixtures.size
  require latest.description == whole.description, latest.is_in_step()
  require every mixture: Mixture {
    latest.mixtures.has(mixture) == whole.mixtures.keys()[from..].has(mixture)
  }

  claim if whole.has_enough_from(first, sent) {
    whole.description == sent.description
      and first >= 0
      and (if first <= from { latest.solver.allows(sent.blocks) })
      and (if first == from { latest.solver.needed() <= 0 })
  }

  if whole.has_enough_from(first, sent) and first <= from {
    kept = whole.mixtures.keys()
    solver.missing_rank_allows_two_files(latest.solver)
    prove every file: List<Block> {
      latest.fits(file) == could_give(file, whole.description, kept[from..])
    }

    prove could_give(sent.blocks, whole.description, kept[first..])
    prove every at in from..kept.size { kept[at] == kept[first..][at - first] }
    prove could_give(sent.blocks, whole.description, kept[from..])
    prove latest.fits(sent.blocks)
    if first == from {
      prove every file: List<Block> {
        if could_give(file, whole.description, kept[first..]) { file == sent.blocks }
      }

      prove every file: List<Block> {
        latest.fits(file) == could_give(file, whole.description, kept[first..])
      }

      prove every file: List<Block> {
        if latest.fits(file) { file == sent.blocks }
      }

      prove every file: List<Block> {
        if latest.solver.allows(file) { file == sent.blocks }
      }
    }
  }
}

// Whether the solver knows just what the mixtures from `from` to `to` say.
spec fn Attempt.is_piece(self, piece: Solver, from: Int, to: Int) -> Bool {
  0 <= from <= to <= @mixtures.size and every file: List<Block> {
    piece.allows(file) == could_give(file, @description, @mixtures.keys()[from..to])
  }
}

proof fn one_more_mixture(announced: Description, kept: [Mixture], from: Int, to: Int) {
  require 0 <= from <= to < kept.size

  claim every file: List<Block> {
    could_give(file, announced, kept[from..to + 1])
      == (could_give(file, announced, kept[from..to]) and kept[to].is_true_of(announced, file))
  }
}

proof fn could_give_part(
  file: [Block],
  announced: Description,
  kept: [Mixture],
  from: Int,
  first: Int,
  end: Int,
  to: Int,
) {
  claim if 0 <= from <= first <= end <= to <= kept.size
      and could_give(file, announced, kept[from..to]) {
    could_give(file, announced, kept[first..end])
  }
}

proof fn enough_mixtures_settle_a_piece(
  whole: Attempt,
  piece: Solver,
  from: Int,
  to: Int,
  first: Int,
  end: Int,
  sent: Original,
) {
  require whole.is_piece(piece, from, to)

  claim if whole.has_enough_in(first, end, sent) and from <= first and end <= to {
    piece.needed() <= 0
  }

  if whole.has_enough_in(first, end, sent) and from <= first and end <= to {
    solver.missing_rank_allows_two_files(piece)
  }
}

// A piece that starts by a stretch's cut, and doesn't yet settle the file, has a mixture after it.
// If it has reached the cut, then it's all right, and so is that mixture.
spec fn Attempt.is_on_course(
  self,
  piece: Solver,
  from: Int,
  to: Int,
  stretch: Stretch,
  sent: Original,
) -> Bool {
  opaque

  if piece.needed() > 0 and from <= stretch.cut and @is_enough_twice(stretch, sent) {
    0 <= to < @mixtures.size
      and @description == sent.description
      and if to >= stretch.cut {
        piece.allows(sent.blocks) and @mixtures.keys()[to].is_true_of(@description, sent.blocks)
      }
  }
}

proof fn piece_is_on_course(
  whole: Attempt,
  piece: Solver,
  from: Int,
  to: Int,
  stretch: Stretch,
  sent: Original,
) {
  require whole.is_piece(piece, from, to)

  claim whole.is_on_course(piece, from, to, stretch, sent)

  Stretch { first, cut, end } = stretch
  enough_mixtures_settle_a_piece(whole, piece, from, to, first, cut, sent)
  enough_mixtures_settle_a_piece(whole, piece, from, to, cut, end, sent)
  if piece.needed() > 0 and from <= cut <= to and whole.is_enough_twice(stretch, sent) {
    kept = whole.mixtures.keys()
    prove first < from and to < end
    prove kept[first..end] == kept[first..cut] + kept[cut..end]
    prove could_give(sent.blocks, whole.description, kept[first..end])
    could_give_part(sent.blocks, whole.description, kept, first, from, to + 1, end)
    one_more_mixture(whole.description, kept, from, to)
  }
}

proof fn pieces_stay_on_course(whole: Attempt, piece: Solver, from: Int, to: Int) {
  require whole.is_piece(piece, from, to)

  claim every sent: Original {
    every stretch: Stretch { whole.is_on_course(piece, from, to, stretch, sent) }
  } by {
    piece_is_on_course(whole, piece, from, to, stretch, sent)
  }
}
