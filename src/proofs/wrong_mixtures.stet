part of wrong_mixtures

// Whether the solver knows just what the mixtures from `from` to `to` say.
spec fn is_piece(
  piece: Solver,
  announced: Description,
  kept: [Mixture],
  from: Int,
  to: Int,
) -> Bool {
  0 <= from <= to <= kept.size and every file: List<Block> {
    piece.allows(file) == could_give(file, announced, kept[from..to])
  }
}

// The same of the mixtures from `from` to the end, unless they contradict each other.
spec fn is_tail(latest: Solver, announced: Description, kept: [Mixture], from: Int) -> Bool {
  0 <= from <= kept.size and every blocks: List<Block> {
    if could_give(blocks, announced, kept[from..]) {
      is_piece(latest, announced, kept, from, kept.size)
    }
  }
}

proof fn one_more_mixture(announced: Description, kept: [Mixture], from: Int, to: Int) {
  require 0 <= from <= to < kept.size

  claim every file: List<Block> {
    could_give(file, announced, kept[from..to + 1])
      == (could_give(file, announced, kept[from..to]) and kept[to].is_true_of(announced, file))
  }
}

proof fn could_give_part(
  file: [Block],
  announced: Description,
  kept: [Mixture],
  from: Int,
  first: Int,
  end: Int,
  to: Int,
) {
  claim if 0 <= from <= first <= end <= to <= kept.size
      and could_give(file, announced, kept[from..to]) {
    could_give(file, announced, kept[first..end])
  }
}

proof fn enough_mixtures_settle_a_piece(
  announced: Description,
  kept: [Mixture],
  piece: Solver,
  from: Int,
  to: Int,
  first: Int,
  end: Int,
  sent: Original,
) {
  require is_piece(piece, announced, kept, from, to)

  claim if has_enough_in(announced, kept, first, end, sent) and from <= first and end <= to {
    piece.needed() <= 0
  }

  if has_enough_in(announced, kept, first, end, sent) and from <= first and end <= to {
    solver.missing_rank_allows_two_files(piece)
  }
}

// While the latest mixtures are all right, they allow the file. Once they're enough, they settle
// it.
proof fn latest_mixtures_settle_the_file(
  announced: Description,
  kept: [Mixture],
  latest: Solver,
  from: Int,
  first: Int,
  sent: Original,
) {
  require is_tail(latest, announced, kept, from)

  claim if has_enough_from(announced, kept, first, sent) {
    announced == sent.description
      and first >= 0
      and (if first <= from { latest.allows(sent.blocks) })
      and (if first == from { latest.needed() <= 0 })
  }

  if has_enough_from(announced, kept, first, sent) and first <= from {
    enough_mixtures_settle_a_piece(announced, kept, latest, from, kept.size, first, kept.size, sent)
  }
}

// A piece that starts by a stretch's cut, and doesn't yet settle the file, has a mixture after it.
// If it has reached the cut, then it's all right, and so is that mixture.
spec fn is_on_course(
  announced: Description,
  kept: [Mixture],
  piece: Solver,
  from: Int,
  to: Int,
  stretch: Stretch,
  sent: Original,
) -> Bool {
  opaque

  if piece.needed() > 0
      and from <= stretch.cut
      and is_enough_twice(announced, kept, stretch, sent) {
    0 <= to < kept.size
      and announced == sent.description
      and if to >= stretch.cut {
        piece.allows(sent.blocks) and kept[to].is_true_of(announced, sent.blocks)
      }
  }
}

proof fn piece_is_on_course(
  announced: Description,
  kept: [Mixture],
  piece: Solver,
  from: Int,
  to: Int,
  stretch: Stretch,
  sent: Original,
) {
  require is_piece(piece, announced, kept, from, to)

  claim is_on_course(announced, kept, piece, from, to, stretch, sent)

  Stretch { first, cut, end } = stretch
  enough_mixtures_settle_a_piece(announced, kept, piece, from, to, first, cut, sent)
  enough_mixtures_settle_a_piece(announced, kept, piece, from, to, cut, end, sent)
  if piece.needed() > 0 and from <= cut <= to and is_enough_twice(announced, kept, stretch, sent) {
    prove first < from and to < end
    prove kept[first..end] == kept[first..cut] + kept[cut..end]
    prove could_give(sent.blocks, announced, kept[first..end])
    could_give_part(sent.blocks, announced, kept, first, from, to + 1, end)
    one_more_mixture(announced, kept, from, to)
  }
}

proof fn pieces_stay_on_course(
  announced: Description,
  kept: [Mixture],
  piece: Solver,
  from: Int,
  to: Int,
) {
  require is_piece(piece, announced, kept, from, to)

  claim every sent: Original {
    every stretch: Stretch {
      is_on_course(announced, kept, piece, from, to, stretch, sent)
    }
  } by {
    piece_is_on_course(announced, kept, piece, from, to, stretch, sent)
  }
}
